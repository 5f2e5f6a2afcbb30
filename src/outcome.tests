// The tests' own account of what's about to happen, which they hold the preview to.
import ./grid { Cell }
import ./round { Round }
import ./shapes { Patch, Target }

// What a round really does with no keys, for the dots' length. `path` starts at the pen's cell.
pub data Outcome { path: Set<Cell>, counted: Set<Target> = Set(), smeared: Set<Patch> = Set() }

// Finds out by playing a copy of the round, so it shares nothing with the preview.
pub fn left_alone(round: Round) -> Outcome {
  var later = copy round, outcome = Outcome { path: Set.of([round.pen.cell()]) }
  ticks = if round.lookahead is :long { 60 } else { 30 }
  for _ in 0..ticks {
    var pen = copy later.pen
    (targets, patches) = (later.targets, later.patches)
    later.tick()
    while pen != later.pen {
      pen = pen.stepped()
      outcome.path.add(pen.cell())
      outcome.smeared.extend(patches.filter(patch => patch.cells.has(pen.cell())))
    }

    outcome.counted.extend(targets.filter(target => not later.targets.has(target)))
  }

  expect outcome.counted.size == later.score.hits - round.score.hits
  expect outcome.smeared.size == later.score.smears - round.score.smears
  outcome
}
