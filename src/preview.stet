// The preview: the pen's course, cut off where the round would end, and what it would land on. The
// screen shows this as the dots, the green targets and the red patches.
part of round

pub data Preview {
  // The pen's cell now, and after each step that it will take before the round ends.
  path: List<Cell>,
  hits: List<Target> = [],
  smears: List<Patch> = [],
}

// Plays a copy of the round ahead. Nothing new has to appear in the copy, since new targets and
// patches keep off the pen's whole course, and so can't change what happens in it.
pub fn Round.preview(self) -> Preview {
  // It stops just where the round would end, or else after the dots' whole length.
  claim 1 <= result.path.size <= @lookahead.steps + 1
  claim @goes_on_for(result.path.size - 1)
  claim result.path.size == @lookahead.steps + 1 or @is_over_after(result.path.size - 1)

  claim @is_previewed_by(result, result.path.size - 1)

  var ahead = copy self, preview = Preview { path: [@pen.cell()] }
  for steps in 0..@lookahead.steps {
    invariant preview.path.size == steps + 1
    invariant @is_previewed_by(preview, steps)

    // The copy has the pen and the ink that these steps call for, and hasn't passed the end.
    invariant ahead.pen == @pen.after(steps)
      and @has_spread_ink_to(ahead.paper, steps)
      and @goes_on_for(steps)
    invariant ahead.ticks == @ticks + steps / steps_per_tick
    invariant ahead.steps_taken == @steps_taken + steps and ahead.score.hits == @hits_after(steps)
    invariant ahead.targets == @targets.filter(target => not @pen.crosses(target.cells, steps))
    invariant every patch: Patch {
      ahead.patches.has(patch)
        == (@patches.has(patch)
          and not @pen.crosses(patch.cells, steps)
          and ahead.ticks < patch.dries_at)
    }

    proof ends_when_previewed(self, ahead, steps)
    if ahead.is_over() { break }
    cell = ahead.pen.stepped().cell()
    prove cell == @pen.after(steps + 1).cell()
    prove every patch in @patches {
      @smears(patch, steps + 1)
        == (@smears(patch, steps) or (ahead.patches.has(patch) and patch.covers(cell)))
    }

    proof next_step_inks(self, ahead.patches, steps)
    preview.path.push(cell)
    preview.hits += ahead.targets.filter(target => target.covers(cell))
    preview.smears += ahead.patches.filter(patch => patch.covers(cell))
    ahead.step()
    proof filter_again(
      @targets,
      target => not @pen.crosses(target.cells, steps),
      target => target.covers(ahead.pen.cell()),
      target => @pen.crosses(target.cells, steps + 1),
    )
    prove @has_spread_ink_to(ahead.paper, steps + 1)
    if (steps + 1) % steps_per_tick == 0 { ahead.pass_time() }
  }

  preview
}

// The preview has the pen's path, and just the targets and wet patches that it lands on.
spec fn Round.is_previewed_by(self, preview: Preview, steps: Int) -> Bool {
  (every step, cell in preview.path { cell == @pen.after(step).cell() })
    and (every target: Target {
      preview.hits.has(target) == (@targets.has(target) and @pen.crosses(target.cells, steps))
    })
    and (every patch: Patch {
      preview.smears.has(patch) == (@patches.has(patch) and @smears(patch, steps))
    })
}

// Whether the pen lands on the patch within these steps, and before it has dried.
spec fn Round.smears(self, patch: Patch, steps: Int) -> Bool {
  @pen.crosses(patch.cells, min(steps, (patch.dries_at - @ticks) * steps_per_tick))
}

// The cells that would have ink after these steps, if there were no end to it.
spec fn Round.cells_to_ink(self, steps: Int) -> SpecSet<Cell> {
  opaque

  claim every cell: Cell {
    result.has(cell)
      == (@paper.is_inked(cell)
        or @pen.crosses([cell], steps)
        or any patch in @patches { patch.cells.has(cell) and @smears(patch, steps) })
  }

  smeared = @patches.filter(patch => @smears(patch, steps)).flat_map(patch => patch.cells)
  SpecSet.of(@paper.marks.keys()).union(@path(steps)).union(SpecSet.of(smeared))
}

// The cells that the pen lands on in these steps.
spec fn Round.path(self, steps: Int) -> SpecSet<Cell> {
  claim every cell: Cell { result.has(cell) == @pen.crosses([cell], steps) }

  if steps <= 0 { SpecSet<Cell>() } else { @path(steps - 1).with_key(@pen.after(steps).cell()) }
}

// Whether these steps would use the last drop, smears included, leave the pen at rest, or meet a
// try's goal or its time limit.
spec fn Round.is_over_after(self, steps: Int) -> Bool {
  @cells_to_ink(steps).size() >= paper.full_ink
    or @pen.after(steps).is_at_rest()
    or @is_decided_by(@hits_after(steps), @steps_taken + steps)
}

spec fn Round.hits_after(self, steps: Int) -> Int {
  @score.hits + @targets.count(target => @pen.crosses(target.cells, steps))
}

spec fn Round.goes_on_for(self, steps: Int) -> Bool {
  every earlier in 0..steps { not @is_over_after(earlier) }
}

// The sheet has ink in just the cells that these steps call for, as far as the ink has lasted.
spec fn Round.has_spread_ink_to(self, sheet: Paper, steps: Int) -> Bool {
  every cell: Cell {
    if sheet.is_inked(cell) {
      @cells_to_ink(steps).has(cell)
    } else {
      sheet.ink == 0 or not @cells_to_ink(steps).has(cell)
    }
  }
}

// Each drop inks one cell, so the ink has run out just when 600 cells have called for it.
proof fn ends_when_previewed(round: Round, later: Round, steps: Int) {
  require later.pen == round.pen.after(steps), round.has_spread_ink_to(later.paper, steps)
  require later.goal == round.goal, later.steps_taken == round.steps_taken + steps
  require later.score.hits == round.hits_after(steps)
  claim later.is_over() == round.is_over_after(steps)

  spec inked = later.paper.marks.keys()
  spec wanted = round.cells_to_ink(steps).keys()
  pigeonhole(inked, cell => cell, wanted)
  if later.paper.ink > 0 { pigeonhole(wanted, cell => cell, inked) }
}

// A step calls for ink in its own cell, and all over any patch that's still wet there.
proof fn next_step_inks(round: Round, wet: [Patch], steps: Int) {
  spec landing = round.pen.after(steps + 1).cell()

  require steps >= 0, every patch in wet { round.patches.has(patch) }
  require every patch in round.patches {
    round.smears(patch, steps + 1)
      == (round.smears(patch, steps) or (wet.has(patch) and patch.covers(landing)))
  }

  claim every cell: Cell {
    round.cells_to_ink(steps + 1).has(cell)
      == (round.cells_to_ink(steps).has(cell)
        or cell == landing
        or any patch in wet { patch.covers(landing) and patch.covers(cell) })
  }
}
