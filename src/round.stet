// One round of the game, and its rules. This module knows nothing about the screen or the clock.
import random
import ./grid { Cell }
import ./paper { Paper }
import ./pen { Control, Pen }
import ./pendulum { Notch, Offset, Pendulum, reach }
import ./score { Score }
import ./shapes { Target }

pub const ticks_per_second = 20
const steps_per_tick = pendulum.steps_per_second / ticks_per_second
const max_targets = 5

pub type Ending = out_of_ink | at_rest

pub type Round {
  pub readonly pen: Pen,
  pub readonly paper: Paper = Paper.new(),
  pub readonly score: Score = Score.new(),
  pub readonly targets: List<Target> = [],
  pub readonly targets_placed: Size = 0,
  rng: random.Rng,
}
  // Each target that has appeared is either still waiting, or has counted once.
  claim @score.hits + @targets.size == @targets_placed

  // The pen has never been through a target that's still waiting.
  claim every target in @targets {
    every cell in target.cells { not @paper.is_inked(cell) }
  }

// The same seed and the same controls at the same ticks give the same round.
pub fn Round.new(seed: Int) -> Round {
  var rng = random.new(seed)

  // Two weights on the same notch would only draw an ellipse.
  notches = rng.sample([Notch.upper, :middle, :lower], 2)
  across = Pendulum.new(notches[0], starting_offset(edit rng))
  down = Pendulum.new(notches[1], starting_offset(edit rng))
  var round = Round { pen: Pen { across, down }, rng }
  while round.targets.size < max_targets {
    round.offer_target(shapes.random_target(edit round.rng))
  }

  round
}

fn starting_offset(edit rng: random.Rng) -> Offset {
  distance = rng.between(reach * 6 / 10, reach * 9 / 10)
  if rng.chance(0.5) { distance } else { -distance }
}

pub fn Round.ending(self) -> Ending? {
  if @paper.ink == 0 { :out_of_ink } else if @pen.is_at_rest() { :at_rest } else { none }
}

pub fn Round.is_over(self) -> Bool { @ending() is not none }

pub fn Round.apply(edit self, control: Control) {
  if not @is_over() { @pen.apply(control) }
}

pub fn Round.tick(edit self) {
  for _ in 0..steps_per_tick {
    if @is_over() { return }
    @step()
  }

  // If the place doesn't suit, the next tick tries another.
  if @targets.size < max_targets { @offer_target(shapes.random_target(edit @rng)) }
}

// Moves the pen by a dot at most, and deals with whatever it lands on.
fn Round.step(edit self) {
  proved require @paper.ink > 0
  claim @pen == (old @pen).stepped()
  claim @paper.is_inked(@pen.cell())
  claim @targets == (old @targets).filter(target => not target.covers(@pen.cell()))
  claim @score.hits == old @score.hits + (old @targets).count(target => target.covers(@pen.cell()))

  @pen = @pen.stepped()
  cell = @pen.cell()
  @paper.draw(@pen.dot())
  for _ in 0..@targets.count(target => target.covers(cell)) { @score.add_hit() }
  @targets.retain(target => not target.covers(cell))
}

// Places the target if it would be on clean paper, and off the preview, so that it has to be
// earned.
fn Round.offer_target(edit self, target: Target) {
  preview = @pen.preview()
  if target.cells.any(cell => @paper.is_inked(cell) or @is_taken(cell) or preview.has(cell)) {
    return
  }

  @targets.push(target)
  @targets_placed += 1
}

fn Round.is_taken(self, cell: Cell) -> Bool { @targets.any(target => target.covers(cell)) }
