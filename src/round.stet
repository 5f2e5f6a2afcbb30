// One round of the game, and its rules. This module knows nothing about the screen or the clock.
import random
import ./paper { Paper }
import ./pen { Control, Pen }
import ./pendulum { Notch, Offset, Pendulum, reach }

pub const ticks_per_second = 20
const steps_per_tick = pendulum.steps_per_second / ticks_per_second

pub type Ending = out_of_ink | at_rest

pub type Round { pub readonly pen: Pen, pub readonly paper: Paper = Paper.new() }

// The same seed and the same controls at the same ticks give the same round.
pub fn Round.new(seed: Int) -> Round {
  var rng = random.new(seed)

  // Two weights on the same notch would only draw an ellipse.
  notches = rng.sample([Notch.upper, :middle, :lower], 2)
  across = Pendulum.new(notches[0], starting_offset(edit rng))
  down = Pendulum.new(notches[1], starting_offset(edit rng))
  Round { pen: Pen { across, down } }
}

fn starting_offset(edit rng: random.Rng) -> Offset {
  distance = rng.between(reach * 6 / 10, reach * 9 / 10)
  if rng.chance(0.5) { distance } else { -distance }
}

pub fn Round.ending(self) -> Ending? {
  if @paper.ink == 0 { :out_of_ink } else if @pen.is_at_rest() { :at_rest } else { none }
}

pub fn Round.is_over(self) -> Bool { @ending() is not none }

pub fn Round.apply(edit self, control: Control) {
  if not @is_over() { @pen.apply(control) }
}

pub fn Round.tick(edit self) {
  for _ in 0..steps_per_tick {
    if @is_over() { return }
    @step()
  }
}

// Moves the pen by a dot at most, and deals with whatever it lands on.
fn Round.step(edit self) {
  proved require @paper.ink > 0
  claim @pen == (old @pen).stepped()
  claim @paper.is_inked(@pen.cell())

  @pen = @pen.stepped()
  @paper.draw(@pen.dot())
}
