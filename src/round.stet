// One round of the game, and its rules. This module knows nothing about the screen or the clock.
part movement, placement, preview

import random
import ./grid { Cell }
import ./paper { Paper }
import ./pen { Control, Lookahead, Pen }
import ./pendulum { Notch, Offset, Pendulum, reach }
import ./score { Score }
import ./shapes { Patch, Target }
import ./shown_path { ShownPath }

// Where a claim writes out one of the rules' numbers, such as 600 drops, 60 or 15 seconds or 5
// targets, that's on purpose. If it used the code's constant, a slip there would change both.
pub const ticks_per_second = 20
const steps_per_tick = pendulum.steps_per_second / ticks_per_second
const max_targets = 5
const ticks_between_patches = 3 * ticks_per_second
const ticks_to_dry = 15 * ticks_per_second
const steps_per_try = 60 * pendulum.steps_per_second
const points_per_spare_drop = 2

pub type Ending = cleared | out_of_ink | at_rest | out_of_time

// How many targets have to be hit.
pub type Goal = Int where it >= 1

pub type Round {
  // A round with a goal is a try at a sheet, and has 60 seconds. One with none is a free round.
  pub readonly goal: Goal? = none,
  pub readonly pen: Pen,
  pub readonly lookahead: Lookahead = :short,
  pub readonly paper: Paper = Paper.new(),
  pub readonly score: Score = Score.new(),
  pub readonly targets: List<Target> = [],
  pub readonly targets_placed: Size = 0,
  pub readonly patches: List<Patch> = [],
  pub readonly ticks: Size = 0,
  next_patch_at: Size = 0,

  // A try is timed by the pen's steps, since `ticks` leaves out the tick in which a round ends.
  pub readonly steps_taken: Size = 0,
  shown: ShownPath = ShownPath.new(:short),
  rng: random.Rng,
}
  // Each target that has appeared is either still waiting, or has counted once.
  claim @score.hits + @targets.size == @targets_placed

  // The pen has never been through a target that's still waiting.
  claim every target in @targets {
    every cell in target.cells { not @paper.is_inked(cell) }
  }

  // No target is in a wet patch, so hitting one never forces a smear.
  claim every target in @targets {
    every patch in @patches {
      every cell in target.cells { not patch.covers(cell) }
    }
  }

  // There are up to five targets, and no step can land on two of them, or on two patches.
  claim @targets.size <= 5
  claim every cell: Cell { @targets.count(target => target.covers(cell)) <= 1 }
  claim every cell: Cell { @patches.count(patch => patch.covers(cell)) <= 1 }

  // Every patch is still wet, and will have dried 15 seconds from now.
  claim every patch in @patches { @ticks < patch.dries_at <= @ticks + 15 * ticks_per_second }

  // What has been shown reaches at least as far as the dots do now.
  claim @shown.steps >= @lookahead.steps

  // A try never runs past its goal or its 60 seconds.
  claim if @goal is some(goal) {
    @score.hits <= goal and @steps_taken <= 60 * ticks_per_second * steps_per_tick
  }

// A round is settled by these arguments, and by the ticks at which it's steered or the dots' length
// is switched. The length matters because new targets and patches keep off the dots.
pub fn Round.new(seed: Int, goal: Goal? = none, lookahead: Lookahead = :short) -> Round {
  claim result.goal == goal and result.lookahead == lookahead and result.steps_taken == 0
  claim result.paper.ink == 600 and result.score == Score.new() and not result.is_over()
  claim result.targets.size == 5 and result.patches.is_empty()
  claim every target in result.targets {
    every cell in target.cells { not result.pen.course(Lookahead.short.steps).has(cell) }
  }

  var rng = random.new(seed)

  // Two weights on the same notch would only draw an ellipse.
  notches = rng.sample([Notch.upper, :middle, :lower], 2)
  across = Pendulum.new(notches[0], starting_offset(edit rng))
  down = Pendulum.new(notches[1], starting_offset(edit rng))
  var round = Round { goal, pen: Pen { across, down }, rng }
  while round.targets.size < max_targets {
    round.offer_target(shapes.random_target(edit round.rng))
  }

  // This comes last, so that the first targets depend on the seed alone.
  round.lookahead = lookahead
  round.shown.lengthen_to(lookahead)
  round
}

fn starting_offset(edit rng: random.Rng) -> Offset {
  distance = rng.between(reach * 6 / 10, reach * 9 / 10)
  if rng.chance(0.5) { distance } else { -distance }
}

// Turns a free round into a try, or back, on the same paper.
pub fn Round.set_goal(edit self, goal: Goal?) {
  proved require @is_untouched()

  @goal = goal
}

pub spec fn Round.is_untouched(self) -> Bool {
  @steps_taken == 0 and @score.hits == 0 and @paper.ink == 600
}

pub fn Round.ending(self) -> Ending? {
  if @is_cleared() { return :cleared }
  if @paper.ink == 0 { return :out_of_ink }
  if @pen.is_at_rest() { return :at_rest }
  if @goal is not none and @steps_taken >= steps_per_try { :out_of_time } else { none }
}

pub fn Round.is_over(self) -> Bool {
  claim result
    == (@paper.ink == 0 or @pen.is_at_rest() or @is_decided_by(@score.hits, @steps_taken))

  @ending() is not none
}

// Whether this is a try, and these hits would meet its goal or these steps use up its time.
spec fn Round.is_decided_by(self, hits: Int, steps: Int) -> Bool {
  @goal is some(goal) and (hits >= goal or steps >= 60 * ticks_per_second * steps_per_tick)
}

pub fn Round.is_cleared(self) -> Bool { @goal is some(goal) and @score.hits >= goal }

// The points for its targets, and once it's cleared, for the ink that's left.
pub fn Round.points(self) -> Int {
  @score.points + if @is_cleared() { points_per_spare_drop * @paper.ink } else { 0 }
}

// What's left of a try's time, rounded up.
pub fn Round.seconds_left(self) -> Int {
  (steps_per_try - @steps_taken).ceil_div(pendulum.steps_per_second)
}

// Whether every target is outside the swings, so that only a push can bring one within reach.
pub fn Round.needs_wider_swing(self) -> Bool {
  claim result == every target in @targets {
    every cell in target.cells { not @pen.span().covers(cell) }
  }

  span = @pen.span()
  not @targets.any(target => target.cells.any(cell => span.covers(cell)))
}

// The pen's cells for the whole length of the dots. New targets and patches keep off all of these.
// The screen shows the part that's in `Round.preview`.
pub fn Round.course(self) -> List<Cell> {
  claim result.size == @lookahead.steps + 1
  claim every steps, cell in result { cell == @pen.after(steps).cell() }

  @pen.course(@lookahead.steps)
}

// Whether the cell is on the dots now, or on the path that they've shown.
spec fn Round.has_shown(self, cell: Cell) -> Bool {
  @pen.has_on_course(cell, @lookahead.steps) or @shown.has(@pen, cell)
}

// The pen is on the same course, and as much of it still counts as shown.
pub spec fn Round.has_kept_shown_path(self, later: Round) -> Bool {
  later.pen == @pen and @shown.is_kept_by(later.shown)
}

pub fn Round.switch_lookahead(edit self) {
  claim every cell: Cell {
    if (old self).has_shown(cell) { @has_shown(cell) }
  }

  claim (old self).has_kept_shown_path(self) and @shown.steps >= (old @lookahead).steps

  // It takes no time, costs nothing and moves nothing.
  claim identical(self, Round { ..old self, lookahead: @lookahead, shown: @shown })
  claim if (old self).is_over() { identical(self, old self) } else { @lookahead != old @lookahead }

  if @is_over() { return }
  @lookahead = if @lookahead is :short { :long } else { :short }
  @shown.lengthen_to(@lookahead)
}

pub fn Round.apply(edit self, control: Control) {
  claim every cell: Cell {
    if (old self).has_shown(cell) { @has_shown(cell) }
  }

  // A control draws nothing, scores nothing and leaves the pen where it is.
  claim identical(self, Round { ..old self, pen: @pen, shown: @shown })
  claim @pen.dot() == (old @pen).dot() and @shown.steps == old @shown.steps
  claim if (old self).is_over() {
    identical(self, old self)
  } else {
    (old @pen).was_steered_to(@pen, control)
  }

  if @is_over() { return }
  @shown.keep_course(@pen)
  @pen.apply(control)
}

pub fn Round.tick(edit self) {
  // A new patch is off the shown path, both as it was before this tick and as it is now.
  claim every patch in @patches {
    (old @patches).has(patch)
      or every cell in patch.cells { not (old self).has_shown(cell) and not @has_shown(cell) }
  }

  // What has been shown stays shown until the pen has passed it.
  claim @steps_taken + @shown.steps >= old @steps_taken + old @shown.steps
  claim @lookahead == old @lookahead

  // The pen takes a whole tick's steps, or those that are left of the round.
  claim any steps in 0..=steps_per_tick {
    (steps == steps_per_tick or @is_over()) and (old self).has_advanced_to(self, steps)
  }

  // A new patch has 15 seconds to go, and a new target is off the course.
  claim every patch in @patches {
    (old @patches).has(patch) or patch.dries_at == @ticks + 15 * ticks_per_second
  }

  claim every target in @targets {
    (old @targets).has(target) or every cell in target.cells { not @course().has(cell) }
  }

  claim @is_over() or @ticks == old @ticks + 1
  claim if (old self).is_over() { identical(self, old self) }

  if @is_over() { return }
  @shown.keep_course(@pen)

  @move_pen()
  if @is_over() { return }

  prove (old self).has_advanced_to(self, steps_per_tick)

  // A target that was crossed has ink on it, so it can't appear again.
  prove every target in old @targets {
    if (old @pen).crosses(target.cells, steps_per_tick) {
      any cell in target.cells { @paper.is_inked(cell) }
    }
  } by {
    unfold (old @pen).crosses(target.cells, steps_per_tick) 5
  }

  @shown.advance(steps_per_tick, @lookahead)
  @renew_targets_and_patches()
  @shown.forget_replaced()
  prove (old self).has_advanced_to(self, steps_per_tick)
}
