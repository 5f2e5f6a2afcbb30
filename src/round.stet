// One round of the game, and its rules. This module knows nothing about the screen or the clock.
part preview

import random
import ./grid { Cell }
import ./paper { Paper }
import ./pen { Control, Lookahead, Pen }
import ./pendulum { Notch, Offset, Pendulum, reach }
import ./score { Score }
import ./shapes { Patch, Target }

pub const ticks_per_second = 20
const steps_per_tick = pendulum.steps_per_second / ticks_per_second
const max_targets = 5
const ticks_between_patches = 3 * ticks_per_second
const ticks_to_dry = 15 * ticks_per_second
const steps_per_try = 60 * pendulum.steps_per_second
const points_per_spare_drop = 2

pub type Ending = cleared | out_of_ink | at_rest | out_of_time

// How many targets have to be hit.
pub type Goal = Int where it >= 1

pub type Round {
  // A round with a goal is a try at a sheet, and has 60 seconds. One with none is a free round.
  pub readonly goal: Goal? = none,
  pub readonly pen: Pen,
  pub readonly lookahead: Lookahead = :short,
  pub readonly paper: Paper = Paper.new(),
  pub readonly score: Score = Score.new(),
  pub readonly targets: List<Target> = [],
  pub readonly targets_placed: Size = 0,
  pub readonly patches: List<Patch> = [],
  pub readonly ticks: Size = 0,
  next_patch_at: Size = 0,

  // A try is timed by the pen's steps, since `ticks` leaves out the tick in which a round ends.
  pub readonly steps_taken: Size = 0,

  // The cells of each course that's been replaced since the last tick. The screen may still be
  // showing one of those, so a new patch has to avoid them as well as the current one.
  previewed: Set<Cell> = Set(),

  // The furthest step that the dots had reached when their length was last switched.
  shown_until: Size = 0,
  rng: random.Rng,
}
  // Each target that has appeared is either still waiting, or has counted once.
  claim @score.hits + @targets.size == @targets_placed

  // The pen has never been through a target that's still waiting.
  claim every target in @targets {
    every cell in target.cells { not @paper.is_inked(cell) }
  }

  // No target is in a wet patch, so hitting one never forces a smear.
  claim every target in @targets {
    every patch in @patches {
      every cell in target.cells { not patch.covers(cell) }
    }
  }

  // There are up to five targets, and no step can land on two of them, or on two patches.
  claim @targets.size <= 5
  claim every cell: Cell { @targets.count(target => target.covers(cell)) <= 1 }
  claim every cell: Cell { @patches.count(patch => patch.covers(cell)) <= 1 }

  // Every patch is still wet, and will have dried 15 seconds from now.
  claim every patch in @patches { @ticks < patch.dries_at <= @ticks + 15 * ticks_per_second }

  // A try never runs past its goal or its 60 seconds.
  claim if @goal is some(goal) {
    @score.hits <= goal and @steps_taken <= 60 * ticks_per_second * steps_per_tick
  }

// The same seed and the same controls at the same ticks give the same round.
pub fn Round.new(seed: Int, goal: Goal? = none, lookahead: Lookahead = :short) -> Round {
  claim result.goal == goal and result.lookahead == lookahead and result.steps_taken == 0
  claim result.paper.ink == 600 and result.score == Score.new() and not result.is_over()
  claim result.targets.size == 5 and result.patches.is_empty()
  claim every target in result.targets {
    every cell in target.cells { not result.pen.course(Lookahead.short.steps).has(cell) }
  }

  var rng = random.new(seed)

  // Two weights on the same notch would only draw an ellipse.
  notches = rng.sample([Notch.upper, :middle, :lower], 2)
  across = Pendulum.new(notches[0], starting_offset(edit rng))
  down = Pendulum.new(notches[1], starting_offset(edit rng))
  var round = Round { goal, pen: Pen { across, down }, rng }
  while round.targets.size < max_targets {
    round.offer_target(shapes.random_target(edit round.rng))
  }

  // This comes last, so that the first targets depend on the seed alone.
  round.lookahead = lookahead
  round
}

fn starting_offset(edit rng: random.Rng) -> Offset {
  distance = rng.between(reach * 6 / 10, reach * 9 / 10)
  if rng.chance(0.5) { distance } else { -distance }
}

// Turns a free round into a try, or back, on the same paper.
pub fn Round.set_goal(edit self, goal: Goal?) {
  proved require @is_untouched()

  @goal = goal
}

pub spec fn Round.is_untouched(self) -> Bool {
  @steps_taken == 0 and @score.hits == 0 and @paper.ink == 600
}

pub fn Round.ending(self) -> Ending? {
  if @is_cleared() { return :cleared }
  if @paper.ink == 0 { return :out_of_ink }
  if @pen.is_at_rest() { return :at_rest }
  if @goal is not none and @steps_taken >= steps_per_try { :out_of_time } else { none }
}

pub fn Round.is_over(self) -> Bool {
  claim result
    == (@paper.ink == 0 or @pen.is_at_rest() or @is_decided_by(@score.hits, @steps_taken))

  @ending() is not none
}

// Whether this is a try, and these hits would meet its goal or these steps use up its time.
spec fn Round.is_decided_by(self, hits: Int, steps: Int) -> Bool {
  @goal is some(goal) and (hits >= goal or steps >= 60 * ticks_per_second * steps_per_tick)
}

pub fn Round.is_cleared(self) -> Bool { @goal is some(goal) and @score.hits >= goal }

// The points for its targets, and once it's cleared, for the ink that's left.
pub fn Round.points(self) -> Int {
  @score.points + if @is_cleared() { points_per_spare_drop * @paper.ink } else { 0 }
}

// What's left of a try's time, rounded up.
pub fn Round.seconds_left(self) -> Int {
  (steps_per_try - @steps_taken).ceil_div(pendulum.steps_per_second)
}

// Whether every target is outside the swings, so that only a push can bring one within reach.
pub fn Round.needs_wider_swing(self) -> Bool {
  claim result == every target in @targets {
    every cell in target.cells { not @pen.span().covers(cell) }
  }

  span = @pen.span()
  not @targets.any(target => target.cells.any(cell => span.covers(cell)))
}

// The pen's cells for the whole length of the dots. New targets and patches keep off all of these.
// The screen shows the part that's in `Round.preview`.
pub fn Round.course(self) -> List<Cell> {
  claim result.size == @lookahead.steps + 1
  claim every steps, cell in result { cell == @pen.after(steps).cell() }

  @pen.course(@lookahead.steps)
}

// Shortening the dots doesn't change where the pen is going, so new patches have to keep off as
// much of that as the long ones showed.
fn Round.shown_course(self) -> List<Cell> { @pen.course(@steps_shown()) }

fn Round.steps_shown(self) -> Size { max(@lookahead.steps, @shown_until - @steps_taken) }

// Whether the cell is on the path that the dots have shown, or has been since the last tick.
spec fn Round.has_shown(self, cell: Cell) -> Bool {
  @course().has(cell) or @shown_course().has(cell) or @previewed.has(cell)
}

// The pen is on the same path, and as much of it still counts as shown.
pub spec fn Round.is_remembered_by(self, later: Round) -> Bool {
  later.pen == @pen
    and later.steps_shown() >= @steps_shown()
    and identical(later.previewed, @previewed)
}

pub fn Round.switch_lookahead(edit self) {
  claim every cell: Cell {
    if (old self).has_shown(cell) { @has_shown(cell) }
  }

  claim @steps_shown() >= max((old self).steps_shown(), (old @lookahead).steps)

  // It takes no time, costs nothing and moves nothing.
  claim identical(self, Round { ..old self, lookahead: @lookahead, shown_until: @shown_until })
  claim if (old self).is_over() { identical(self, old self) } else { @lookahead != old @lookahead }

  if @is_over() { return }
  @shown_until = @steps_taken + @steps_shown()
  @lookahead = if @lookahead is :short { :long } else { :short }
}

pub fn Round.apply(edit self, control: Control) {
  claim every cell: Cell {
    if (old self).has_shown(cell) { @has_shown(cell) }
  }

  // A control draws nothing, scores nothing and leaves the pen where it is.
  claim identical(self, Round { ..old self, pen: @pen, previewed: @previewed })
  claim @pen.dot() == (old @pen).dot()
  claim if (old self).is_over() {
    identical(self, old self)
  } else {
    (old @pen).was_steered_to(@pen, control)
  }

  if @is_over() { return }
  @previewed.extend(@shown_course())
  @pen.apply(control)
}

pub fn Round.tick(edit self) {
  // A new patch is off the course as it is now, and as it has been since the last tick.
  claim every patch in @patches {
    (old @patches).has(patch)
      or every cell in patch.cells { not (old self).has_shown(cell) and not @has_shown(cell) }
  }

  // What has been shown stays shown until the pen has passed it.
  claim @steps_taken + @steps_shown() >= old @steps_taken + (old self).steps_shown()
  claim @lookahead == old @lookahead

  // The pen takes a whole tick's steps, or those that are left of the round.
  claim any steps in 0..=steps_per_tick {
    (steps == steps_per_tick or @is_over()) and (old self).has_advanced_to(self, steps)
  }

  // A new patch has 15 seconds to go, and a new target is off the course.
  claim every patch in @patches {
    (old @patches).has(patch) or patch.dries_at == @ticks + 15 * ticks_per_second
  }

  claim every target in @targets {
    (old @targets).has(target) or every cell in target.cells { not @course().has(cell) }
  }

  claim @is_over() or @ticks == old @ticks + 1
  claim if (old self).is_over() { identical(self, old self) }

  if @is_over() { return }
  @previewed.extend(@shown_course())
  @move_pen()
  if @is_over() { return }

  prove (old self).has_advanced_to(self, steps_per_tick)

  // A target that was crossed has ink on it, so it can't appear again.
  prove every target in old @targets {
    if (old @pen).crosses(target.cells, steps_per_tick) {
      any cell in target.cells { @paper.is_inked(cell) }
    }
  } by {
    unfold (old @pen).crosses(target.cells, steps_per_tick) 5
  }

  @renew_targets_and_patches()
  prove (old self).has_advanced_to(self, steps_per_tick)
}

// The second half of a tick, in which time passes, old patches dry and new things appear.
fn Round.renew_targets_and_patches(edit self) {
  claim @pen == old @pen and identical(@paper, old @paper) and @score == old @score
  claim @ticks == old @ticks + 1
  claim every target in old @targets { @targets.has(target) }
  claim every target in @targets {
    (old @targets).has(target) or every cell in target.cells { not @course().has(cell) }
  }

  claim every patch in old @patches { @patches.has(patch) == (@ticks < patch.dries_at) }
  claim every patch in @patches {
    (old @patches).has(patch)
      or (patch.dries_at == @ticks + ticks_to_dry
        and every cell in patch.cells { not (old self).has_shown(cell) and not @has_shown(cell) })
  }

  @previewed.extend(@shown_course())
  @pass_time()

  // If a place doesn't suit, the next tick tries another.
  if @ticks >= @next_patch_at {
    @offer_patch(shapes.random_patch(edit @rng, @ticks + ticks_to_dry))
  }

  if @targets.size < max_targets { @offer_target(shapes.random_target(edit @rng)) }
  @previewed.clear()
}

// Moves the clock on by a tick, and removes the patches that have dried.
fn Round.pass_time(edit self) {
  @ticks += 1
  @patches.retain(patch => patch.dries_at > @ticks)
}

// All that these steps of the pen should have done to the round.
spec fn Round.has_advanced_to(self, later: Round, steps: Int) -> Bool {
  @has_moved_to(later, steps)
    and @has_inked_only_its_path(later, steps)
    and @has_smeared_its_path(later, steps)
    and @has_counted_its_path(later, steps)
    and @has_kept_missed_targets(later, steps)
    and @has_kept_missed_patches(later, steps)
}

// The pen has taken these steps of its course, and inked the cell at each of them. It hasn't gone
// on after coming to rest.
spec fn Round.has_moved_to(self, later: Round, steps: Int) -> Bool {
  later.pen == @pen.after(steps)
    and later.steps_taken == @steps_taken + steps
    and every step in 1..=steps {
      later.paper.is_inked(@pen.after(step).cell()) and not @pen.after(step - 1).is_at_rest()
    }
}

// All the old ink is still there, and new ink is only on the pen's path or a patch that it touched.
spec fn Round.has_inked_only_its_path(self, later: Round, steps: Int) -> Bool {
  every cell: Cell {
    if @paper.is_inked(cell) {
      later.paper.is_inked(cell)
    } else if later.paper.is_inked(cell) {
      @pen.crosses([cell], steps)
        or any patch in @patches { patch.cells.has(cell) and @pen.crosses(patch.cells, steps) }
    } else {
      true
    }
  }
}

// A patch that the pen touched is inked all over, unless the ink ran out.
spec fn Round.has_smeared_its_path(self, later: Round, steps: Int) -> Bool {
  every patch in @patches {
    if @pen.crosses(patch.cells, steps) and later.paper.ink > 0 {
      every cell in patch.cells { later.paper.is_inked(cell) }
    }
  }
}

// Each target and patch on the pen's path has counted once, and no other has.
spec fn Round.has_counted_its_path(self, later: Round, steps: Int) -> Bool {
  later.score.hits == @score.hits + @targets.count(target => @pen.crosses(target.cells, steps))
    and later.score.smears
      == @score.smears + @patches.count(patch => @pen.crosses(patch.cells, steps))
}

// A target stays until it's crossed.
spec fn Round.has_kept_missed_targets(self, later: Round, steps: Int) -> Bool {
  every target in @targets {
    later.targets.has(target) == not @pen.crosses(target.cells, steps)
  }
}

// A patch stays until it's touched or has dried.
spec fn Round.has_kept_missed_patches(self, later: Round, steps: Int) -> Bool {
  every patch in @patches {
    later.patches.has(patch)
      == (not @pen.crosses(patch.cells, steps) and later.ticks < patch.dries_at)
  }
}

fn Round.move_pen(edit self) {
  claim any steps in 0..=steps_per_tick {
    (steps == steps_per_tick or @is_over()) and (old self).has_advanced_to(self, steps)
  }

  claim every patch in @patches { (old @patches).has(patch) }
  claim every target in @targets { (old @targets).has(target) }
  claim identical(@previewed, old @previewed) and @ticks == old @ticks

  for steps in 0..steps_per_tick {
    invariant (old self).has_moved_to(self, steps)
    invariant (old self).has_inked_only_its_path(self, steps)
    invariant (old self).has_smeared_its_path(self, steps)
    invariant (old self).has_counted_its_path(self, steps)
    invariant @targets
      == (old @targets).filter(target => not (old @pen).crosses(target.cells, steps))
    invariant @patches == (old @patches).filter(patch => not (old @pen).crosses(patch.cells, steps))

    if @is_over() { return }
    @step()

    // What's left is what was left before this step, less what this step landed on.
    proof filter_again(
      old @targets,
      target => not (old @pen).crosses(target.cells, steps),
      target => target.covers(@pen.cell()),
      target => (old @pen).crosses(target.cells, steps + 1),
    )
    proof filter_again(
      old @patches,
      patch => not (old @pen).crosses(patch.cells, steps),
      patch => patch.covers(@pen.cell()),
      patch => (old @pen).crosses(patch.cells, steps + 1),
    )
  }
}

// Removing some items and then some more is the same as removing them all at once.
proof fn filter_again<T: Exact>(
  items: [T],
  was_kept: fn(T) -> Bool,
  goes_now: fn(T) -> Bool,
  is_gone: fn(T) -> Bool,
) {
  require every item in items { is_gone(item) == (not was_kept(item) or goes_now(item)) }
  claim items.filter(was_kept).filter(item => not goes_now(item))
    == items.filter(item => not is_gone(item))
  claim items.count(is_gone)
    == items.count(item => not was_kept(item)) + items.filter(was_kept).count(goes_now)
}

// Moves the pen by a dot at most, and deals with whatever it lands on.
fn Round.step(edit self) {
  proved require not @is_over()
  claim @pen == (old @pen).stepped() and @steps_taken == old @steps_taken + 1
  claim @paper.is_inked(@pen.cell())
  claim every cell: Cell {
    if (old @paper).is_inked(cell) { @paper.is_inked(cell) }
  }

  claim @targets == (old @targets).filter(target => not target.covers(@pen.cell()))
  claim @score.hits == old @score.hits + (old @targets).count(target => target.covers(@pen.cell()))

  // A patch that's touched is used up. Ink goes only there, and in the pen's own cell.
  claim @patches == (old @patches).filter(patch => not patch.covers(@pen.cell()))
  claim @score.smears
    == old @score.smears + (old @patches).count(patch => patch.covers(@pen.cell()))
  claim every cell: Cell {
    if @paper.is_inked(cell) and not (old @paper).is_inked(cell) {
      cell == @pen.cell()
        or (old @patches).any(patch => patch.covers(@pen.cell()) and patch.covers(cell))
    }
  }

  claim every patch in old @patches {
    if patch.covers(@pen.cell()) and @paper.ink > 0 {
      every cell in patch.cells { @paper.is_inked(cell) }
    }
  }

  @pen = @pen.stepped()
  @steps_taken += 1
  cell = @pen.cell()
  @paper.draw(@pen.dot())
  for _ in 0..@targets.count(target => target.covers(cell)) { @score.add_hit() }
  @targets.retain(target => not target.covers(cell))

  for at, patch in @patches {
    // The prover can find this by itself, but only after a long search.
    invariant every done in @patches[..at] {
      if done.covers(cell) and @paper.ink > 0 {
        every wet in done.cells { @paper.is_inked(wet) }
      }
    }

    if not patch.covers(cell) { continue }
    for wet in patch.cells { @paper.smear(wet) }
    @score.add_smear()
  }

  @patches.retain(patch => not patch.covers(cell))
}

// Places the target if it would be on clean paper, and off the course, so that it has to be earned.
fn Round.offer_target(edit self, target: Target) {
  proved require @targets.size < max_targets
  claim identical(self, Round { ..old self, targets: @targets, targets_placed: @targets_placed })
  claim @targets == old @targets
    or (@targets == old @targets + [target]
      and every cell in target.cells { not @course().has(cell) })

  course = @course()
  if target.cells.any(cell => @paper.is_inked(cell) or @is_taken(cell) or course.has(cell)) {
    return
  }

  @targets.push(target)
  @targets_placed += 1
}

fn Round.offer_patch(edit self, take patch: Patch) {
  proved require patch.dries_at == @ticks + ticks_to_dry
  claim identical(self, Round { ..old self, patches: @patches, next_patch_at: @next_patch_at })
  claim @patches == old @patches
    or (@patches == old @patches + [old patch]
      and every cell in (old patch).cells { not @previewed.has(cell) })

  if patch.cells.any(cell => @previewed.has(cell) or @is_taken(cell)) { return }
  @patches.push(patch)
  @next_patch_at = @ticks + ticks_between_patches
}

fn Round.is_taken(self, cell: Cell) -> Bool {
  @targets.any(target => target.covers(cell)) or @patches.any(patch => patch.covers(cell))
}
