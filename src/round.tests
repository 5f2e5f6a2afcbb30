// The ink, the score and the ways that a round ends, with no screen.
import ./players { random_control, run_to_end }

test "a round ends with the last drop, and then nothing changes" {
  var round = Round.new(1)
  var rng = random.new(1)
  while not round.is_over() {
    round.apply(random_control(edit rng))
    round.tick()
  }

  expect round.ending() == :out_of_ink and round.paper.marks.size == 600
  (last_pen, last_paper) = (round.pen, round.paper)
  round.apply(:slide(:across, :lower))
  round.tick()
  expect round.pen == last_pen and round.paper == last_paper
}

test "a round ends if the pen comes to rest with ink to spare" {
  swinging = Pendulum.new(:middle, reach / 10)
  var round = Round { ..Round.new(1), pen: Pen { across: swinging, down: swinging } }
  run_to_end(edit round)
  expect round.ending() == :at_rest and round.paper.ink > 0
}

test "the pen inks just the cells that the preview showed" (seed: Int) {
  var round = Round.new(seed)
  course = round.course()
  for _ in 0..30 { round.tick() }
  expect Set.of(round.paper.marks.keys()) == Set.of(course[1..])
}

test "the drawing has each dot that the pen has visited, and no other" (seed: Int) {
  var round = Round.new(seed), rng = random.new(seed), patterns = Map<Cell, u8>()
  for _ in 0..5 * ticks_per_second {
    if rng.chance(0.2) { round.apply(random_control(edit rng)) }
    var ahead = copy round.pen
    for _ in 0..4 {
      ahead = ahead.stepped()
      patterns.get_or_insert(ahead.cell(), 0) |= ahead.dot().bit()
    }

    round.tick()
  }

  for cell, mark in round.paper.marks {
    if mark is :line(pattern) { expect patterns.get(cell) == pattern }
  }
}

// A bare sheet, with the pen at the left edge and about to swing to and fro along row 10.
fn level_round() -> Round {
  pen = Pen { across: Pendulum.new(:top, -reach), down: Pendulum.new(:top, 0) }
  Round { pen, rng: random.new(1) }
}

fn Round.place_target(edit self, column: grid.Column, row: grid.Row) {
  @targets.push(Target.around(Cell { column, row }))
  @targets_placed += 1
}

test "a target counts once, though the pen crosses all of its cells, and comes back" {
  var round = level_round()
  round.place_target(30, 10)
  round.place_target(30, 9)
  for _ in 0..10 * pendulum.steps_per_second { round.step() }
  expect round.score.hits == 1 and round.score.points == 100
  expect round.targets == [Target.around(Cell { column: 30, row: 9 })]
}

test "a target counts if the pen only clips it between two ticks" {
  pen = Pen { across: Pendulum.new(:top, -reach), down: Pendulum.new(:upper, -reach) }
  var round = Round { pen, rng: random.new(1) }, clipped = 0
  for _ in 0..60 {
    path = round.course()[..=steps_per_tick]
    for cell in path {
      if cell.row == path[0].row or cell == path[steps_per_tick] or cell.column < 2 { continue }

      // Only the target's right end is on the path, and the pen isn't on it at either tick.
      target = Target.around(Cell { ..cell, column: cell.column - 1 })
      if target.covers(path[steps_per_tick]) { continue }
      var trial = Round { pen: round.pen, rng: random.new(1), targets: [target], targets_placed: 1 }
      trial.tick()
      expect trial.score.hits == 1
      clipped += 1
    }

    round.tick()
  }

  expect clipped > 0
}

test "the last drop of ink can still hit a target" {
  var round = level_round()
  round.place_target(2, 10)
  for cell in 0..598 {
    round.paper.draw(grid.Dot { x: cell % 60 * 2, y: cell / 60 * 4 })
  }

  run_to_end(edit round)
  expect round.ending() == :out_of_ink and round.score.hits == 1
  expect round.pen.cell() == Cell { column: 1, row: 10 }
}

// Three rows of two cells, in the way of `level_round`'s pen.
fn patch_in_the_way(dries_at: Size) -> Patch {
  cells = [9, 10, 11].flat_map(row => [Cell { column: 20, row }, Cell { column: 21, row }])
  Patch { cells, dries_at }
}

test "a patch that's touched smears once, at a drop for each cell, and ends the streak" {
  var round = level_round()
  round.place_target(10, 10)
  round.patches.push(patch_in_the_way(300))
  for _ in 0..10 * pendulum.steps_per_second { round.step() }
  expect round.score.hits == 1 and round.score.smears == 1 and round.patches.is_empty()
  expect round.score.next_target_worth() == 100
  expect round.paper.marks.count((_, mark) => mark is :smear) == 6

  // The pen has inked columns 0 to 58 of its row, and the smear four cells off that row.
  expect round.paper.ink == 600 - 59 - 4
}

test "a smear spreads only as far as the ink lasts" {
  var round = level_round()
  round.patches.push(patch_in_the_way(300))
  for cell in 0..577 {
    round.paper.draw(grid.Dot { x: cell % 60 * 2, y: (20 - cell / 60) * 4 })
  }

  while not round.is_over() { round.step() }
  expect round.ending() == :out_of_ink and round.paper.marks.size == 600
  expect round.pen.cell() == Cell { column: 20, row: 10 } and round.score.smears == 1
}

test "a patch that has dried is harmless" {
  var round = level_round()
  round.patches.push(patch_in_the_way(10))
  for _ in 0..30 { round.tick() }
  expect round.pen.cell().column > 21 and round.score.smears == 0
}

fn is_off_the_level(patch: Patch) -> Bool { patch.cells.all(cell => cell.row != 10) }

test "a patch that's never touched is there for exactly 15 seconds, and leaves no trace" {
  var round = level_round()
  while not round.patches.any(is_off_the_level) { round.tick() }
  patch = round.patches.first_where(is_off_the_level) else panic("it has just appeared")
  for _ in 0..299 { round.tick() }
  expect round.patches.has(patch)

  round.tick()
  expect not round.patches.has(patch) and not patch.cells.any(cell => round.paper.is_inked(cell))
}

test "until it ends, a try plays just as the free round does" (seed: Int) {
  set_time_limit(120s)
  var rng = random.new(seed)
  goal = rng.between(1, 14)
  lookahead = each(Lookahead.all)
  var free = Round.new(seed, none, lookahead), timed = Round.new(seed, goal, lookahead)
  while not timed.is_over() {
    expect (timed.pen, timed.paper, timed.score) == (free.pen, free.paper, free.score)
    expect timed.targets == free.targets and timed.patches == free.patches
    expect free.score.hits < goal and free.ticks < 1200
    if rng.chance(0.1) {
      control = random_control(edit rng)
      free.apply(control)
      timed.apply(control)
    } else if rng.chance(0.01) {
      free.switch_lookahead()
      timed.switch_lookahead()
    } else {
      free.tick()
      timed.tick()
    }
  }

  // The free round says how the try should have ended.
  if free.score.hits >= goal {
    expect timed.ending() == :cleared and timed.score.hits == goal
    expect timed.points() == timed.score.points + 2 * timed.paper.ink
  } else {
    expect (timed.pen, timed.paper, timed.score) == (free.pen, free.paper, free.score)
    expect timed.points() == free.score.points
    expect timed.ending() == (free.ending() else :out_of_time)
    expect free.is_over() or free.ticks == 1200
  }
}

test "a try ends at the very step that meets its goal, in the middle of a tick" {
  column = each(20..30)
  var round = Round { ..level_round(), goal: 1 }
  round.place_target(column, 10)
  var expected = copy round.pen
  while expected.cell().column < column - 1 { expected = expected.stepped() }
  run_to_end(edit round)
  expect round.ending() == :cleared and round.pen == expected
}

test "the first ending that applies is the one that counts" {
  var round = Round { ..level_round(), goal: 1, steps_taken: 4800 }
  expect round.ending() == :out_of_time
  round.pen.across = Pendulum.new(:top, 0)
  expect round.ending() == :at_rest
  for cell in 0..600 {
    round.paper.draw(grid.Dot { x: cell % 60 * 2, y: cell / 60 * 4 })
  }

  expect round.ending() == :out_of_ink
  round.score.add_hit()
  round.targets_placed += 1
  expect round.ending() == :cleared
}

test "the seconds left are rounded up" {
  (steps_taken, seconds) = each((0, 60), (79, 60), (80, 59), (4720, 1), (4799, 1), (4800, 0))
  expect Round { ..level_round(), goal: 1, steps_taken }.seconds_left() == seconds
}
