// Where and when new targets and patches appear, and what counts as the path that was shown.
import system { FakeDisk }
import ./game { Game }
import ./outcome { left_alone }
import ./players { random_control }

with Fs, Disk = FakeDisk.new()

test "a round starts with five targets that are apart, and off the course" (seed: Int) {
  round = Round.new(seed)
  cells = Set.of(round.targets.flat_map(target => target.cells))
  expect cells.size == 15 and not cells.has_any(Set.of(round.course()))
}

test "a round starts the same way at either length of the dots" (seed: Int) {
  (short, long) = (Round.new(seed), Round.new(seed, lookahead: :long))
  expect long.targets == short.targets and long.pen == short.pen
}

test "a target that's hit is soon replaced" {
  var round = Round.new(each(1..=3))
  while round.score.hits == 0 { round.tick() }
  for _ in 0..ticks_per_second { round.tick() }
  expect round.targets.size == 5
}

// The dots are found by playing on, which shares nothing with the code that places a target.
test "a new target never appears on the dots, short or long" {
  set_time_limit(120s)
  lookahead = each(Lookahead.all)
  var appeared = 0
  for seed in 1..=12 {
    var round = Round.new(seed, none, lookahead), rng = random.new(seed)
    while not round.is_over() {
      if rng.chance(0.02) { round.apply(random_control(edit rng)) }
      before = round.targets
      round.tick()
      for target in round.targets.filter(target => not before.has(target)) {
        expect not left_alone(round).path.has_any(Set.of(target.cells))
        appeared += 1
      }
    }
  }

  expect appeared > 50
}

test "a new target waits for a place that's off the long dots" {
  var game = Game.new(7)
  game.press("l ")
  while game.app.round.targets_placed == 5 { game.app.tick() }
  expect game.app.round.ticks == 36
  expect game.app.round.targets.last()?.cells[1] == Cell { column: 51, row: 9 }
}

test "patches appear at least 3 seconds apart, and seldom much more" {
  var round = Round.new(each(1..=3)), appeared_at = List<Size>()
  for _ in 0..60 * ticks_per_second {
    before = round.patches
    round.tick()
    if round.patches.any(patch => not before.has(patch)) { appeared_at.push(round.ticks) }
  }

  expect appeared_at.size >= 19
  for at in 1..appeared_at.size { expect appeared_at[at] - appeared_at[at - 1] >= 60 }
}

test "patches keep appearing, and never where the course has been" (seed: Int) {
  var round = Round.new(seed, lookahead: each(Lookahead.all)), rng = random.new(seed), appeared = 0
  for _ in 0..10 * ticks_per_second {
    var shown = round.course()
    for _ in 0..rng.below(3) {
      round.apply(random_control(edit rng))
      shown += round.course()
    }

    before = round.patches
    round.tick()
    shown += round.course()
    for patch in round.patches {
      if before.has(patch) { continue }
      expect not patch.cells.any(cell => shown.has(cell))
      appeared += 1
    }
  }

  expect 3 <= appeared <= 4
}

test "no patch appears where the long dots have been and the pen has yet to go" (seed: Int) {
  var round = Round.new(seed), rng = random.new(seed), shown = List<Cell>()
  for _ in 0..10 * ticks_per_second {
    if rng.chance(0.1) {
      round.switch_lookahead()
      shown = round.course()
      round.switch_lookahead()
    }

    before = round.patches
    round.tick()
    for patch in round.patches {
      expect before.has(patch) or not patch.cells.any(cell => shown.has(cell))
    }

    shown.remove_range(0, min(4, shown.size))
  }
}

fn middle_of(patch: Patch) -> Cell {
  patch.cells.filter(cell => cell.row == patch.cells[0].row + 1)[3]
}

// Plays the first 3 seconds, and returns the tick at which the first patch appeared, and where.
fn Game.watch_first_patch(edit self) -> (Int, Cell) {
  @press(" ")
  while @app.round.patches.is_empty() { @app.tick() }
  first = (@app.round.ticks, middle_of(@app.round.patches[0]))
  while @app.round.ticks < 60 { @app.tick() }
  first
}

test "after Tab, patches still keep off what the long dots showed" {
  (start, keys) = each(
    (Game.new(58), "ll"),
    (Game.new(58), "ll\t\t"),
    (Game.new(58), "l\tl\t"),
    (Game.series(58), "ll\t"),
  )

  var game = copy start
  game.press(keys)
  expect game.watch_first_patch() == (4, Cell { column: 44, row: 18 })
  expect game.app.round.score.smears == 0
  game.run_to_end()
  expect game.screen().contains(" The pen has stopped: 600 points, 4 targets, 6 smears ")
}

test "a sheet that Tab brings up after L and L isn't spoiled by a patch on that path" {
  var game = Game.new(58)
  game.press("ll\t")
  game.play_with_no_keys()
  expect game.screen().contains(" Cleared: 1,098 points, 4 targets, 4 smears ")
}

test "a patch may appear beyond the short dots, if long ones weren't shown on this paper" {
  (seed, keys) = each((58, "\t\t"), (57, "lln"))
  var game = Game.new(u32(seed))
  game.press(keys)
  expect game.watch_first_patch() == (1, Cell { column: 40, row: 9 })
  expect game.app.round.score.smears == 1
}

test "a new try is fresh paper, where the last try's long dots don't count" {
  var game = Game.series(58)
  game.press("ll ssssaaaa")
  game.run_to_end()
  game.press(" ")
  expect game.screen().contains("sheet 1 of 5")
  expect game.watch_first_patch() == (1, Cell { column: 40, row: 9 })
}
