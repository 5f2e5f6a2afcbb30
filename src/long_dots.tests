// The L key, which switches between short dots and long ones.
import crc
import random
import system { FakeDisk }
import ./game { Game }
import ./grid { Cell }
import ./pen { Lookahead }
import ./players { random_key }
import ./shapes { Patch }

with Fs, Disk = FakeDisk.new()

test "the choice lasts through N, Tab and each new try" {
  var game = Game.new(5)
  game.press("ln\t")
  game.expect_same_screen(Game.series(6, :long))
  while game.app.series?.misses() == 0 {
    game.play_with_no_keys()
    game.press(" ")
    expect game.app.phase is :ready and game.app.round.lookahead is :long
  }

  game.press("ny\t")
  game.expect_same_screen(Game.new(11, :long))
  game.press("ln")
  game.expect_same_screen(Game.new(12))
}

test "L does nothing once a free round has ended" {
  lookahead = each(Lookahead.all)
  var game = Game.new(7, lookahead)
  game.play_with_no_keys()
  ended = copy game
  game.press("l")
  game.expect_same_screen(ended)
  game.press("ny")
  game.expect_same_screen(Game.new(8, lookahead))
}

test "L does nothing on the results" {
  var game = Game.series(8)
  for _ in 0..3 {
    game.play_with_no_keys()
    game.press(" ")
  }

  results = game.screen()
  game.press("l")
  expect game.screen() == results and results.contains("Series lost")
  game.press("ny")
  game.expect_same_screen(Game.series(13))
}

test "Ctrl-L and Alt-L aren't L" {
  var game = Game.new()
  game.press(each("\x0c", "\x1bl"))
  game.expect_same_screen(Game.new())
}

fn middle_of(patch: Patch) -> Cell {
  patch.cells.filter(cell => cell.row == patch.cells[0].row + 1)[3]
}

// Plays the first 3 seconds, and returns the tick at which the first patch appeared, and where.
fn Game.watch_first_patch(edit self) -> (Int, Cell) {
  @press(" ")
  while @app.round.patches.is_empty() { @app.tick() }
  first = (@app.round.ticks, middle_of(@app.round.patches[0]))
  while @app.round.ticks < 60 { @app.tick() }
  first
}

test "after Tab, patches still keep off what the long dots showed" {
  (start, keys) = each(
    (Game.new(58), "ll"),
    (Game.new(58), "ll\t\t"),
    (Game.new(58), "l\tl\t"),
    (Game.series(58), "ll\t"),
  )

  var game = copy start
  game.press(keys)
  expect game.watch_first_patch() == (4, Cell { column: 44, row: 18 })
  expect game.app.round.score.smears == 0
  game.run_to_end()
  expect game.screen().contains(" The pen has stopped: 600 points, 4 targets, 6 smears ")
}

test "a sheet that Tab brings up after L and L isn't spoiled by a patch on that path" {
  var game = Game.new(58)
  game.press("ll\t")
  game.play_with_no_keys()
  expect game.screen().contains(" Cleared: 1,098 points, 4 targets, 4 smears ")
}

test "a patch may appear beyond the short dots, if long ones weren't shown on this paper" {
  (seed, keys) = each((58, "\t\t"), (57, "lln"))
  var game = Game.new(u32(seed))
  game.press(keys)
  expect game.watch_first_patch() == (1, Cell { column: 40, row: 9 })
  expect game.app.round.score.smears == 1
}

test "a new try is fresh paper, where the last try's long dots don't count" {
  var game = Game.series(58)
  game.press("ll ssssaaaa")
  game.run_to_end()
  game.press(" ")
  expect game.screen().contains("sheet 1 of 5")
  expect game.watch_first_patch() == (1, Cell { column: 40, row: 9 })
}

test "a new target waits for a place that's off the long dots" {
  var game = Game.new(7)
  game.press("l ")
  while game.app.round.targets_placed == 5 { game.app.tick() }
  expect game.app.round.ticks == 36
  expect game.app.round.targets.last()?.cells[1] == Cell { column: 51, row: 9 }
}

// The checksums are of the files that the game saved before it had long dots.
test "if L is never pressed, a round or a try saves the file that it always did" {
  set_time_limit(120s)
  for seed in 1..=8 {
    var game = if seed <= 4 { Game.new(u32(seed)) } else { Game.series(u32(seed)) }
    var rng = random.new(seed)
    game.press(" ")
    while game.app.phase is :playing {
      if rng.chance(0.05) { game.press(random_key(edit rng)) }
      game.app.tick()
    }

    game.press("\r")
  }

  expect Fs.files.map((_, bytes) => crc.crc32(0, bytes)) == [
    2576578316, 288879895, 2204176880, 670722008, 1278065749, 3577421055, 1244839885, 3328404679,
  ]
}
