// The L key, which switches between short dots and long ones.
import crc
import random
import system { FakeDisk }
import ./game { Game }
import ./pen { Lookahead }
import ./players { random_key }

with Fs, Disk = FakeDisk.new()

test "before the start, L lengthens the dots, and the targets that they turn green count" {
  var game = Game.new(13)
  expect game.glyph_at(56, 18).char == '◆' and not game.shows_color(:green)
  game.expect_dots_end_at(29, 15)
  game.press("L")
  game.expect_dots_end_at(4, 8)
  expect game.target_color(18, 13) == :green and game.target_color(10, 11) == :green

  game.press(" ")
  game.wait(3s)
  expect game.screen().contains("Score         300") and game.help_line().contains("L short dots")
}

test "in a pause, L shows more at once, and a second L brings back the first screen" {
  var game = Game.with_no_keys(6, 16s)
  game.press(" ")
  first = game.frame().runs()
  game.expect_dots_end_at(29, 14)
  expect not game.shows_color(:green) and not game.shows_color(:red)
  game.press("l")
  expect game.glyph_at(41, 16).style.color == :red and game.target_color(45, 12) == :green
  game.wait(200ms)
  expect game.help_line().starts_with("Paused")
  game.press("l")
  expect game.frame().runs() == first
}

test "the choice lasts through N, Tab and each new try" {
  var game = Game.new(5)
  game.press("ln\t")
  game.expect_same_screen(Game.series(6, :long))
  while game.app.series?.misses() == 0 {
    game.play_with_no_keys()
    game.press(" ")
    expect game.app.phase is :ready and game.app.round.lookahead is :long
  }

  game.press("ny\t")
  game.expect_same_screen(Game.new(11, :long))
  game.press("ln")
  game.expect_same_screen(Game.new(12))
}

test "after L, N and Tab bring the usual five targets, even on the long dots" {
  var game = Game.new(6), usual = Game.new(7)
  for (keys, label) in [("ln", " round 7 "), ("\t", " series 7, ")] {
    game.press(keys)
    expect game.screen().contains(label) and game.cells_with('o') == usual.cells_with('o')
    game.expect_dots_end_at(37, 17)
    expect game.target_color(17, 9) == :green
  }
}

test "L does nothing once a free round has ended" {
  lookahead = each(Lookahead.all)
  var game = Game.new(7, lookahead)
  game.play_with_no_keys()
  ended = copy game
  game.press("l")
  game.expect_same_screen(ended)
  game.press("ny")
  game.expect_same_screen(Game.new(8, lookahead))
}

test "L does nothing once a try has ended, and at a question only takes that away" {
  var game = Game.first_sheet_cleared()
  game.press("l ")
  game.expect_dots_end_at(15, 7)
  waiting = game.screen()
  game.press("q")
  expect game.help_line().starts_with("Quit, and lose these drawings?")
  game.press("l")
  expect game.screen() == waiting and waiting.contains("sheet 2 of 5")
}

test "L does nothing on the results" {
  var game = Game.series(8)
  for _ in 0..3 {
    game.play_with_no_keys()
    game.press(" ")
  }

  results = game.screen()
  game.press("l")
  expect game.screen() == results and results.contains("Series lost")
  game.press("ny")
  game.expect_same_screen(Game.series(13))
}

test "Ctrl-L and Alt-L aren't L" {
  var game = Game.new()
  game.press(each("\x0c", "\x1bl"))
  game.expect_same_screen(Game.new())
}

// The checksums are of the files that the game saved before it had long dots.
test "if L is never pressed, a round or a try saves the file that it always did" {
  set_time_limit(120s)
  for seed in 1..=8 {
    var game = if seed <= 4 { Game.new(u32(seed)) } else { Game.series(u32(seed)) }
    var rng = random.new(seed)
    game.press(" ")
    while game.app.phase is :playing {
      if rng.chance(0.05) { game.press(random_key(edit rng)) }
      game.app.tick()
    }

    game.press("\r")
  }

  expect Fs.files.map((_, bytes) => crc.crc32(0, bytes)) == [
    2576578316, 288879895, 2204176880, 670722008, 1278065749, 3577421055, 1244839885, 3328404679,
  ]
}
