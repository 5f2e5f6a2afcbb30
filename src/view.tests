// The keys, the clock and the window, in a free round.
import system { FakeDisk }
import ./game { Game }

with Fs, Disk = FakeDisk.new()

test "nothing moves until Space is pressed, and then the pen follows the dots" {
  var game = Game.new()
  first = game.screen()
  expect first.contains("·") and first.contains("Space start")

  // The line of help has one of each too.
  expect first.count("◆") == 1 + 1 and first.count("(o)") == 5 + 1
  game.wait(200ms)
  expect game.screen() == first

  destination = game.app.round.course().last()
  game.press(" ")
  game.wait(1.5s)
  expect game.app.round.pen.cell() == destination
  expect game.screen().contains("≈≈≈≈≈≈≈")
}

test "a tick comes every 50 ms, so the round's seconds are real ones" {
  var game = Game.new()
  game.press(" ")
  for elapsed_ms in 1..=200 {
    game.session.advance(1ms)
    _ = game.frame()
    expect game.app.round.ticks == elapsed_ms / 50
  }
}

test "each key works its own control, with or without Caps Lock" {
  (keys, control) = each(
    ("\x1b[D", Control.push(:across, :backward)),
    ("\x1b[C", Control.push(:across, :forward)),
    ("\x1b[A", Control.push(:down, :backward)),
    ("\x1b[B", Control.push(:down, :forward)),
    ("a", Control.slide(:across, :lower)),
    ("D", Control.slide(:across, :raise)),
    ("S", Control.slide(:down, :lower)),
    ("w", Control.slide(:down, :raise)),
  )

  var game = Game.new()
  var expected = copy game.app.round.pen
  expected.apply(control)
  expect expected != game.app.round.pen
  game.press(" {keys}")
  expect game.app.round.pen == expected
}

test "a pause stops both the pen and the controls" {
  var game = Game.new()
  game.press("  ")
  before = game.app.round.pen
  game.press("a\x1b[A")
  game.wait(200ms)
  expect game.app.round.pen == before and game.screen().contains("Paused")
}

test "a finished round shows just its drawing, and N starts another" {
  var game = Game.out_of_ink()
  game.press(" ")
  expect game.app.phase is :over and not game.screen().contains("◆")
  game.press("ny")
  expect game.app.phase is :ready and game.app.seed == 2 and game.app.round.paper.ink == 600
}

test "a round that's left alone ends when the pen stops" {
  var game = Game.new()
  game.play_with_no_keys()
  expect game.screen().contains(" The pen has stopped: 400 points, 3 targets, 9 smears ")
}

test "the round is paused if the window becomes too small to show it" {
  var game = Game.new()
  game.press(" ")
  game.session.resize(each((79, 24), (80, 23)))
  expect game.screen().contains("at least 80 by 24")
  game.wait(200ms)
  expect game.app.phase is :paused and game.app.round.paper.ink == 600
}

test "the panel shows the ink, and each weight's place and period" {
  var game = Game.new()
  game.press(" ddddssss")
  game.wait(1s)
  lines = game.screen().lines().map(line => "{line}")
  expect lines[2].ends_with("Ink █████████ {game.app.round.paper.ink}")
  expect lines[5].ends_with("Across         5s") and lines[7].contains("●")
  expect lines[14].ends_with("Up and down   15s") and lines[20].contains("●")
  expect lines[11].contains("│ ←") and lines[11].ends_with("→")
  expect lines[20].contains("│ ↑") and lines[20].ends_with("↓")
}
