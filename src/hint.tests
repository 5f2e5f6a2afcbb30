// The hint on the bottom border, when every target is outside the swings.
import random
import system { FakeDisk }
import ./game { Game }
import ./grid { Cell, Rectangle }
import ./players { random_key }

with Fs, Disk = FakeDisk.new()

const plain = "╰────────────────────────────────────────────────────────────╯"
const hinting = "╰──────── Swing wider: push the way the pen is going ────────╯"

// In a series, the panel has words on this row too.
fn Game.bottom_border(edit self) -> Text { @screen().lines()[22].cut_text("╯").0 + "╯" }

fn Game.span(self) -> (Int, Int, Int, Int) {
  Rectangle { top_left, bottom_right } = @app.round.pen.span()
  (top_left.column, bottom_right.column, top_left.row, bottom_right.row)
}

test "the hint comes as the last target drops out of reach, and goes with a push" {
  var game = Game.new(6)
  game.press(" ")
  for _ in 0..676 { game.app.tick() }
  expect game.bottom_border() == plain
  game.wait(50ms)
  expect game.span() == (15, 44, 6, 14) and game.bottom_border() == hinting
  game.press(" ")
  expect game.app.phase is :paused and game.bottom_border() == hinting

  game.press(" \x1b[B")
  expect game.app.round.targets.any(target => target.cells[1] == Cell { column: 17, row: 16 })
  expect game.span() == (15, 44, 4, 16) and game.bottom_border() == plain
}

test "the hint gives way to the caption when the round ends" {
  var game = Game.new(6)
  game.play_with_no_keys()
  expect game.bottom_border() == "╰─── The pen has stopped: 700 points, 5 targets, 5 smears ───╯"
}

test "left alone, the pen stays in the span, and hits nothing that was out of reach" (seed: u32) {
  set_time_limit(120s)
  var game = Game.new(seed), rng = random.new(seed)
  game.press(" ")
  for _ in 0..rng.below(800) {
    if rng.chance(0.01) { game.press(random_key(edit rng)) }
    game.app.tick()
  }

  (span, targets) = (game.app.round.pen.span(), game.app.round.targets)
  is_hinting = game.bottom_border() == hinting

  // This is as long as the slowest swing.
  for _ in 0..300 {
    expect span.covers(game.app.round.pen.cell())
    game.app.tick()
  }

  if is_hinting {
    expect targets.all(target => game.app.round.targets.has(target))
  }
}

test "the hint can show before the start, where steering does nothing, and in a try too" {
  var game = Game.new(637)
  expect game.bottom_border() == hinting
  for key in ["\x1b[C", "\x1b[B", "a", "w"] {
    game.press(key)
    game.expect_same_screen(Game.new(637))
  }

  game.press("\t")
  expect game.screen().contains("series 637, sheet 1 of 5") and game.bottom_border() == hinting
}
