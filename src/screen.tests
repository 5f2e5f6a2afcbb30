// What the player sees, cell by cell, set beside the round that's being played. The expected
// glyphs, colors and places are written out here, and share nothing with board.stet or panel.stet.
import random
import system { FakeDisk }
import extra/tui { Frame, Style }
import ./game { Game }
import ./grid { Cell }
import ./round { Round }

with Fs, Disk = FakeDisk.new()

data Glyph { char: Char, style: Style = Style {} }

// What's inside the border, leaving out the blank cells.
fn paper_shown(frame: Frame) -> Map<Cell, Glyph> {
  var shown = Map<Cell, Glyph>()
  for row, runs in frame.runs()[1..=21] {
    var column = -1
    for run in runs {
      for char in run.text.chars {
        if 0 <= column < 60 and char != ' ' {
          shown[Cell { column, row }] = Glyph { char, style: run.style }
        }

        column += 1
      }
    }
  }

  shown
}

// The pen's cell now, and at each step of the next second and a half.
fn coming_path(round: Round) -> Set<Cell> {
  var pen = copy round.pen, path = Set.of([round.pen.cell()])
  for _ in 0..120 {
    pen = pen.stepped()
    path.add(pen.cell())
  }

  path
}

// All that should be over the ink. Where two things share a cell, the later one shows.
fn expected_over_ink(round: Round) -> Map<Cell, Glyph> {
  var expected = Map<Cell, Glyph>()
  if round.is_over() { return expected }

  path = coming_path(round)
  for cell in path {
    expected[cell] = Glyph { char: '·', style: Style { bold: true } }
  }

  for patch in round.patches {
    is_in_the_way = patch.cells.any(cell => path.has(cell))
    is_drying = round.ticks + 40 >= patch.dries_at
    for cell in patch.cells {
      expected[cell] = Glyph {
        char: if path.has(cell) { '!' } else if is_drying { '~' } else { '≈' },
        style: Style { color: if is_in_the_way { :red } else { :cyan }, dim: is_drying },
      }
    }
  }

  for target in round.targets {
    style = if target.cells.any(cell => path.has(cell)) {
      Style { color: :green, bold: true, reverse: true }
    } else {
      Style { color: :yellow, bold: true }
    }

    for at, char in ['(', 'o', ')'] { expected[target.cells[at]] = Glyph { char, style } }
  }

  expected[round.pen.cell()] = Glyph { char: '◆', style: Style { bold: true } }
  expected
}

fn expect_paper_shows(frame: Frame, round: Round) {
  shown = paper_shown(frame)
  over_ink = expected_over_ink(round)
  for cell, glyph in over_ink { expect (cell, shown.get(cell)) == (cell, glyph) }
  for cell, mark in round.paper.marks {
    if over_ink.has(cell) { continue }
    char = match mark {
      :line(dots) => Char.of(0x2800 + u32(dots))
      :smear => '░'
    }

    expect (cell, shown.get(cell)?.char) == (cell, char)
  }

  expect shown.keys().filter(cell => not over_ink.has(cell) and not round.paper.is_inked(cell))
    == []
}

const steering_keys: List<Text> = ["\x1b[A", "\x1b[B", "\x1b[C", "\x1b[D", "a", "d", "s", "w"]

// Plays a round with a random key about every half second, and passes on each new screen.
fn watch_round(seed: u32, look: fn(Frame, Round)) {
  var game = Game.new(seed), rng = random.new(seed)
  game.press(" ")
  look(game.frame(), game.app.round)
  while game.app.phase is :playing {
    if rng.chance(0.1) {
      game.session.send_keys(steering_keys[rng.below(steering_keys.size)])
      look(game.frame(), game.app.round)
    }

    game.session.advance(50ms)
    look(game.frame(), game.app.round)
  }
}

test "the paper shows the round and nothing else, after every key and tick" {
  set_time_limit(120s)
  var seen = Set<Text>()
  watch_round(each(1, 2), (frame, round) => {
    expect_paper_shows(frame, round)
    for _, glyph in expected_over_ink(round) { seen.add("{glyph.char} {glyph.style.color}") }
  })

  // The round has to have shown each state of a target and of a patch.
  expect seen.has_all(Set.of(["o yellow", "o green", "≈ cyan", "≈ red", "! red", "~ cyan"]))
}

test "a larger window shows the same screen in its middle" {
  var game = Game.new()
  small = game.screen()
  game.session.resize((100, 30))
  large = game.screen()
  for row, line in small.lines() { expect large.lines()[3 + row] == " ".repeat(10) + line }
}
