// What the player sees, cell by cell, set beside the round that's being played. The expected
// glyphs, colors and places are written out here, and share nothing with board.stet or panel.stet.
import random
import system { FakeDisk }
import extra/tui { Frame, Style }
import ./game { Game }
import ./glyphs { Glyph, cells_showing, panel_shown, paper_shown }
import ./grid { Cell }
import ./outcome { left_alone }
import ./pendulum { Pendulum }
import ./players { random_key, steering_keys }
import ./round { Round }

with Fs, Disk = FakeDisk.new()

// All that should be over the ink. Where two things share a cell, the later one shows.
fn expected_over_ink(round: Round) -> Map<Cell, Glyph> {
  var expected = Map<Cell, Glyph>()
  if round.is_over() { return expected }

  outcome = left_alone(round)
  path = outcome.path
  for cell in path {
    expected[cell] = Glyph { char: '·', style: Style { bold: true } }
  }

  for patch in round.patches {
    is_in_the_way = outcome.smeared.has(patch)
    is_drying = round.ticks + 40 >= patch.dries_at
    for cell in patch.cells {
      if path.has(cell) and not is_in_the_way { continue }
      expected[cell] = Glyph {
        char: if path.has(cell) { '!' } else if is_drying { '~' } else { '≈' },
        style: Style { color: if is_in_the_way { :red } else { :cyan }, dim: is_drying },
      }
    }
  }

  for target in round.targets {
    style = if outcome.counted.has(target) {
      Style { color: :green, bold: true, reverse: true }
    } else {
      Style { color: :yellow, bold: true }
    }

    for at, char in ['(', 'o', ')'] { expected[target.cells[at]] = Glyph { char, style } }
  }

  expected[round.pen.cell()] = Glyph { char: '◆', style: Style { bold: true } }
  expected
}

fn expect_paper_shows(frame: Frame, round: Round, over_ink: Map<Cell, Glyph>) {
  shown = paper_shown(frame)
  for cell, glyph in over_ink { expect (cell, shown.get(cell)) == (cell, glyph) }
  for cell, mark in round.paper.marks {
    if over_ink.has(cell) { continue }
    char = match mark {
      :line(dots) => Char.of(0x2800 + u32(dots))
      :smear => '░'
    }

    expect (cell, shown.get(cell)?.char) == (cell, char)
  }

  expect shown.keys().filter(cell => not over_ink.has(cell) and not round.paper.is_inked(cell))
    == []
}

// Plays a round with a random key about every half second, and passes on each new screen.
fn watch_round(seed: u32, keys: [Text], look: fn(Frame, Round)) {
  var game = Game.new(seed), rng = random.new(seed)
  game.press(" ")
  look(game.frame(), game.app.round)
  while game.app.phase is :playing {
    if rng.chance(0.1) {
      game.session.send_keys(random_key(edit rng, keys))
      look(game.frame(), game.app.round)
    }

    game.session.advance(50ms)
    look(game.frame(), game.app.round)
  }
}

test "the paper shows the round and nothing else, after every key and tick" {
  set_time_limit(120s)
  var seen = Set<Text>()
  watch_round(each(1, 2), each(steering_keys, steering_keys + ["l"]), (frame, round) => {
    over_ink = expected_over_ink(round)
    expect_paper_shows(frame, round, over_ink)
    for _, glyph in over_ink { seen.add("{glyph.char} {glyph.style.color}") }
  })

  // The round has to have shown each state of a target and of a patch.
  expect seen.has_all(Set.of(["o yellow", "o green", "≈ cyan", "≈ red", "! red", "~ cyan"]))
}

test "the ink changes color every 50 drops" {
  var game = Game.out_of_ink()
  shown = paper_shown(game.frame())
  colors = game.app.round.paper.marks.keys().map(cell => shown.get(cell)?.style.color)
  for drop in 1..600 {
    expect (colors[drop] != colors[drop - 1]) == (drop % 50 == 0)
  }
}

test "a larger window shows the same screen in its middle" {
  var game = Game.new()
  small = game.screen()
  game.session.resize((100, 30))
  large = game.screen()
  for row, line in small.lines() { expect large.lines()[3 + row] == " ".repeat(10) + line }
}

// The dots, the pen itself, and the marks that stand in for dots on a patch or a target.
fn Glyph.is_on_course(self) -> Bool { @char is '·' | '◆' | '!' or @style.color is :green }

fn Glyph.is_wet(self) -> Bool { @char is '≈' | '~' | '!' }

// This never looks at the round, so it holds the game to just what the player was shown.
test "by the screen alone, the pen keeps to the dots, and new patches keep off them" {
  set_time_limit(120s)
  var course = Set<Cell>(), dots = Set<Cell>(), wet = Set<Cell>(), newly_wet = 0
  watch_round(each(3, 4), steering_keys, (frame, _) => {
    shown = paper_shown(frame)
    course_now = cells_showing(shown, glyph => glyph.is_on_course())
    wet_now = cells_showing(shown, glyph => glyph.is_wet())
    if not course.is_empty() {
      expect course.has_all(cells_showing(shown, glyph => glyph.char == '◆'))
    }

    // A fading patch isn't new if it has only come out from under the dots.
    uncovered = cells_showing(shown, glyph => glyph.style.dim).intersection(dots)
    appeared = wet_now.difference(wet).difference(uncovered)
    expect not appeared.has_any(course) and not appeared.has_any(course_now)
    newly_wet += appeared.size
    (course, wet) = (course_now, wet_now)
    dots = cells_showing(shown, glyph => glyph.char == '·')
  })

  expect newly_wet > 100
}

test "if no key is pressed, the pen inks each dot that was shown and no other cell" (seed: u32) {
  var game = Game.new(seed)
  dots = cells_showing(paper_shown(game.frame()), glyph => glyph.char == '·')
  start = cells_showing(paper_shown(game.frame()), glyph => glyph.char == '◆')
  game.press(" ")
  game.wait(1.5s)

  // The pen may leave its first cell before it has drawn there.
  expect Set.of(game.app.round.paper.marks.keys()).union(start) == dots.union(start)
  expect start.size == 1 and not dots.is_empty()
}

fn panel_line(shown: Map<Cell, Glyph>, row: grid.Row) -> Text {
  var line = ""
  for column in 0..17 {
    line.push_char(shown.get(Cell { column, row })?.char else ' ')
  }

  line.trim_end()
}

fn expect_pendulum_shows(shown: Map<Cell, Glyph>, top: grid.Row, swinging: Pendulum) {
  notch = Int(swinging.notch)
  expect panel_line(shown, top).ends_with([" 5s", " 6s", " 7.5s", " 10s", " 15s"][notch])

  // At its widest, the rod leans 0.6 of a dot sideways for each dot down from its pivot.
  lean = F64(swinging.offset) / 1_000_000.0 * 0.6 * F64(4 * notch + 2)
  column = (17 + lean.to_int_clamped(-17, 16)) / 2
  expect shown.get(Cell { column, row: top + 2 + notch })?.char == '●'

  for arrow in [Cell { column: 0, row: top + 6 }, Cell { column: 16, row: top + 6 }] {
    expect shown.get(arrow)?.style
      == Style { bold: swinging.can_push(), dim: not swinging.can_push() }
  }
}

test "the panel shows the score, the ink and both pendulums, after every key and tick" {
  set_time_limit(120s)
  var best = 0
  watch_round(each(1, 2), steering_keys, (frame, round) => {
    shown = panel_shown(frame)
    (score, ink) = (round.score, round.paper.ink)
    expect panel_line(shown, 0) == "Score" + score.points.with_commas().pad_start(12)
    worth = "+{score.next_target_worth()}"
    expect panel_line(shown, 1) == if round.is_over() { "" } else { "Next target  {worth}" }

    // The gauge is empty only when the ink has all gone, and is red for the last 100 drops.
    filled = (ink * 9 + 599) / 600
    gauge = "█".repeat(filled) + "─".repeat(9 - filled)
    expect panel_line(shown, 2) == "Ink {gauge}" + "{ink}".pad_start(4)
    color = shown.get(Cell { column: 4, row: 2 })?.style.color
    if ink > 0 {
      expect color == if ink <= 100 { tui.Color.red } else { :magenta }
    }

    expect_pendulum_shows(shown, 5, round.pen.across)
    expect_pendulum_shows(shown, 14, round.pen.down)
    best = score.points
  })

  expect best > 0
}
