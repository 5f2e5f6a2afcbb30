// The view, running with no terminal, for tests to play and look at.
import extra/term_ui as ui
import extra/tui { Color, Frame }
import ./app { App }
import ./glyphs { Glyph, cells_showing, paper_shown }
import ./grid { Cell }
import ./outcome { left_alone }
import ./pen { Lookahead }
import ./players { best_control }
import ./view

// What Q and N ask, in a free round and in a series.
pub const quit_round_question = "Quit, and lose this drawing?   Y yes   any other key no"
pub const quit_series_question = "Quit, and lose these drawings?   Y yes   any other key no"

pub const new_round_question =
  "Start a new round, and lose this drawing?   Y yes   any other key no"

pub const new_series_question =
  "Start a new series, and lose these drawings?   Y yes   any other key no"

pub data Game { app: App, session: ui.Session }

pub fn Game.new(seed: u32 = 1, lookahead: Lookahead = :short) -> Game {
  Game { app: App.new(seed, false, lookahead), session: ui.Session.new((80, 24)) }
}

pub fn Game.series(seed: u32, lookahead: Lookahead = :short) -> Game {
  Game { app: App.new(seed, true, lookahead), session: ui.Session.new((80, 24)) }
}

pub fn Game.frame(edit self) -> Frame {
  @session.render((edit provider) => with ui.View = edit provider { view.show(edit @app) })
}

pub fn Game.screen(edit self) -> Text { @frame().text() }

pub fn Game.press(edit self, keys: Str) {
  @session.send_keys(keys)
  _ = @frame()
}

pub fn Game.wait(edit self, time: Duration) {
  for _ in 0..time.ms() / 50 {
    @session.advance(50ms)
    _ = @frame()
  }
}

// Lets the round or the try that's running go on to its end, with no more keys.
pub fn Game.run_to_end(edit self) {
  while @app.phase is :playing { @app.tick() }
}

// Starts the round or the try that's waiting, and lets it run to its end.
pub fn Game.play_with_no_keys(edit self) {
  expect @app.phase is :ready
  @press(" ")
  @run_to_end()
}

// Starts it, and plays for this long at most, with → and then ↓ before the first tick and every 7
// seconds after it.
pub fn Game.play_with_pushes(edit self, time: Duration) {
  @press(" ")
  for tick in 0..time.ms() / 50 {
    if tick % 140 == 0 { @press("\x1b[C\x1b[B") }
    @app.tick()
  }
}

// Plays the try that's waiting, and steers it by the preview.
pub fn Game.steer(edit self) {
  @press(" ")
  while @app.phase is :playing {
    if @app.round.ticks % 2 == 0 and best_control(@app.round) is some(control) {
      @app.apply(control)
    }

    @app.tick()
  }
}

// Series 6, whose first sheet is cleared with no keys.
pub fn Game.first_sheet_cleared() -> Game {
  var game = Game.series(6)
  game.play_with_no_keys()
  game
}

// Round 1, played until the ink has run out. The pushes keep the pen from coming to rest first. It
// takes no seed, since in some rounds they would hold the pen on a loop of old ink for ever.
pub fn Game.out_of_ink() -> Game {
  var game = Game.new(1)
  game.press(" ")
  while game.app.phase is :playing {
    if game.app.round.ticks % 100 == 0 { game.app.apply(:push(:across, :forward)) }
    if game.app.round.ticks % 120 == 0 { game.app.apply(:push(:down, :forward)) }
    game.app.tick()
  }

  game
}

// A free round that has run this long with no keys.
pub fn Game.with_no_keys(seed: u32, time: Duration) -> Game {
  var game = Game.new(seed)
  game.press(" ")
  for _ in 0..time.ms() / 50 { game.app.tick() }
  game
}

pub fn Game.help_line(edit self) -> Text { @screen().lines()[23].trim() }

// The four lines of the panel that say how a series stands, with single spaces.
pub fn Game.standing(edit self) -> Text {
  @screen()
    .lines()[3..7]
    .map(line => line.split_text("│").list()[2].words().list().join(" "))
    .join(", ")
}

// The 21 rows inside the border.
pub fn Game.paper_rows(edit self) -> List<Text> {
  @screen().lines()[1..22].map(line => "{line.split_text("│").list()[1].trim_end()}")
}

pub fn Game.results(edit self) -> List<Text> {
  @paper_rows().filter(row => not row.is_empty()).map(row => "{row.trim()}")
}

pub fn Game.glyph_at(edit self, column: grid.Column, row: grid.Row) -> Glyph {
  paper_shown(@frame()).get(Cell { column, row }) else Glyph { char: ' ' }
}

// The color of the target whose middle is here.
pub fn Game.target_color(edit self, column: grid.Column, row: grid.Row) -> Color {
  glyph = @glyph_at(column, row)
  expect glyph.char == 'o'
  glyph.style.color
}

pub fn Game.cells_with(edit self, char: Char) -> Set<Cell> {
  cells_showing(paper_shown(@frame()), glyph => glyph.char == char)
}

pub fn Game.shows_color(edit self, color: Color) -> Bool {
  paper_shown(@frame()).any((_, glyph) => glyph.style.color == color)
}

pub fn Game.expect_same_screen(edit self, take other: Game) { expect @screen() == other.screen() }

// Holds the screen to what happens if no key is pressed from now on.
pub fn Game.expect_promises_kept(edit self) {
  shown = paper_shown(@frame())
  outcome = left_alone(@app.round)
  green = cells_showing(shown, glyph => glyph.style.color is :green)
  expect green == Set.of(outcome.counted.keys().flat_map(target => target.cells))
  red = cells_showing(shown, glyph => glyph.style.color is :red)
  expect red == Set.of(outcome.smeared.keys().flat_map(patch => patch.cells))
  expect cells_showing(shown, glyph => glyph.char == '!') == red.intersection(outcome.path)

  // The dots are the pen's whole path and no more, though a green target hides those under it.
  dots = cells_showing(shown, glyph => glyph.char is '·' | '◆' | '!')
  expect dots == outcome.path.difference(green)
}

pub fn Game.expect_dots_end_at(edit self, column: grid.Column, row: grid.Row) {
  expect @app.round.preview().path.last() == Cell { column, row }
  @expect_promises_kept()
}
