// The view, running with no terminal, for tests to play and look at.
import extra/term_ui as ui
import extra/tui { Frame }
import ./app { App }
import ./grid { Cell }
import ./pen { Lookahead }
import ./round { Round }
import ./shapes { Patch, Target }
import ./view

// What Q and N ask, in a free round and in a series.
pub const quit_round_question = "Quit, and lose this drawing?   Y yes   any other key no"
pub const quit_series_question = "Quit, and lose these drawings?   Y yes   any other key no"

pub const new_round_question =
  "Start a new round, and lose this drawing?   Y yes   any other key no"

pub const new_series_question =
  "Start a new series, and lose these drawings?   Y yes   any other key no"

pub data Game { app: App, session: ui.Session }

pub fn Game.new(seed: u32 = 1, lookahead: Lookahead = :short) -> Game {
  Game { app: App.new(seed, false, lookahead), session: ui.Session.new((80, 24)) }
}

pub fn Game.series(seed: u32, lookahead: Lookahead = :short) -> Game {
  Game { app: App.new(seed, true, lookahead), session: ui.Session.new((80, 24)) }
}

pub fn Game.frame(edit self) -> Frame {
  @session.render((edit provider) => with ui.View = edit provider { view.show(edit @app) })
}

pub fn Game.screen(edit self) -> Text { @frame().text() }

pub fn Game.help_line(edit self) -> Text { @screen().lines()[23].trim() }

pub fn Game.expect_same_screen(edit self, take other: Game) { expect @screen() == other.screen() }

pub fn Game.press(edit self, keys: Str) {
  @session.send_keys(keys)
  _ = @frame()
}

pub fn Game.wait(edit self, time: Duration) {
  for _ in 0..time.ms() / 50 {
    @session.advance(50ms)
    _ = @frame()
  }
}

// Lets the round or the try that's running go on to its end, with no more keys.
pub fn Game.run_to_end(edit self) {
  while @app.phase is :playing { @app.tick() }
}

// Starts the round or the try that's waiting, and lets it run to its end.
pub fn Game.play_with_no_keys(edit self) {
  expect @app.phase is :ready
  @press(" ")
  @run_to_end()
}

// Starts it, and plays for this long at most, with → and then ↓ before the first tick and every 7
// seconds after it.
pub fn Game.play_with_pushes(edit self, time: Duration) {
  @press(" ")
  for tick in 0..time.ms() / 50 {
    if tick % 140 == 0 { @press("\x1b[C\x1b[B") }
    @app.tick()
  }
}

// The four lines of the panel that say how a series stands, with single spaces.
pub fn Game.standing(edit self) -> Text {
  @screen()
    .lines()[3..7]
    .map(line => line.split_text("│").list()[2].words().list().join(" "))
    .join(", ")
}

// Round 1, played until the ink has run out. The pushes keep the pen from coming to rest first. It
// takes no seed, since in some rounds they would hold the pen on a loop of old ink for ever.
pub fn Game.out_of_ink() -> Game {
  var game = Game.new(1)
  game.press(" ")
  while game.app.phase is :playing {
    if game.app.round.ticks % 100 == 0 { game.app.apply(:push(:across, :forward)) }
    if game.app.round.ticks % 120 == 0 { game.app.apply(:push(:down, :forward)) }
    game.app.tick()
  }

  game
}

// What a round really does with no keys, for the dots' length. `path` starts at the pen's cell.
pub data Outcome { path: Set<Cell>, counted: Set<Target> = Set(), smeared: Set<Patch> = Set() }

// Finds out by playing a copy of the round, so it shares nothing with the preview.
pub fn left_alone(round: Round) -> Outcome {
  var later = copy round, outcome = Outcome { path: Set.of([round.pen.cell()]) }
  ticks = if round.lookahead is :long { 60 } else { 30 }
  for _ in 0..ticks {
    var pen = copy later.pen
    (targets, patches) = (later.targets, later.patches)
    later.tick()
    while pen != later.pen {
      pen = pen.stepped()
      outcome.path.add(pen.cell())
      outcome.smeared.extend(patches.filter(patch => patch.cells.has(pen.cell())))
    }

    outcome.counted.extend(targets.filter(target => not later.targets.has(target)))
  }

  expect outcome.counted.size == later.score.hits - round.score.hits
  expect outcome.smeared.size == later.score.smears - round.score.smears
  outcome
}
