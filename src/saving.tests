// Saving from the screen: when Enter saves, what the file holds, and what a failure does.
import io
import system { FakeDisk }
import extra/term_ui as ui
import ./app { App }
import ./game { Game, new_series_question, quit_series_question }

with Fs, Disk = FakeDisk.new()

// In a free round.

test "Enter saves just the drawing that's on the screen, with its score, and only once" {
  var game = Game.out_of_ink()
  game.press("\r\r")
  screen = game.screen()
  expect screen.contains("Saved as pendulums-1.txt") and Fs.files.size == 1

  text = io.read_text("pendulums-1.txt")
  (saved, shown) = (text.lines(), screen.lines())
  expect saved.size == 22
  for row in 0..21 {
    expect shown[row + 1].starts_with("│{saved[row].pad_end(60)}│")
  }

  expect saved[..21].sum(line => line.char_count() - line.count(" ")) == 600

  summary = saved[21].strip_prefix("Two Pendulums One Pen, round 1: ") else panic("no caption")
  expect summary.starts_with("{game.app.round.score.points.with_commas()} points, ")
  expect shown[22].contains(" Out of ink: {summary} ")
}

test "a drawing isn't saved before it's finished" {
  var game = Game.new()
  game.press("\r \r \r")
  expect Fs.files.is_empty()
}

test "N brings the round that its number names, which can be saved in its turn" {
  var game = Game.out_of_ink()
  game.press("\rn")
  var second = Game.new(2)
  expect game.screen() == second.screen() and game.screen().contains(" round 2 ")
  game.play_with_no_keys()
  game.press("\r")
  expect io.read_text("pendulums-2.txt").contains("round 2: ") and Fs.files.size == 2
}

test "saving leaves earlier files alone" {
  for name in ["pendulums-1.txt", "pendulums-1-2.txt"] { Fs.files[name] = copy "mine".bytes }
  var game = Game.out_of_ink()
  game.press("\r")
  expect game.screen().contains("Saved as pendulums-1-3.txt")
  expect io.read_text("pendulums-1.txt") == "mine" and io.read_text("pendulums-1-2.txt") == "mine"
}

test "a save that fails says so, and can be tried again" {
  var game = Game.out_of_ink()
  Fs.free_bytes = 0
  game.press("\r")
  expect game.screen().contains("Not saved: ") and Fs.files.is_empty()

  Fs.free_bytes = 1_000_000
  game.press("\r")
  expect game.screen().contains("Saved as pendulums-1.txt")
}

// A push that would stop the pen dead just now, if there is one.
fn stopping_key(app: App) -> Text? {
  ["\x1b[A", "\x1b[B", "\x1b[C", "\x1b[D"].first_where(keys => {
    var trial = Game { app, session: ui.Session.new((80, 24)) }
    trial.press(keys)
    trial.app.round.is_over()
  })
}

test "a push that stops the pen ends the round at once, so the drawing can be saved" {
  var game = Game.new()
  game.press(" ")
  while not game.app.round.pen.across.is_at_rest() { game.app.tick() }
  game.press("\x1b[B")
  while stopping_key(game.app) is none { game.app.tick() }
  expect not game.app.round.is_over()

  // Space comes before the next tick, and mustn't pause a round that has ended.
  key = stopping_key(game.app) else panic("the loop has just found one")
  game.press("{key} \r")
  expect game.screen().contains(" The pen has stopped: ")
  expect game.screen().contains("Saved as pendulums-1.txt")
}

// In a series, once a try has ended.

test "a series is saved once after each try, and N asks while a sheet waits" {
  var game = Game.new(6)
  game.press("\t\t\t")
  game.play_with_no_keys()
  expect game.screen().contains(" Cleared: 1,174 points, 4 targets, 4 smears ")
  expect game.help_line() == "Space next sheet   Enter save the drawings   N new   Q quit"
  game.press("\r\r")
  expect game.help_line() == "Saved as pendulums-series-6.txt   Space next sheet   N new   Q quit"
  first = io.read_text("pendulums-series-6.txt")
  expect first.lines().size == 23 and first.ends_with("series 6: 1,174 points, 1 of 5 sheets\n")
  expect Fs.files.size == 1

  game.press(" ")
  waiting = game.screen()
  game.press("\t")
  game.wait(200ms)
  expect game.screen() == waiting and game.help_line().ends_with("Space start   N new   Q quit")
  var quitting = copy game
  quitting.press("q")
  expect quitting.session.has_quit()

  game.play_with_no_keys()
  var saving = copy game
  saving.press("\r")
  second = io.read_text("pendulums-series-6-2.txt")
  expect second.lines().size == 45 and second.lines()[..22] == first.lines()[..22]

  game.press(" n")
  expect game.help_line() == new_series_question
  game.press("y")
  game.expect_same_screen(Game.series(11))
  expect Fs.files.size == 2
}

test "a save that fails can be tried again, and until then Q asks" {
  var game = Game.first_sheet_cleared()
  Fs.free_bytes = 0
  game.press("\r")
  expect game.help_line()
    == "Not saved: the disk is full   Enter retry   Space next sheet   N new   Q quit"
  game.press("q")
  expect game.help_line() == quit_series_question
  Fs.free_bytes = 1_000_000
  game.press("x\r")
  expect game.help_line().starts_with("Saved as pendulums-series-6.txt")
}

test "a name that a folder has is taken too" {
  Fs.files["pendulums-series-6.txt"] = copy "mine".bytes
  io.make_folders("pendulums-series-6-2.txt")
  var game = Game.first_sheet_cleared()
  game.press("\r")
  expect game.help_line().starts_with("Saved as pendulums-series-6-3.txt")
  expect io.read_text("pendulums-series-6-3.txt").lines().size == 23
  expect io.read_text("pendulums-series-6.txt") == "mine"
  expect io.list_names("pendulums-series-6-2.txt").is_empty()
}

test "one target or one smear is in the singular, in the caption and in the file" {
  (seed, caption, line) = each(
    (
      31,
      " Cleared: 1,428 points, 4 targets, 1 smear ",
      "Sheet 1, cleared: 1,428 points, 4 targets, 1 smear",
    ),
    (
      26,
      " Out of time: 100 points, 1 target, 2 smears ",
      "Sheet 1, missed: 100 points, 1 target, 2 smears",
    ),
  )

  var game = Game.series(u32(seed))
  game.play_with_no_keys()
  expect game.screen().contains(caption)
  game.press("\r")
  expect io.read_text("pendulums-series-{seed}.txt").lines()[21] == line
}

test "the last drawing and the results both save the drawings as they were shown, and only once" {
  var game = Game.series(6), drawings = List<List<Text>>()
  for tries in 0..5 {
    if tries > 0 { game.press(" ") }
    game.play_with_no_keys()
    drawings.push(game.paper_rows())
  }

  game.press("  ")
  game.press(each("\r \r", " \r \r"))
  text = io.read_text("pendulums-series-6.txt")
  expect Fs.files.size == 1 and text.lines().size == 111
  for at, rows in drawings {
    expect text.lines()[at * 22..at * 22 + 21].join("\n") == rows.join("\n")
  }
}

test "a series that's lost on its first sheet can still be saved" {
  var game = Game.series(8)
  for _ in 0..3 {
    game.play_with_no_keys()
    game.press(" ")
  }

  game.press("\r")
  text = io.read_text("pendulums-series-8.txt")
  expect text.lines().size == 67
  expect text.lines()[66] == "Two Pendulums One Pen, series 8: 0 points, 0 of 5 sheets"
}

test "the longest series saves six tries in a pause of its seventh, and all seven once it's won" {
  set_time_limit(120s)
  var game = Game.series(34), total = 0
  for sheet in 1..=5 {
    if sheet is 2 | 4 {
      game.play_with_no_keys()
      game.press(" ")
    }

    if sheet == 5 {
      var paused = copy game
      paused.press("  \r")
      expect io.read_text("pendulums-series-34.txt").lines().size == 133
      Fs.files.clear()
    }

    game.steer()
    total += game.app.round.score.points + 2 * game.app.round.paper.ink
    game.press(" ")
  }

  game.press("\r")
  (text, results) = (io.read_text("pendulums-series-34.txt"), game.results())
  expect text.lines().size == 155
    and text.ends_with(": {total.with_commas()} points, 5 of 5 sheets\n")
  for at in 1..=7 { expect text.lines()[at * 22 - 1] == results[at] }
}

// While the next try waits for Space.

test "Enter saves the tries that have ended while the next sheet waits, and nothing before the first" {
  var game = Game.series(6)
  game.press("\r")
  game.expect_same_screen(Game.series(6))
  expect Fs.files.is_empty()

  game.play_with_no_keys()
  game.press(" ")
  waiting = game.screen()
  expect game.help_line() == "Space start   Enter save the drawings   N new   Q quit"
  game.press("\r")
  text = io.read_text("pendulums-series-6.txt")
  expect text.lines().size == 23 and text.ends_with("series 6: 1,174 points, 1 of 5 sheets\n")
  expect game.help_line() == "Saved as pendulums-series-6.txt   Space start   N new   Q quit"
  game.wait(200ms)
  expect game.screen().lines()[..23] == waiting.lines()[..23]

  game.press("\rq")
  expect Fs.files.size == 1 and game.session.has_quit()
}

test "Enter saves the same file before and after Space, whether the try was cleared or missed" {
  var before = Game.series(each(6, 8))
  before.play_with_no_keys()
  var after = copy before
  before.press("\r \r")
  files = copy Fs.files
  Fs.files.clear()
  after.press(" \r")
  expect Fs.files == files and files.size == 1
  after.expect_same_screen(before)
}

test "a save that fails while a sheet waits can be tried again, but not while that try runs" {
  var game = Game.first_sheet_cleared()
  Fs.free_bytes = 0
  game.press(each("\r ", " \r"))
  expect game.help_line()
    == "Not saved: the disk is full   Enter retry   Space start   N new   Q quit"

  Fs.free_bytes = 1_000_000
  var begun = copy game
  begun.press(" \r")
  expect Fs.files.is_empty()
  game.press("\r")
  expect game.help_line().starts_with("Saved as pendulums-series-6.txt")

  // That file doesn't hold the try that begins now.
  game.press(" qq")
  expect game.help_line().starts_with("Quit, and lose these drawings?")
}

// While a later try is paused.

const saved_line = "Paused   Space resume   Saved as pendulums-series-6.txt   L long dots"

// Presses Q and N, and takes each question away again.
fn Game.expect_leaving_asks(edit self) {
  for (key, question) in [("q", quit_series_question), ("n", new_series_question)] {
    @press(key)
    expect @help_line() == question
    @press("x")
  }
}

test "Enter saves the tries that have ended, and leaves the paused one to be saved later" {
  var game = Game.first_sheet_cleared()
  game.press("  ")
  game.wait(each(0s, 1s))
  game.press(" ")
  paused = game.screen()
  expect game.help_line()
    == "Paused   Space resume   Enter save the drawings   L long dots   N new   Q quit"
  game.press("\r")
  expect game.help_line() == saved_line
  expect Fs.files.keys() == ["pendulums-series-6.txt"]
  first = io.read_text("pendulums-series-6.txt")
  expect first.lines().size == 23 and first.ends_with("series 6: 1,174 points, 1 of 5 sheets\n")
  game.wait(200ms)
  expect game.screen().lines()[..23] == paused.lines()[..23]
  game.press("\r")
  expect Fs.files.size == 1
  game.expect_leaving_asks()

  game.press(" ")
  game.run_to_end()
  expect game.screen().contains(" Cleared: 1,592 points, 6 targets, 4 smears ")
  game.expect_leaving_asks()
  game.press("\r")
  second = io.read_text("pendulums-series-6-2.txt")
  expect second.lines().size == 45 and second.ends_with("series 6: 2,766 points, 2 of 5 sheets\n")
  expect io.read_text("pendulums-series-6.txt") == first
  game.press("q")
  expect game.session.has_quit()
}

test "tries that were saved before the pause, or in an earlier one, aren't saved again" {
  var game = Game.first_sheet_cleared()
  game.press(each("\r   ", " \r  ", "   \r  "))
  expect game.help_line() == saved_line and Fs.files.size == 1
  game.press("\r")
  expect Fs.files.size == 1
  game.expect_leaving_asks()
}

test "Enter does nothing in a paused first try, a paused free round or a running try" {
  var game = each(Game.series(6), Game.new(6), Game.first_sheet_cleared())
  game.press("  ")
  before = game.screen()
  game.press("\r")
  expect Fs.files.is_empty() and game.screen() == before
}

test "a save that fails in a pause leaves the try paused, and can be tried again" {
  var game = Game.first_sheet_cleared()
  Fs.free_bytes = 0
  game.press(each("   \r", "\r   "))
  expect game.app.phase is :paused and Fs.files.is_empty()
  expect game.help_line()
    == "Paused   Space resume   Not saved: the disk is full   Enter retry   L long dots"
  game.expect_leaving_asks()

  Fs.free_bytes = 1_000_000
  game.press("\r")
  expect Fs.files.keys() == ["pendulums-series-6.txt"]
  expect io.read_text("pendulums-series-6.txt").lines().size == 23
}

test "Enter saves in a window that's too small, and the notice about its size stays" {
  var game = Game.first_sheet_cleared()
  game.press("  ")
  game.session.resize((60, 20))
  notice = game.screen()
  game.wait(50ms)
  expect game.app.phase is :paused and notice.contains("at least 80 by 24")
  game.press("\r")
  expect io.read_text("pendulums-series-6.txt").lines().size == 23 and game.screen() == notice
  game.session.resize((80, 24))
  expect game.help_line() == saved_line
}

test "a save that failed in a pause is forgotten when that try ends, and has taken no name" {
  var game = Game.first_sheet_cleared()
  Fs.free_bytes = 0
  game.press("   \r")
  expect game.help_line().contains("Not saved: ")
  game.press(" ")
  game.run_to_end()
  expect game.help_line() == "Space next sheet   Enter save the drawings   N new   Q quit"

  Fs.free_bytes = 1_000_000
  game.press("\r")
  expect Fs.files.keys() == ["pendulums-series-6.txt"]
  expect io.read_text("pendulums-series-6.txt").lines().size == 45
}
