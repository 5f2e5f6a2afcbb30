// Series, played by the keys and judged by the screen and the disk.
import io
import system { FakeDisk }
import ./game { Game, new_series_question, quit_series_question }
import ./pen { Axis, Control, Pen }
import ./pendulum { Push }
import ./players { best_control }

with Fs, Disk = FakeDisk.new()

test "Tab switches between a free round and a series, until either has begun" {
  var game = Game.new(6)
  expect game.help_line().ends_with("Space start   Tab series   N new   Q quit")
  game.press("\t")
  game.expect_same_screen(Game.series(6))
  expect game.help_line().ends_with("Space start   Tab free round   N new   Q quit")
  game.press("\t")
  game.expect_same_screen(Game.new(6))

  game.press(each(" ", "  ", "\t ", "\t  "))
  begun = game.screen()
  game.press("\t")
  expect game.screen() == begun
}

test "a series is saved once after each try, and N asks while a sheet waits" {
  var game = Game.new(6)
  game.press("\t\t\t")
  game.play_with_no_keys()
  expect game.screen().contains(" Cleared: 1,174 points, 4 targets, 4 smears ")
  expect game.help_line() == "Space next sheet   Enter save the drawings   N new   Q quit"
  game.press("\r\r")
  expect game.help_line() == "Saved as pendulums-series-6.txt   Space next sheet   N new   Q quit"
  first = io.read_text("pendulums-series-6.txt")
  expect first.lines().size == 23 and first.ends_with("series 6: 1,174 points, 1 of 5 sheets\n")
  expect Fs.files.size == 1

  game.press(" ")
  waiting = game.screen()
  game.press("\t")
  game.wait(200ms)
  expect game.screen() == waiting and game.help_line().ends_with("Space start   N new   Q quit")
  var quitting = copy game
  quitting.press("q")
  expect quitting.session.has_quit()

  game.play_with_no_keys()
  var saving = copy game
  saving.press("\r")
  second = io.read_text("pendulums-series-6-2.txt")
  expect second.lines().size == 45 and second.lines()[..22] == first.lines()[..22]

  game.press(" n")
  expect game.help_line() == new_series_question
  game.press("y")
  game.expect_same_screen(Game.series(11))
  expect Fs.files.size == 2
}

test "after a miss, Space brings up the same sheet afresh" {
  var game = Game.series(8)
  fresh = game.app.round
  game.play_with_no_keys()
  expect game.screen().contains(" Out of time: 200 points, 2 targets, 6 smears ")
  expect game.help_line().starts_with("Space try again")
  game.press(" ")
  again = game.app.round
  expect game.app.phase is :ready and again.goal == 4 and again.targets == fresh.targets
  expect (again.pen, again.paper, again.score) == (fresh.pen, fresh.paper, fresh.score)
}

test "a save that fails can be tried again, and until then Q asks" {
  var game = Game.series(6)
  game.play_with_no_keys()
  Fs.free_bytes = 0
  game.press("\r")
  expect game.help_line()
    == "Not saved: the disk is full   Enter retry   Space next sheet   N new   Q quit"
  game.press("q")
  expect game.help_line() == quit_series_question
  Fs.free_bytes = 1_000_000
  game.press("x\r")
  expect game.help_line().starts_with("Saved as pendulums-series-6.txt")
}

test "Enter saves the tries that have ended while the next sheet waits, and nothing before the first" {
  var game = Game.series(6)
  game.press("\r")
  game.expect_same_screen(Game.series(6))
  expect Fs.files.is_empty()

  game.play_with_no_keys()
  game.press(" ")
  waiting = game.screen()
  expect game.help_line() == "Space start   Enter save the drawings   N new   Q quit"
  game.press("\r")
  text = io.read_text("pendulums-series-6.txt")
  expect text.lines().size == 23 and text.ends_with("series 6: 1,174 points, 1 of 5 sheets\n")
  expect game.help_line() == "Saved as pendulums-series-6.txt   Space start   N new   Q quit"
  game.wait(200ms)
  expect game.screen().lines()[..23] == waiting.lines()[..23]

  game.press("\rq")
  expect Fs.files.size == 1 and game.session.has_quit()
}

test "Enter saves the same file before and after Space, whether the try was cleared or missed" {
  var before = Game.series(each(6, 8))
  before.play_with_no_keys()
  var after = copy before
  before.press("\r \r")
  files = copy Fs.files
  Fs.files.clear()
  after.press(" \r")
  expect Fs.files == files and files.size == 1
  after.expect_same_screen(before)
}

test "a save that fails while a sheet waits can be tried again, but not while that try runs" {
  var game = Game.series(6)
  game.play_with_no_keys()
  Fs.free_bytes = 0
  game.press(each("\r ", " \r"))
  expect game.help_line()
    == "Not saved: the disk is full   Enter retry   Space start   N new   Q quit"

  Fs.free_bytes = 1_000_000
  var begun = copy game
  begun.press(" \r")
  expect Fs.files.is_empty()
  game.press("\r")
  expect game.help_line().starts_with("Saved as pendulums-series-6.txt")

  // That file doesn't hold the try that begins now.
  game.press(" qq")
  expect game.help_line().starts_with("Quit, and lose these drawings?")
}

test "before a series has begun, N goes on by five at once, and wraps" {
  var game = Game.series(4_294_967_293)
  game.press("n")
  game.expect_same_screen(Game.series(2))
}

test "the screen shows how the series stands, before and after each try" {
  var game = Game.series(6)
  for (sheet, before, caption, after) in [
    (
      1,
      "0 of 4, Seconds left 60, Misses 0 of 3, Total 0",
      "Cleared: 1,174 points, 4 targets, 4 smears",
      "4 of 4, Seconds left 34, Misses 0 of 3, Total 1,174",
    ),
    (
      2,
      "0 of 6, Seconds left 60, Misses 0 of 3, Total 1,174",
      "Cleared: 1,592 points, 6 targets, 4 smears",
      "6 of 6, Seconds left 33, Misses 0 of 3, Total 2,766",
    ),
    (
      3,
      "0 of 8, Seconds left 60, Misses 0 of 3, Total 2,766",
      "Out of time: 200 points, 2 targets, 6 smears",
      "2 of 8, Seconds left 0, Misses 1 of 3, Total 2,766",
    ),
    (
      3,
      "0 of 8, Seconds left 60, Misses 1 of 3, Total 2,766",
      "Out of time: 200 points, 2 targets, 6 smears",
      "2 of 8, Seconds left 0, Misses 2 of 3, Total 2,766",
    ),
  ] {
    label = "─ series 6, sheet {sheet} of 5 ─╮"
    expect game.screen().contains(label) and game.standing() == "Targets {before}"
    game.play_with_no_keys()
    expect game.screen().contains(label) and game.standing() == "Targets {after}"
    expect game.screen().contains(" {caption} ")
    if sheet == 1 { expect game.screen().contains("Score       1,174") }
    game.press(" ")
  }
}

test "the last drop can clear a sheet, and so can the last step" {
  (seed, ink, seconds, caption) = each(
    (316, 0, 7, " Cleared: 500 points, 4 targets, 9 smears "),
    (819, 84, 0, " Cleared: 668 points, 4 targets, 6 smears "),
  )

  var game = Game.series(u32(seed))
  game.play_with_pushes(60s)
  expect game.screen().contains(caption) and game.app.round.paper.ink == ink
  expect game.app.round.steps_taken == (60 - seconds) * 80
  expect game.standing().starts_with("Targets 4 of 4, Seconds left {seconds}, Misses 0 of 3")
}

test "in a running try N does nothing, and Q only pauses, which stops the time" {
  var game = Game.series(6)
  game.press(" n")
  game.wait(1s)
  game.press("q")
  game.wait(2s)
  expect game.help_line() == "Paused   Space resume   L long dots   N new   Q quit"
  expect game.app.seed == 6 and game.standing().contains("Seconds left 59")
}

fn Game.results(edit self) -> List<Text> {
  @paper_rows().filter(row => not row.is_empty()).map(row => "{row.trim()}")
}

test "once a series is lost, Space switches between the last drawing and the results" {
  var game = Game.series(6), drawings = List<List<Text>>()
  for tries in 0..5 {
    if tries > 0 { game.press(" ") }
    game.play_with_no_keys()
    drawings.push(game.paper_rows())
  }

  last_drawing = game.screen()
  expect last_drawing.contains(" Out of time: 200 points, 2 targets, 6 smears ")
  expect game.help_line().starts_with("Space results")
  game.press(" ")
  expect game.help_line().starts_with("Space last drawing")
  expect game.results() == [
    "Series lost",
    "Sheet 1, cleared: 1,174 points, 4 targets, 4 smears",
    "Sheet 2, cleared: 1,592 points, 6 targets, 4 smears",
    "Sheet 3, missed: 200 points, 2 targets, 6 smears",
    "Sheet 3, missed: 200 points, 2 targets, 6 smears",
    "Sheet 3, missed: 200 points, 2 targets, 6 smears",
    "Total: 2,766 points",
  ]

  game.press(" ")
  expect game.screen() == last_drawing

  // Either screen saves the drawings as they were shown, and switching doesn't allow a second save.
  game.press(each("\r \r", " \r \r"))
  text = io.read_text("pendulums-series-6.txt")
  expect Fs.files.size == 1 and text.lines().size == 111
  for at, rows in drawings {
    expect text.lines()[at * 22..at * 22 + 21].join("\n") == rows.join("\n")
  }
}

// Plays the try that's waiting, and steers it by the preview.
fn Game.steer(edit self) {
  @press(" ")
  while @app.phase is :playing {
    if @app.round.ticks % 2 == 0 and best_control(@app.round) is some(control) {
      @app.apply(control)
    }

    @app.tick()
  }
}

test "after two misses, clearing sheet 5 wins the series, and missing it loses" {
  set_time_limit(120s)
  var game = Game.series(34), total = 0
  for sheet in 1..=4 {
    if sheet is 2 | 4 {
      game.play_with_no_keys()
      game.press(" ")
    }

    game.steer()
    total += game.app.round.score.points + 2 * game.app.round.paper.ink
    game.press(" ")
  }

  // A pause of the seventh try has the most to save.
  var paused = copy game
  paused.press("  \r")
  expect io.read_text("pendulums-series-34.txt").lines().size == 133
  Fs.files.clear()

  var lost = copy game
  lost.play_with_no_keys()
  lost.press(" ")
  expect lost.results()[0] == "Series lost"
    and lost.results()[8] == "Total: {total.with_commas()} points"

  game.steer()
  total += game.app.round.score.points + 2 * game.app.round.paper.ink
  game.press(" \r")
  results = game.results()
  expect results[0] == "Series won" and results[8..] == ["Total: {total.with_commas()} points"]
  expect results[1..8].map(line => line.cut(':').0) == [
    "Sheet 1, cleared", "Sheet 2, missed", "Sheet 2, cleared", "Sheet 3, cleared",
    "Sheet 4, missed", "Sheet 4, cleared", "Sheet 5, cleared",
  ]

  text = io.read_text("pendulums-series-34.txt")
  expect text.lines().size == 155
    and text.ends_with(": {total.with_commas()} points, 5 of 5 sheets\n")
  for at in 1..=7 { expect text.lines()[at * 22 - 1] == results[at] }
}

test "the longest number fits, and a long reason leaves room for what Space will do" {
  var game = Game.series(4_294_967_295)
  expect game.screen().contains(" Two Pendulums One Pen ── series 4294967295, sheet 1 of 5 ─╮")
  game.play_with_no_keys()
  Fs.failing_syncs = 1
  game.press("\r")
  expect game.help_line()
    == "Not saved: the system reported an error   Enter retry   Space try again"

  Fs.files["pendulums-series-4294967295.txt"] = copy "mine".bytes
  game.press("\r")
  expect game.help_line()
    == "Saved as pendulums-series-4294967295-2.txt   Space try again   N new   Q quit"
  expect Fs.files.get("pendulums-series-4294967295.txt") == "mine".bytes
}

// A push that would leave its pendulum with a swing that more pushes can bring down to nothing.
fn braking_push(pen: Pen) -> Control? {
  for axis in Axis.all {
    for push in Push.all {
      var trial = copy pen
      trial.apply(:push(axis, push))
      (before, after) = if axis is :across {
        (pen.across, trial.across)
      } else {
        (pen.down, trial.down)
      }

      if after.swing() < before.swing() and after.swing() % 200_000 < 20_000 {
        return :push(axis, push)
      }
    }
  }

  none
}

test "a push that stops the pen is a miss" {
  var game = Game.series(6)
  game.press(" ")
  while game.app.phase is :playing {
    game.app.tick()
    expect game.app.phase is :playing
    if braking_push(game.app.round.pen) is some(push) { game.app.apply(push) }
  }

  expect game.screen().contains(" The pen has stopped: ")
  expect game.standing().ends_with("Misses 1 of 3, Total 0")
}

test "one target or one smear is in the singular, in the caption and in the file" {
  (seed, caption, line) = each(
    (
      31,
      " Cleared: 1,428 points, 4 targets, 1 smear ",
      "Sheet 1, cleared: 1,428 points, 4 targets, 1 smear",
    ),
    (
      26,
      " Out of time: 100 points, 1 target, 2 smears ",
      "Sheet 1, missed: 100 points, 1 target, 2 smears",
    ),
  )

  var game = Game.series(u32(seed))
  game.play_with_no_keys()
  expect game.screen().contains(caption)
  game.press("\r")
  expect io.read_text("pendulums-series-{seed}.txt").lines()[21] == line
}

test "a series that's lost on its first sheet has no points, and can still be saved" {
  var game = Game.series(8)
  for _ in 0..3 {
    game.play_with_no_keys()
    game.press(" ")
  }

  missed = "Sheet 1, missed: 200 points, 2 targets, 6 smears"
  expect game.results() == ["Series lost", missed, missed, missed, "Total: 0 points"]
  game.press("\r")
  text = io.read_text("pendulums-series-8.txt")
  expect text.lines().size == 67
  expect text.lines()[66] == "Two Pendulums One Pen, series 8: 0 points, 0 of 5 sheets"
}

test "a name that a folder has is taken too" {
  Fs.files["pendulums-series-6.txt"] = copy "mine".bytes
  io.make_folders("pendulums-series-6-2.txt")
  var game = Game.series(6)
  game.play_with_no_keys()
  game.press("\r")
  expect game.help_line().starts_with("Saved as pendulums-series-6-3.txt")
  expect io.read_text("pendulums-series-6-3.txt").lines().size == 23
  expect io.read_text("pendulums-series-6.txt") == "mine"
  expect io.list_names("pendulums-series-6-2.txt").is_empty()
}
