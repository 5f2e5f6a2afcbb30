// Series, played by the keys and judged by the screen.
import system { FakeDisk }
import ./game { Game }
import ./pen { Axis, Control, Pen }
import ./pendulum { Push }

with Fs, Disk = FakeDisk.new()

test "Tab switches between a free round and a series, until either has begun" {
  var game = Game.new(6)
  expect game.help_line().ends_with("Space start   Tab series   N new   Q quit")
  game.press("\t")
  game.expect_same_screen(Game.series(6))
  expect game.help_line().ends_with("Space start   Tab free round   N new   Q quit")
  game.press("\t")
  game.expect_same_screen(Game.new(6))

  game.press(each(" ", "  ", "\t ", "\t  "))
  begun = game.screen()
  game.press("\t")
  expect game.screen() == begun
}

test "after a miss, Space brings up the same sheet afresh" {
  var game = Game.series(8)
  fresh = game.app.round
  game.play_with_no_keys()
  expect game.screen().contains(" Out of time: 200 points, 2 targets, 6 smears ")
  expect game.help_line().starts_with("Space try again")
  game.press(" ")
  again = game.app.round
  expect game.app.phase is :ready and again.goal == 4 and again.targets == fresh.targets
  expect (again.pen, again.paper, again.score) == (fresh.pen, fresh.paper, fresh.score)
}

test "the screen shows how the series stands, before and after each try" {
  var game = Game.series(6)
  for (sheet, before, caption, after) in [
    (
      1,
      "0 of 4, Seconds left 60, Misses 0 of 3, Total 0",
      "Cleared: 1,174 points, 4 targets, 4 smears",
      "4 of 4, Seconds left 34, Misses 0 of 3, Total 1,174",
    ),
    (
      2,
      "0 of 6, Seconds left 60, Misses 0 of 3, Total 1,174",
      "Cleared: 1,592 points, 6 targets, 4 smears",
      "6 of 6, Seconds left 33, Misses 0 of 3, Total 2,766",
    ),
    (
      3,
      "0 of 8, Seconds left 60, Misses 0 of 3, Total 2,766",
      "Out of time: 200 points, 2 targets, 6 smears",
      "2 of 8, Seconds left 0, Misses 1 of 3, Total 2,766",
    ),
    (
      3,
      "0 of 8, Seconds left 60, Misses 1 of 3, Total 2,766",
      "Out of time: 200 points, 2 targets, 6 smears",
      "2 of 8, Seconds left 0, Misses 2 of 3, Total 2,766",
    ),
  ] {
    label = "─ series 6, sheet {sheet} of 5 ─╮"
    expect game.screen().contains(label) and game.standing() == "Targets {before}"
    game.play_with_no_keys()
    expect game.screen().contains(label) and game.standing() == "Targets {after}"
    expect game.screen().contains(" {caption} ")
    if sheet == 1 { expect game.screen().contains("Score       1,174") }
    game.press(" ")
  }
}

test "the last drop can clear a sheet, and so can the last step" {
  (seed, ink, seconds, caption) = each(
    (316, 0, 7, " Cleared: 500 points, 4 targets, 9 smears "),
    (819, 84, 0, " Cleared: 668 points, 4 targets, 6 smears "),
  )

  var game = Game.series(u32(seed))
  game.play_with_pushes(60s)
  expect game.screen().contains(caption) and game.app.round.paper.ink == ink
  expect game.app.round.steps_taken == (60 - seconds) * 80
  expect game.standing().starts_with("Targets 4 of 4, Seconds left {seconds}, Misses 0 of 3")
}

test "once a series is lost, Space switches between the last drawing and the results" {
  var game = Game.series(6)
  for tries in 0..5 {
    if tries > 0 { game.press(" ") }
    game.play_with_no_keys()
  }

  last_drawing = game.screen()
  expect last_drawing.contains(" Out of time: 200 points, 2 targets, 6 smears ")
  expect game.help_line().starts_with("Space results")
  game.press(" ")
  expect game.help_line().starts_with("Space last drawing")
  expect game.results() == [
    "Series lost",
    "Sheet 1, cleared: 1,174 points, 4 targets, 4 smears",
    "Sheet 2, cleared: 1,592 points, 6 targets, 4 smears",
    "Sheet 3, missed: 200 points, 2 targets, 6 smears",
    "Sheet 3, missed: 200 points, 2 targets, 6 smears",
    "Sheet 3, missed: 200 points, 2 targets, 6 smears",
    "Total: 2,766 points",
  ]

  game.press(" ")
  expect game.screen() == last_drawing
}

test "after two misses, clearing sheet 5 wins the series, and missing it loses" {
  set_time_limit(120s)
  var game = Game.series(34), total = 0
  for sheet in 1..=4 {
    if sheet is 2 | 4 {
      game.play_with_no_keys()
      game.press(" ")
    }

    game.steer()
    total += game.app.round.score.points + 2 * game.app.round.paper.ink
    game.press(" ")
  }

  var lost = copy game
  lost.play_with_no_keys()
  lost.press(" ")
  expect lost.results()[0] == "Series lost"
    and lost.results()[8] == "Total: {total.with_commas()} points"

  game.steer()
  total += game.app.round.score.points + 2 * game.app.round.paper.ink
  game.press(" ")
  results = game.results()
  expect results[0] == "Series won" and results[8..] == ["Total: {total.with_commas()} points"]
  expect results[1..8].map(line => line.cut(':').0) == [
    "Sheet 1, cleared", "Sheet 2, missed", "Sheet 2, cleared", "Sheet 3, cleared",
    "Sheet 4, missed", "Sheet 4, cleared", "Sheet 5, cleared",
  ]
}

// A push that would leave its pendulum with a swing that more pushes can bring down to nothing.
fn braking_push(pen: Pen) -> Control? {
  for axis in Axis.all {
    for push in Push.all {
      var trial = copy pen
      trial.apply(:push(axis, push))
      (before, after) = if axis is :across {
        (pen.across, trial.across)
      } else {
        (pen.down, trial.down)
      }

      if after.swing() < before.swing() and after.swing() % 200_000 < 20_000 {
        return :push(axis, push)
      }
    }
  }

  none
}

test "a push that stops the pen is a miss" {
  var game = Game.series(6)
  game.press(" ")
  while game.app.phase is :playing {
    game.app.tick()
    expect game.app.phase is :playing
    if braking_push(game.app.round.pen) is some(push) { game.app.apply(push) }
  }

  expect game.screen().contains(" The pen has stopped: ")
  expect game.standing().ends_with("Misses 1 of 3, Total 0")
}

test "a series that's lost on its first sheet has no points" {
  var game = Game.series(8)
  for _ in 0..3 {
    game.play_with_no_keys()
    game.press(" ")
  }

  missed = "Sheet 1, missed: 200 points, 2 targets, 6 smears"
  expect game.results() == ["Series lost", missed, missed, missed, "Total: 0 points"]
}
