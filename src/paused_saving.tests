// Enter, while a later try of a series is paused.
import io
import system { FakeDisk, FsError }
import ./game { Game, new_series_question, quit_series_question }

with Fs, Disk = FakeDisk.new()

const saved_line = "Paused   Space resume   Saved as pendulums-series-6.txt   L long dots"

fn first_sheet_cleared() -> Game {
  var game = Game.series(6)
  game.play_with_no_keys()
  game
}

// Presses Q and N, and takes each question away again.
fn Game.expect_leaving_asks(edit self) {
  for (key, question) in [("q", quit_series_question), ("n", new_series_question)] {
    @press(key)
    expect @help_line() == question
    @press("x")
  }
}

test "Enter saves the tries that have ended, and leaves the paused one to be saved later" {
  var game = first_sheet_cleared()
  game.press("  ")
  game.wait(each(0s, 1s))
  game.press(" ")
  paused = game.screen()
  expect game.help_line()
    == "Paused   Space resume   Enter save the drawings   L long dots   N new   Q quit"
  game.press("\r")
  expect game.help_line() == saved_line
  expect Fs.files.keys() == ["pendulums-series-6.txt"]
  first = io.read_text("pendulums-series-6.txt")
  expect first.lines().size == 23 and first.ends_with("series 6: 1,174 points, 1 of 5 sheets\n")
  game.wait(200ms)
  expect game.screen().lines()[..23] == paused.lines()[..23]
  game.press("\r")
  expect Fs.files.size == 1
  game.expect_leaving_asks()

  game.press(" ")
  game.run_to_end()
  expect game.screen().contains(" Cleared: 1,592 points, 6 targets, 4 smears ")
  game.expect_leaving_asks()
  game.press("\r")
  second = io.read_text("pendulums-series-6-2.txt")
  expect second.lines().size == 45 and second.ends_with("series 6: 2,766 points, 2 of 5 sheets\n")
  expect io.read_text("pendulums-series-6.txt") == first
  game.press("q")
  expect game.session.has_quit()
}

test "tries that were saved before the pause, or in an earlier one, aren't saved again" {
  var game = first_sheet_cleared()
  game.press(each("\r   ", " \r  ", "   \r  "))
  expect game.help_line() == saved_line and Fs.files.size == 1
  game.press("\r")
  expect Fs.files.size == 1
  game.expect_leaving_asks()
}

test "Enter does nothing in a paused first try, a paused free round or a running try" {
  var game = each(Game.series(6), Game.new(6), first_sheet_cleared())
  game.press("  ")
  before = game.screen()
  game.press("\r")
  expect Fs.files.is_empty() and game.screen() == before
}

test "a save that fails in a pause leaves the try paused, and can be tried again" {
  var game = first_sheet_cleared()
  Fs.free_bytes = 0
  game.press(each("   \r", "\r   "))
  expect game.app.phase is :paused and Fs.files.is_empty()
  expect game.help_line()
    == "Paused   Space resume   Not saved: the disk is full   Enter retry   L long dots"
  game.expect_leaving_asks()

  Fs.free_bytes = 1_000_000
  game.press("\r")
  expect Fs.files.keys() == ["pendulums-series-6.txt"]
  expect io.read_text("pendulums-series-6.txt").lines().size == 23
}

test "whatever stops a save, the help line says why, and what Space and Enter will do" {
  var paused = first_sheet_cleared()
  paused.press(each("   ", "   l"))
  for reason in FsError.all {
    if reason is :exists { continue }  // That only brings the next name.
    var game = copy paused
    Disk.publish.answer_next(:failed(reason))
    game.press("\r")
    why = if "{reason}".size <= 39 { "{reason}" } else { "{reason}"[..38] + "…" }
    expect game.help_line().contains("Space resume   Not saved: {why}   Enter retry")
  }
}

test "the help line has room for the longest number, and for the other dots" {
  var game = Game.series(4_294_967_295)
  game.play_with_no_keys()
  game.press("   l")
  expect game.help_line()
    == "Paused   Space resume   Enter save the drawings   L short dots   N new   Q quit"
  Fs.files["pendulums-series-4294967295.txt"] = copy "mine".bytes
  game.press("\r")
  expect game.help_line() == "Paused   Space resume   Saved as pendulums-series-4294967295-2.txt"
}

test "Enter saves in a window that's too small, and the notice about its size stays" {
  var game = first_sheet_cleared()
  game.press("  ")
  game.session.resize((60, 20))
  notice = game.screen()
  game.wait(50ms)
  expect game.app.phase is :paused and notice.contains("at least 80 by 24")
  game.press("\r")
  expect io.read_text("pendulums-series-6.txt").lines().size == 23 and game.screen() == notice
  game.session.resize((80, 24))
  expect game.help_line() == saved_line
}

test "a save that failed in a pause is forgotten when that try ends, and has taken no name" {
  var game = first_sheet_cleared()
  Fs.free_bytes = 0
  game.press("   \r")
  expect game.help_line().contains("Not saved: ")
  game.press(" ")
  game.run_to_end()
  expect game.help_line() == "Space next sheet   Enter save the drawings   N new   Q quit"

  Fs.free_bytes = 1_000_000
  game.press("\r")
  expect Fs.files.keys() == ["pendulums-series-6.txt"]
  expect io.read_text("pendulums-series-6.txt").lines().size == 45
}
