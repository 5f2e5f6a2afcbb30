// What the help line offers, and what gives way when it's short of room.
import system { FakeDisk, FsError }
import ./game { Game }

with Fs, Disk = FakeDisk.new()

test "while a round or a try runs or is paused, the help line offers the dots that L would bring" {
  (keys, before, after) = each(
    (" ", "Arrows push   A D S W slide the weights   Space pause", ""),
    ("\t ", "Arrows push   A D S W slide the weights   Space pause", ""),
    ("  ", "Paused   Space resume", "   N new round   Q quit"),
    ("\t  ", "Paused   Space resume", "   N new   Q quit"),
  )

  var game = Game.new()
  game.press(keys)
  first = game.screen()
  expect game.help_line() == "{before}   L long dots{after}"
  game.press("l")
  expect game.help_line() == "{before}   L short dots{after}"
  expect game.screen().count("·") > first.count("·")
  game.press("L")
  expect game.screen() == first
}

test "the longest number fits, and a long reason leaves room for what Space will do" {
  var game = Game.series(4_294_967_295)
  expect game.screen().contains(" Two Pendulums One Pen ── series 4294967295, sheet 1 of 5 ─╮")
  game.play_with_no_keys()
  Fs.failing_syncs = 1
  game.press("\r")
  expect game.help_line()
    == "Not saved: the system reported an error   Enter retry   Space try again"

  Fs.files["pendulums-series-4294967295.txt"] = copy "mine".bytes
  game.press("\r")
  expect game.help_line()
    == "Saved as pendulums-series-4294967295-2.txt   Space try again   N new   Q quit"
  expect Fs.files.get("pendulums-series-4294967295.txt") == "mine".bytes
}

// The help line after a save that this has stopped.
fn line_after_failure(take game: Game, reason: FsError) -> Text {
  Disk.publish.answer_next(:failed(reason))
  game.press("\r")
  game.help_line()
}

test "whatever stops a save, the help line says why, and what Space and Enter will do" {
  var paused = Game.first_sheet_cleared()
  paused.press(each("   ", "   l"))
  for reason in FsError.all {
    if reason is :exists { continue }  // That only brings the next name.
    why = if "{reason}".size <= 39 { "{reason}" } else { "{reason}"[..38] + "…" }
    expect line_after_failure(paused, reason)
      .contains("Space resume   Not saved: {why}   Enter retry")
  }
}

test "the help line has room for the longest number, and for the other dots" {
  var game = Game.series(4_294_967_295)
  game.play_with_no_keys()
  game.press("   l")
  expect game.help_line()
    == "Paused   Space resume   Enter save the drawings   L short dots   N new   Q quit"
  Fs.files["pendulums-series-4294967295.txt"] = copy "mine".bytes
  game.press("\r")
  expect game.help_line() == "Paused   Space resume   Saved as pendulums-series-4294967295-2.txt"
}

test "outside a pause, only a series' N and Q give way, and the screen's edge cuts off the rest" {
  var free = Game.new(7), series = Game.first_sheet_cleared()
  free.play_with_no_keys()
  for reason in FsError.all {
    if reason is :exists { continue }  // That only brings the next name.
    failure = "Not saved: {reason}   Enter retry"
    expect line_after_failure(free, reason)
      == "{failure}   N new round   Q quit".first_bytes(79).trim()

    start = "{failure}   Space next sheet"
    expect line_after_failure(series, reason)
      == if start.size <= 62 { "{start}   N new   Q quit" } else { start.first_bytes(79).trim() }
  }
}

test "in a pause, the longer the reason, the more gives way" {
  var game = Game.first_sheet_cleared()
  game.press("   ")
  for (reason, line) in [
    (
      FsError.full,
      "Paused   Space resume   Not saved: the disk is full   Enter retry   L long dots",
    ),
    (FsError.not_folder, "Paused   Space resume   Not saved: it isn't a folder   Enter retry"),
    (
      FsError.cross_device,
      "Paused   Space resume   Not saved: the two are on different disks   Enter retry",
    ),
    (FsError.changed, "Space resume   Not saved: it has changed since it was read   Enter retry"),
    (
      FsError.link,
      "Space resume   Not saved: it's a symbolic link, which isn't foll…   Enter retry",
    ),
  ] {
    expect line_after_failure(game, reason) == line
  }
}
