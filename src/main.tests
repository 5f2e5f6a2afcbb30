// These tests run the real main on a fake terminal. Time is simulated, so waiting takes no time.
import sockets { FakeSignals }
import system { FakeDisk, FakeEnv, FakeLog, FakeStdin, FakeStdout }
import unix { FakeTerminal }

with Env = FakeEnv.new(),
  Fs, Disk = FakeDisk.new(),
  Log = FakeLog.new(),
  Signals = FakeSignals.new(),
  Stdin = FakeStdin { input: [], stays_open: true },
  Stdout, Console = FakeStdout.new(),
  Terminal = FakeTerminal.new()

test "q quits, and the terminal is put back" {
  // If the q were lost, the program would rightly keep running.
  run_as_written()
  Stdin.after(1s, " ")
  Stdin.after(2s, "qqy")
  expect main() == 0 and Terminal.mode is :normal
  expect Stdout.out.contains("Two Pendulums One Pen")
}

test "Ctrl-C isn't a success" {
  run_as_written()
  Stdin.after(1s, "\x03")
  expect main() == 130
}

test "Ctrl-C doesn't wait for an answer" {
  run_as_written()
  Stdin.after(1s, " qq")
  Stdin.after(2s, "\x03")
  expect main() == 130 and Stdout.out.contains("lose this drawing?")
}

test "the terminal is put back after SIGTERM" {
  run_as_written()  // If the signal were lost, the program would rightly keep running.
  if each(false, true) { Stdin.after(500ms, " qq") }  // It ends even while it's asking.
  Signals.after(1s, :term)
  _ = main()
  expect Terminal.mode is :normal and Signals.exit_signal == :term
}

test "it says so if there's no terminal" {
  Terminal.attached = false
  expect main() == 1 and Log.lines.any(line => line.contains("can't use the terminal"))
}

test "--seed chooses the round, which can be played to its end and saved" {
  set_time_limit(120s)
  run_as_written()
  Env.arguments = ["--seed", "1"]
  Stdin.after(1s, " ")
  Stdin.after(200s, "\r")
  Stdin.after(201s, "q")
  expect main() == 0
  saved = Fs.files.get("pendulums-1.txt") else panic("nothing was saved")
  expect saved.ends_with("round 1: 400 points, 3 targets, 9 smears\n")
}

test "--series starts a series, numbered by --seed or at random" {
  set_time_limit(120s)
  run_as_written()
  is_seeded = each(true, false)
  Env.arguments = if is_seeded { ["--series", "--seed", "6"] } else { ["--series"] }
  Stdin.after(1s, " ")
  Stdin.after(70s, "\r")
  Stdin.after(71s, "q")
  expect main() == 0 and Fs.files.size == 1
  expect Fs.files.keys()[0].starts_with("pendulums-series-")
  if is_seeded { expect Fs.files.has("pendulums-series-6.txt") }
}

test "after a pasted y the game goes on asking, and a typed Y quits with success" {
  run_as_written()
  Env.arguments = ["--seed", "7"]
  Stdin.after(1s, " qq")
  Stdin.after(2s, "\x1b[200~y\x1b[201~")
  Stdin.after(3s, "Y")
  start = Clock.monotonic()
  expect main() == 0 and Clock.monotonic() - start >= 3s
}

test "a seed that's out of range is refused" {
  Env.arguments = ["--seed", each("4294967296", "-1")]
  expect main() == 2
  expect Log.lines.any(line => line.contains("--seed must be from 0 to 4294967295"))
}
