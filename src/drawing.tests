import system { FakeDisk }
import tasks
import ./players { run_to_end }

with Fs, Disk = FakeDisk.new()

// The same seed, drawn for different lengths of time, gives different drawings under one name.
fn round_after(ticks: Int) -> Round {
  var round = Round.new(1)
  for _ in 0..ticks { round.tick() }
  round
}

test "games that save at the same moment each get a file of their own" {
  rounds = [round_after(5), round_after(10), round_after(15)]
  names = simulate(only: [], () => tasks.map(rounds, round => save(round, 1)))
  expect names.sorted() == ["pendulums-1-2.txt", "pendulums-1-3.txt", "pendulums-1.txt"]
  for at, name in names { expect Fs.files.get(name) == as_text(rounds[at], 1).bytes }
}

test "whatever the disk does, an earlier file is kept, and a saved drawing is whole" {
  round = round_after(10)
  Fs.files["pendulums-1.txt"] = copy "mine".bytes
  var name: Text? = none
  simulate(() => {
    name = save(round, 1) catch _ { none }
  })

  expect Fs.files.get("pendulums-1.txt") == "mine".bytes
  if name is some(saved) { expect Fs.files.get(saved) == as_text(round, 1).bytes }
  if Fs.files.get("pendulums-1-2.txt") is some(bytes) { expect bytes == as_text(round, 1).bytes }
}

test "a series' file has each try's drawing and line, in the order played, and then a summary" {
  var played = Series.new()
  while not played.is_over() {
    var round = played.next_try(6, :short)
    run_to_end(edit round)
    played.record(round)
  }

  expect save_series(played, 6) == "pendulums-series-6.txt"
  text = io.read_text("pendulums-series-6.txt")
  lines = text.lines()
  expect lines.size == 111 and text.ends_with("\n")
  expect [22, 44, 66, 88, 110, 111].map(number => lines[number - 1]) == [
    "Sheet 1, cleared: 1,174 points, 4 targets, 4 smears",
    "Sheet 2, cleared: 1,592 points, 6 targets, 4 smears",
    "Sheet 3, missed: 200 points, 2 targets, 6 smears",
    "Sheet 3, missed: 200 points, 2 targets, 6 smears",
    "Sheet 3, missed: 200 points, 2 targets, 6 smears",
    "Two Pendulums One Pen, series 6: 2,766 points, 2 of 5 sheets",
  ]

  for at, each_try in played.tries {
    alone = as_text(each_try.round, 6)
    expect lines[at * 22..at * 22 + 21] == alone.lines()[..21]
  }
}
