import system { FakeDisk }
import tasks

with Fs, Disk = FakeDisk.new()

// The same seed, drawn for different lengths of time, gives different drawings under one name.
fn round_after(ticks: Int) -> Round {
  var round = Round.new(1)
  for _ in 0..ticks { round.tick() }
  round
}

test "games that save at the same moment each get a file of their own" {
  rounds = [round_after(5), round_after(10), round_after(15)]
  names = simulate(only: [], () => tasks.map(rounds, round => save(round, 1)))
  expect names.sorted() == ["pendulums-1-2.txt", "pendulums-1-3.txt", "pendulums-1.txt"]
  for at, name in names { expect Fs.files.get(name) == as_text(rounds[at], 1).bytes }
}

test "whatever the disk does, an earlier file is kept, and a saved drawing is whole" {
  round = round_after(10)
  Fs.files["pendulums-1.txt"] = copy "mine".bytes
  var name: Text? = none
  simulate(() => {
    name = save(round, 1) catch _ { none }
  })

  expect Fs.files.get("pendulums-1.txt") == "mine".bytes
  if name is some(saved) { expect Fs.files.get(saved) == as_text(round, 1).bytes }
  if Fs.files.get("pendulums-1-2.txt") is some(bytes) { expect bytes == as_text(round, 1).bytes }
}
