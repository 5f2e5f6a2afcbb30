// A round's score. Each target in a streak is worth more than the last, up to a limit, and a
// smear ends the streak.

const points_per_target = 100
const max_multiplier = 5

pub type Score {
  pub readonly points: Size = 0,
  pub readonly hits: Size = 0,
  pub readonly smears: Size = 0,
  streak: Size = 0,
}

pub fn Score.new() -> Score { Score {} }

pub fn Score.next_target_worth(self) -> Int { points_per_target * min(@streak + 1, max_multiplier) }

pub fn Score.add_hit(edit self) {
  @points += @next_target_worth()
  @hits += 1
  @streak += 1
}

pub fn Score.add_smear(edit self) {
  @smears += 1
  @streak = 0
}

test "targets are worth 100, 200 and so on up to 500" {
  var score = Score.new()
  for total in [100, 300, 600, 1000, 1500, 2000] {
    score.add_hit()
    expect score.points == total
  }
}

test "a smear keeps the points, but ends the streak" {
  var score = Score.new()
  score.add_hit()
  score.add_smear()
  expect score.points == 100 and score.next_target_worth() == 100
}
