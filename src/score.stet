// A round's score. Each target in a streak is worth more than the last, up to a limit.

const points_per_target = 100
const max_multiplier = 5

pub type Score { pub readonly points: Size = 0, pub readonly hits: Size = 0, streak: Size = 0 }

pub fn Score.new() -> Score { Score {} }

pub fn Score.next_target_worth(self) -> Int { points_per_target * min(@streak + 1, max_multiplier) }

pub fn Score.add_hit(edit self) {
  @points += @next_target_worth()
  @hits += 1
  @streak += 1
}

test "targets are worth 100, 200 and so on up to 500" {
  var score = Score.new()
  for total in [100, 300, 600, 1000, 1500, 2000] {
    score.add_hit()
    expect score.points == total
  }
}
