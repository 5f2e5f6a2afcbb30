import ./players { run_to_end }

fn Series.play_with_no_keys(edit self, seed: u32) {
  var round = @next_try(seed, :short)
  run_to_end(edit round)
  @record(round)
}

test "a cleared sheet brings the next, a miss the same one, and the third miss loses" {
  var series = Series.new(), standings = List<(Int, Int, Int)>()
  while not series.is_over() {
    sheet = series.next_sheet()
    series.play_with_no_keys(6)
    standings.push((sheet, series.misses(), series.total()))
  }

  expect standings == [(1, 0, 1174), (2, 0, 2766), (3, 1, 2766), (3, 2, 2766), (3, 3, 2766)]
  expect not series.is_won()
  times = series.tries.map(played => 1s * played.round.steps_taken / 80)
  expect times == [26.4s, 27.1s, 60s, 60s, 60s]
  expect series.tries[..2].map(played => played.round.paper.ink) == [337, 296]
}

// A series that has cleared this many sheets. Which rounds it cleared them with doesn't matter.
fn having_cleared(count: Int) -> Series {
  var series = Series.new()
  series.play_with_no_keys(6)
  Series { tries: List.filled_by(count, at => Try { sheet: at + 1, round: series.tries[0].round }) }
}

test "each sheet has its own goal and round, and the rounds' numbers wrap" {
  cleared = each(0..5)
  (seed, numbers) =
    each((7, [7, 8, 9, 10, 11]), (4_294_967_294, [4_294_967_294, 4_294_967_295, 0, 1, 2]))
  (fresh, free) = (having_cleared(cleared).next_try(u32(seed), :short), Round.new(numbers[cleared]))
  expect fresh.goal == [4, 6, 8, 11, 14][cleared]
  expect fresh.pen == free.pen and fresh.targets == free.targets
  expect fresh.paper == free.paper and fresh.score == free.score and fresh.seconds_left() == 60
}
