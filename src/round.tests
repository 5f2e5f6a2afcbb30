fn Round.finish(edit self) {
  while not @is_over() { @tick() }
}

fn random_control(edit rng: random.Rng) -> Control {
  axis = pen.Axis.all[rng.below(2)]
  match rng.below(4) {
    0 => :push(axis, :backward)
    1 => :push(axis, :forward)
    2 => :slide(axis, :raise)
    else => :slide(axis, :lower)
  }
}

test "a round ends with the last drop, and then nothing changes" {
  var round = Round.new(1)
  var rng = random.new(1)
  while not round.is_over() {
    round.apply(random_control(edit rng))
    round.tick()
  }

  expect round.ending() == :out_of_ink and round.paper.marks.size == 600
  (last_pen, last_paper) = (round.pen, round.paper)
  round.apply(:slide(:across, :lower))
  round.tick()
  expect round.pen == last_pen and round.paper == last_paper
}

test "a round ends if the pen comes to rest with ink to spare" {
  swinging = Pendulum.new(:middle, reach / 10)
  var round = Round { ..Round.new(1), pen: Pen { across: swinging, down: swinging } }
  round.finish()
  expect round.ending() == :at_rest and round.paper.ink > 0
}

test "the pen inks just the cells that the preview showed" (seed: Int) {
  var round = Round.new(seed)
  preview = round.pen.preview()
  for _ in 0..30 { round.tick() }
  expect Set.of(round.paper.marks.keys()) == Set.of(preview[1..])
}
