import math { tau }

fn Pendulum.run(edit self, time: Duration) {
  for _ in 0..time.ms() * steps_per_second / 1000 { @step() }
}

test "it follows a cosine of its notch's period that halves in 40 seconds" {
  notch = each(Notch.all)
  var pendulum = Pendulum.new(notch, reach)
  for second in 1..=40 {
    pendulum.run(1s)
    time = F64(second)
    exact = 0.5.pow(time / 40.0) * (tau * time / notch.period.float_seconds()).cos()
    expect (F64(pendulum.offset) / F64(reach) - exact).abs() < 0.005
  }
}

test "a push with the swing widens it, and one against it narrows it" {
  var pendulum = Pendulum.new(:lower, -500_000)
  pendulum.run(2.5s)  // It's now passing the middle, going forward.
  var helped = copy pendulum, hindered = copy pendulum
  helped.push(:forward)
  hindered.push(:backward)
  expect (helped.swing() - pendulum.swing() - 200_000).abs() < 100
  expect (pendulum.swing() - hindered.swing() - 200_000).abs() < 100
}

test "a second push is ignored for 0.3 seconds" {
  var pendulum = Pendulum.new(:middle, 0)
  pendulum.push(:forward)
  pendulum.run(290ms)
  before = pendulum
  pendulum.push(:forward)
  expect pendulum == before

  pendulum.step()
  pendulum.push(:forward)
  expect pendulum.swing() > 390_000
}

test "well-timed pushes take it to its reach and no farther" {
  var pendulum = Pendulum.new(each(Notch.all), 0), farthest = 0
  for _ in 0..2000 {
    pendulum.push(if pendulum.momentum < 0 { :backward } else { :forward })
    pendulum.step()
    farthest = max(farthest, pendulum.offset.abs())
  }

  expect 990_000 < farthest <= reach
}

test "raising the weight quickens the swing, and the weight stops at each end" {
  var pendulum = Pendulum.new(:middle, 0)
  pendulum.slide(:raise)
  expect pendulum.notch.period == 6s
  for _ in 0..9 { pendulum.slide(:raise) }
  expect pendulum.notch.period == 5s
  for _ in 0..9 { pendulum.slide(:lower) }
  expect pendulum.notch.period == 15s
}

// The farthest that it swings in the next 15 seconds, which is at least one whole swing.
fn Pendulum.extent(self) -> Int {
  var pendulum = self, farthest = 0
  for step in 1..=15 * steps_per_second {
    pendulum.step()

    // This undoes the friction, so that slow and fast swings can be compared.
    fading = 0.5.pow(F64(step) / F64(40 * steps_per_second))
    farthest = max(farthest, (F64(pendulum.offset.abs()) / fading).to_int_clamped(0, 2 * reach))
  }

  farthest
}

test "a slide keeps the swing's width, at any point in the swing" {
  var pendulum = Pendulum.new(each(Notch.all), 800_000)
  pendulum.run(each(0s, 1s, 2s, 4s, 8s, 11s))
  width = pendulum.extent()
  pendulum.slide(each(Slide.all))
  expect (pendulum.extent() - width).abs() < 2000
}

test "a slide neither ends nor lengthens the wait after a push" {
  var pendulum = Pendulum.new(:middle, 0)
  pendulum.push(each(Push.all))
  pendulum.run(100ms)
  pendulum.slide(each(Slide.all))
  pendulum.run(190ms)
  expect not pendulum.can_push()
  pendulum.step()
  expect pendulum.can_push()
}

test "left alone, it comes to rest" {
  var pendulum = Pendulum.new(:middle, reach)
  pendulum.run(3m)
  expect not pendulum.is_at_rest()
  pendulum.run(1m)
  expect pendulum.is_at_rest()
}
