// One pendulum. Its state is a point in a circle: one coordinate is how far it has swung, and the
// other is its momentum. A step turns that point a little and shrinks it a little, which is a
// swing that slowly dies away. It's all in whole numbers, so a swing repeats exactly.

pub const steps_per_second = 80

// How far a pendulum can swing from the middle, which is the radius of that circle.
pub const reach = 1_000_000

// The farthest that a pendulum moves in one step.
pub const max_stride = 16_100

const push_strength = reach / 5
const recovery_steps = steps_per_second * 3 / 10
const resting_swing = reach / 40

// The value that stands for 1 in `cosine` and `sine`.
const unit = 1_000_000

pub type Offset = Int where -reach <= it <= reach

// Where the weight sits on the rod. The rates are as 2:3:4:5:6, so any two of them draw a closed
// loop. `cosine` and `sine` are of one step's angle, times the friction that halves a swing in 40s.
pub table Notch | period: Duration | cosine: Int | sine: Int {
  top           | 5s               | 999_660     | 15_704
  upper         | 6s               | 999_698     | 13_087
  middle        | 7.5s             | 999_729     | 10_470
  lower         | 10s              | 999_753     | 7_852
  bottom        | 15s              | 999_770     | 5_235
}

// Forward is toward larger offsets, which on the paper is right or down.
pub type Push = backward | forward
pub type Slide = raise | lower

pub type Pendulum {
  pub readonly notch: Notch,
  pub readonly offset: Offset,
  momentum: Offset = 0,
  steps_to_recover: Size = 0,
}
  // It never has the energy to swing past its reach.
  claim @offset * @offset + @momentum * @momentum <= reach * reach

// The square of the swing's width.
spec fn Pendulum.energy(self) -> Int { @offset * @offset + @momentum * @momentum }

// Returns a pendulum that has been pulled aside and is about to be let go.
pub fn Pendulum.new(notch: Notch, offset: Offset) -> Pendulum { Pendulum { notch, offset } }

// In a step the swing doesn't widen, the weight stays put, and any wait gets a step shorter.
pub spec fn Pendulum.has_swung_to(self, later: Pendulum) -> Bool {
  later.energy() <= @energy()
    and later.notch == @notch
    and later.steps_to_recover == max(@steps_to_recover - 1, 0)
}

pub fn Pendulum.step(edit self) {
  claim (@offset - old @offset).abs() <= max_stride
  claim (old self).has_swung_to(self)

  (@offset, @momentum) = turned(@offset, @momentum, @notch)
  if @steps_to_recover > 0 { @steps_to_recover -= 1 }
}

fn turned(offset: Offset, momentum: Offset, notch: Notch) -> (Int, Int) {
  claim result.0 * result.0 + result.1 * result.1 <= offset * offset + momentum * momentum

  x = offset * notch.cosine + momentum * notch.sine
  y = momentum * notch.cosine - offset * notch.sine

  // Turning keeps the distance from the center, and every notch has some friction.
  prove x * x + y * y <= unit * unit * (offset * offset + momentum * momentum) by { cases notch }
  proof rounding_shrinks(x)
  proof rounding_shrinks(y)
  (x / unit, y / unit)
}

// Division rounds toward zero, so rounding never adds energy.
proof fn rounding_shrinks(x: Int) { claim unit * unit * (x / unit) * (x / unit) <= x * x }

// There's a short wait after each push, so that holding a key down is no substitute for timing.
pub fn Pendulum.can_push(self) -> Bool { @steps_to_recover == 0 }

// A push during the wait changes nothing. Any other starts a wait of 0.3 seconds, leaves the
// pendulum and its weight where they are, and never acts against the way that it was meant.
pub spec fn Pendulum.was_pushed_to(self, later: Pendulum, push: Push) -> Bool {
  if @steps_to_recover > 0 {
    later == self
  } else {
    later.steps_to_recover * 10 == steps_per_second * 3
      and later.offset == @offset
      and later.notch == @notch
      and if push is :forward { later.momentum >= @momentum } else { later.momentum <= @momentum }
  }
}

// A push along with the swing widens it, as far as the reach allows. One against it narrows it,
// unless the pendulum is moving so slowly that it's sent back faster than it came.
pub fn Pendulum.push(edit self, push: Push) {
  claim (old self).was_pushed_to(self, push)

  if not @can_push() { return }
  limit = (reach * reach - @offset * @offset).isqrt()
  impulse = match push {
    :backward => -push_strength
    :forward => push_strength
  }

  @momentum = (@momentum + impulse).clamp(-limit, limit)
  @steps_to_recover = recovery_steps
}

// Only the notch changes, so the swing and any wait after a push go on as they were.
pub spec fn Pendulum.was_slid_to(self, later: Pendulum, slide: Slide) -> Bool {
  later == Pendulum { ..self, notch: later.notch }
    and Int(later.notch) == (Int(@notch) + if slide is :raise { -1 } else { 1 }).clamp(0, 4)
}

// Moves the weight one notch, unless it's at that end of the rod. The swing keeps its width.
pub fn Pendulum.slide(edit self, slide: Slide) {
  claim (old self).was_slid_to(self, slide)

  position = match slide {
    :raise => Int(@notch) - 1
    :lower => Int(@notch) + 1
  }

  if Notch.all.get(position) is some(notch) { @notch = notch }
}

pub fn Pendulum.is_at_rest(self) -> Bool {
  // Its swing is under a fortieth of its reach.
  claim result == (40 * 40 * @energy() < reach * reach)

  @swing() < resting_swing
}

// How far from the middle it will swing, if it's left alone.
pub fn Pendulum.swing(self) -> Offset { (@offset * @offset + @momentum * @momentum).isqrt() }
