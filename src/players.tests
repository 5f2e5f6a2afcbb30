// Ways for a test to play a round: with no keys, with random ones, or by looking ahead.
import random
import ./pen { Control, Pen }
import ./round { Round }

pub fn run_to_end(edit round: Round) {
  while not round.is_over() { round.tick() }
}

const controls: List<Control> = [
  :push(:across, :backward),
  :push(:across, :forward),
  :push(:down, :backward),
  :push(:down, :forward),
  :slide(:across, :raise),
  :slide(:across, :lower),
  :slide(:down, :raise),
  :slide(:down, :lower),
]

pub fn random_control(edit rng: random.Rng) -> Control { controls[rng.below(controls.size)] }

// The checksums in long_dots.tests depend on this order.
pub const steering_keys: List<Text> = ["\x1b[A", "\x1b[B", "\x1b[C", "\x1b[D", "a", "d", "s", "w"]

pub fn random_key(edit rng: random.Rng, keys: [Text] = steering_keys) -> Text {
  keys[rng.below(keys.size)]
}

// How good a course looks: it should cross targets, and above all no patches.
fn promise(round: Round, trial: Pen) -> Int {
  course = trial.course(round.lookahead.steps)
  targets = round.targets.count(target => course.any(cell => target.covers(cell)))
  patches = round.patches.count(patch => course.any(cell => patch.covers(cell)))
  targets - 2 * patches
}

pub fn best_control(round: Round) -> Control? {
  var best: Control? = none, best_promise = promise(round, round.pen)
  for control in controls {
    var trial = copy round.pen
    trial.apply(control)
    if promise(round, trial) > best_promise {
      (best, best_promise) = (control, promise(round, trial))
    }
  }

  best
}
