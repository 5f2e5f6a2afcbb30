// Whole rounds, played through the same calls that the screen makes.
import random
import ./grid { Cell }
import ./pen { Pen }
import ./players { best_control, random_control }
import ./round { Round }

// Keeps the books as an onlooker would, from just what's on the screen before each tick.
type Onlooker {
  inked: Set<Cell> = Set(),
  hits: Int = 0,
  smears: Int = 0,
  streak: Int = 0,
  points: Int = 0,
  pen: Pen,
}

fn Onlooker.follow_tick(edit self, game: Round) {
  var targets = copy game.targets, patches = copy game.patches
  @pen = game.pen

  // A tick is 50 ms, which is the first four steps of the course.
  for cell in game.course()[1..=4] {
    if @inked.size == 600 or @pen.is_at_rest() { return }
    @pen = @pen.stepped()
    @inked.add(cell)
    if targets.find_where(target => target.cells.has(cell)) is some(at) {
      _ = targets.remove(at)
      @hits += 1
      @streak += 1
      @points += 100 * min(@streak, 5)
    }

    if patches.find_where(patch => patch.cells.has(cell)) is some(at) {
      for wet in patches.remove(at).cells {
        if @inked.size < 600 { @inked.add(wet) }
      }

      @smears += 1
      @streak = 0
    }
  }
}

// Plays a round with this chance of a key before each tick, and returns it once it's over.
fn play_before_onlooker(seed: u32, key_chance: F64) -> Round {
  var game = Round.new(seed), rng = random.new(seed)
  var onlooker = Onlooker { pen: game.pen }
  while not game.is_over() {
    if rng.chance(key_chance) { game.apply(random_control(edit rng)) }
    onlooker.follow_tick(game)
    game.tick()
    expect game.pen == onlooker.pen and game.paper.ink == 600 - onlooker.inked.size
    expect game.score.hits == onlooker.hits and game.score.smears == onlooker.smears
    expect game.score.points == onlooker.points
    expect game.targets.size <= 5 and game.patches.size <= 5
  }

  expect onlooker.inked.all(cell => game.paper.is_inked(cell))
  game
}

test "an onlooker agrees about the ink and the score, all through a round" (seed: u32) {
  set_time_limit(120s)
  _ = play_before_onlooker(seed, 0.2)
}

test "an onlooker agrees up to the very step at which the pen comes to rest" {
  set_time_limit(120s)
  expect play_before_onlooker(each(1, 2, 3), 0.0).ending() == :at_rest
}

type Player = idle | mashing | careful

// The total over six rounds, for a player who may press one key every half second.
fn total_points(player: Player) -> Int {
  var total = 0
  for seed in 1..=6 {
    var game = Round.new(seed), rng = random.new(seed)
    while not game.is_over() {
      if game.ticks % 10 == 0 {
        choice = match player {
          :idle => none
          :mashing => random_control(edit rng)
          :careful => best_control(game)
        }

        if choice is some(control) { game.apply(control) }
      }

      game.tick()
    }

    total += game.score.points
  }

  total
}

test "steering by the preview scores far more than mashing keys or doing nothing" {
  set_time_limit(120s)
  careful = total_points(:careful)
  expect careful > 2 * total_points(:mashing) and careful > 4 * total_points(:idle)
}
