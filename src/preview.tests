// The preview's promises: what the dots and colors say will happen, set beside what then does.
import random
import system { FakeDisk }
import extra/tui { Style }
import ./game { Game }
import ./glyphs { Glyph }
import ./grid { Cell }
import ./pen { Lookahead }
import ./players { random_key }

with Fs, Disk = FakeDisk.new()

fn with_pushes(seed: u32, time: Duration) -> Game {
  var game = Game.new(seed)
  game.play_with_pushes(time)
  game
}

// The cells that the pen would go on to after this one, if the round didn't end there.
fn Game.cells_beyond(self, column: grid.Column, row: grid.Row) -> Set<Cell> {
  course = @app.round.course()
  end = course.find_last_where(cell => cell == Cell { column, row }) else panic("it's off course")
  expect end < course.size - 1
  Set.of(course[end + 1..])
}

test "a patch in the pen's way is marked before it smears" {
  var game = Game.new()
  game.press(" ")
  while game.app.round.score.smears == 0 {
    before = game.screen()
    game.wait(50ms)
    if game.app.round.score.smears == 1 { expect before.contains("!") and not before.contains("░") }
  }

  expect game.screen().contains("░░░")
}

test "the dots stop where the ink will run out, and a target beyond them is yellow" {
  var game = with_pushes(55, 56.5s)
  expect game.app.round.paper.ink == 2 and game.glyph_at(9, 10).char == '◆'
  expect game.target_color(26, 9) == :yellow
  expect game.glyph_at(20, 9).char == '·'
  expect not game.cells_with('·').has_any(game.cells_beyond(20, 9))

  game.wait(1.5s)
  expect game.screen().contains(" Out of ink: 1,300 points, 8 targets, 6 smears ")
}

test "the dots stop at a patch whose smear will take the last of the ink" {
  var game = with_pushes(203, 49.5s)
  expect game.app.round.paper.ink == 14 and game.target_color(15, 12) == :green
  expect game.glyph_at(21, 9).style.color == :red and game.glyph_at(26, 10).style.color == :cyan
  expect game.cells_with('!') == Set.of([Cell { column: 21, row: 10 }])
  expect not game.cells_with('·').has_any(game.cells_beyond(21, 10))

  game.wait(1.5s)
  expect game.screen().contains(" Out of ink: 1,000 points, 7 targets, 5 smears ")
}

test "a target that the last drop will hit is green" {
  var game = with_pushes(42, 86s)
  expect game.app.round.paper.ink == 4
  expect game.target_color(33, 15) == :green and game.target_color(32, 16) == :green

  var ended = copy game
  ended.wait(1.5s)
  expect ended.screen().contains(" Out of ink: 1,200 points, 8 targets, 8 smears ")
  last = ended.app.round.pen.cell()
  expect last.row == 16 and 31 <= last.column <= 33
  expect not game.cells_with('·').has_any(game.cells_beyond(last.column, last.row))
}

test "a patch that will have dried isn't red, and the dots go over it" {
  var game = Game.with_no_keys(24, 57s)
  patch = game.app.round.patches.first_where(patch => patch.covers(Cell { column: 26, row: 11 }))
    else panic("there's no patch there")
  crossing = Cell { column: 25, row: 10 }
  dot = Glyph { char: '·', style: Style { bold: true } }
  fading = Glyph { char: '~', style: Style { color: :cyan, dim: true } }
  for cell in patch.cells {
    expect game.glyph_at(cell.column, cell.row) == if cell == crossing { dot } else { fading }
  }

  expect game.app.round.score.smears == 7
  game.wait(1.5s)
  expect game.app.round.score.smears == 7
}

test "a patch is red if the pen reaches it on the last step before it dries" {
  var game = Game.with_no_keys(126, 38.5s)
  expect game.glyph_at(43, 10).style == Style { color: :red, dim: true }
  expect game.app.round.score.smears == 3
  game.wait(1.5s)
  expect game.app.round.score.smears == 4
}

test "the dots stop at the target that will clear the sheet, and nothing beyond is lit" {
  var game = Game.series(316), free = Game.with_no_keys(316, 9s)
  game.press(" ")
  game.wait(9s)
  expect game.standing().starts_with("Targets 3 of 4") and game.target_color(28, 16) == :green
  expect game.app.round.preview().path.last() == Cell { column: 29, row: 16 }
  expect not game.cells_with('·').has_any(game.cells_beyond(29, 16))
  expect game.target_color(16, 17) == :yellow and game.glyph_at(25, 18).style.color == :cyan
  expect free.target_color(16, 17) == :green and free.glyph_at(25, 18).style.color == :red

  game.wait(1.5s)
  expect game.screen().contains(" Cleared: 1,934 points, 4 targets, 0 smears ")
}

test "the dots stop where the time will run out, and a target beyond them is yellow" {
  var game = Game.series(65)
  game.play_with_pushes(59.5s)
  expect game.standing() == "Targets 3 of 4, Seconds left 1, Misses 0 of 3, Total 0"
  expect game.glyph_at(39, 9).char == '◆' and game.glyph_at(36, 9).char == '·'
  expect not game.cells_with('·').has_any(game.cells_beyond(36, 9))
  expect game.target_color(30, 9) == :yellow

  game.wait(500ms)
  expect game.screen().contains(" Out of time: 300 points, 3 targets, 4 smears ")
  expect game.standing() == "Targets 3 of 4, Seconds left 0, Misses 1 of 3, Total 0"
}

test "the long dots go over a patch that will have dried, though it hasn't begun to fade" {
  var game = Game.with_no_keys(29, 22s)
  game.press("l")
  game.expect_dots_end_at(46, 13)
  expect game.glyph_at(48, 12) == Glyph { char: '≈', style: Style { color: :cyan } }
  expect game.glyph_at(46, 12).char == '·'
}

test "the long dots stop at the target that will clear the sheet" {
  var game = Game.series(54), free = Game.with_no_keys(54, 26s)
  game.press(" ")
  game.wait(26s)
  game.press("l")
  free.press("l")
  game.expect_dots_end_at(39, 11)
  expect game.target_color(38, 11) == :green
  expect game.target_color(23, 7) == :yellow and free.target_color(23, 7) == :green

  game.wait(3s)
  expect game.screen().contains(" Cleared: 1,056 points, 4 targets, 4 smears ")
}

// A little more than the dots' length.
fn Game.ticks_in_sight(self) -> Int {
  if @app.round.lookahead is :long { 62 } else { 32 }
}

// Whether the pen is on course for a patch that it may or may not reach before it dries.
fn Game.is_racing_a_patch(self) -> Bool {
  @app.round.patches.any(patch => {
    patch.dries_at <= @app.round.ticks + @ticks_in_sight()
      and @app.round.course().any(cell => patch.covers(cell))
  })
}

// Plays a round with this chance of a key before each tick, and returns it once it's over. It tries
// the promises now and then, and at every tick from which a patch's end or the round's is in sight.
fn play_and_hold_to_promises(take game: Game, key_chance: F64) -> Game {
  var rng = random.new(game.app.seed), latest = Deque<Game>()
  game.press(" ")
  while game.app.phase is :playing {
    if rng.chance(key_chance) { game.press(random_key(edit rng)) }
    if rng.chance(key_chance / 5.0) { game.press("l") }
    if game.app.phase is not :playing { break }
    if rng.chance(0.01) or game.is_racing_a_patch() { game.expect_promises_kept() }
    latest.push_back(game)
    if latest.size > game.ticks_in_sight() { _ = latest.pop_front() }
    game.app.tick()
  }

  while latest.pop_front() is some(moment) {
    var earlier = copy moment
    earlier.expect_promises_kept()
  }

  game
}

test "the preview keeps its promises, whatever was pressed before" (
  seed: u32,
  lookahead: Lookahead,
) {
  set_time_limit(120s)
  _ = play_and_hold_to_promises(Game.new(seed, lookahead), 0.05)
}

// In each of these rounds, the pen stops just short of swinging into another cell.
test "the preview keeps its promises as the pen comes to rest" {
  set_time_limit(120s)
  game = Game.new(each(0, 9, 11), each(Lookahead.all))
  expect play_and_hold_to_promises(game, 0.0).app.round.ending() == :at_rest
}

test "the preview keeps its promises in a try, however that ends" (
  seed: u32,
  lookahead: Lookahead,
) {
  set_time_limit(120s)
  _ = play_and_hold_to_promises(Game.series(seed, lookahead), 0.05)
}
