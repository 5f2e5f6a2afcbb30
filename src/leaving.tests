// Q and N, and the question that they ask before a drawing is lost.
import system { FakeDisk }
import ./game { Game, new_round_question, quit_round_question }

with Fs, Disk = FakeDisk.new()

fn running_round() -> Game {
  var game = Game.new(7)
  game.press(" ")
  game.wait(500ms)
  game
}

fn ended_round() -> Game {
  var game = running_round()
  game.run_to_end()
  game
}

test "a stray Q or N doesn't end a round that's being played" {
  var game = Game.new()
  game.press(" nq")
  expect game.app.seed == 1 and game.app.phase is :paused and not game.session.has_quit()
  game.press("qy")
  expect game.session.has_quit()
}

test "in a running try N does nothing, and Q only pauses, which stops the time" {
  var game = Game.series(6)
  game.press(" n")
  game.wait(1s)
  game.press("q")
  game.wait(2s)
  expect game.help_line() == "Paused   Space resume   L long dots   N new   Q quit"
  expect game.app.seed == 6 and game.standing().contains("Seconds left 59")
}

test "in a paused round, Q and N ask first, and only Y goes ahead" {
  var game = running_round()
  before = game.app.round
  game.press("q")
  paused = game.screen()
  expect game.help_line().starts_with("Paused")
  game.press("q")
  expect not game.session.has_quit() and game.help_line() == quit_round_question
  game.press("q")
  expect game.screen() == paused

  game.press("n")
  expect game.help_line() == new_round_question
  for key in [" ", "y"] {
    game.press(key)
    game.wait(200ms)
    expect game.screen() == paused and not game.session.has_quit()
  }

  game.press(" ")
  expect game.app.phase is :playing and game.app.round.pen == before.pen
  game.press("qq")
  game.press(each("y", "Y"))
  expect game.session.has_quit()
}

test "once a round has ended, Q and N ask until it's saved" {
  var game = ended_round()
  game.press("n")
  expect game.help_line() == new_round_question
  game.press("\r")
  expect game.help_line().starts_with("Enter save") and Fs.files.is_empty()
  game.press("q")
  expect game.help_line() == quit_round_question

  game.press("x\r")
  expect Fs.files.has("pendulums-7.txt")
  game.press("n")
  expect game.app.seed == 8 and game.app.phase is :ready
  game.press("q")
  expect game.session.has_quit()
}

test "N still asks after a save has failed" {
  var game = ended_round()
  Fs.free_bytes = 0
  game.press("\rn")
  expect game.help_line() == new_round_question
  game.press("y")
  var next = Game.new(8)
  expect game.screen() == next.screen()
}

test "in a window that's too small, the question takes the place of the notice" {
  var game = running_round()
  game.session.resize((60, 20))
  notice = game.screen()
  game.wait(50ms)
  expect game.app.phase is :paused and notice.contains("at least 80 by 24")
  game.press("q")
  expect game.screen().trim() == quit_round_question
  game.press("x")
  expect game.screen() == notice

  // This one is wider than the window, so it has to wrap.
  game.press("n")
  expect game.screen().words().list() == new_round_question.words().list()
  game.press("xqy")
  expect game.session.has_quit()
}

test "a key with Ctrl, Alt or Shift is an answer like any other, and Ctrl-Y isn't Y" {
  var game = running_round()
  game.press("q")
  paused = game.screen()
  game.press(each("q", "N"))
  game.press(each("\x19", "\x1by", "\x1b[1;2A", "\x1b[Z", "\x1a", "\x1b"))
  expect game.screen() == paused and not game.session.has_quit()
}

test "a pasted y isn't an answer, and a typed one still is" {
  var game = Game.new(7)
  game.press(" qq")
  game.press("\x1b[200~y\x1b[201~")
  expect game.help_line() == quit_round_question and not game.session.has_quit()
  game.press("Y")
  expect game.session.has_quit()
}

test "after the last free round, N brings up round 0" {
  var game = Game.new(4_294_967_295)
  game.press("n")
  game.expect_same_screen(Game.new(0))
}

test "before a series has begun, N goes on by five at once, and wraps" {
  var game = Game.series(4_294_967_293)
  game.press("n")
  game.expect_same_screen(Game.series(2))
}

// The inked cells of each drawing that the game still has, whether it has ended or is under way.
fn Game.drawings_held(self) -> List<Int> {
  if @session.has_quit() { return [] }
  var drawings = List<Int>()
  if @app.series is some(series) {
    drawings = series.tries.map(played => played.round.paper.marks.size)
  }

  is_among_tries = @app.series is not none and @app.phase is :over
  if @app.phase is not :ready and not is_among_tries { drawings.push(@app.round.paper.marks.size) }
  drawings
}

// How many drawings are in the longest of this round's or this series' files.
fn Game.drawings_on_disk(self) -> Int {
  kind = if @app.series is none { "round" } else { "series" }
  texts = Fs.files.values().filter(text => text.contains(", {kind} {@app.seed}: "))
  texts.map(text => text.count(byte => byte == '\n') / 22).max() else 0
}

fn Game.is_asking(edit self) -> Bool {
  @screen()
    .contains(if @app.series is none { "lose this drawing?" } else { "lose these drawings?" })
}

// Tries every run of up to `depth` keys. It goes by the screen and the disk, and not by what the
// game believes is saved or asked.
fn explore(game: Game, depth: Int) {
  if depth == 0 or game.session.has_quit() { return }
  var before = copy game
  (files, held, is_asking) = (copy Fs.files, game.drawings_held(), before.is_asking())
  ended = held.size - if game.app.phase is :playing | :paused { 1 } else { 0 }
  is_at_stake = held.size > game.drawings_on_disk()
  is_idle = not is_asking and game.app.phase is not :playing
  for key in ["q", "n", "y", " ", "\r", "\t", "w", "l", "\x1by"] {
    var after = copy before
    after.press(key)
    is_gone = after.drawings_held().size < held.size or after.drawings_held().sum() < held.sum()
    if is_at_stake { expect (key, is_gone) == (key, is_asking and key == "y") }
    expect (key, after.is_asking()) == (key, is_at_stake and is_idle and key is "q" | "n")

    // Enter keeps just the drawings that have ended.
    if key == "\r" and is_idle and Fs.free_bytes > 0 { expect after.drawings_on_disk() == ended }
    explore(after, depth - 1)
    Fs.files = files
  }
}

type Start = running | in_a_small_window | ended | with_a_full_disk

test "whatever is pressed, an unsaved drawing is lost just when Y answers the question" {
  set_time_limit(120s)
  start = each(Start.all)
  var game = if start is :running | :in_a_small_window { running_round() } else { ended_round() }
  if start is :in_a_small_window { game.session.resize((60, 20)) }
  if start is :with_a_full_disk { Fs.free_bytes = 0 }
  explore(game, 3)
}

test "whatever is pressed in a series, Q and N ask just when a try is unsaved, and only Y loses it" {
  set_time_limit(120s)
  (seed, tries) = each((6, 1), (6, 2), (8, 3))
  var game = Game.series(u32(seed))
  for played in 0..tries {
    if played > 0 { game.press("\r ") }
    game.play_with_no_keys()
  }

  // Two Spaces start the next try, if there is one.
  game.press(each("", "  "))
  if each(false, true) { Fs.free_bytes = 0 }
  explore(game, 3)
}
