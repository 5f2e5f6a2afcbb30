// A sitting at the game: the current round, whether it's running, and any series that it's in.
import ./drawing
import ./pen { Control, Lookahead }
import ./round { Round }
import ./series { Series, Sheet, Try }

pub type Phase = ready | playing | paused | over

// Whether the drawings that have ended are in a file. One that's under way never is.
pub type Saving = unsaved | saved(Text) | failed(Text)

// The two ways to leave a free round or a series behind.
pub type Exit = quit | start_another

pub type App {
  // The number of the series if there is one, and otherwise of the free round.
  pub readonly seed: u32,
  pub readonly series: Series? = none,
  pub readonly round: Round,
  pub readonly phase: Phase = :ready,
  pub readonly saving: Saving = :unsaved,
  pub readonly shows_results: Bool = false,

  // How many of the series' tries its latest file holds.
  tries_in_file: ProofOnly<Size> = proof_only(0),

  // What the player is being asked to confirm, since it would lose the drawing.
  pub question: Exit? = none,
}
  // The drawing can be saved as soon as the round has ended, and no sooner.
  claim (@phase is :over) == @round.is_over()

  // There's nothing to lose before the start.
  claim if @phase is :ready { @round.is_untouched() }

  // A series counts as saved only while its file has every try that has ended, and a free round
  // only once it has ended.
  claim if @saving is :saved(_) {
    if @series is some(played) { 0 < @tries_in_file == played.tries.size } else { @phase is :over }
  }

  // A free round has no goal, and a try that hasn't ended has that of its series' next sheet.
  claim (@series is none) == (@round.goal is none)
  claim if @series is some(played) and @phase is not :over { played.is_waiting_for(@round) }
  claim if @shows_results { @series is some(played) and played.is_over() }

  // A try is in its series from the moment that it ends.
  claim if @series is some(played) and @phase is :over {
    played.tries.last() is some(last) and identical(last.round, @round)
  }

pub fn App.new(seed: u32, is_series: Bool = false, lookahead: Lookahead = :short) -> App {
  if not is_series { return App { seed, round: Round.new(seed, none, lookahead) } }
  fresh = Series.new()
  App { seed, round: fresh.next_try(seed, lookahead), series: fresh }
}

pub fn App.resume(edit self) {
  claim identical(self, App { ..old self, phase: @phase })
  claim @phase is :playing | :over

  if @phase is :ready | :paused { @phase = :playing }
}

pub fn App.pause(edit self) {
  claim identical(self, App { ..old self, phase: @phase })
  claim @phase is not :playing

  if @phase is :playing { @phase = :paused }
}

// A push has to be timed, so controls do nothing while the clock is stopped.
pub fn App.apply(edit self, control: Control) {
  claim if old @phase is :playing { Round.apply.calls.size == 1 } else { identical(self, old self) }
  claim if old @phase is :playing { (old @round.pen).was_steered_to(@round.pen, control) }
  claim (old self).has_recorded_any_ending(self)

  if @phase is not :playing { return }
  @round.apply(control)

  // A push against the swing can stop the pen dead.
  if @round.is_over() { end_round(edit @phase, edit @saving, edit @series, @round) }
}

pub fn App.switch_lookahead(edit self) { @round.switch_lookahead() }

pub fn App.tick(edit self) {
  claim if old @phase is :playing { Round.tick.calls.size == 1 } else { identical(self, old self) }
  claim Round.apply never called
  claim (old self).has_recorded_any_ending(self)

  if @phase is not :playing { return }
  @round.tick()
  if @round.is_over() { end_round(edit @phase, edit @saving, edit @series, @round) }
}

// This takes fields, since App's claims don't hold until it's done.
fn end_round(edit phase: Phase, edit saving: Saving, edit series: Series?, ended: Round) {
  proved require ended.is_over(), if series is some(played) { played.is_waiting_for(ended) }

  phase = :over
  saving = :unsaved  // An earlier save can't hold this drawing.
  if edit series is some(played) { played.record(ended) }
}

// After a try, brings up the next sheet, or the same one afresh. Once the series is over, switches
// between the last drawing and the results.
pub fn App.go_on(edit self) {
  claim identical(@series, old @series) and @saving == old @saving

  if @phase is not :over { return }
  played = @series else return
  if played.is_over() {
    @shows_results = not @shows_results
  } else {
    @round = played.next_try(@seed, @round.lookahead)
    @phase = :ready
  }
}

// A finished drawing is saved once, however often the key is pressed. A failed save can be retried.
pub fn App.save(edit self) {
  // The claims say this in their own words, so that a slip in `needs_saving` can't pass for right.
  spec has_ended_drawing = old @phase is :over or (old self).tries().size > 0
  spec is_due = has_ended_drawing and old @saving is not :saved(_) and old @phase is not :playing

  claim identical(self, App { ..old self, saving: @saving, tries_in_file: @tries_in_file })

  // It saves this round, and only if that has ended and hasn't been saved.
  claim before drawing.save(saved_round, seed) {
    identical(saved_round, old @round)
      and old @series is none
      and seed == old @seed
      and old @phase is :over
      and old @saving is not :saved(_)
  }

  // In a series it saves all the tries that have ended, and may do so unless a try is running.
  claim before drawing.save_series(saved_series, seed) {
    old @series is some(played) and identical(saved_series, played) and seed == old @seed and is_due
  }

  // Whenever the clock is stopped, it makes one attempt to save any drawing that has ended and
  // isn't saved.
  claim if is_due {
    drawing.save.calls.size + drawing.save_series.calls.size == 1
  }

  // It says that the drawing is saved just when it is, which also stops a second save.
  claim (@saving is :saved(_))
    == (old @saving is :saved(_) or drawing.save returned _ or drawing.save_series returned _)

  if @phase is :playing or not @needs_saving() { return }
  name = match @series {
    some(played) => drawing.save_series(played, @seed)
    none => drawing.save(@round, @seed)
  } catch e {
    @saving = :failed("{e.reason}")
    return
  }

  @saving = :saved(name)
  @tries_in_file = proof_only(@series?.tries.size else 0)
}

// The sheet that's on the paper, or none in a free round.
pub fn App.sheet(self) -> Sheet? {
  played = try @series
  if @phase is :over { played.tries.last()?.sheet } else { played.next_sheet() }
}

// Whether the free round has begun, or any try of the series.
pub fn App.has_begun(self) -> Bool { @phase is not :ready or @has_ended_try() }

fn App.has_ended_try(self) -> Bool { @series is some(played) and not played.tries.is_empty() }

// Whether the free round has ended, or any try of the series.
pub fn App.has_ended_drawing(self) -> Bool { @phase is :over or @has_ended_try() }

// Whether a drawing has ended, and isn't in a file.
fn App.needs_saving(self) -> Bool { @has_ended_drawing() and @saving is not :saved(_) }

// Leaving would also lose a drawing that's under way, which can't be saved yet.
pub fn App.must_ask_before_leaving(self) -> Bool { @phase is :playing | :paused or @needs_saving() }

spec fn App.tries(self) -> [Try] {
  if @series is some(played) { played.tries } else { [] }
}

spec fn App.has_kept_tries(self, later: App) -> Bool {
  later.tries().size >= @tries().size
    and every at, played in @tries() { identical(later.tries()[at], played) }
}

// If a round or a try has just ended, the drawings count as unsaved, and any series has gained that
// try. Otherwise the tries and the saving are as they were.
spec fn App.has_recorded_any_ending(self, later: App) -> Bool {
  has_ended = @phase is :playing and later.phase is :over
  @has_kept_tries(later)
    and later.saving == (if has_ended { Saving.unsaved } else { @saving })
    and later.tries().size == @tries().size + if has_ended and @series is not none { 1 } else { 0 }
}

// Whether a drawing is under way, whatever has been saved, or has ended and isn't saved. It's kept
// apart from `must_ask_before_leaving`, which it checks.
pub spec fn App.is_at_stake(self) -> Bool {
  if @saving is :saved(_) {
    @phase is :playing | :paused
  } else {
    @phase is not :ready or @tries().size > 0
  }
}

// Each earlier try is still there, and what was on the paper is still on it, or is the last try.
pub spec fn App.has_kept_drawings(self, later: App) -> Bool {
  later.has_begun()
    and @has_kept_tries(later)
    and (@phase is :ready
      or if later.phase is :ready {
        later.tries().last() is some(last) and identical(last.round.paper, @round.paper)
      } else {
        identical(later.round.paper, @round.paper)
      })
}

pub spec fn App.has_only_dropped_question(self, later: App) -> Bool {
  identical(later, App { ..self, question: none })
}

// The next series starts at the first round that this one doesn't play.
pub fn App.start_another(edit self) {
  self = if @series is none {
    App.new(@seed +% 1, lookahead: @round.lookahead)
  } else {
    App.new(@seed +% series.sheets, is_series: true, lookahead: @round.lookahead)
  }
}

// Swaps a free round for the series of the same number, or back, unless it has begun. That series'
// first try is this very round with a goal, so it keeps what its dots have shown.
pub fn App.switch_mode(edit self) {
  if @has_begun() { return }
  @series = if @series is none { Series.new() } else { none }
  @round.set_goal(@series?.next_goal())
}
