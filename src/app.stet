// A sitting at the game: the current round, and whether it's running.
import ./drawing
import ./pen { Control }
import ./round { Round }

pub type Phase = ready | playing | paused | over

pub type Saving = unsaved | saved(Text) | failed(Text)

// The two ways to leave a round behind.
pub type Exit = quit | next_round

pub type App {
  pub readonly seed: u32,
  pub readonly round: Round,
  pub readonly phase: Phase = :ready,
  pub readonly saving: Saving = :unsaved,

  // What the player is being asked to confirm, since it would lose the drawing.
  pub question: Exit? = none,
}
  // The drawing can be saved as soon as the round has ended, and no sooner.
  claim (@phase is :over) == @round.is_over()

  // There's nothing to lose before the start, and nothing is drawn after a save.
  claim if @phase is :ready { @round.paper.ink == 600 }
  claim if @saving is :saved(_) { @phase is :over }

pub fn App.new(seed: u32) -> App { App { seed, round: Round.new(seed) } }

pub fn App.resume(edit self) {
  claim identical(self, App { ..old self, phase: @phase })
  claim @phase is :playing | :over

  if @phase is :ready | :paused { @phase = :playing }
}

pub fn App.pause(edit self) {
  claim identical(self, App { ..old self, phase: @phase })
  claim @phase is not :playing

  if @phase is :playing { @phase = :paused }
}

// A push has to be timed, so controls do nothing while the clock is stopped.
pub fn App.apply(edit self, control: Control) {
  claim if old @phase is :playing { Round.apply.calls.size == 1 } else { identical(self, old self) }
  claim if old @phase is :playing { (old @round.pen).was_steered_to(@round.pen, control) }

  if @phase is not :playing { return }
  @round.apply(control)

  // A push against the swing can stop the pen dead.
  if @round.is_over() { @phase = :over }
}

pub fn App.tick(edit self) {
  claim if old @phase is :playing { Round.tick.calls.size == 1 } else { identical(self, old self) }
  claim Round.apply never called

  if @phase is not :playing { return }
  @round.tick()
  if @round.is_over() { @phase = :over }
}

// A finished drawing is saved once, however often the key is pressed. A failed save can be retried.
pub fn App.save(edit self) {
  claim identical(self, App { ..old self, saving: @saving })

  // It saves this round, and only if that has ended and hasn't been saved.
  claim before drawing.save(saved_round, seed) {
    identical(saved_round, old @round)
      and seed == old @seed
      and old @phase is :over
      and old @saving is not :saved(_)
  }

  // A finished drawing that hasn't been saved gets one try.
  claim if old @phase is :over and old @saving is not :saved(_) { drawing.save.calls.size == 1 }

  // It says that the drawing is saved just when it is, which also stops a second save.
  claim (@saving is :saved(_)) == (old @saving is :saved(_) or drawing.save returned _)

  if @phase is not :over or @saving is :saved(_) { return }
  name = drawing.save(@round, @seed) catch e {
    @saving = :failed("{e.reason}")
    return
  }

  @saving = :saved(name)
}

pub fn App.has_unsaved_drawing(self) -> Bool { @phase is not :ready and @saving is not :saved(_) }

pub spec fn App.has_only_dropped_question(self, later: App) -> Bool {
  identical(later, App { ..self, question: none })
}

pub fn App.next_round(edit self) { self = App.new(@seed +% 1) }
