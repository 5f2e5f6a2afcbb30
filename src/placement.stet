// The second half of a tick, in which time passes, old patches dry, and new targets and patches
// appear where they may.
part of round

fn Round.renew_targets_and_patches(edit self) {
  claim @pen == old @pen and identical(@paper, old @paper) and @score == old @score
  claim @ticks == old @ticks + 1
  claim every target in old @targets { @targets.has(target) }
  claim every target in @targets {
    (old @targets).has(target) or every cell in target.cells { not @course().has(cell) }
  }

  claim every patch in old @patches { @patches.has(patch) == (@ticks < patch.dries_at) }
  claim every patch in @patches {
    (old @patches).has(patch)
      or (patch.dries_at == @ticks + ticks_to_dry
        and every cell in patch.cells { not (old self).has_shown(cell) and not @has_shown(cell) })
  }

  @pass_time()

  // If a place doesn't suit, the next tick tries another.
  if @ticks >= @next_patch_at {
    @offer_patch(shapes.random_patch(edit @rng, @ticks + ticks_to_dry))
  }

  if @targets.size < max_targets { @offer_target(shapes.random_target(edit @rng)) }
}

// Moves the clock on by a tick, and removes the patches that have dried.
fn Round.pass_time(edit self) {
  @ticks += 1
  @patches.retain(patch => patch.dries_at > @ticks)
}

// Places the target if it would be on clean paper, and off the course, so that it has to be earned.
fn Round.offer_target(edit self, target: Target) {
  proved require @targets.size < max_targets
  claim identical(self, Round { ..old self, targets: @targets, targets_placed: @targets_placed })
  claim @targets == old @targets
    or (@targets == old @targets + [target]
      and every cell in target.cells { not @course().has(cell) })

  course = @course()
  if target.cells.any(cell => @paper.is_inked(cell) or @is_taken(cell) or course.has(cell)) {
    return
  }

  @targets.push(target)
  @targets_placed += 1
}

// Places the patch if it would be off the shown path, and clear of the targets and other patches.
fn Round.offer_patch(edit self, take patch: Patch) {
  proved require patch.dries_at == @ticks + ticks_to_dry
  claim identical(self, Round { ..old self, patches: @patches, next_patch_at: @next_patch_at })
  claim @patches == old @patches
    or (@patches == old @patches + [old patch]
      and every cell in (old patch).cells { not @has_shown(cell) })

  if patch.cells.any(cell => @is_taken(cell)) or @shown.has_any(@pen, patch.cells) { return }
  @patches.push(patch)
  @next_patch_at = @ticks + ticks_between_patches
}

fn Round.is_taken(self, cell: Cell) -> Bool {
  @targets.any(target => target.covers(cell)) or @patches.any(patch => patch.covers(cell))
}
