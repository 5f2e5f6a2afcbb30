// The first half of a tick, in which the pen takes its steps, inks the paper, hits targets and
// smears patches.
part of round

fn Round.move_pen(edit self) {
  claim any steps in 0..=steps_per_tick {
    (steps == steps_per_tick or @is_over()) and (old self).has_advanced_to(self, steps)
  }

  claim every patch in @patches { (old @patches).has(patch) }
  claim every target in @targets { (old @targets).has(target) }
  claim identical(@shown, old @shown) and @ticks == old @ticks

  for steps in 0..steps_per_tick {
    invariant (old self).has_moved_to(self, steps)
    invariant (old self).has_inked_only_its_path(self, steps)
    invariant (old self).has_smeared_its_path(self, steps)
    invariant (old self).has_counted_its_path(self, steps)
    invariant @targets
      == (old @targets).filter(target => not (old @pen).crosses(target.cells, steps))
    invariant @patches == (old @patches).filter(patch => not (old @pen).crosses(patch.cells, steps))

    if @is_over() { return }
    @step()

    // What's left is what was left before this step, less what this step landed on.
    proof filter_again(
      old @targets,
      target => not (old @pen).crosses(target.cells, steps),
      target => target.covers(@pen.cell()),
      target => (old @pen).crosses(target.cells, steps + 1),
    )
    proof filter_again(
      old @patches,
      patch => not (old @pen).crosses(patch.cells, steps),
      patch => patch.covers(@pen.cell()),
      patch => (old @pen).crosses(patch.cells, steps + 1),
    )
  }
}

// Moves the pen by a dot at most, and deals with whatever it lands on.
fn Round.step(edit self) {
  proved require not @is_over()
  claim @pen == (old @pen).stepped() and @steps_taken == old @steps_taken + 1
  claim @paper.is_inked(@pen.cell())
  claim every cell: Cell {
    if (old @paper).is_inked(cell) { @paper.is_inked(cell) }
  }

  claim @targets == (old @targets).filter(target => not target.covers(@pen.cell()))
  claim @score.hits == old @score.hits + (old @targets).count(target => target.covers(@pen.cell()))

  // A patch that's touched is used up. Ink goes only there, and in the pen's own cell.
  claim @patches == (old @patches).filter(patch => not patch.covers(@pen.cell()))
  claim @score.smears
    == old @score.smears + (old @patches).count(patch => patch.covers(@pen.cell()))
  claim every cell: Cell {
    if @paper.is_inked(cell) and not (old @paper).is_inked(cell) {
      cell == @pen.cell()
        or (old @patches).any(patch => patch.covers(@pen.cell()) and patch.covers(cell))
    }
  }

  claim every patch in old @patches {
    if patch.covers(@pen.cell()) and @paper.ink > 0 {
      every cell in patch.cells { @paper.is_inked(cell) }
    }
  }

  @pen = @pen.stepped()
  @steps_taken += 1
  cell = @pen.cell()
  @paper.draw(@pen.dot())

  // Targets never overlap, so a step hits one at most.
  if @targets.any(target => target.covers(cell)) { @score.add_hit() }
  @targets.retain(target => not target.covers(cell))

  for at, patch in @patches {
    // The prover can find this by itself, but only after a long search.
    invariant every done in @patches[..at] {
      if done.covers(cell) and @paper.ink > 0 {
        every wet in done.cells { @paper.is_inked(wet) }
      }
    }

    if not patch.covers(cell) { continue }
    for wet in patch.cells { @paper.smear(wet) }
    @score.add_smear()
  }

  @patches.retain(patch => not patch.covers(cell))
}

// All that these steps of the pen should have done to the round.
spec fn Round.has_advanced_to(self, later: Round, steps: Int) -> Bool {
  @has_moved_to(later, steps)
    and @has_inked_only_its_path(later, steps)
    and @has_smeared_its_path(later, steps)
    and @has_counted_its_path(later, steps)
    and @has_kept_missed_targets(later, steps)
    and @has_kept_missed_patches(later, steps)
}

// The pen has taken these steps of its course, and inked the cell at each of them. It hasn't gone
// on after coming to rest.
spec fn Round.has_moved_to(self, later: Round, steps: Int) -> Bool {
  later.pen == @pen.after(steps)
    and later.steps_taken == @steps_taken + steps
    and every step in 1..=steps {
      later.paper.is_inked(@pen.after(step).cell()) and not @pen.after(step - 1).is_at_rest()
    }
}

// All the old ink is still there, and new ink is only on the pen's path or a patch that it touched.
spec fn Round.has_inked_only_its_path(self, later: Round, steps: Int) -> Bool {
  every cell: Cell {
    if @paper.is_inked(cell) {
      later.paper.is_inked(cell)
    } else if later.paper.is_inked(cell) {
      @pen.crosses([cell], steps)
        or any patch in @patches { patch.cells.has(cell) and @pen.crosses(patch.cells, steps) }
    } else {
      true
    }
  }
}

// A patch that the pen touched is inked all over, unless the ink ran out.
spec fn Round.has_smeared_its_path(self, later: Round, steps: Int) -> Bool {
  every patch in @patches {
    if @pen.crosses(patch.cells, steps) and later.paper.ink > 0 {
      every cell in patch.cells { later.paper.is_inked(cell) }
    }
  }
}

// Each target and patch on the pen's path has counted once, and no other has.
spec fn Round.has_counted_its_path(self, later: Round, steps: Int) -> Bool {
  later.score.hits == @score.hits + @targets.count(target => @pen.crosses(target.cells, steps))
    and later.score.smears
      == @score.smears + @patches.count(patch => @pen.crosses(patch.cells, steps))
}

// A target stays until it's crossed.
spec fn Round.has_kept_missed_targets(self, later: Round, steps: Int) -> Bool {
  every target in @targets {
    later.targets.has(target) == not @pen.crosses(target.cells, steps)
  }
}

// A patch stays until it's touched or has dried.
spec fn Round.has_kept_missed_patches(self, later: Round, steps: Int) -> Bool {
  every patch in @patches {
    later.patches.has(patch)
      == (not @pen.crosses(patch.cells, steps) and later.ticks < patch.dries_at)
  }
}

// Removing some items and then some more is the same as removing them all at once.
proof fn filter_again<T: Exact>(
  items: [T],
  was_kept: fn(T) -> Bool,
  goes_now: fn(T) -> Bool,
  is_gone: fn(T) -> Bool,
) {
  require every item in items { is_gone(item) == (not was_kept(item) or goes_now(item)) }
  claim items.filter(was_kept).filter(item => not goes_now(item))
    == items.filter(item => not is_gone(item))
  claim items.count(is_gone)
    == items.count(item => not was_kept(item)) + items.filter(was_kept).count(goes_now)
}
