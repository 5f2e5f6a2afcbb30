// The path that the dots have shown on this paper, which new patches have to keep off. It's the
// pen's present course, and any earlier one that the screen may still be showing.
import ./grid { Cell }
import ./pen { Lookahead, Pen }

pub type ShownPath {
  // How far it reaches along the present course. Shortening the dots doesn't change where the pen
  // is going, so this stays longer than they are until the pen has caught up.
  pub readonly steps: Size,

  // The cells of each course that a control or the pen's own move has replaced since the last tick
  // ended.
  replaced: Set<Cell> = Set(),
}

pub fn ShownPath.new(lookahead: Lookahead) -> ShownPath { ShownPath { steps: lookahead.steps } }

pub spec fn ShownPath.has(self, pen: Pen, cell: Cell) -> Bool {
  pen.has_on_course(cell, @steps) or @replaced.has(cell)
}

// A later one reaches at least as far, and has the same replaced courses.
pub spec fn ShownPath.is_kept_by(self, later: ShownPath) -> Bool {
  later.steps >= @steps and identical(later.replaced, @replaced)
}

pub fn ShownPath.has_any(self, pen: Pen, cells: [Cell]) -> Bool {
  claim result == any cell in cells { @has(pen, cell) }

  course = pen.course(@steps)
  cells.any(cell => course.has(cell) or @replaced.has(cell))
}

// Makes it reach at least as far as dots of this length.
pub fn ShownPath.lengthen_to(edit self, lookahead: Lookahead) {
  @steps = max(@steps, lookahead.steps)
}

// Keeps the course of a pen that's about to be steered or to move.
pub fn ShownPath.keep_course(edit self, pen: Pen) {
  claim @steps == old @steps
  claim every cell: Cell { @replaced.has(cell) == (old self).has(pen, cell) }

  @replaced.extend(pen.course(@steps))
}

// Leaves out the steps that the pen has just taken, and takes in the dots' new end.
pub fn ShownPath.advance(edit self, steps_taken: Size, lookahead: Lookahead) {
  @steps = max(@steps - steps_taken, lookahead.steps)
}

// Once a tick has ended, the screen shows only the present course.
pub fn ShownPath.forget_replaced(edit self) { @replaced.clear() }
