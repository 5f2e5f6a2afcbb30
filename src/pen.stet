// The pen, and the two pendulums that move it. A step is so short that the pen moves one dot at
// most, so the dots that it visits are its whole path, with no gaps to fill in.
import ./grid { Cell, Dot, Rectangle }
import ./pendulum { Offset, Pendulum, Push, Slide, reach }

// How far ahead of the pen the dots reach.
pub table Lookahead | steps: Size {
  short             | pendulum.steps_per_second * 3 / 2
  long              | pendulum.steps_per_second * 3
}

pub type Axis = across | down

// All that the player can do to the pen.
pub type Control = push(Axis, Push) | slide(Axis, Slide)

pub data Pen { across: Pendulum, down: Pendulum }

// Spreads a pendulum's reach evenly over the dots from 0 to `size - 1`.
fn coordinate(offset: Offset, size: u8) -> Int { (offset + reach) * size / (2 * reach + 1) }

fn dot_at(across: Offset, down: Offset) -> Dot {
  Dot { x: coordinate(across, grid.width), y: coordinate(down, grid.height) }
}

pub fn Pen.dot(self) -> Dot {
  // It's always on the paper, since a Dot that wasn't would panic.
  claim never panics

  dot_at(@across.offset, @down.offset)
}

pub fn Pen.cell(self) -> Cell { @dot().cell() }

// The cells that the two swings span at their present widths.
pub fn Pen.span(self) -> Rectangle {
  (across, down) = (@across.swing(), @down.swing())
  Rectangle { top_left: dot_at(-across, -down).cell(), bottom_right: dot_at(across, down).cell() }
}

// Returns the pen as it is one step later.
pub fn Pen.stepped(self) -> Pen {
  claim never panics

  // It never jumps over a dot.
  claim (result.dot().x - @dot().x).abs() <= 1 and (result.dot().y - @dot().y).abs() <= 1
  claim @across.has_swung_to(result.across) and @down.has_swung_to(result.down)

  var next = self
  next.across.step()
  next.down.step()
  next
}

// Where the pen is after this many steps, if nobody touches it.
pub spec fn Pen.after(self, steps: Int) -> Pen {
  if steps <= 0 { self } else { @after(steps - 1).stepped() }
}

// Whether any of the pen's next steps lands on one of these cells, if nobody touches it.
pub spec fn Pen.crosses(self, cells: [Cell], steps: Int) -> Bool {
  steps > 0 and (cells.has(@after(steps).cell()) or @crosses(cells, steps - 1))
}

// Whether the pen is in this cell now, or after any of its next steps, if nobody touches it.
pub spec fn Pen.has_on_course(self, cell: Cell, length: Int) -> Bool {
  any steps in 0..=length { @after(steps).cell() == cell }
}

// The course is where the pen is going if nobody touches it, as if the round couldn't end. It has
// the pen's cell now, and after each of the next `length` steps.
pub fn Pen.course(self, length: Size) -> List<Cell> {
  claim result.size == length + 1
  claim every steps, cell in result { cell == @after(steps).cell() }
  claim every cell: Cell { result.has(cell) == @has_on_course(cell, length) }

  var pen = self, cells = List<Cell>()
  for steps in 0..length + 1 {
    invariant pen == @after(steps)

    cells.push(pen.cell())
    pen = pen.stepped()
  }

  cells
}

// The control has reached its own pendulum, and left the other alone.
pub spec fn Pen.was_steered_to(self, later: Pen, control: Control) -> Bool {
  match control {
    :push(:across, push) => @across.was_pushed_to(later.across, push) and later.down == @down
    :push(:down, push) => @down.was_pushed_to(later.down, push) and later.across == @across
    :slide(:across, slide) => @across.was_slid_to(later.across, slide) and later.down == @down
    :slide(:down, slide) => @down.was_slid_to(later.down, slide) and later.across == @across
  }
}

pub fn Pen.apply(edit self, control: Control) {
  claim never panics

  // A control changes where the pen is going, and never where it is.
  claim @dot() == (old self).dot()
  claim (old self).was_steered_to(self, control)

  match control {
    :push(:across, push) => @across.push(push)
    :push(:down, push) => @down.push(push)
    :slide(:across, slide) => @across.slide(slide)
    :slide(:down, slide) => @down.slide(slide)
  }
}

pub fn Pen.is_at_rest(self) -> Bool { @across.is_at_rest() and @down.is_at_rest() }
