fn pen_at(across: Offset, down: Offset) -> Pen {
  Pen { across: Pendulum.new(:top, across), down: Pendulum.new(:middle, down) }
}

test "the pendulums' reach covers the whole paper" {
  expect pen_at(-reach, -reach).dot() == Dot { x: 0, y: 0 }
  expect pen_at(reach, reach).dot() == Dot { x: 119, y: 83 }
  expect pen_at(0, 0).cell() == Cell { column: 29, row: 10 }
}

test "the course runs from the pen to where it will be in 1.5 seconds" {
  course = pen_at(-reach, -reach).course(Lookahead.short.steps)
  expect course.first() == Cell { column: 0, row: 0 }

  // That's 108 degrees of one swing and 72 of the other.
  expect course.last() == Cell { column: 39, row: 7 }
}

test "the long course runs on to where the pen will be in 3 seconds" {
  // That's 216 degrees of one swing and 144 of the other.
  expect pen_at(-reach, -reach).course(Lookahead.long.steps).last() == Cell { column: 53, row: 18 }
}

test "each control acts on its own pendulum alone" {
  start = pen_at(0, 0)
  axis = each(Axis.all)
  var pen = copy start
  pen.apply(each(Control.push(axis, :forward), Control.slide(axis, :lower)))
  expect (pen.across != start.across) == (axis is :across)
  expect (pen.down != start.down) == (axis is :down)
}

test "the pen is at rest only when both pendulums are" {
  expect pen_at(0, 0).is_at_rest()
  expect not pen_at(reach, 0).is_at_rest() and not pen_at(0, reach).is_at_rest()
}
