test "a cell costs one drop, however many of its dots are drawn, and however often" {
  var paper = Paper.new()
  for dot in [Dot { x: 4, y: 4 }, Dot { x: 5, y: 7 }, Dot { x: 4, y: 4 }] { paper.draw(dot) }
  expect paper.ink == 599
  expect paper.marks.get(Cell { column: 2, row: 1 })?.glyph() == '⢁'

  paper.draw(Dot { x: 6, y: 7 })
  expect paper.ink == 598
}

test "a smear costs a drop only on a blank cell, and a line doesn't cover it" {
  var paper = Paper.new()
  paper.draw(Dot { x: 0, y: 0 })
  paper.smear(Cell { column: 0, row: 0 })
  paper.smear(Cell { column: 1, row: 0 })
  paper.draw(Dot { x: 2, y: 0 })
  expect paper.ink == 598 and paper.marks.values() == [:smear, :smear]
}
