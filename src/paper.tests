test "a cell costs one drop, however many of its dots are drawn, and however often" {
  var paper = Paper.new()
  for dot in [Dot { x: 4, y: 4 }, Dot { x: 5, y: 7 }, Dot { x: 4, y: 4 }] { paper.draw(dot) }
  expect paper.ink == 599
  expect paper.marks.get(Cell { column: 2, row: 1 })?.glyph() == '⢁'

  paper.draw(Dot { x: 6, y: 7 })
  expect paper.ink == 598
}
