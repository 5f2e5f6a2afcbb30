// The sheet of paper, and the ink that's left to draw on it.
import ./grid { Cell, Dot }

pub const full_ink = 600

// What an inked cell shows. A line holds a Braille pattern of the dots that the pen has visited.
pub type Mark = line(u8) | smear

pub type Paper {
  // The inked cells, in the order that they were first inked.
  pub readonly marks: Map<Cell, Mark> = Map(),
  pub readonly ink: Size = full_ink,
}
  // Every drop is either still in the pen, or in a cell of its own.
  claim @ink + @marks.size == full_ink

pub fn Paper.new() -> Paper { Paper {} }

pub fn Paper.is_inked(self, cell: Cell) -> Bool { @marks.has(cell) }

pub fn Paper.draw(edit self, dot: Dot) {
  proved require @ink > 0
  claim @ink == old @ink - if (old self).is_inked(dot.cell()) { 0 } else { 1 }
  claim every cell: Cell {
    @is_inked(cell) == (cell == dot.cell() or (old self).is_inked(cell))
  }

  match @marks.get(dot.cell()) {
    some(:line(pattern)) => @marks[dot.cell()] = :line(pattern | dot.bit())
    some(:smear) => {}
    none => {
      @marks[dot.cell()] = :line(dot.bit())
      @ink -= 1
    }
  }
}

// Blots out a cell. A blank one stays blank if there's no ink left to spread into it.
pub fn Paper.smear(edit self, cell: Cell) {
  claim @ink == old @ink - if (old self).is_inked(cell) or old @ink == 0 { 0 } else { 1 }
  claim every other: Cell {
    @is_inked(other) == ((other == cell and old @ink > 0) or (old self).is_inked(other))
  }

  if not @is_inked(cell) {
    if @ink == 0 { return }
    @ink -= 1
  }

  @marks[cell] = :smear
}

pub fn Mark.glyph(self) -> Char {
  match self {
    :line(pattern) => grid.braille(pattern)
    :smear => '░'
  }
}
