// Places on the paper. A cell is one character on the screen, and holds 2 by 4 dots, which a
// Braille character can show in any combination.

pub const columns = 60
pub const rows = 21
pub const width = columns * 2
pub const height = rows * 4

pub type Column = Int where 0 <= it < columns
pub type Row = Int where 0 <= it < rows
pub type X = Int where 0 <= it < width
pub type Y = Int where 0 <= it < height

pub data Cell { column: Column, row: Row }
pub data Dot { x: X, y: Y }

// The cells from one corner to the other, both included.
pub data Rectangle { top_left: Cell, bottom_right: Cell }

pub fn Rectangle.covers(self, cell: Cell) -> Bool {
  @top_left.column <= cell.column <= @bottom_right.column
    and @top_left.row <= cell.row <= @bottom_right.row
}

pub fn Dot.cell(self) -> Cell {
  claim result.column * 2 <= @x < result.column * 2 + 2
  claim result.row * 4 <= @y < result.row * 4 + 4

  Cell { column: @x / 2, row: @y / 4 }
}

// Unicode numbers a Braille character's dots down the left and then down the right, with the bottom
// row last.
const braille_bits: [[u8; 2]; 4] = [[0x01, 0x08], [0x02, 0x10], [0x04, 0x20], [0x40, 0x80]]

// The bit that stands for this dot in its cell's pattern.
pub fn Dot.bit(self) -> u8 { braille_bits[@y % 4][@x % 2] }

pub fn braille(pattern: u8) -> Char {
  Char.of(0x2800 + u32(pattern)) else panic("Unicode has all 256 Braille patterns")
}

test "each dot of a cell is drawn in its own place" {
  dots = [(0, 0), (1, 0), (0, 1), (1, 1), (0, 2), (1, 2), (0, 3), (1, 3)]
  drawn = dots.map(((x, y)) => "{braille(Dot { x: X(10 + x), y: Y(8 + y) }.bit())}")
  expect drawn.join("") == "⠁⠈⠂⠐⠄⠠⡀⢀"
}
