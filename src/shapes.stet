// The things that appear on the paper. This module proposes where they might go, and the round
// decides whether they may.
import random
import ./grid { Cell }

// Three cells side by side, from left to right.
pub data Target { cells: [Cell; 3] }

pub fn Target.around(center: Cell) -> Target {
  require 1 <= center.column < grid.columns - 1

  left = Cell { ..center, column: center.column - 1 }
  right = Cell { ..center, column: center.column + 1 }
  Target { cells: [left, center, right] }
}

pub fn Target.covers(self, cell: Cell) -> Bool { @cells.has(cell) }

pub fn random_target(edit rng: random.Rng) -> Target { Target.around(random_center(edit rng)) }

// A puddle, which is gone from the tick `dries_at`.
pub data Patch { cells: List<Cell>, dries_at: Size }

pub fn Patch.covers(self, cell: Cell) -> Bool { @cells.has(cell) }

// A patch is a row of 7 cells, with a shorter and uneven row above and below.
pub fn random_patch(edit rng: random.Rng, dries_at: Size) -> Patch {
  claim result.dries_at == dries_at

  center = random_center(edit rng)
  var cells = List<Cell>()
  for row in center.row - 1..=center.row + 1 {
    (left, right) = if row == center.row { (3, 3) } else { (rng.between(1, 2), rng.between(1, 2)) }
    for column in center.column - left..=center.column + right { cells.push(Cell { column, row }) }
  }

  Patch { cells, dries_at }
}

// This keeps away from the edges, which only a pendulum at its widest can reach.
fn random_center(edit rng: random.Rng) -> Cell {
  Cell { column: rng.between(4, grid.columns - 5), row: rng.between(1, grid.rows - 2) }
}
