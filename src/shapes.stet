// The things that appear on the paper. This module proposes where they might go, and the round
// decides whether they may.
import random
import ./grid { Cell }

// Three cells side by side, from left to right.
pub data Target { cells: [Cell; 3] }

pub fn Target.around(center: Cell) -> Target {
  require 1 <= center.column < grid.columns - 1

  left = Cell { ..center, column: center.column - 1 }
  right = Cell { ..center, column: center.column + 1 }
  Target { cells: [left, center, right] }
}

pub fn Target.covers(self, cell: Cell) -> Bool { @cells.has(cell) }

pub fn random_target(edit rng: random.Rng) -> Target { Target.around(random_center(edit rng)) }

// This keeps away from the edges, which only a pendulum at its widest can reach.
fn random_center(edit rng: random.Rng) -> Cell {
  Cell { column: rng.between(4, grid.columns - 5), row: rng.between(1, grid.rows - 2) }
}
