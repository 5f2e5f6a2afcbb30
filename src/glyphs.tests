// Reads the paper and the panel off a frame, cell by cell.
import extra/tui { Frame, Style }
import ./grid { Cell }

pub data Glyph { char: Char, style: Style = Style {} }

// What's in the 21 rows from `top` and the `width` columns from `left`, less the blank cells.
fn glyphs_in(frame: Frame, left: Int, top: Int, width: Int) -> Map<Cell, Glyph> {
  var shown = Map<Cell, Glyph>()
  for row, runs in frame.runs()[top..top + 21] {
    var column = -left
    for run in runs {
      for char in run.text.chars {
        if 0 <= column < width and char != ' ' {
          shown[Cell { column, row }] = Glyph { char, style: run.style }
        }

        column += 1
      }
    }
  }

  shown
}

pub fn paper_shown(frame: Frame) -> Map<Cell, Glyph> { glyphs_in(frame, 1, 1, 60) }

pub fn panel_shown(frame: Frame) -> Map<Cell, Glyph> { glyphs_in(frame, 63, 0, 17) }

pub fn cells_showing(shown: Map<Cell, Glyph>, is_wanted: fn(Glyph) -> Bool) -> Set<Cell> {
  Set.of(shown.filter_map((cell, glyph) => if is_wanted(glyph) { cell } else { none }))
}
