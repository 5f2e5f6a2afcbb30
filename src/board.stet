// Draws the paper in its border, with all that's on it, or a series' results in its place.
import extra/tui { Frame, Style }
import ./drawing
import ./grid { Cell }
import ./paper
import ./round { Ending, Preview, Round, ticks_per_second }
import ./series { Series }
import ./shapes { Patch, Target }

pub const columns = grid.columns + 2
pub const rows = grid.rows + 2

// The ink changes color as it's used, which tells the loops apart. These are middle tones, so that
// they show on both light and dark terminals.
const ink_colors: [u8] = [99, 135, 171, 170, 169, 168, 167, 173, 137, 101, 65, 66]

pub fn draw(edit frame: Frame, round: Round, label: Str) {
  draw_border(edit frame, label)
  draw_ink(edit frame, round.paper)
  if round.ending() is some(ending) {
    caption = "{headline(ending)}: {drawing.summary(round)}"
    put_caption(edit frame, caption, Style { bold: true, reverse: true })
    return
  }

  if round.needs_wider_swing() {
    put_caption(edit frame, "Swing wider: push the way the pen is going", Style { bold: true })
  }

  preview = round.preview()
  for cell in preview.path { put(edit frame, cell, "·", Style { bold: true }) }
  for patch in round.patches { draw_patch(edit frame, patch, preview, round.ticks) }
  for target in round.targets { draw_target(edit frame, target, preview) }
  put(edit frame, round.pen.cell(), "◆", Style { bold: true })
}

pub fn draw_results(edit frame: Frame, series: Series, label: Str) {
  draw_border(edit frame, label)
  (left, top) = (4, 6)
  frame.put(left, top, if series.is_won() { "Series won" } else { "Series lost" }, Style {
    bold: true,
  })

  for at, played in series.tries {
    frame.put(left, top + 2 + at, drawing.try_summary(played), Style {})
  }

  total = "Total: {series.total().with_commas()} points"
  frame.put(left, top + 3 + series.tries.size, total, Style { bold: true })
}

table headline(ending: Ending) -> Str {
  :cleared     => "Cleared"
  :out_of_ink  => "Out of ink"
  :at_rest     => "The pen has stopped"
  :out_of_time => "Out of time"
}

fn put(edit frame: Frame, cell: Cell, text: Str, style: Style) {
  frame.put(cell.column + 1, cell.row + 1, text, style)
}

// Writes in the middle of the bottom border.
fn put_caption(edit frame: Frame, text: Str, style: Style) {
  caption = " {text} "
  frame.put((columns - caption.size) / 2, rows - 1, caption, style)
}

fn draw_border(edit frame: Frame, label: Str) {
  style = Style { dim: true }
  edge = "─".repeat(grid.columns)
  frame.put(0, 0, "╭{edge}╮", style)
  frame.put(0, rows - 1, "╰{edge}╯", style)
  for row in 1..rows - 1 {
    frame.put(0, row, "│", style)
    frame.put(columns - 1, row, "│", style)
  }

  frame.put(2, 0, " Two Pendulums One Pen ", Style { bold: true })
  frame.put(columns - 4 - label.size, 0, " {label} ", style)
}

fn draw_ink(edit frame: Frame, sheet: paper.Paper) {
  var drops_used = 0
  for cell, mark in sheet.marks {
    color = ink_colors[drops_used * ink_colors.size / paper.full_ink]
    put(edit frame, cell, "{mark.glyph()}", Style { color: :numbered(color) })
    drops_used += 1
  }
}

// A target lights up when it's going to count.
fn draw_target(edit frame: Frame, target: Target, preview: Preview) {
  will_count = preview.hits.has(target)
  style = Style {
    color: if will_count { :green } else { :yellow },
    bold: true,
    reverse: will_count,
  }

  put(edit frame, target.cells[0], "(o)", style)
}

// A patch turns red when it's going to smear, and fades in the two seconds before it dries.
fn draw_patch(edit frame: Frame, patch: Patch, preview: Preview, now: Size) {
  will_smear = preview.smears.has(patch)
  is_drying = patch.dries_at - now <= 2 * ticks_per_second
  style = Style { color: if will_smear { :red } else { :cyan }, dim: is_drying }
  for cell in patch.cells {
    // Where the pen will cross after the patch has dried, the dot is left showing.
    if not preview.path.has(cell) {
      put(edit frame, cell, if is_drying { "~" } else { "≈" }, style)
    } else if will_smear {
      put(edit frame, cell, "!", style)
    }
  }
}
