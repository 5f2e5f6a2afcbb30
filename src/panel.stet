// Draws the column beside the paper: the score, the ink, how any series stands, and the two
// pendulums.
import extra/tui { Frame, Style }
import ./grid { Cell, Dot }
import ./paper { full_ink }
import ./pendulum { Pendulum, reach }
import ./round { Round }
import ./series { Series, max_misses }

pub const columns = 17

const gauge_columns = 9
const low_ink = full_ink / 6

// A rod has a row for each notch. Its length and its sideways swing are in Braille dots.
const rod_rows = pendulum.Notch.all.size
const rod_length = rod_rows * 4
const rod_swing = 12

data Labels { title: Str, backward: Str, forward: Str, weight_keys: Str }

pub fn draw(round: Round, series: Series?) -> Frame {
  var frame = Frame.new((columns, grid.rows + 2))
  put_pair(edit frame, 0, "Score", round.points().with_commas())
  if not round.is_over() {
    put_pair(edit frame, 1, "Next target", "+{round.score.next_target_worth()}")
  }

  draw_ink(edit frame, 2, round.paper.ink)
  if series is some(played) { draw_standing(edit frame, 3, round, played) }

  across = Labels { title: "Across", backward: "←", forward: "→", weight_keys: "A slower D faster" }
  down = Labels {
    title: "Up and down",
    backward: "↑",
    forward: "↓",
    weight_keys: "S slower W faster",
  }

  // A series needs the blank rows that are around the pendulums in a free round.
  (across_top, down_top) = if series is none { (5, 14) } else { (7, 15) }
  draw_pendulum(edit frame, across_top, round.pen.across, across)
  draw_pendulum(edit frame, down_top, round.pen.down, down)
  frame
}

fn put_pair(edit frame: Frame, row: Int, label: Str, value: Str) {
  frame.put(0, row, label, Style {})
  frame.put(columns - value.char_count(), row, value, Style { bold: true })
}

fn draw_ink(edit frame: Frame, row: Int, ink: Size) {
  put_pair(edit frame, row, "Ink", "{ink}")
  filled = (ink * gauge_columns).ceil_div(full_ink)
  frame.put(4, row, "─".repeat(gauge_columns), Style { dim: true })
  frame.put(4, row, "█".repeat(filled), Style {
    color: if ink <= low_ink { :red } else { :magenta },
  })
}

fn draw_standing(edit frame: Frame, top: Int, round: Round, played: Series) {
  goal = round.goal else panic("each try of a series has a goal")
  put_pair(edit frame, top, "Targets", "{round.score.hits} of {goal}")
  put_pair(edit frame, top + 1, "Seconds left", "{round.seconds_left()}")
  put_pair(edit frame, top + 2, "Misses", "{played.misses()} of {max_misses}")
  put_pair(edit frame, top + 3, "Total", played.total().with_commas())
}

fn draw_pendulum(edit frame: Frame, top: Int, swinging: Pendulum, labels: Labels) {
  put_pair(edit frame, top, labels.title, "{swinging.notch.period}")
  frame.put(columns / 2 - 2, top + 1, "──┬──", Style { dim: true })

  var rod = Map<Cell, u8>()
  for y in 0..rod_length {
    dot = rod_dot(swinging, y)
    rod.get_or_insert(dot.cell(), 0) |= dot.bit()
  }

  for cell, pattern in rod {
    frame.put(cell.column, top + 2 + cell.row, "{grid.braille(pattern)}", Style {})
  }

  weight = rod_dot(swinging, Int(swinging.notch) * 4 + 2).cell()
  frame.put(weight.column, top + 2 + weight.row, "●", Style { color: :magenta, bold: true })

  // The arrows fade until the pendulum can be pushed again.
  arrow_style = Style { bold: swinging.can_push(), dim: not swinging.can_push() }
  frame.put(0, top + 1 + rod_rows, labels.backward, arrow_style)
  frame.put(columns - 1, top + 1 + rod_rows, labels.forward, arrow_style)
  frame.put(0, top + 2 + rod_rows, labels.weight_keys, Style { dim: true })
}

// The rod hangs from the middle of the panel, which is `columns` dots from its left edge.
fn rod_dot(swinging: Pendulum, y: grid.Y) -> Dot {
  Dot { x: columns + swinging.offset * rod_swing * y / (reach * rod_length), y }
}
