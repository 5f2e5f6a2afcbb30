// A finished round as text, and saving that to a file.
import io
import ./grid { Cell }
import ./round { Round }

pub fn summary(round: Round) -> Text {
  score = round.score
  targets = score.hits.with_noun("target", "targets")
  "{round.points().with_commas()} points, {targets}, {score.smears.with_noun("smear", "smears")}"
}

// Returns a line for each row of the paper, and then a caption.
pub fn as_text(round: Round, seed: u32) -> Text {
  var text = ""
  for row in 0..grid.rows {
    var line = ""
    for column in 0..grid.columns {
      line.push_char(round.paper.marks.get(Cell { column, row })?.glyph() else ' ')
    }

    text.add("{line.trim_end()}\n")
  }

  text + "Two Pendulums One Pen, round {seed}: {summary(round)}\n"
}

// Saves the drawing in the working folder under the first name that's free, and returns that name.
pub fn save(round: Round, seed: u32) -> Text {
  claim before io.save_new(_, contents) { contents == as_text(round, seed).bytes }
  claim if succeeds { io.save_new returned _ }

  text = as_text(round, seed)
  var attempt = 1
  loop {
    name = if attempt == 1 { "pendulums-{seed}.txt" } else { "pendulums-{seed}-{attempt}.txt" }
    io.save_new("./{name}", text) catch io.Error { reason: :exists, .. } {
      attempt += 1
      continue
    }

    return name
  }
}
