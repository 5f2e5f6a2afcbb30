// A finished round or a series' tries as text, and saving that to a file.
import io
import ./grid { Cell }
import ./round { Round }
import ./series { Series, Try, sheets }

pub fn summary(round: Round) -> Text {
  score = round.score
  targets = score.hits.with_noun("target", "targets")
  "{round.points().with_commas()} points, {targets}, {score.smears.with_noun("smear", "smears")}"
}

pub fn try_summary(played: Try) -> Text {
  outcome = if played.round.is_cleared() { "cleared" } else { "missed" }
  "Sheet {played.sheet}, {outcome}: {summary(played.round)}"
}

// Returns a line for each row of the paper.
fn picture(round: Round) -> Text {
  var text = ""
  for row in 0..grid.rows {
    var line = ""
    for column in 0..grid.columns {
      line.push_char(round.paper.marks.get(Cell { column, row })?.glyph() else ' ')
    }

    text.add("{line.trim_end()}\n")
  }

  text
}

pub fn as_text(round: Round, seed: u32) -> Text {
  picture(round) + "Two Pendulums One Pen, round {seed}: {summary(round)}\n"
}

pub fn series_as_text(series: Series, seed: u32) -> Text {
  var text = ""
  for played in series.tries { text.add("{picture(played.round)}{try_summary(played)}\n") }
  standing = "{series.total().with_commas()} points, {series.sheets_cleared()} of {sheets} sheets"
  text + "Two Pendulums One Pen, series {seed}: {standing}\n"
}

pub fn save(round: Round, seed: u32) -> Text {
  claim before io.save_new(_, contents) { contents == as_text(round, seed).bytes }
  claim if succeeds { io.save_new returned _ }

  save_as("pendulums-{seed}", as_text(round, seed))
}

pub fn save_series(series: Series, seed: u32) -> Text {
  claim before io.save_new(_, contents) { contents == series_as_text(series, seed).bytes }
  claim if succeeds { io.save_new returned _ }

  save_as("pendulums-series-{seed}", series_as_text(series, seed))
}

// Saves the text in the working folder under the first name that's free, and returns that name.
fn save_as(stem: Str, text: Str) -> Text {
  var attempt = 1
  loop {
    name = if attempt == 1 { "{stem}.txt" } else { "{stem}-{attempt}.txt" }
    io.save_new("./{name}", text) catch io.Error { reason: :exists, .. } {
      attempt += 1
      continue
    }

    return name
  }
}
