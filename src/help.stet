// The line at the foot of the screen, which says what the keys do or asks a question.
import unicode
import ./app { App, Exit }
import ./series { Series }

const aim = "Steer ◆ through (o), around ≈."
const steering = "Arrows push   A D S W slide the weights   Space pause"

pub fn line(app: App, columns: Int) -> Text {
  if app.question is some(exit) { return question(app, exit) }
  if app.series is some(played) { series_line(app, played, columns) } else { free_round_line(app) }
}

pub fn question(app: App, exit: Exit) -> Text {
  "{wording(exit, app.series is not none)}   Y yes   any other key no"
}

table wording(exit: Exit, is_series: Bool) -> Str {
  :quit          | false => "Quit, and lose this drawing?"
  :quit          | true  => "Quit, and lose these drawings?"
  :start_another | false => "Start a new round, and lose this drawing?"
  :start_another | true  => "Start a new series, and lose these drawings?"
}

fn free_round_line(app: App) -> Text {
  match app.phase {
    :ready => "{aim}   Space start   Tab series   N new   Q quit"
    :playing => "{steering}   {other_dots(app)}"
    :paused => "Paused   Space resume   {other_dots(app)}   N new round   Q quit"
    :over => match app.saving {
      :unsaved => "Enter save the drawing   N new round   Q quit"
      :saved(name) => "Saved as {name}   N new round   Q quit"
      :failed(reason) => "Not saved: {reason}   Enter retry   N new round   Q quit"
    }
  }
}

fn series_line(app: App, played: Series, columns: Int) -> Text {
  start = match app.phase {
    :ready if not app.has_begun() => "{aim}   Space start   Tab free round"
    :playing => return "{steering}   {other_dots(app)}"
    :paused if played.tries.is_empty() => "Paused   Space resume   {other_dots(app)}"
    :paused => later_pause(app, columns)
    :ready | :over => {
      space = "Space {what_comes_next(app, played)}"
      match app.saving {
        :unsaved => "{space}   Enter save the drawings"
        :saved(name) => "Saved as {name}   {space}"
        :failed(reason) => "Not saved: {reason}   Enter retry   {space}"
      }
    }
  }

  // A long file name or reason can leave no room for these two.
  whole = "{start}   N new   Q quit"
  if whole.char_count() <= columns { whole } else { start }
}

// Space and the save always show. L and the word "Paused" give way to them, and at last so does the
// end of a long reason.
fn later_pause(app: App, columns: Int) -> Text {
  needed = match app.saving {
    :unsaved => "Space resume   Enter save the drawings"
    :saved(name) => "Space resume   Saved as {name}"
    :failed(reason) => {
      retry = "   Enter retry"
      unicode.truncate("Space resume   Not saved: {reason}", columns - retry.size, "…") + retry
    }
  }

  fuller = ["Paused   {needed}   {other_dots(app)}", "Paused   {needed}"]
  fuller.first_where(line => line.char_count() <= columns) else needed
}

fn other_dots(app: App) -> Str {
  if app.round.lookahead is :short { "L long dots" } else { "L short dots" }
}

fn what_comes_next(app: App, played: Series) -> Str {
  if app.phase is :ready { return "start" }
  if app.shows_results { return "last drawing" }
  if played.is_over() { return "results" }
  if app.round.is_cleared() { "next sheet" } else { "try again" }
}
