// The line at the foot of the screen, which says what the keys do or asks a question.
import unicode
import ./app { App, Exit }
import ./series { Series }

const aim = "Steer ◆ through (o), around ≈."
const steering = "Arrows push   A D S W slide the weights   Space pause"

// What can give way when a line is too long, in the order that it does.
type Spare = exits | other_dots | paused | end_of_reason

data Phrase { text: Text, spare: Spare? = none }

fn Phrase.new(text: Str, spare: Spare? = none) -> Phrase { Phrase { text, spare } }

pub fn line(app: App, columns: Int) -> Text {
  if app.question is some(exit) { question(app, exit) } else { fit(phrases(app), columns) }
}

pub fn question(app: App, exit: Exit) -> Text {
  "{wording(exit, app.series is not none)}   Y yes   any other key no"
}

table wording(exit: Exit, is_series: Bool) -> Str {
  :quit          | false => "Quit, and lose this drawing?"
  :quit          | true  => "Quit, and lose these drawings?"
  :start_another | false => "Start a new round, and lose this drawing?"
  :start_another | true  => "Start a new series, and lose these drawings?"
}

// All that each state says, if there's room.
fn phrases(app: App) -> List<Phrase> {
  match app.phase {
    :ready if not app.has_begun() => [
      Phrase(aim),
      Phrase("Space start"),
      other_mode(app),
      exits(app),
    ]
    :playing => [Phrase(steering), other_dots(app)]
    :paused => [Phrase("Paused", :paused), Phrase("Space resume")]
      + saving(app)
      + [other_dots(app), exits(app)]
    :ready | :over if app.saving is :unsaved => going_on(app) + saving(app) + [exits(app)]

    // Once Enter has been pressed, how the save went comes first.
    :ready | :over => saving(app) + going_on(app) + [exits(app)]
  }
}

// If the line is still too long when nothing more can give way, the screen's edge cuts it off.
fn fit(take phrases: List<Phrase>, columns: Int) -> Text {
  for spare in Spare.all {
    text = joined(phrases)
    excess = text.char_count() - columns
    if excess <= 0 { return text }
    at = phrases.find_where(phrase => phrase.spare == spare) else continue
    if spare is :end_of_reason {
      phrases[at].text = unicode.truncate(phrases[at].text, phrases[at].text.char_count() - excess)
    } else {
      _ = phrases.remove(at)
    }
  }

  joined(phrases)
}

fn joined(phrases: [Phrase]) -> Text { phrases.map(phrase => phrase.text).join("   ") }

// Offers Enter, or says how the save went. Only a pause shortens a reason to keep Enter in sight.
fn saving(app: App) -> List<Phrase> {
  if not app.has_ended_drawing() { return [] }
  match app.saving {
    :unsaved => [
      Phrase(if app.series is none { "Enter save the drawing" } else { "Enter save the drawings" }),
    ]
    :saved(name) => [Phrase("Saved as {name}")]
    :failed(reason) => [
      Phrase("Not saved: {reason}", if app.phase is :paused { :end_of_reason } else { none }),
      Phrase("Enter retry"),
    ]
  }
}

// Only a series leaves these out for lack of room.
fn exits(app: App) -> Phrase {
  if app.series is not none { return Phrase("N new   Q quit", :exits) }
  Phrase(if app.has_begun() { "N new round   Q quit" } else { "N new   Q quit" })
}

fn other_mode(app: App) -> Phrase {
  Phrase(if app.series is none { "Tab series" } else { "Tab free round" })
}

fn other_dots(app: App) -> Phrase {
  Phrase(if app.round.lookahead is :short { "L long dots" } else { "L short dots" }, :other_dots)
}

// Once a free round has ended, Space does nothing.
fn going_on(app: App) -> List<Phrase> {
  played = app.series else return []
  [Phrase("Space {what_comes_next(app, played)}")]
}

fn what_comes_next(app: App, played: Series) -> Str {
  if app.phase is :ready { return "start" }
  if app.shows_results { return "last drawing" }
  if played.is_over() { return "results" }
  if app.round.is_cleared() { "next sheet" } else { "try again" }
}
