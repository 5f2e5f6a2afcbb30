// What the screen shows, and what each key does.
import extra/term_ui as ui
import extra/tui { Frame, Key, Mods, Style }
import ./app { App, Exit }
import ./board
import ./help
import ./panel
import ./pen { Control }
import ./round
import ./series

const screen_columns = board.columns + 1 + panel.columns
const screen_rows = board.rows + 1

table control_for(key: Key) -> Control? {
  :left      => :push(:across, :backward)
  :right     => :push(:across, :forward)
  :up        => :push(:down, :backward)
  :down      => :push(:down, :forward)
  :char('a') => :slide(:across, :lower)
  :char('d') => :slide(:across, :raise)
  :char('s') => :slide(:down, :lower)
  :char('w') => :slide(:down, :raise)
  else       => none
}

// This runs again after every key or timer, so the state changes only inside a handler.
pub fn show(edit app: App) {
  ui.intercept_keys(event => {
    :key(key, mods) = event else return false
    press(edit app, without_caps(key), mods)
  })

  ui.with_size((columns, rows) => {
    fits = columns >= screen_columns and rows >= screen_rows
    if app.phase is :playing and ui.every("tick", 1s / round.ticks_per_second) {
      if fits { app.tick() } else { app.pause() }
    }

    if fits {
      ui.canvas((edit frame) => {
        frame.put_frame((columns - screen_columns) / 2, (rows - screen_rows) / 2, screen(app))
      })
    } else if app.question is some(exit) {
      ui.text(help.question(app, exit))
    } else {
      ui.text("Make the window at least {screen_columns} by {screen_rows}, or press Q to quit.")
    }
  })
}

fn without_caps(key: Key) -> Key {
  if key is :char(letter) { :char(letter.lower_ascii()) } else { key }
}

// Returns false to pass the key on to the library, which handles Ctrl-C, Ctrl-Z and Ctrl-L.
fn press(edit app: App, key: Key, mods: Mods) -> Bool {
  spec is_yes = (old app).question is not none and key == :char('y') and mods == :plain
  spec steers = old app.phase is :playing and control_for(key) is not none

  // Only a Y that answers the question loses a drawing that has been begun and isn't in a file.
  claim if (old app).is_at_stake() and not is_yes {
    ui.quit never called and (old app).has_kept_drawings(app)
  }

  // Any other answer only takes the question away, and Ctrl-C is always passed on.
  claim if key == :char('c') and mods == :ctrl {
    not result
  } else if old app.question is not none and not is_yes {
    result and ui.quit never called and (old app).has_only_dropped_question(app)
  }

  // L switches the dots, unless it answers a question or the round has ended. No other key does.
  claim (app.round.lookahead != old app.round.lookahead)
    == (key == :char('l')
      and mods == :plain
      and old app.question is none
      and old app.phase is not :over)

  // Until a round ends, a key that neither steers nor leaves it never lets a patch onto the path
  // that the dots have shown.
  claim if old app.phase is not :over and not steers {
    key == :char('n') or is_yes or (old app.round).has_kept_shown_path(app.round)
  }

  if key is :char('c') and mods is :ctrl { return false }
  if app.question.take() is some(exit) {
    if key is :char('y') and mods is :plain { leave(edit app, exit) }
    return true
  }

  if mods is not :plain { return false }
  if key is :char('l') { app.switch_lookahead() }
  if app.phase is :playing {
    // Q is next to the keys for the weights, so a slip of the finger only pauses.
    if key is :char(' ') | :char('q') { app.pause() }
    if control_for(key) is some(control) { app.apply(control) }
    return true
  }

  match key {
    :char(' ') => if app.phase is :over { app.go_on() } else { app.resume() }
    :tab => app.switch_mode()
    :enter => app.save()
    :char('n') => leave_or_ask(edit app, :start_another)
    :char('q') => leave_or_ask(edit app, :quit)
    else => {}
  }

  true
}

fn leave_or_ask(edit app: App, exit: Exit) {
  if app.must_ask_before_leaving() { app.question = exit } else { leave(edit app, exit) }
}

fn leave(edit app: App, exit: Exit) {
  match exit {
    :quit => ui.quit()
    :start_another => app.start_another()
  }
}

fn screen(app: App) -> Frame {
  var frame = Frame.new((screen_columns, screen_rows))
  if app.shows_results and app.series is some(played) {
    board.draw_results(edit frame, played, label(app))
  } else {
    board.draw(edit frame, app.round, label(app))
  }

  frame.put_frame(board.columns + 1, 0, panel.draw(app.round, app.series))
  frame.put(1, screen_rows - 1, help.line(app, screen_columns - 1), Style {})
  frame
}

fn label(app: App) -> Text {
  sheet = app.sheet() else return "round {app.seed}"
  "series {app.seed}, sheet {sheet} of {series.sheets}"
}
