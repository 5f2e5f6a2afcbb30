// What the screen shows, and what each key does.
import extra/term_ui as ui
import extra/tui { Frame, Key, Style }
import ./app { App }
import ./board
import ./panel
import ./pen { Control }
import ./round

const screen_columns = board.columns + 1 + panel.columns
const screen_rows = board.rows + 1

table control_for(key: Key) -> Control? {
  :left      => :push(:across, :backward)
  :right     => :push(:across, :forward)
  :up        => :push(:down, :backward)
  :down      => :push(:down, :forward)
  :char('a') => :slide(:across, :lower)
  :char('d') => :slide(:across, :raise)
  :char('s') => :slide(:down, :lower)
  :char('w') => :slide(:down, :raise)
  else       => none
}

// This runs again after every key or timer, so the state changes only inside a handler.
pub fn show(edit app: App) {
  ui.intercept_keys(event => {
    :key(key, :plain) = event else return false
    press(edit app, without_caps(key))
    true
  })

  ui.with_size((columns, rows) => {
    fits = columns >= screen_columns and rows >= screen_rows
    if app.phase is :playing and ui.every("tick", 1s / round.ticks_per_second) {
      if fits { app.tick() } else { app.pause() }
    }

    if fits {
      ui.canvas((edit frame) => {
        frame.put_frame((columns - screen_columns) / 2, (rows - screen_rows) / 2, screen(app))
      })
    } else {
      ui.text("Make the window at least {screen_columns} by {screen_rows}, or press Q to quit.")
    }
  })
}

fn without_caps(key: Key) -> Key {
  if key is :char(letter) { :char(letter.lower_ascii()) } else { key }
}

fn press(edit app: App, key: Key) {
  // No key but Y loses a drawing that has been begun and isn't saved.
  claim if old app.phase is not :ready and old app.saving is not :saved(_) and key != :char('y') {
    ui.quit never called
      and app.phase is not :ready
      and identical(app.round.paper, old app.round.paper)
  }

  if app.phase is :playing {
    // Q is next to the keys for the weights, so a slip of the finger only pauses.
    if key is :char(' ') | :char('q') { app.pause() }
    if control_for(key) is some(control) { app.apply(control) }
    return
  }

  match key {
    :char(' ') => app.resume()
    :enter => app.save()
    :char('n') => app.next_round()
    :char('q') => ui.quit()
    else => {}
  }
}

fn screen(app: App) -> Frame {
  var frame = Frame.new((screen_columns, screen_rows))
  board.draw(edit frame, app.round, app.seed)
  frame.put_frame(board.columns + 1, 0, panel.draw(app.round))
  frame.put(1, screen_rows - 1, key_help(app), Style {})
  frame
}

fn key_help(app: App) -> Text {
  match app.phase {
    :ready => "Steer ◆ through each (o), and around each ≈.   Space start   N new   Q quit"
    :playing => "Arrows push   A D S W slide the weights   Space pause"
    :paused => "Paused   Space resume   N new round   Q quit"
    :over => match app.saving {
      :unsaved => "Enter save the drawing   N new round   Q quit"
      :saved(name) => "Saved as {name}   N new round   Q quit"
      :failed(reason) => "Not saved: {reason}   Enter retry   N new round   Q quit"
    }
  }
}
