// What the screen shows, and what each key does.
import extra/term_ui as ui
import extra/tui { Frame, Key, Style }
import ./app { App }
import ./dashboard
import ./run { Move }
import ./track

// The game is drawn at this size, in the middle of the terminal.
const stage_columns = 80
const stage_rows = 24

const track_top = 2

const move_keys: List<(Key, Move)> = [
  (:up, :up),
  (:down, :down),
  (:left, :roll_back),
  (:right, :roll_forward),
  (:char(' '), :change_pressure),
  (:char('s'), :sharpen),
]

// This runs again after every key or timer, so change the state only inside a handler.
pub fn show(edit app: App) {
  if is_pressed(:char('q')) { ui.quit() }
  ui.with_size((columns, rows) => {
    if columns < stage_columns or rows < stage_rows {
      if app.phase is :racing and ui.after("too small", 0s) { app.pause() }
      ui.text(
        "The game needs a terminal of {stage_columns} by {stage_rows}. Enlarge it, or press Q to quit."
      )
      return
    }

    handle_events(edit app)
    ui.canvas((edit frame) => {
      frame.put_frame((columns - stage_columns) / 2, (rows - stage_rows) / 2, stage(app))
    })
  })
}

fn handle_events(edit app: App) {
  for (key, move) in move_keys {
    if is_pressed(key) { app.act(move) }
  }

  if is_pressed(:enter) { app.go_on() }
  if is_pressed(:char('p')) {
    if app.phase is :paused { app.go_on() } else { app.pause() }
  }

  if app.phase is :racing and ui.every("tick", run.tick_time) { app.tick() }
}

// A letter works with Caps Lock on too.
fn is_pressed(key: Key) -> Bool {
  ui.is_pressed(key)
    or (key is :char(letter) and letter is 'a'..='z' and ui.is_pressed(:char(letter.upper_ascii())))
}

fn stage(app: App) -> Frame {
  var frame = Frame.new((stage_columns, stage_rows))
  dashboard.draw_header(edit frame, app.cup)
  track.draw(edit frame, track_top, app.cup)
  dashboard.draw_gauges(edit frame, track_top + track.rows, app.cup.player())
  if banner(app) is some(text) {
    frame.put((stage_columns - text.char_count()) / 2 - 1, track_top, " {text} ", Style {
      bold: true,
      reverse: true,
    })
  }

  keys = "↑↓ steer   ←→ roll   Space press hard or ease off   S sharpen   P pause   Q quit"
  frame.put(0, stage_rows - 1, keys, Style { dim: true })
  frame
}

fn banner(app: App) -> Str? {
  match app.phase {
    :ready => "Press Enter to start"
    :paused => "Paused. Press Enter to go on"
    :line_up => "Finished. Press Enter for the next race"
    :racing => match try app.cup.player().stop?.delay {
      :sharpening => "Sharpening…"
      :snapped => if app.cup.player().pencil.is_stub() {
        "SNAP!"
      } else {
        "SNAP! Press S to sharpen"
      }
    }
  }
}
