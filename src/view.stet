// What the screen shows, and what each key does.
import extra/term_ui as ui
import extra/tui { Frame, Key, Style }
import ./app { App }
import ./best_list
import ./line_up
import ./race_screen
import ./run { Move }
import ./saver { Status }
import ./title

// The game is drawn at this size, in the middle of the terminal.
const stage_columns = 80
const stage_rows = 24

const move_keys: List<(Key, Move)> = [
  (:up, :up),
  (:down, :down),
  (:left, :roll_back),
  (:right, :roll_forward),
  (:char(' '), :change_pressure),
  (:char('s'), :sharpen),
]

// This runs again after every key or timer, so change the state only inside a handler.
pub fn show(edit app: App, is_screen_behind: Bool, saving: Status, has_colors: Bool) {
  if is_pressed(:char('q')) { ui.quit() }
  ui.with_size((columns, rows) => {
    if columns < stage_columns or rows < stage_rows {
      if app.phase is :racing and ui.after("too small", 0s) { app.pause() }
      ui.text(
        "The game needs a terminal of {stage_columns} by {stage_rows}. Enlarge it, or press Q to quit."
      )
      return
    }

    handle_events(edit app, is_screen_behind, saving)
    ui.canvas((edit frame) => {
      drawn = stage(app, saving, has_colors)
      frame.put_frame((columns - stage_columns) / 2, (rows - stage_rows) / 2, drawn)
    })
  })
}

fn handle_events(edit app: App, is_screen_behind: Bool, saving: Status) {
  for (key, move) in move_keys {
    if not is_pressed(key) { continue }
    match (app.phase, move) {
      (:best_list(_), :up) => app.move_choice(-1)
      (:best_list(_), :down) => app.move_choice(1)
      else => app.act(move)
    }
  }

  if is_pressed(:char('b')) { app.toggle_list() }
  if is_pressed(:enter) { app.go_on() }
  if is_pressed(:char('c')) { app.continue_kept() }
  if is_pressed(:char('y')) { app.replace_kept() }
  if is_pressed(:char('r')) {
    if app.phase is :paused { app.start_over() } else { app.race_again() }
  }

  if is_pressed(:char('p')) {
    if app.phase is :paused { app.go_on() } else { app.pause() }
  }

  // The race waits for the screen, so that none of it is run blind.
  if app.phase is :racing and ui.every("tick", run.tick_time) and not is_screen_behind {
    app.tick(is_saving: saving.is_busy)
  }
}

// A letter works with Caps Lock on too.
fn is_pressed(key: Key) -> Bool {
  ui.is_pressed(key)
    or (key is :char(letter) and letter is 'a'..='z' and ui.is_pressed(:char(letter.upper_ascii())))
}

fn stage(app: App, saving: Status, has_colors: Bool) -> Frame {
  var frame = Frame.new((stage_columns, stage_rows))
  match app.phase {
    :title => {
      title.draw(edit frame)
      if app.kept is some(kept) { title.draw_offer(edit frame, kept.cup) }
    }
    :ready | :racing | :paused => race_screen.draw(edit frame, app, saving, has_colors)
    :line_up => line_up.draw(edit frame, app.cup, app.ghost_trace(), app.is_new_best)
    :best_list(row) => best_list.draw(edit frame, app.bests, row)
  }

  // A race says so among its gauges. The other screens all use the line-up's place for it.
  if saving.failure is not none and app.phase is not :ready | :racing | :paused {
    line_up.draw_unsaved(edit frame)
  }

  frame.put(0, stage_rows - 1, key_help(app), Style { dim: true })
  frame
}

fn key_help(app: App) -> Text {
  match app.phase {
    :title => "Press Enter to go to the start line, B for your best cups, or Q to quit."
    :ready | :racing | :paused =>
      "↑↓ steer   ←→ roll   Space press hard or ease off   S sharpen   P pause   Q quit"
    :line_up if app.cup.next_course() is some(next) => "Press Enter for {next.title}, or Q to quit."
    :line_up => "Press Enter for a new cup, R for the same seed, B for bests, or Q to quit."
    :best_list(_) if app.bests.by_seed.is_empty() => "Press B to go back, or Q to quit."
    :best_list(_) => "↑↓ choose   Enter start a cup on that seed   B back   Q quit"
  }
}
