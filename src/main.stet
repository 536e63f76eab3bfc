// stub [--seed N] [--save PATH]
//
// Runs the game on the terminal until the player quits.
import cli
import io
import screen_io { ScreenIo }
import settings
import tasks
import terminal
import extra/term_ui as ui
import ./app { App }
import ./output { Output }
import ./save
import ./save_file { SaveFile }
import ./saver { Saves }
import ./view

// Down to the Stub: race a pencil through narrowing lanes.
data Options {
  seed: Int?,       // race the lanes that this number gives, and not random ones
  save: cli.File?,  // keep cups in this file, and not in ~/.local/share/stub/save
}

Options is cli.Cli { seed as "--seed N", save as "--save PATH" }

// Random seeds are kept short, so that a player can note one down.
const seed_count = 100_000

// How long the program has to finish after a signal such as SIGTERM.
const time_to_stop = 5s

fn run_view(edit app: App) -> ui.Ending {
  options = ui.Options { uses_mouse: false, redraw_on: saver.changed }
  has_colors = ScreenIo.palette() is not :plain | :no_color
  with Output = output.Backlog.new(), ScreenIo = output.Watcher {} {
    ui.run(edit app, options, (edit draft, edit provider) => with ui.View = edit provider {
      saving = saver.keep_up(draft)
      view.show(
        edit draft,
        is_screen_behind: Output.is_behind(),
        saving: saving,
        has_colors: has_colors,
      )
    })
  }
}

// Runs the view while another task writes its saves, and then saves once more.
fn run_and_save(seed: Int, edit file: SaveFile) -> ui.Ending {
  start = App.new(seed, file.saved)
  (_, (ending, last)) = with Saves = saver.Outbox.new(file.saved) {
    tasks.race(
      () => saver.write_requests(edit file),
      () => {
        var app = copy start
        how = run_view(edit app)
        (how, app.save())
      },
    )
  }

  // The view may have handled a key since its last pass.
  as_cleanup(() => file.write(last))
  ending
}

// Takes over the terminal, runs the view until it ends, and then puts the terminal back.
fn run_on_screen(seed: Int, edit file: SaveFile) -> ui.Ending {
  (ending, received) = terminal.full_screen(time_to_stop, screen => with ScreenIo = screen.io() {
    run_and_save(seed, edit file)
  })

  // If a signal stopped the program, it exits by that signal once main has returned.
  if received is some(signal) { Signals.exit_with_signal(signal) }
  ending
}

// Returns the exit code.
fn play(seed: Int, edit file: SaveFile) -> u8 {
  ending = run_on_screen(seed, edit file) catch e {
    return io.report(1, "stub: can't use the terminal: {e}")
  }

  match ending {
    :quit => 0
    :interrupted => 130  // as a shell reports Ctrl-C
  }
}

pub fn main() -> u8 {
  options = cli.read<Options>("stub") catch e { return cli.report(e) }
  path = options.save?.path()
    else settings.path("HOME/.local/share/stub/save")
    else return io.report(1, "stub: HOME isn't set, so say where to save with --save PATH")
  var file = save_file.open(path) catch e {
    return match e {
      save.Unusable(unusable) => io.report(1, "stub: {path} {unusable.message}")
      save_file.InUse(_) => io.report(1, "stub: {path} is in use by another game")
      io.Error(failure) => io.report(1, "stub: the save can't be read: {failure}")
    }
  }

  exit_code = play(options.seed else Random.below(seed_count), edit file)
  if file.failure is some(failure) {
    Log.line("stub: the cup wasn't saved, and nor were the bests: {failure}")
  }

  exit_code
}
