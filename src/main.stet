// stub [--seed N]
//
// Runs the game on the terminal until the player quits.
import cli
import io
import screen_io { ScreenIo }
import terminal
import extra/term_ui as ui
import ./app { App }
import ./output { Output }
import ./view

// Down to the Stub: race a pencil through narrowing lanes.
data Options {
  seed: Int?,  // race the lanes that this number gives, and not random ones
}

Options is cli.Cli { seed as "--seed N" }

// Random seeds are kept short, so that a player can note one down.
const seed_count = 100_000

// How long the program has to finish after a signal such as SIGTERM.
const time_to_stop = 5s

fn run_view(edit app: App) -> ui.Ending {
  options = ui.Options { uses_mouse: false }
  with Output = output.Backlog.new(), ScreenIo = output.Watcher {} {
    ui.run(edit app, options, (edit draft, edit provider) => with ui.View = edit provider {
      view.show(edit draft, is_screen_behind: Output.is_behind())
    })
  }
}

// Takes over the terminal, runs the view until it ends, and then puts the terminal back.
fn run_on_screen(edit app: App) -> ui.Ending {
  (ending, received) =
    terminal.full_screen(time_to_stop, screen => with ScreenIo = screen.io() { run_view(edit app) })

  // If a signal stopped the program, it exits by that signal once main has returned.
  if received is some(signal) { Signals.exit_with_signal(signal) }
  ending
}

fn main() -> u8 {
  options = cli.read<Options>("stub") catch e { return cli.report(e) }
  var app = App.new(options.seed else Random.below(seed_count))
  ending = run_on_screen(edit app) catch e {
    return io.report(1, "stub: can't use the terminal: {e}")
  }

  match ending {
    :quit => 0
    :interrupted => 130  // as a shell reports Ctrl-C
  }
}
