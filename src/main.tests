// These tests run the real main on a fake terminal. Time is simulated, so waiting takes no time.
import sockets { FakeSignals }
import system { FakeEnv, FakeLog, FakeStdin, FakeStdout }
import tasks
import unix { FakeTerminal }
import extra/tui

with Env = FakeEnv.new(),
  Log = FakeLog.new(),
  Signals = FakeSignals.new(),
  Stdin = FakeStdin { input: [], stays_open: true },
  Stdout, Console = FakeStdout.new(),
  Terminal = FakeTerminal.new()

test "q quits, and the terminal is put back" {
  // If the q were lost, the program would rightly keep running.
  run_as_written()
  Stdin.after(1s, "\r")
  Stdin.after(2s, "q")
  expect main() == 0 and Terminal.mode is :normal
  expect Stdout.out.contains("Press Enter")
}

test "q quits from the title, a race, a pause and the line-up" {
  set_time_limit(120s)
  run_as_written()
  (keys, wait, shown) = each(
    ("", 1s, "Steer."),
    ("\r\r", 1s, "0:00."),
    ("\r\rp", 1s, "Paused"),
    ("\r\r", 45s, "Margin"),
  )
  Stdin.after(1s, keys)
  Stdin.after(1s + wait, "Q")
  expect main() == 0 and Stdout.out.contains(shown)
}

test "Ctrl-C isn't a success" {
  run_as_written()
  Stdin.after(1s, "\x03")
  expect main() == 130
}

test "the terminal is put back after SIGTERM" {
  run_as_written()  // If the signal were lost, the program would rightly keep running.
  Signals.after(1s, :term)
  _ = main()
  expect Terminal.mode is :normal and Signals.exit_signal == :term
}

test "it says so if there's no terminal" {
  Terminal.attached = false
  expect main() == 1 and Log.lines.any(line => line.contains("can't use the terminal"))
}

test "a seed that isn't a number is refused" {
  Env.arguments = ["--seed", "soon"]
  expect main() == 2
}

fn start_line_drawn_for(seed: Str?) -> Text {
  Env.arguments = if seed is some(number) { ["--seed", number] } else { [] }
  Stdout.out.clear()
  Stdin.after(1s, "\r")
  Stdin.after(2s, "q")
  _ = main()
  Stdout.out.utf8_lossy()
}

test "the seed chooses the lanes" {
  run_as_written()
  first = start_line_drawn_for("1")
  expect start_line_drawn_for("1") == first and start_line_drawn_for("2") != first
}

test "with no seed, each game has new lanes" {
  run_as_written()
  expect start_line_drawn_for(none) != start_line_drawn_for(none)
}

// A terminal that takes no output from `from` until `until`, as when it's frozen or scroll-locked.
type Stalled { from: MonotonicTime, until: MonotonicTime }

Stalled is Stdout {
  forward write, flush

  fn write_unbuffered(self, data: [u8], more_ms: Int) -> Stdout.write_unbuffered {
    now = Clock.monotonic()
    if @from <= now < @until and tasks.sleep(@until - now) is not :woke { return :canceled }
    Stdout.write_unbuffered(data, more_ms)
  }
}

test "a race waits for a terminal that has stopped taking output" {
  run_as_written()
  start = Clock.monotonic()
  Stdin.after(1s, "\r\r")
  Stdin.after(12s + 100ms, "q")
  with Stdout = Stalled { from: start + 2s, until: start + 12s } { expect main() == 0 }

  var screen = tui.Pane.new(80, 24, 0)
  _ = screen.push(Stdout.out[..Stdout.out.find_bytes("\x1b[?1049l") else panic("it never left")])
  expect screen.frame(0).text().lines()[0].contains("0:01.")
}
