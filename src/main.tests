// These tests run the real main on a fake terminal. Time is simulated, so waiting takes no time.
import sockets { FakeSignals }
import system { FakeDisk, FakeEnv, FakeLog, FakeStdin, FakeStdout }
import tasks
import unix { FakeTerminal }
import extra/tui
import ./picture { Paint }
import ./run { Move }
import ./screenshot { Screenshot, clocks_shown }

with Env = FakeEnv { vars: Map.of_pairs([("HOME", "/home/ada")]) },
  Fs, Disk, FileInfo, FileControl = FakeDisk.new(),
  Log = FakeLog.new(),
  Signals = FakeSignals.new(),
  Stdin = FakeStdin { input: [], stays_open: true },
  Stdout, Console = FakeStdout.new(),
  Terminal = FakeTerminal.new()

test "q quits, and the terminal is put back" {
  // If the q were lost, the program would rightly keep running.
  run_as_written()
  Stdin.after(1s, "\r")
  Stdin.after(2s, "q")
  expect main() == 0 and Terminal.mode is :normal
  expect Stdout.out.contains("Press Enter")
}

test "q quits from the title, a race, a pause and the line-up" {
  set_time_limit(120s)
  run_as_written()
  (keys, wait, shown) = each(
    ("", 1s, "Steer."),
    ("\r\r", 1s, "0:00."),
    ("\r\rp", 1s, "Paused"),
    ("\r\r", 45s, "Margin"),
  )
  Stdin.after(1s, keys)
  Stdin.after(1s + wait, "Q")
  expect main() == 0 and Stdout.out.contains(shown)
}

test "Ctrl-C isn't a success" {
  run_as_written()
  Stdin.after(1s, "\x03")
  expect main() == 130
}

test "the terminal is put back after SIGTERM" {
  run_as_written()  // If the signal were lost, the program would rightly keep running.
  Signals.after(1s, :term)
  _ = main()
  expect Terminal.mode is :normal and Signals.exit_signal == :term
}

test "it says so if there's no terminal" {
  Terminal.attached = false
  expect main() == 1 and Log.lines.any(line => line.contains("can't use the terminal"))
}

test "a seed that isn't a number is refused" {
  Env.arguments = ["--seed", "soon"]
  expect main() == 2
}

fn start_line_drawn_for(seed: Str?) -> Text {
  Env.arguments = if seed is some(number) { ["--seed", number] } else { [] }
  Stdout.out.clear()
  Stdin.after(1s, "\r")
  Stdin.after(2s, "q")
  _ = main()
  Stdout.out.utf8_lossy()
}

test "the seed chooses the lanes" {
  run_as_written()
  first = start_line_drawn_for("1")
  expect start_line_drawn_for("1") == first and start_line_drawn_for("2") != first
}

test "with no seed, each game has new lanes" {
  run_as_written()
  expect start_line_drawn_for(none) != start_line_drawn_for(none)
}

// A terminal that takes no output between each of these pairs of times, as under Scroll Lock.
type Stalling { stalls: List<(MonotonicTime, MonotonicTime)> }

Stalling is Stdout {
  forward write, flush

  fn write_unbuffered(self, data: [u8], more_ms: Int) -> Stdout.write_unbuffered {
    for (from, until) in @stalls {
      now = Clock.monotonic()
      if from <= now < until and tasks.sleep(until - now) is not :woke { return :canceled }
    }

    Stdout.write_unbuffered(data, more_ms)
  }
}

fn frames_drawn() -> List<List<u8>> { Stdout.write_unbuffered.calls.map(call => call.args.data) }

test "a race waits for a terminal that has stopped taking output" {
  run_as_written()
  start = Clock.monotonic()
  Stdin.after(1s, "\r\r")
  Stdin.after(12100ms, "q")
  with Stdout = Stalling { stalls: [(start + 2s, start + 12s)] } { expect main() == 0 }

  expect clocks_shown(frames_drawn()).last() is some(clock) and 1s <= clock <= 1120ms
}

// Each is the hundredths of a second for which the terminal works, and then for which it doesn't.
type Stalls = List<(u8, u8)> where it.size <= 3

// Each is a wait in hundredths of a second, and then one of `race_keys`.
type Presses = List<(u8, u8)> where it.size <= 6

const race_keys: List<Text> = ["\x1b[A", "\x1b[C", " ", "s", "p", "pp", "\r"]

test "however the terminal stalls, the player is shown every tick of the race" (
  stalls: Stalls,
  presses: Presses,
) {
  set_time_limit(120s)
  run_as_written()
  start = Clock.monotonic()
  var terminal = Stalling { stalls: [] }, stalled_until = 0s, pressed_at = 100ms
  for (works, stuck) in stalls {
    from = stalled_until + 10ms * (works % 30)
    stalled_until = from + 10ms * stuck
    terminal.stalls.push((start + from, start + stalled_until))
  }

  Stdin.after(pressed_at, "\r\r")
  for (wait, key) in presses {
    pressed_at += 10ms * (wait % 60)
    Stdin.after(pressed_at, race_keys[key % race_keys.size])
  }

  // Enter ends any pause, and there's then time for ten ticks.
  settled = max(stalled_until, pressed_at) + 10ms
  Stdin.after(settled, "\r")
  Stdin.after(settled + 230ms, "q")
  with Stdout = terminal { expect main() == 0 }

  clocks = clocks_shown(frames_drawn())
  expect clocks.size >= 10 and clocks[0] <= 20ms
  for at in 1..clocks.size { expect clocks[at] == clocks[at - 1] + 20ms }
}

test "the save is under the home folder, unless --save names another" {
  run_as_written()
  (arguments, path) =
    each<(List<Text>, Path)>(([], "/home/ada/.local/share/stub/save"), (["--save", "mine"], "mine"))
  Env.arguments = arguments
  Stdin.after(1s, "\r\rq")
  expect main() == 0 and io.exists(path)
}

test "with no home folder, it asks for --save" {
  Env.vars = Map()
  expect main() == 1 and Log.lines.any(line => line.contains("--save"))
}

test "a cup is kept when the input ends" {
  run_as_written()
  Env.arguments = ["--save", "save"]
  Stdin.input = copy "\r\r".bytes
  Stdin.stays_open = false
  _ = main()
  file = save_file.open("save")
  expect file.saved.kept?.stage == :race
}

// A terminal that stops partway through a frame. That write has to finish, even after a cancel.
type Stuck { from: MonotonicTime, until: MonotonicTime }

Stuck is Stdout {
  forward write, flush

  fn write_unbuffered(self, data: [u8], more_ms: Int) -> Stdout.write_unbuffered {
    now = Clock.monotonic()
    if @from <= now < @until { _ = tasks.uncanceled(1m, () => tasks.sleep(@until - now)) }
    Stdout.write_unbuffered(data, more_ms)
  }
}

test "a request to stop saves at once, even if the terminal has stopped taking output" {
  run_as_written()
  start = Clock.monotonic()
  Env.arguments = ["--save", "save"]
  Stdin.after(1s, "\r\r")
  Signals.after(3s, :term)
  (_, contents) = tasks.all(
    () => with Stdout = Stuck { from: start + 2s, until: start + 6s } { main() },
    () => {
      _ = tasks.sleep(3100ms)
      io.read("save")
    },
  )

  expect save.decode(contents).kept?.cup.player().time is some(time) and 980ms <= time <= 1020ms
}

const no_colors: List<(Text, Text)> = [("TERM", "xterm-256color"), ("NO_COLOR", "1")]
const all_colors: List<(Text, Text)> = [("TERM", "xterm-256color")]

// The last screen of a game that continues the kept cup, with these variables set.
fn continued_screen(variables: [(Text, Text)]) -> Screenshot {
  Env.vars = Map.of_pairs(variables)
  Env.arguments = ["--save", "save"]
  Stdout.out.clear()
  Stdin.after(1s, "c")
  Stdin.after(3s, "q")
  (_, drawn) = tasks.all(main, () => {
    _ = tasks.sleep(2s)
    Stdout.out
  })

  var screen = tui.Pane.new(80, 24, 0)
  _ = screen.push(drawn)
  Screenshot(screen.frame(0))
}

// Holds the kept cup's track with no colors to the one in color, and returns its screen.
fn expect_x_for_each_fault() -> Screenshot {
  (plain, colored) = (continued_screen(no_colors), continued_screen(all_colors))
  for row in 2..17 {
    for column in 0..80 {
      red_halves = [0, 1].count(half => colored.pixel(column, 2 * row + half) == Paint.fault.color)
      in_color = colored.text(column, row, 1)
      expect (in_color == "X") == (red_halves == 2)
      expect plain.text(column, row, 1) == if red_halves > 0 { "X" } else { in_color }
    }
  }

  plain
}

test "with no colors, a thin line outside the lane is an unbroken row of X" {
  run_as_written()
  Env.arguments = ["--seed", "1", "--save", "save"]
  Stdin.after(1s, "\r\r" + "\x1b[A".repeat(8))
  Stdin.after(2610ms, "pq")
  expect main() == 0
  expect expect_x_for_each_fault().text(6, 5, 17) == "X".repeat(17)
}

// Each is a move, how often it repeats, and the ticks that follow.
type Strokes = [(Move, u8, u8); 4]

test "with no colors, just the characters that show a fault are X, and the rest are as in color" (
  seed: Int,
  strokes: Strokes,
) {
  set_time_limit(120s)
  run_as_written()
  var app = App.new(seed)
  for _ in 0..2 { app.go_on() }
  for (move, repeats, ticks) in strokes {
    for _ in 0..=repeats % 12 { app.act(move) }
    for _ in 0..ticks { app.tick() }
  }

  io.save("save", save.encode(app.save()))
  _ = expect_x_for_each_fault()
}
