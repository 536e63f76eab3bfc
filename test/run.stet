// Types into the built program, PROGRAM, on a terminal of its own, and checks what it draws.
//
// This is for what a simulation can't show: the real speed with 200 bests, and a real kill. Whole
// screens are tested in src/games.
import exec
import net
import settings
import tasks
import extra/tui
import /src/bests { Best, Bests }
import /src/save { Save }
import /src/save_file
import ./autoplay { finished_cup }

// Plays the program's output on `screen`, which is a terminal emulator, until that shows `text`.
fn wait_for(terminal: net.Conn, edit screen: tui.Pane, text: Str) {
  while not screen.frame(0).text().contains(text) {
    output = tasks.limit_waits(10s, () => terminal.next()) catch _ { none }
    _ = screen.push(output else panic("it didn't show {text}, but {screen.frame(0).text()}"))
  }
}

// Starts a game, which has a second to show its title, and then passes it on.
fn with_game<E>(play: fn(exec.Child, net.Conn, edit tui.Pane) fails E) {
  program = settings.program("PROGRAM") else panic("PROGRAM isn't set")
  options = exec.Start {
    input: :terminal,
    output: :terminal,
    rows: 24,
    columns: 80,
    settings: [exec.EnvVar { name: "HOME", value: "." }],  // so that it saves in this test's folder
    input_permit: exec.any_input(),
  }

  started = Clock.monotonic()
  :started(child) = exec.start(program, options) else panic("it didn't start")
  terminal = Exec.stream(child, :input) else panic("it has no terminal")
  var screen = tui.Pane.new(80, 24, 0)
  wait_for(terminal, edit screen, "S T U B")
  if Clock.monotonic() - started > 1s { panic("the title took over a second") }
  play(child, terminal, edit screen)
}

// Each is a copy of one cup that was raced with plenty of steering.
fn save_200_bests() {
  cup = finished_cup(1, :prim)
  var bests = Bests.new()
  for seed in 1..=200 { _ = bests.offer(Best { ..Best.of(cup), seed }) }
  var file = save_file.open(".local/share/stub/save")
  file.write(Save { bests })
}

fn kill_at_snap(child: exec.Child, terminal: net.Conn, edit screen: tui.Pane) {
  terminal.add("\r".bytes)
  wait_for(terminal, edit screen, "Press Enter to start")
  terminal.add("\r ".bytes)
  wait_for(terminal, edit screen, "SNAP!")
  _ = exec.stop(child, :kill, 5s)
}

fn kill_at_start_over(child: exec.Child, terminal: net.Conn, edit screen: tui.Pane) {
  terminal.add("c".bytes)
  wait_for(terminal, edit screen, "R to start this race over")
  terminal.add("r".bytes)
  wait_for(terminal, edit screen, "Press Enter to start")
  _ = exec.stop(child, :kill, 5s)
}

fn continue_and_quit(child: exec.Child, terminal: net.Conn, edit screen: tui.Pane) {
  terminal.add("b".bytes)
  wait_for(terminal, edit screen, "1 of 200")
  terminal.add("bc".bytes)
  wait_for(terminal, edit screen, "165 mm")
  wait_for(terminal, edit screen, "Press Enter to start")
  terminal.add("q".bytes)

  // Read to the end, since it can't end while the terminal's buffer is full.
  while tasks.limit_waits(10s, () => terminal.next()) is not none {}
  if not exec.wait_for_end(child) is :exited(0) { panic("it didn't end cleanly") }
}

fn main() {
  save_200_bests()
  with_game(kill_at_snap)
  with_game(kill_at_start_over)
  with_game(continue_and_quit)
}
