// These tests run whole games, one after another or at once, on a simulated machine.
import extra/tui
import server/scenarios {
  HostProcess, becomes_true, read_file_bytes, start_command, wait, write_file,
}
import ./main as program
import ./save { Save, sample_save }

fn screen(game: HostProcess) -> Text {
  var pane = tui.Pane.new(80, 24, 0)
  _ = pane.push(game.terminal_output().bytes)
  pane.frame(0).text()
}

// Types the keys, and waits for the screen to show the text.
fn press(game: HostProcess, keys: Str, expected: Str) {
  game.type_text(keys)
  expect becomes_true(2s, () => screen(game).contains(expected))
}

fn start_game(arguments: Str) -> HostProcess {
  game = start_command(arguments, has_terminal: true)
  press(game, "", "S T U B")
  game
}

fn quit(game: HostProcess) {
  game.type_text("q")
  expect game.wait_for_exit(5s) == 0
}

test "however the player leaves, the cup comes back as it was" with scenarios {
  way = each("Q", "Ctrl-C", "SIGTERM", "SIGHUP")
  scenarios.run(program.main, autostart: false, () => {
    first = start_game("--seed 1 --save save")
    expect not screen(first).contains("Continue")
    press(first, "\r\r" + "\x1b[A".repeat(8), "░X")
    wait(300ms)
    press(first, "\x1b[C p", "Paused")
    paused = screen(first)
    match way {
      "Q" => first.type_text("q")
      "Ctrl-C" => first.type_text("\x03")
      "SIGTERM" => first.signal(:term)
      else => first.signal(:hup)
    }

    expect first.wait_for_exit(5s) is not none

    second = start_game("--seed 9 --save save")
    expect screen(second).contains("Continue your cup: seed 1, race 1.")
    press(second, "c", "Paused")
    expect screen(second) == paused
    quit(second)
  })
}

// What a game that's started on this save says, as it exits with 1.
fn refusal_of(path: Str) -> Text {
  before = read_file_bytes(path)
  game = start_command("--save {path}", has_terminal: true)
  expect game.wait_for_exit(1s) == 1 and read_file_bytes(path) == before
  expect not game.terminal_output().contains("\x1b")
  game.terminal_output().trim()
}

test "a save that's damaged, foreign or in use is refused by name, and left as it was"
    with scenarios {
  var contents = save.encode(sample_save())
  scenarios.run(program.main, autostart: false, () => {
    write_file("whole", contents)
    write_file("half", contents[..contents.size / 2])
    write_file("changed", concat([contents[..999], [~contents[999]], contents[1000..]]))
    write_file("text", "hello")
    expect refusal_of("half") == "stub: half is damaged"
    expect refusal_of("changed") == "stub: changed is damaged"
    expect refusal_of("text") == "stub: text isn't this game's save"

    first = start_game("--save whole")
    expect refusal_of("whole") == "stub: whole is in use by another game"
    other = start_game("--save other")
    press(other, "\r\r", "0:00.")
    for game in [first, other] { quit(game) }
    expect read_file_bytes("whole") == contents and read_file_bytes("other") is not none
  })
}
