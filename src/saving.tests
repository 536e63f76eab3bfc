// These tests run whole games, one after another or at once, on a simulated machine.
import file_details
import io
import extra/tui
import server/scenarios {
  HostProcess, main_host, power_loss, read_file_bytes, remove_file, set_disk_fault, start_command,
  wait, write_file,
}
import ./app { App }
import ./bests { Bests, made_up_best }
import ./lane { Course }
import ./main as program
import ./save { Save, first_layout_save, sample_save }
import ./screenshot { clocks_shown }

fn screen(game: HostProcess) -> Text {
  var pane = tui.Pane.new(80, 24, 0)
  _ = pane.push(game.terminal_output().bytes)
  pane.frame(0).text()
}

// Types the keys, and returns within 5 ms of the screen's showing the text.
fn press(game: HostProcess, keys: Str, expected: Str) {
  game.type_text(keys)
  var pane = tui.Pane.new(80, 24, 0), shown = 0
  for _ in 0..400 {
    output = game.terminal_output()
    if output.size > shown {
      _ = pane.push(output.bytes[shown..])
      shown = output.size
      if pane.frame(0).text().contains(expected) { return }
    }

    wait(5ms)
  }

  expect screen(game).contains(expected)
}

fn start_game(arguments: Str) -> HostProcess {
  game = start_command(arguments, has_terminal: true)
  press(game, "", "S T U B")
  game
}

fn quit(game: HostProcess) {
  game.type_text("q")
  expect game.wait_for_exit(5s) == 0
}

test "however the player leaves, the cup comes back as it was" with scenarios {
  way = each("Q", "Ctrl-C", "SIGTERM", "SIGHUP")
  scenarios.run(program.main, autostart: false, () => {
    first = start_game("--seed 1 --save save")
    expect not screen(first).contains("Continue")
    press(first, "\r\r" + "\x1b[A".repeat(8), "░X")
    wait(300ms)
    press(first, "\x1b[C p", "Paused")
    paused = screen(first)
    match way {
      "Q" => first.type_text("q")
      "Ctrl-C" => first.type_text("\x03")
      "SIGTERM" => first.signal(:term)
      else => first.signal(:hup)
    }

    expect first.wait_for_exit(5s) is not none

    second = start_game("--seed 9 --save save")
    expect screen(second).contains("Continue your cup: seed 1, race 1.")
    press(second, "c", "Paused")
    expect screen(second) == paused
    quit(second)
  })
}

// What a game that's started on this save says, as it exits with 1.
fn refusal_of(path: Str) -> Text {
  before = read_file_bytes(path)
  game = start_command("--save {path}", has_terminal: true)
  expect game.wait_for_exit(1s) == 1 and read_file_bytes(path) == before
  expect not game.terminal_output().contains("\x1b")
  game.terminal_output().trim()
}

test "a save that's damaged, foreign or in use is refused by name, and left as it was"
    with scenarios {
  var contents = save.encode(sample_save())
  scenarios.run(program.main, autostart: false, () => {
    write_file("whole", contents)
    write_file("half", contents[..contents.size / 2])
    write_file("changed", concat([contents[..999], [~contents[999]], contents[1000..]]))
    write_file("text", "hello")
    expect refusal_of("half") == "stub: half is damaged"
    expect refusal_of("changed") == "stub: changed is damaged"
    expect refusal_of("text") == "stub: text isn't this game's save"

    first = start_game("--save whole")
    expect refusal_of("whole") == "stub: whole is in use by another game"
    other = start_game("--save other")
    press(other, "\r\r", "0:00.")
    for game in [first, other] { quit(game) }
    expect read_file_bytes("whole") == contents and read_file_bytes("other") is not none
  })
}

test "a save that's a link to itself can't be read, and gets no lock file" with scenarios {
  scenarios.run(program.main, autostart: false, () => {
    main_host()
      .run_function(() => file_details.make_symlink("loop", "loop") catch e { panic("{e}") })
    expect refusal_of("loop").starts_with("stub: the save can't be read")
    expect read_file_bytes("loop.lock") is none
  })
}

test "looking at the bests leaves the save as it was, byte for byte" with scenarios {
  contents = save.encode(sample_save())
  scenarios.run(program.main, autostart: false, () => {
    write_file("save", contents)
    game = start_game("--seed 1 --save save")
    press(game, "yb", "Your best cups")
    press(game, "ycrps \x1b[D\x1b[Cb", "Continue your cup")
    quit(game)
    expect read_file_bytes("save") == contents
  })
}

test "a game that's killed as soon as it shows a shorter pencil gives no length back"
    with scenarios {
  disk = each(scenarios.DiskFault.ok, :slow(100ms))
  (keys, shown, length) =
    each((" ", "SNAP!", 165), (" ", "165 mm", 165), ("\x1b[As", "Sharpening", 155))
  scenarios.run(program.main, autostart: false, () => {
    first = start_game("--seed 1 --save save")
    set_disk_fault(disk)
    press(first, "\r\r{keys}", shown)
    first.signal(:kill)

    second = start_game("--save save")
    press(second, "c", "Paused")
    expect screen(second).contains("{length} mm")
    quit(second)
  })
}

// From a start line: steers out of the lane and rolls, pauses at about 0:02, and starts over.
fn false_start(game: HostProcess) {
  press(game, "\r" + "\x1b[A".repeat(10) + "\x1b[C", "░X")
  wait(2s)
  press(game, "p", "R to start this race over")
  press(game, "r", "Press Enter to start")
}

test "a game that's left or killed as soon as race 1 is started over comes back to its start line"
    with scenarios {
  set_time_limit(120s)
  (is_killed, disk) =
    each<(Bool, scenarios.DiskFault)>((false, :ok), (true, :ok), (true, :slow(300ms)))
  scenarios.run(program.main, autostart: false, () => {
    first = start_game("--seed 1 --save save")
    press(first, "\r", "Press Enter to start")
    start_line = screen(first)
    set_disk_fault(disk)
    false_start(first)
    if is_killed { first.signal(:kill) } else { quit(first) }

    second = start_game("--seed 9 --save save")
    expect screen(second).contains("Continue your cup: seed 1, race 1.")
    press(second, "c", "Press Enter to start")
    expect screen(second) == start_line and not start_line.contains("replaces")
    quit(second)
    expect on_disk().kept?.stage == :start_line
  })
}

test "every start over is saved before it shows, with the length that's left" with scenarios {
  scenarios.run(program.main, autostart: false, () => {
    write_file("save", near_finish(:doodle))
    game = start_game("--save save")
    press(game, "c\r", "Cup   1.")
    press(game, "\r", "Press Enter to start")
    set_disk_fault(:slow(100ms))
    for length in [155, 140] {
      press(game, "\rs", "{length} mm")
      expect on_disk().kept?.stage == :race
      press(game, "pr", "Press Enter to start")
      expect on_disk().kept?.stage == :start_line
      expect on_disk().kept?.cup.player().pencil.length == length
    }

    quit(game)
  })
}

test "a start over goes ahead if it can't be saved, and the screen says so" with scenarios {
  scenarios.run(program.main, autostart: false, () => {
    game = start_game("--seed 1 --save save")
    press(game, "\r\r", "170 mm")
    wait(100ms)
    set_disk_fault(:full)
    press(game, "pr", "Press Enter to start")
    expect screen(game).contains("The cup and bests aren't saved")
      and screen(game).contains("0:00.00")
    quit(game)
  })
}

// A save with bests on seeds 7 and 8, whose cup on seed 1 is a few ticks from this race's finish.
fn near_finish(course: Course) -> List<u8> {
  var bests = Bests.new()
  for seed in [7, 8] { _ = bests.offer(made_up_best(seed, 20m)) }
  var app = App.new(1, Save { bests })
  loop {
    run = app.cup.player()
    if app.cup.course == course and run.column == run.sheet.lane.finish_column() - 1 { break }
    if app.phase is :racing { app.tick() } else { app.go_on() }
  }

  save.encode(app.save())
}

fn on_disk() -> Save {
  save.decode(read_file_bytes("save") else panic("there's no save"))
}

test "a line-up is saved before it shows, and so is a new best" with scenarios {
  course = each(Course.doodle, :fine_print)
  scenarios.run(program.main, autostart: false, () => {
    write_file("save", near_finish(course))
    game = start_game("--save save")
    set_disk_fault(:slow(300ms))
    press(game, "c\r", "Cup   1.")
    power_loss()
    if course is :doodle {
      expect on_disk().kept?.stage == :line_up
    } else {
      expect on_disk().kept is none and on_disk().bests.by_seed.get(1)?.total() == 1080900ms
    }
  })
}

test "if saving fails, play goes on, and the screen says so until a save works" with scenarios {
  is_mended = each(false, true)
  scenarios.run(program.main, autostart: false, () => {
    write_file("save", near_finish(:doodle))
    before = on_disk()
    game = start_game("--save save")
    set_disk_fault(:full)
    press(game, "c\r", "Cup   1.")
    expect screen(game).lines()[0].words().list().join(" ")
      == "Race 1 of 5: The Doodle Cup & bests not saved Miser leads the cup"

    press(game, "\r\r", "0:00.")
    wait(300ms)
    expect screen(game).contains("The cup and bests aren't saved")
      and not screen(game).contains("0:00.00")
    if is_mended {
      set_disk_fault(:ok)
      press(game, "s", "Sharpening")
      expect not screen(game).contains("aren't saved")
    }

    quit(game)
    expect game.terminal_output().contains("stub: the cup wasn't saved, and nor were the bests")
      == not is_mended
    expect on_disk().bests == before.bests and (on_disk() == before) == not is_mended
  })
}

test "no best is lost, whenever the game is killed or its disk fails" with scenarios {
  set_time_limit(120s)
  contents = near_finish(:fine_print)
  scenarios.run(program.main, autostart: false, () => {
    write_file("save", contents)
    simulate(() => {
      game = start_command("--save save", has_terminal: true)
      for keys in ["c\r", "r\r", "q"] {
        game.type_text(keys)
        wait(150ms)
      }

      _ = game.wait_for_exit(5s)
      game.signal(:kill)
    })

    // The cup is either still to be finished, or else it's a best.
    found = on_disk()
    expect [7, 8].all(seed => found.bests.by_seed.get(seed)?.total() == 20m)
    expect found.bests.by_seed.has(1) != (found.kept?.cup.course == :fine_print)
  })
}

test "the next save makes a removed folder again, with the cup, the bests and the lock"
    with scenarios {
  contents = save.encode(Save { bests: first_layout_save().bests })
  scenarios.run(program.main, autostart: false, () => {
    write_file("stub/save", contents)
    first = start_game("--seed 9 --save stub/save")
    press(first, "\r\r", "0:01.")
    main_host().run_function(() => io.remove_tree("stub") catch e { panic("{e}") })
    press(first, "s", "155 mm")
    expect not screen(first).contains("saved")
    expect refusal_of("stub/save") == "stub: stub/save is in use by another game"
    first.signal(:kill)

    second = start_game("--save stub/save")
    expect screen(second).contains("Continue your cup: seed 9, race 1.")
    press(second, "b", "18:00.90")
    press(second, "bc", "155 mm")
    quit(second)
  })
}

test "the next save makes a removed working folder again" with scenarios {
  scenarios.run(program.main, autostart: false, () => {
    first = start_game("--seed 1 --save save")
    press(first, "\r\r", "0:01.")
    main_host().run_function(() => io.remove_tree("/here") catch e { panic("{e}") })
    press(first, "s", "155 mm")
    expect not screen(first).contains("saved")
    quit(first)
    main_host().run_function(() => {
      expect (io.list_names("/here") catch e { panic("{e}") }) == ["save", "save.lock"]
    })

    // Every game on this machine still starts in the removed folder, so this one names the new one.
    second = start_game("--save /here/save")
    expect screen(second).contains("Continue your cup: seed 1, race 1.")
    press(second, "c", "155 mm")
    quit(second)
  })
}

test "a save that's replaced is left alone, and a pause says why nothing is saved" with scenarios {
  replacement = save.encode(sample_save())
  scenarios.run(program.main, autostart: false, () => {
    game = start_game("--seed 1 --save save")
    press(game, "\r\r", "0:01.")
    write_file("save", replacement)
    press(game, "sp", "The cup and bests aren't saved, because the save has changed")
    quit(game)
    expect read_file_bytes("save") == replacement
  })
}

test "a game whose lock is taken by another says so, and saves again once that one has quit"
    with scenarios {
  scenarios.run(program.main, autostart: false, () => {
    first = start_game("--seed 1 --save save")
    press(first, "\r\r", "0:01.")
    press(first, "p", "Paused")
    remove_file("save.lock")
    second = start_game("--save save")
    press(
      first,
      "\rsp",
      "The cup and bests aren't saved, because the save is in use by another game",
    )

    quit(second)
    press(first, "r", "Press Enter to start")
    start_line = screen(first)
    expect not start_line.contains("saved")
    first.signal(:kill)

    third = start_game("--save save")
    press(third, "c", "Press Enter to start")
    expect screen(third) == start_line and start_line.contains("155 mm")
    quit(third)
  })
}

fn frames_drawn(game: HostProcess) -> List<List<u8>> {
  frame_end = "\x1b[?2026l"
  game.terminal_output().split_text(frame_end).map(drawn => concat([drawn, frame_end]))
}

test "on a slow disk, a snap shows for a second once it's saved, and costs the same"
    with scenarios {
  set_time_limit(120s)
  (sync_time, is_killed) = (each(500ms, 1500ms), each(false, true))
  scenarios.run(program.main, autostart: false, () => {
    game = start_game("--seed 1 --save save")
    set_disk_fault(:slow(sync_time))
    press(game, "\r \r", "0:00.72")

    // The start's save and then the snap's take two syncs each.
    wait(sync_time * 4 - 1s)
    press(game, "", "SNAP! Press S to sharpen")
    if is_killed {
      game.signal(:kill)
      expect on_disk().kept?.cup.player().pencil.length == 165
      return
    }

    wait(1m)
    expect screen(game).contains("0:42.02 + 393 faults  = 2:00.62")
    clocks = clocks_shown(frames_drawn(game), banner: "SNAP! Press S to sharpen")
    expect 50 <= clocks.size <= 51 and clocks[0] >= sync_time * 4 - 60ms
    quit(game)
  })
}
