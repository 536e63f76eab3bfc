// One race: the keys, the screen, a pause and the size of the terminal.
import /src/app { App }
import /src/picture { Paint }
import /src/screenshot { Screenshot }
import ./game { Game, all_keys, down, left, right, up }

test "the title explains the keys, which do nothing yet" {
  var game = Game.at_title()
  game.press("{up}{left} sp")
  expect game.screen().contains("roll to a fresh edge") and game.app == App.new(1)
}

test "the race waits for Enter, and then the line appears behind the pencil" {
  var game = Game.at_start_line()
  game.wait(100ms)
  expect game.screen().contains("Press Enter to start") and game.app.cup.player().time == 0s

  game.press("\r")
  game.wait(1s)
  expect game.app.cup.player().column == 14
  expect game.screen().lines()[9].contains("▀▀▀▀▀▀▀▀▀▀")
}

test "the keys steer, roll, press and sharpen" {
  var game = Game.at_start_line()
  game.press("\r{up}{up}{up}{down}{left}{left}{right} ")
  steered = game.app.cup.player()
  expect steered.row == 12 and steered.pencil.tip.roll == 7 and steered.pressure == :hard

  game.press(each("s", "S"))
  expect game.app.cup.player().pencil.length == 155 and game.screen().contains("Sharpening")
}

test "sharpening at the start line is allowed, and its time is served in the race" {
  var game = Game.at_start_line()
  game.race(:miser)
  game.press("\r{up}s\r")
  game.wait(1600ms)
  started = game.app.cup.player()
  expect started.pencil.length == 155 and started.row == 14 and started.column == 5
}

test "a stub says what it is, and races on" {
  var game = Game.at_start_line()
  game.press("\r")
  for _ in 0..8 {
    game.press("{up}s")
    for _ in 0..75 { game.app.tick() }
  }

  game.press(" ")
  game.wait(800ms)
  expect game.screen().contains("50 mm, a stub") and game.screen().contains("SNAP!")
  expect not game.screen().contains("Press S")

  game.race(:dash)
  expect game.screen().lines()[17].contains("You     50 mm")
}

test "the gauges show a flat forming, and a roll to a fresh edge" {
  var game = Game.at_start_line()
  expect game.screen().contains("←  1  1  1  1  1  1  1  1  →")
  expect game.screen().contains("170 mm, 8 sharpenings")

  game.press("\r")
  game.wait(7s)
  expect game.screen().contains("←  1  1  1  3  1  1  1  1  →")
  expect game.screen().contains("5 wide, in 18") and game.screen().contains("3 wide, fits")

  game.press(right)
  expect game.screen().contains("←  1  1  3  1  1  1  1  1  →")
  expect game.screen().contains("1 wide, fits") and game.screen().contains("can snap")
}

test "the header counts the faults that show on the paper" {
  var game = Game.at_start_line()
  game.press("\r" + up.repeat(8))
  expect game.screen().contains("2 faults +0.4s")

  // The paper starts four pixels down, and the lane at its row 8.
  expect Screenshot(game.frame()).find([Paint.fault.color]) == [(22, 4 + 6), (22, 4 + 7)]
}

test "nothing moves during a pause" {
  var game = Game.at_start_line()
  game.press("\r{up}p")
  before = game.app.cup
  game.press("{up}{left} s")
  game.wait(100ms)
  expect game.app.cup == before and game.screen().contains("Paused")

  game.press(each("p", "\r"))
  game.wait(100ms)
  expect game.app.cup.player().time == 100ms
}

test "a terminal that's too small pauses the race" {
  var game = Game.at_start_line()
  game.press("\r")
  game.session.resize(each((79, 24), (80, 23)))
  _ = game.screen()
  game.wait(100ms)
  expect game.screen().contains("needs a terminal of 80 by 24")

  game.session.resize((120, 40))
  expect game.screen().contains("Paused") and game.app.cup.player().time == 0s
}

test "a larger terminal has the same screen, in its middle" {
  var game = Game.at_start_line()
  small = Screenshot(game.frame())
  game.session.resize((120, 40))
  large = Screenshot(game.frame())
  for row in 0..24 { expect large.text(20, 8 + row, 80) == small.text(0, row, 80) }
}

test "time that passes while the program isn't running isn't raced blind" {
  var game = Game.at_start_line()
  game.press("\r")
  game.session.advance(1m)
  _ = game.screen()
  expect game.app.cup.player().time == 20ms
}

// Each step is a key, how often it repeats, and the ticks that follow.
test "whatever is pressed, the screen draws and the pencil never grows" (
  steps: List<(u8, u8, u8)>,
) {
  set_time_limit(120s)
  var game = Game.at_start_line()
  game.press("\r")

  // These are too few to finish the cup, after which the pencils are new.
  for (key, repeats, ticks) in steps.first_items(20) {
    before = game.app.cup.player().pencil.length
    game.session.send_keys(all_keys[key % all_keys.size].repeat(1 + repeats % 15))
    expect game.screen().contains("Race ")
    for _ in 0..ticks { game.app.tick() }
    expect game.screen().contains("{game.app.cup.player().pencil.length} mm")
    expect game.app.cup.player().pencil.length <= before
  }
}
