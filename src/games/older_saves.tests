// Saves that the two older versions wrote.
import /src/save { first_layout_save, second_layout_save, second_layout_save_mid_snap }
import ./game { Game }

test "an older game's save opens, with its best and its cup" {
  var game = Game.at_title(9, first_layout_save())
  expect game.listed() == ["> 1 18:00.90 4,079 170 mm 4", "", ""]

  game.press("c")
  expect game.row(0).contains("0:02.00") and game.row(2).contains("Paused")
  game.race()
  expect game.row(2) == "You 170 mm 0:51.10 + 630 faults = 2:57.10"
}

test "an older game's cup offers R only from its next race" {
  var game = Game.at_title(9, first_layout_save())
  game.press("c")
  expect game.row(2).contains("Press Enter to go on") and not game.row(2).contains(" R ")
  expect not game.screen().contains("lost length")
  game.expect_ignored("r")

  game.race()
  if each(false, true) {
    game = game.run_again(9)
    game.press("c")
  }

  game.press("\r")
  start_line = game.frame().runs()
  game.false_start()
  expect game.frame().runs() == start_line and game.row(0).starts_with("Race 3 of 5")
}

test "a save that doesn't say where its pencil was sharpened opens, and starts over as it did" {
  var game = Game.at_title(9, second_layout_save())
  expect game.listed() == ["> 1 18:00.90 4,079 170 mm 4", "", ""]

  game.press("c")
  expect game.row(0).contains("0:02.00") and game.row(2).contains("Paused")

  (keys, figures) =
    each(("", "0:52.60 + 509 faults = 2:34.40"), ("r", "0:51.10 + 630 faults = 2:57.10"))
  game.press(keys)
  game.race()
  expect game.row(12).ends_with("You 155 mm {figures}")
}

test "a save that doesn't say how long a snap has shown announces it until the stop ends" {
  var game = Game.at_title(1, second_layout_save_mid_snap())
  game.press("c\r")
  expect game.row(0).contains("0:01.20")
  while not game.row(0).contains("0:01.72") {
    expect game.row(2).contains("SNAP! Press S to sharpen")
    game.wait(20ms)
  }

  expect not game.screen().contains("SNAP") and game.app.cup.player().stop is none
  game.race()
  expect game.screen().contains("= 2:00.62")
}
