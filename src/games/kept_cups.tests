// Continuing a kept cup, and the warning that a new one would replace it.
import /src/save { first_layout_save }
import ./game { Game, all_keys, right, up }

test "C returns to the start line, the line-up or the race, paused, with the ghost" {
  var game = Game.with_best(:dash)
  game.press("\r ")
  game.wait(800ms)
  race = match each("mid-snap", "line-up", "start line") {
    "mid-snap" => 1
    place => {
      game.race()
      if place == "start line" { game.press("\rs{right} ") }
      if place == "start line" { 2 } else { 1 }
    }
  }

  var back = game.run_again(9)
  expect back.row(21) == "C Continue your cup: seed 1, race {race}."

  back.press(each("c", "C"))
  game.press("p")
  expect back.app == game.app
    and back.frame().runs() == game.frame().runs()
    and back.app.ghost is not none
}

test "C isn't offered with no cup, an unstarted one or a finished one" {
  var game = Game.at_start_line()
  if each(false, true) {
    game.race_cup(none)
    game.press(each("", "b", "\r", "r"))
  }

  var back = game.run_again(1)
  before = back.app
  back.press("c")
  expect not back.screen().contains("Continue") and back.app == before
  expect back.app.bests == game.app.bests
}

test "a new cup warns at its start line, and replaces the kept one only when it starts" {
  var game = Game.with_best(none, 2)
  game.race()
  expect game.screen().contains("= 2:21.10")

  var other = game.run_again(5)
  (keys, seed) = each(("\r", 5), ("bc\r", 1))
  other.press("{keys}{right} s")
  expect other.screen().contains(" Starting replaces your kept cup (seed 2, race 1) ")
  expect other.app.cup.seed == seed and other.app.save() == game.app.save()

  other.press(each("y", "Y"))
  expect other.app.phase is :racing
  expect other.run_again(9).row(21) == "C Continue your cup: seed {seed}, race 1."
  expect other.app.save().kept?.cup.seed == seed and not other.screen().contains("replaces")
}

test "Enter doesn't get past the warning, from the title or the list" {
  var game = Game.with_kept_cup()
  game.press(each("\r\r", "\r".repeat(10), "b\r\r\r"))
  game.wait(100ms)
  expect game.row(0).contains("0:00.00") and game.screen().contains("(seed 1, race 2)")
  expect game.app.save() == first_layout_save()
}

test "the warning names both keys, and C there continues the kept cup as on the title" {
  var game = Game.with_kept_cup(), from_title = Game.with_kept_cup()
  game.press(each("\r", "b\r") + "{right} ")
  expect game.row(2).contains("Press Y to start, or C to continue your kept cup")
  expect not game.screen().contains("Enter")

  game.press("c")
  from_title.press("c")
  expect game.app == from_title.app and game.row(2).contains("Paused")
  expect game.app.cup.player().pressure == :light
  game.race()
  expect game.row(2).ends_with("0:51.10 + 630 faults = 2:57.10")
}

test "at the warning, Space counts for the new cup, and S, P, R, ↑ and B do nothing" {
  var game = Game.at_start_line(1, first_layout_save())
  expect game.row(3).contains("Starting replaces your kept cup (seed 1, race 2)")
  game.expect_same_screen(["s", "p", "r", up, "b"])

  game.press(" y")
  expect game.screen().contains("Pressure HARD")
  game.wait(800ms)
  expect game.screen().contains("SNAP!")
  game.race()
  expect game.screen().contains("You    165 mm   0:42.02 + 393 faults  = 2:00.62")
}

test "at any other start line, Y and C do nothing, and Enter starts the race" {
  var game = Game.at_start_line()
  match each("race 1", "started over", "race 2") {
    "started over" => game.press("\rpr")
    "race 2" => {
      game.race()
      game.press("\r")
    }
    else => {}
  }

  game.expect_ignored("yc")
  game.press("\r")
  expect game.app.phase is :racing
}

type Choices = List<u8> where it.size <= 20

test "whatever is pressed, a kept cup is replaced just when that's Y at its warning" (
  choices: Choices,
) {
  set_time_limit(120s)
  keys = all_keys + ["\r", "b", "c", "y"]
  var game = Game.with_kept_cup()
  for choice in choices {
    key = keys[choice % keys.size]
    agrees = key == "y" and game.screen().contains("your kept cup (seed 1, race 2)")
    game.press(key)
    game.app.tick()
    expect game.app.save().kept?.cup.course == if agrees { :doodle } else { :margin }
    if agrees { return }
  }
}
