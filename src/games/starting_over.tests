// Starting a race over with R, and what that keeps.
import /src/bests { Best }
import /test/autoplay { Race, finished_cup }
import ./game { Game, left, right, up }

test "false starts leave nothing in a race, the totals, the best or its ghost" {
  var game = Game.at_start_line()
  first_line = game.frame().runs()
  game.false_start()
  expect game.frame().runs() == first_line and game.row(0).ends_with("0:00.00 0 faults +0.0s")
  expect game.screen().contains("←  1  1  1  1  1  1  1  1  →")
  game.race()
  expect game.row(12).ends_with("0:41.50 + 267 faults = 1:34.90")
  expect game.row(22).starts_with("Cup 1. Miser 0:33.06 2. Dash 0:33.08")

  game.press("\r")
  second_line = game.frame().runs()
  expect game.screen().contains("←  2  2  4  6  4  2  2  2  →")
  for _ in 0..3 {
    game.false_start()
    expect game.frame().runs() == second_line
  }

  game.race()
  expect game.row(2).ends_with("0:51.10 + 630 faults = 2:57.10")
  expect game.row(22) == "Cup 1. Dash 1:12.54 2. Miser 1:17.94 3. Prim 1:34.10 4. You 4:32.00"

  game.finish_cup("")
  expect game.row(22).ends_with("You 18:00.90") and game.row(0).contains("New best")
  expect game.listed()[0] == "> 1 18:00.90 4,079 170 mm 4"
  expect game.app.bests.by_seed.get(1)?.value == Best.of(finished_cup(1, none))

  // The ghost comes back to the start line too, and then keeps level along its row.
  game.press("r")
  with_ghost = game.frame().runs()
  game.false_start()
  expect game.frame().runs() == with_ghost and game.row(1).contains("G")
  for _ in 1..=2 {
    game.press("\r")
    while game.app.phase is :racing {
      run = game.app.cup.player()
      spot = game.app.ghost_trace()?.spot_at(run.time) else panic("no ghost")
      expect (spot.column, spot.row) == (run.column, 14)
      if run.sheet.lane.gaps.any(gap => gap.end == run.column) {
        expect game.difference() == "0.00"
      }

      game.app.tick()
    }

    expect game.row(1) == "Ghost: race 0.00, cup 0.00"
    game.press("\r")
  }
}

test "starting over undoes the getting ready, and clears the difference from the ghost" {
  var game = Game.with_best(:dash)
  game.race()
  game.press("\r")
  start_line = game.frame().runs()
  game.press(" \r")
  game.app.race_to(204)
  game.press("{right}p")
  expect game.difference().starts_with("+")

  game.press(each("r", "R"))
  expect game.frame().runs() == start_line and game.difference() == ""

  game.press("{right} \r")
  game.wait(100ms)
  expect game.app.cup.player().pencil.tip.roll == 1 and game.app.cup.player().pressure == :hard
}

test "R works in a race that's been continued" {
  var game = Game.at_start_line()
  game.race()
  game.press("\r")
  start_line = game.frame().runs()
  game.press("\r")
  game.app.race_to(24)
  game = game.run_again(9)
  game.press("cr")
  expect game.frame().runs() == start_line
  game.race()
  expect game.row(2).ends_with("0:51.10 + 630 faults = 2:57.10")
}

test "R does nothing on the title, at a start line, in a running race or at the first four line-ups" {
  var game = Game.at_title()
  game.expect_ignored("r")
  game.press("\r")
  for race in 1..=4 {
    game.expect_ignored("r")
    game.press(right)
    game.expect_ignored("r")
    game.press("{left}\r")
    game.expect_ignored("r")
    game.app.race_to(24)
    game.expect_ignored("r")
    game.race()
    game.expect_ignored("r")
    if race == 1 { expect game.row(12).ends_with("= 1:34.90") }
    game.press("\r")
  }
}

test "starting over brings back a tip that was sharpened away in the race, but not its length" {
  var game = Game.at_start_line()
  game.race()
  game.press("\r\rspr")
  expect game.screen().contains("←  2  2  4  6  4  2  2  2  →") and game.screen().contains("155 mm")
  game.race()
  expect game.row(12).ends_with("You 155 mm 0:51.10 + 630 faults = 2:57.10")
}

fn Game.expect_fresh_point(edit self, length: Int) {
  screen = @screen()
  expect screen.contains("←  1  1  1  1  1  1  1  1  →") and screen.contains("{length} mm")
  expect screen.contains("Pressure light") and screen.contains("Press Enter to start")
}

test "a sharpening at the start line is paid for once, however often its race is started over" {
  var game = Game.at_start_line()
  game.race()
  game.press("\r")
  for _ in 0..8 {
    game.press("s\rpr")
    game.expect_fresh_point(155)
  }

  game.press("\r")
  for _ in 0..150 { game.app.tick() }
  game = game.run_again(9)
  game.press("cr")
  game.expect_fresh_point(155)
  game.race()
  expect game.row(12).ends_with("0:52.60 + 509 faults = 2:34.40")
  expect game.row(22) == "Cup 1. Dash 1:12.54 2. Miser 1:17.94 3. Prim 1:34.10 4. You 4:09.30"

  // It doesn't carry over to the next race.
  game.press("\r")
  worn_start = game.frame().runs()
  game.press("\rpr")
  expect game.frame().runs() == worn_start and game.screen().contains("6 wide")
  expect game.app.cup.player().stop is none
}

test "a pause warns that length stays lost, and a later start line's sharpening outlasts a snap" {
  var game = Game.at_start_line()
  game.race()
  game.press("\r\r")
  game.wait(1s)
  game.press("sp")
  expect game.row(3).contains("lost length won't come back")

  game.press("r")
  expect game.screen().contains("←  2  2  4  6  4  2  2  2  →") and game.screen().contains("155 mm")

  game.press("s \r")
  game.wait(2300ms)
  expect game.screen().contains("SNAP!")
  game.press("pr")
  game.expect_fresh_point(135)
  game.race()
  expect game.screen().contains("135 mm   0:52.60 + 509 faults  = 2:34.40")
}

test "a start line's sharpening that leaves a stub outlasts a snap and a start over" {
  var game = Game.at_start_line()
  for _ in 0..7 { game.press("\r{up}spr") }
  expect game.row(22).contains("Pencil 65 mm")
  game.race()
  expect game.screen().contains("= 1:34.90")

  game.press("\rs \r")
  game.wait(2300ms)
  expect game.screen().contains("SNAP!") and not game.screen().contains("Press S to sharpen")

  game.press("pr")
  game.expect_fresh_point(50)
  expect game.screen().contains("50 mm, a stub")
  game.race()
  expect game.screen().contains("0:52.60 + 509 faults  = 2:34.40")
}
