import system { FsError }
import /test/autoplay { Race, finished_cup }
import ./bests { Best, Bests, made_up_best }
import ./cup { Cup }
import ./games/game { Game, all_keys, down, left, right, up }
import ./picture { Paint }
import ./rival { Rival }
import ./save { Save, old_save, old_sharpened_save }
import ./screenshot { Screenshot }

test "R does nothing on the title, at a start line, in a running race or at the first line-up" {
  var game = Game.at_title()
  for _ in 0..each(0..=2) { game.press("\r") }
  if game.app.phase is :racing and each(false, true) { game.race() }
  before = game.app
  game.press("r")
  expect game.app == before
}

fn Game.ghost_pixels(edit self) -> List<(Int, Int)> {
  Screenshot(@frame()).find([Paint.ghost.color]).filter(((_, y)) => 4 <= y < 34)
}

test "only a seed with a best has a ghost" {
  seed = each(1, 2)
  var game = Game.with_best(none, seed)
  expect game.row(1).contains("G") == (seed == 1) and game.ghost_pixels().is_empty() == (seed == 2)
}

test "the ghost moves off while the player sharpens, and waits during a pause" {
  var game = Game.with_best(none)
  game.race()
  game.press("\rs\r")
  game.wait(1s)
  expect game.ghost_pixels() == [(32, 17), (31, 18), (32, 18), (33, 18), (32, 19)]

  game.press("p")
  game.wait(200ms)
  expect game.ghost_pixels()[2] == (32, 18)
}

test "the ghost runs each race as the best did, stops included, and changes nobody's race" {
  var game = Game.with_best(:dash), alone = Cup.new(1), best = Cup.new(1)
  for race in 1..=5 {
    game.press("\r")
    while game.app.phase is :racing {
      if Rival.dash.choose(best.player()) is some(move) { best.act(move) }
      best.tick()
      alone.tick()
      game.app.tick()
      spot = game.app.ghost_trace()?.spot_at(alone.player().time) else panic("no ghost")
      expect (spot.column, spot.row) == (best.player().column, best.player().row)
    }

    expect game.app.cup == alone and game.screen().count(" mm") == 4
    if race < 5 {
      game.press("\r")
      best.start_next_race()
      alone.start_next_race()
    }
  }

  expect best.player().pencil.length < 170
}

test "each gap's difference shows from its end until the next one's, whoever is ahead" {
  (own_style, ghost_style) = each<(Rival?, Rival?)>((none, none), (:dash, none), (none, :dash))
  var game = Game.with_best(ghost_style), best = Game.at_start_line(), expected = ""
  game.press("\r")
  best.press("\r")
  for end in [106, 202, 298, 394] {
    game.app.race_to(end - 1, own_style)
    expect game.difference() == expected

    game.app.race_to(end, own_style)
    best.app.race_to(end, ghost_style)
    expected = words.difference(game.app.cup.player().score() - best.app.cup.player().score())
    expect game.difference() == expected and expected.starts_with("-") == (own_style is not none)
    expect (expected == "0.00") == (own_style == ghost_style)
  }

  // Later faults don't change it.
  game.press(up.repeat(20))
  game.wait(20ms)
  expect game.difference() == expected
}

test "with no ghost, no difference is shown" {
  var game = Game.at_start_line()
  game.press("\r")
  game.app.race_to(106)
  expect not game.screen().contains("Ghost")
  game.race()
  expect not game.screen().contains("Ghost")
}

test "the last line-up has room for the longest seed beside the differences" {
  var game = Game.at_start_line(Int.min_value())
  game.race_cup(:dash)
  game.press("r")
  game.race_cup(none)
  expect game.row(1).starts_with("This was seed -9223372036854775808. Ghost: race +")
  expect game.row(23).ends_with("B for bests, or Q to quit.")
}

test "a new best is compared with the one that it beat, and is the next cup's ghost" {
  var game = Game.with_best(none)
  game.race()
  expect game.row(1) == "Ghost: race 0.00, cup 0.00"
  for race in 2..=5 {
    game.press("\rs")
    game.race()
    if race == 2 { expect game.row(1) == "Ghost: race -22.70, cup -22.70" }
  }

  expect game.row(1).ends_with("race -40.10, cup -126.00") and game.row(0).contains("New best")

  game.press("r ")
  game.race()
  expect game.row(1) == "Ghost: race +25.72, cup +25.72"
  for _ in 2..=5 {
    game.press("\r")
    game.race()
  }

  expect game.row(1).ends_with("cup +154.12") and not game.row(0).contains("New best")
}

test "C returns to the start line, the line-up or the race, paused, with the ghost" {
  var game = Game.with_best(:dash)
  game.press("\r ")
  game.wait(800ms)
  race = match each("mid-snap", "line-up", "start line") {
    "mid-snap" => 1
    place => {
      game.race()
      if place == "start line" { game.press("\rs{right} ") }
      if place == "start line" { 2 } else { 1 }
    }
  }

  var back = game.run_again(9)
  expect back.row(21) == "C Continue your cup: seed 1, race {race}."

  back.press(each("c", "C"))
  game.press("p")
  expect back.app == game.app
    and back.frame().runs() == game.frame().runs()
    and back.app.ghost is not none
}

test "C isn't offered with no cup, an unstarted one or a finished one" {
  var game = Game.at_start_line()
  if each(false, true) {
    game.race_cup(none)
    game.press(each("", "b", "\r", "r"))
  }

  var back = game.run_again(1)
  before = back.app
  back.press("c")
  expect not back.screen().contains("Continue") and back.app == before
  expect back.app.bests == game.app.bests
}

test "a new cup warns at its start line, and replaces the kept one only when it starts" {
  var game = Game.with_best(none, 2)
  game.race()
  expect game.screen().contains("= 2:21.10")

  var other = game.run_again(5)
  (keys, seed) = each(("\r", 5), ("bc\r", 1))
  other.press("{keys}{right} s")
  expect other.screen().contains(" Starting replaces your kept cup (seed 2, race 1) ")
  expect other.app.cup.seed == seed and other.app.save() == game.app.save()

  other.press(each("y", "Y"))
  expect other.app.phase is :racing
  expect other.run_again(9).row(21) == "C Continue your cup: seed {seed}, race 1."
  expect other.app.save().kept?.cup.seed == seed and not other.screen().contains("replaces")
}

test "a failed save shows beside a new best, and in the list" {
  var game = Game.at_start_line()
  game.race_cup(none)
  game.saving.failure = :full
  expect game.row(0)
    == "Race 5 of 5: The Fine Print New best Cup & bests not saved Dash wins the cup"

  game.press("b")
  expect game.screen().contains("Cup & bests not saved")
}

test "a pause has room for any reason that a save failed, whether or not it offers R" {
  var game = Game.with_kept_cup()
  game.press(each("c", "\ryp"))
  for failure in FsError.all {
    sentence = "The cup and bests aren't saved, because {words.why_unsaved(failure)}"
    game.saving.failure = failure
    expect game.screen().contains(sentence)
  }
}

test "an older game's save opens, with its best and its cup" {
  var game = Game.at_title(9, old_save())
  expect game.listed() == ["> 1 18:00.90 4,079 170 mm 4", "", ""]

  game.press("c")
  expect game.row(0).contains("0:02.00") and game.row(2).contains("Paused")
  game.race()
  expect game.row(2) == "You 170 mm 0:51.10 + 630 faults = 2:57.10"
}

test "false starts leave nothing in a race, the totals, the best or its ghost" {
  var game = Game.at_start_line()
  first_line = game.frame().runs()
  game.false_start()
  expect game.frame().runs() == first_line and game.row(0).ends_with("0:00.00 0 faults +0.0s")
  expect game.screen().contains("←  1  1  1  1  1  1  1  1  →")
  game.race()
  expect game.row(12).ends_with("0:41.50 + 267 faults = 1:34.90")
  expect game.row(22).starts_with("Cup 1. Miser 0:33.06 2. Dash 0:33.08")

  game.press("\r")
  second_line = game.frame().runs()
  expect game.screen().contains("←  2  2  4  6  4  2  2  2  →")
  for _ in 0..3 {
    game.false_start()
    expect game.frame().runs() == second_line
  }

  game.race()
  expect game.row(2).ends_with("0:51.10 + 630 faults = 2:57.10")
  expect game.row(22) == "Cup 1. Dash 1:12.54 2. Miser 1:17.94 3. Prim 1:34.10 4. You 4:32.00"

  game.finish_cup("")
  expect game.row(22).ends_with("You 18:00.90") and game.row(0).contains("New best")
  expect game.listed()[0] == "> 1 18:00.90 4,079 170 mm 4"
  expect game.app.bests.by_seed.get(1)?.value == Best.of(finished_cup(1, none))

  // The ghost comes back to the start line too, and then keeps level along its row.
  game.press("r")
  with_ghost = game.frame().runs()
  game.false_start()
  expect game.frame().runs() == with_ghost and game.row(1).contains("G")
  for _ in 1..=2 {
    game.press("\r")
    while game.app.phase is :racing {
      run = game.app.cup.player()
      spot = game.app.ghost_trace()?.spot_at(run.time) else panic("no ghost")
      expect (spot.column, spot.row) == (run.column, 14)
      if run.sheet.lane.gaps.any(gap => gap.end == run.column) {
        expect game.difference() == "0.00"
      }

      game.app.tick()
    }

    expect game.row(1) == "Ghost: race 0.00, cup 0.00"
    game.press("\r")
  }
}

test "starting over undoes the getting ready, and clears the difference from the ghost" {
  var game = Game.with_best(:dash)
  game.race()
  game.press("\r")
  start_line = game.frame().runs()
  game.press(" \r")
  game.app.race_to(204)
  game.press("{right}p")
  expect game.difference().starts_with("+")

  game.press(each("r", "R"))
  expect game.frame().runs() == start_line and game.difference() == ""

  game.press("{right} \r")
  game.wait(100ms)
  expect game.app.cup.player().pencil.tip.roll == 1 and game.app.cup.player().pressure == :hard
}

test "starting over brings back a tip that was sharpened away in the race, but not its length" {
  var game = Game.at_start_line()
  game.race()
  game.press("\r\rspr")
  expect game.screen().contains("←  2  2  4  6  4  2  2  2  →") and game.screen().contains("155 mm")
  game.race()
  expect game.row(12).ends_with("You 155 mm 0:51.10 + 630 faults = 2:57.10")
}

test "R works in a race that's been continued" {
  var game = Game.at_start_line()
  game.race()
  game.press("\r")
  start_line = game.frame().runs()
  game.press("\r")
  game.app.race_to(24)
  game = game.run_again(9)
  game.press("cr")
  expect game.frame().runs() == start_line
  game.race()
  expect game.row(2).ends_with("0:51.10 + 630 faults = 2:57.10")
}

test "R changes nothing at a start line, in a running race, or at the first four line-ups" {
  var game = Game.at_start_line()
  for race in 1..=4 {
    game.press(right)
    game.expect_ignored("r")
    game.press("{left}\r")
    game.app.race_to(24)
    game.expect_ignored("r")
    game.race()
    game.expect_ignored("r")
    if race == 1 { expect game.row(12).ends_with("= 1:34.90") }
    game.press("\r")
  }
}

test "an older game's cup offers R only from its next race" {
  var game = Game.at_title(9, old_save())
  game.press("c")
  expect game.row(2).contains("Press Enter to go on") and not game.row(2).contains(" R ")
  expect not game.screen().contains("lost length")
  game.expect_ignored("r")

  game.race()
  if each(false, true) {
    game = game.run_again(9)
    game.press("c")
  }

  game.press("\r")
  start_line = game.frame().runs()
  game.false_start()
  expect game.frame().runs() == start_line and game.row(0).starts_with("Race 3 of 5")
}

test "a save that doesn't say where its pencil was sharpened opens, and starts over as it did" {
  var game = Game.at_title(9, old_sharpened_save())
  expect game.listed() == ["> 1 18:00.90 4,079 170 mm 4", "", ""]

  game.press("c")
  expect game.row(0).contains("0:02.00") and game.row(2).contains("Paused")

  (keys, figures) =
    each(("", "0:52.60 + 509 faults = 2:34.40"), ("r", "0:51.10 + 630 faults = 2:57.10"))
  game.press(keys)
  game.race()
  expect game.row(12).ends_with("You 155 mm {figures}")
}

test "Enter doesn't get past the warning, from the title or the list" {
  var game = Game.with_kept_cup()
  game.press(each("\r\r", "\r".repeat(10), "b\r\r\r"))
  game.wait(100ms)
  expect game.row(0).contains("0:00.00") and game.screen().contains("(seed 1, race 2)")
  expect game.app.save() == old_save()
}

test "the warning names both keys, and C there continues the kept cup as on the title" {
  var game = Game.with_kept_cup(), from_title = Game.with_kept_cup()
  game.press(each("\r", "b\r") + "{right} ")
  expect game.row(2).contains("Press Y to start, or C to continue your kept cup")
  expect not game.screen().contains("Enter")

  game.press("c")
  from_title.press("c")
  expect game.app == from_title.app and game.row(2).contains("Paused")
  expect game.app.cup.player().pressure == :light
  game.race()
  expect game.row(2).ends_with("0:51.10 + 630 faults = 2:57.10")
}

test "at any other start line, Y and C do nothing, and Enter starts the race" {
  var game = Game.at_start_line()
  match each("race 1", "started over", "race 2") {
    "started over" => game.press("\rpr")
    "race 2" => {
      game.race()
      game.press("\r")
    }
    else => {}
  }

  game.expect_ignored("yc")
  game.press("\r")
  expect game.app.phase is :racing
}

type Choices = List<u8> where it.size <= 20

test "whatever is pressed, a kept cup is replaced just when that's Y at its warning" (
  choices: Choices,
) {
  set_time_limit(120s)
  keys = all_keys + ["\r", "b", "c", "y"]
  var game = Game.with_kept_cup()
  for choice in choices {
    key = keys[choice % keys.size]
    agrees = key == "y" and game.screen().contains("your kept cup (seed 1, race 2)")
    game.press(key)
    game.app.tick()
    expect game.app.save().kept?.cup.course == if agrees { :doodle } else { :margin }
    if agrees { return }
  }
}

fn Game.expect_fresh_point(edit self, length: Int) {
  screen = @screen()
  expect screen.contains("←  1  1  1  1  1  1  1  1  →") and screen.contains("{length} mm")
  expect screen.contains("Pressure light") and screen.contains("Press Enter to start")
}

test "a sharpening at the start line is paid for once, however often its race is started over" {
  var game = Game.at_start_line()
  game.race()
  game.press("\r")
  for _ in 0..8 {
    game.press("s\rpr")
    game.expect_fresh_point(155)
  }

  game.press("\r")
  for _ in 0..150 { game.app.tick() }
  game = game.run_again(9)
  game.press("cr")
  game.expect_fresh_point(155)
  game.race()
  expect game.row(12).ends_with("0:52.60 + 509 faults = 2:34.40")
  expect game.row(22) == "Cup 1. Dash 1:12.54 2. Miser 1:17.94 3. Prim 1:34.10 4. You 4:09.30"

  // It doesn't carry over to the next race.
  game.press("\r")
  worn_start = game.frame().runs()
  game.press("\rpr")
  expect game.frame().runs() == worn_start and game.screen().contains("6 wide")
  expect game.app.cup.player().stop is none
}

test "a pause warns that length stays lost, and a later start line's sharpening outlasts a snap" {
  var game = Game.at_start_line()
  game.race()
  game.press("\r\r")
  game.wait(1s)
  game.press("sp")
  expect game.row(3).contains("lost length won't come back")

  game.press("r")
  expect game.screen().contains("←  2  2  4  6  4  2  2  2  →") and game.screen().contains("155 mm")

  game.press("s \r")
  game.wait(2300ms)
  expect game.screen().contains("SNAP!")
  game.press("pr")
  game.expect_fresh_point(135)
  game.race()
  expect game.screen().contains("135 mm   0:52.60 + 509 faults  = 2:34.40")
}
