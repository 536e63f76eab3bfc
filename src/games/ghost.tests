// The ghost, and the differences from it.
import /src/cup { Cup }
import /src/picture { Paint }
import /src/rival { Rival }
import /src/screenshot { Screenshot }
import /src/words
import /test/autoplay { Race }
import ./game { Game, up }

fn Game.ghost_pixels(edit self) -> List<(Int, Int)> {
  Screenshot(@frame()).find([Paint.ghost.color]).filter(((_, y)) => 4 <= y < 34)
}

test "only a seed with a best has a ghost" {
  seed = each(1, 2)
  var game = Game.with_best(none, seed)
  expect game.row(1).contains("G") == (seed == 1) and game.ghost_pixels().is_empty() == (seed == 2)
}

test "the ghost moves off while the player sharpens, and waits during a pause" {
  var game = Game.with_best(none)
  game.race()
  game.press("\rs\r")
  game.wait(1s)
  expect game.ghost_pixels() == [(32, 17), (31, 18), (32, 18), (33, 18), (32, 19)]

  game.press("p")
  game.wait(200ms)
  expect game.ghost_pixels()[2] == (32, 18)
}

test "the ghost runs each race as the best did, stops included, and changes nobody's race" {
  var game = Game.with_best(:dash), alone = Cup.new(1), best = Cup.new(1)
  for race in 1..=5 {
    game.press("\r")
    while game.app.phase is :racing {
      if Rival.dash.choose(best.player()) is some(move) { best.act(move) }
      best.tick()
      alone.tick()
      game.app.tick()
      spot = game.app.ghost_trace()?.spot_at(alone.player().time) else panic("no ghost")
      expect (spot.column, spot.row) == (best.player().column, best.player().row)
    }

    expect game.app.cup == alone and game.screen().count(" mm") == 4
    if race < 5 {
      game.press("\r")
      best.start_next_race()
      alone.start_next_race()
    }
  }

  expect best.player().pencil.length < 170
}

test "each gap's difference shows from its end until the next one's, whoever is ahead" {
  (own_style, ghost_style) = each<(Rival?, Rival?)>((none, none), (:dash, none), (none, :dash))
  var game = Game.with_best(ghost_style), best = Game.at_start_line(), expected = ""
  game.press("\r")
  best.press("\r")
  for end in [106, 202, 298, 394] {
    game.app.race_to(end - 1, own_style)
    expect game.difference() == expected

    game.app.race_to(end, own_style)
    best.app.race_to(end, ghost_style)
    expected = words.difference(game.app.cup.player().score() - best.app.cup.player().score())
    expect game.difference() == expected and expected.starts_with("-") == (own_style is not none)
    expect (expected == "0.00") == (own_style == ghost_style)
  }

  // Later faults don't change it.
  game.press(up.repeat(20))
  game.wait(20ms)
  expect game.difference() == expected
}

test "with no ghost, no difference is shown" {
  var game = Game.at_start_line()
  game.press("\r")
  game.app.race_to(106)
  expect not game.screen().contains("Ghost")
  game.race()
  expect not game.screen().contains("Ghost")
}

test "a new best is compared with the one that it beat, and is the next cup's ghost" {
  var game = Game.with_best(none)
  game.race()
  expect game.row(1) == "Ghost: race 0.00, cup 0.00"
  for race in 2..=5 {
    game.press("\rs")
    game.race()
    if race == 2 { expect game.row(1) == "Ghost: race -22.70, cup -22.70" }
  }

  expect game.row(1).ends_with("race -40.10, cup -126.00") and game.row(0).contains("New best")

  game.press("r ")
  game.race()
  expect game.row(1) == "Ghost: race +25.72, cup +25.72"
  for _ in 2..=5 {
    game.press("\r")
    game.race()
  }

  expect game.row(1).ends_with("cup +154.12") and not game.row(0).contains("New best")
}

test "the last line-up has room for the longest seed beside the differences" {
  var game = Game.at_start_line(Int.min_value())
  game.race_cup(:dash)
  game.press("r")
  game.race_cup(none)
  expect game.row(1).starts_with("This was seed -9223372036854775808. Ghost: race +")
  expect game.row(23).ends_with("B for bests, or Q to quit.")
}
