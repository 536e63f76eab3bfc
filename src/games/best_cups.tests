// Setting a best, and the list of bests.
import /src/app { App }
import /src/bests { Bests, made_up_best }
import /src/cup { Cup }
import /src/rival { Rival }
import /src/save { Save, first_layout_save }
import ./game { Game, down, left, right, up }

test "R races the same seed again, and only a better cup on it is a new best" {
  var game = Game.at_start_line()
  cups: List<(Rival?, Bool)> = [(none, true), (none, false), (:dash, true), (none, false)]
  for (style, is_best) in cups {
    game.race_cup(style)
    expect game.screen().contains("New best") == is_best
    expect game.screen().contains("R for the same seed")
    game.press("r")
    expect game.app.cup == Cup.new(1) and game.screen().contains("Press Enter to start")
  }

  game.race()
  expect not game.screen().contains("New best")
}

test "an empty list says so, and only B leaves it" {
  var game = Game.at_title()
  game.press(each("b", "B") + "{down}{up}\rrp")
  expect game.screen().contains("no bests") and game.row(23) == "Press B to go back, or Q to quit."

  game.press("b")
  expect game.app == App.new(1)
}

test "B lists the bests from the last line-up, and goes back to it" {
  var game = Game.at_start_line()
  game.race_cup(none)
  last_line_up = game.screen()
  game.press("br")
  expect game.row(2) == "Seed Total Faults Height Place"
  expect game.row(3) == "> 1 18:00.90 4,079 170 mm 4" and game.row(4) == ""

  game.press("b")
  expect game.screen() == last_line_up

  game.press("b\r")
  expect game.app.cup == Cup.new(1) and game.screen().contains("Press Enter to start")
}

test "the list ignores the other screens' keys, and goes back to a title that offers the cup" {
  var game = Game.at_title(1, first_layout_save())
  title = game.frame().runs()
  game.expect_same_screen(["y"])

  game.press("b")
  expect game.row(0).starts_with("Your best cups")
  game.expect_same_screen(["y", "c", "r", "p", "s", " ", left, right])

  game.press("b")
  expect game.frame().runs() == title and game.row(21) == "C Continue your cup: seed 1, race 2."
}

test "B does nothing during a cup" {
  var game = Game.at_start_line()
  if each(false, true) { game.race() } else { game.press(each("", "\r", "\rp")) }
  before = game.app
  game.press("b")
  expect game.app == before
}

test "the list goes by total and then by seed, scrolls, and starts a cup on the chosen seed" {
  // Each pair of seeds ties, and the higher pairs are quicker.
  var bests = Bests.new()
  for seed in reverse 0..30 { _ = bests.offer(made_up_best(seed, 1m * (20 - seed / 2))) }
  var game = Game.at_title(99, Save { bests })
  game.press("b{up}")
  for row in 0..30 {
    seed = 28 - row / 2 * 2 + row % 2
    chosen = game.screen().lines().filter(line => line.starts_with(">"))
    expect chosen.map(line => line.words().list().first_items(3).join(" "))
      == ["> {seed} {6 + row / 2}:00.00"]
    expect game.screen().count(" mm") == 19
    game.press(down)
  }

  game.press("{up}{up}\r")
  expect game.app.cup == Cup.new(3) and game.screen().contains("Press Enter to start")
}

test "the longest seed fits in the list" {
  var bests = Bests.new()
  _ = bests.offer(made_up_best(Int.min_value(), 1000m))
  var game = Game.at_title(1, Save { bests })
  game.press("b")
  expect game.row(3) == "> -9223372036854775808 1000:00.00 0 170 mm 1"
}
