// Whole cups: their line-ups, and what comes after the last one.
import extra/tui { Frame }
import /src/drawing
import /src/words
import /test/autoplay { Race }
import ./game { Game }

test "after each race the pencils line up by height, beside their own times and drawings" {
  var game = Game.at_start_line()
  for race in 1..=5 {
    game.race(:miser)
    screen = game.screen()
    lines = screen.lines()
    expect lines[0].starts_with("Race {race} of 5")

    names = lines[20].words().list()
    heights = lines[21].words().list().first_items(4).map(word => word.to_int() else 0)
    expect heights.reversed().is_sorted()
    for entry in game.app.cup.entries {
      place = names.find(entry.driver.title()) else panic("a pencil is missing")
      expect heights[place] == entry.run.pencil.length

      figures = lines[2 + 5 * place]
      expect figures.contains(entry.driver.title()) and figures.contains("{heights[place]} mm")
      expect figures.contains("{words.clock(entry.run.time)} + {entry.run.sheet.faults} fault")
      expect figures.contains("= {words.clock(entry.run.score())}")

      var own = Frame.new((54, 4))
      drawing.draw(edit own, (0, 0), 54, 4, entry.run.sheet)
      for row, dots in own.text().lines() {
        expect lines[3 + 5 * place + row].trim_end().ends_with(dots.trim_end())
      }
    }

    news = match race {
      1 => "You lead"
      5 => "Dash wins"
      else => "Dash leads"
    }

    expect lines[0].ends_with("{news} the cup")

    next = ["The Margin", "The Crossword", "The Signature", "The Fine Print", "a new cup"][race - 1]
    expect lines[23].starts_with("Press Enter for {next},")
    game.press("\r")
  }

  expect game.screen().contains("Race 1 of 5") and game.screen().contains("170 mm")
}

test "a new cup follows even the last seed" {
  var game = Game.at_title(each(Int.min_value(), Int.max_value()))
  for _ in 0..5 {
    game.press("\r")
    game.race(:dash)
  }

  expect game.screen().contains("This was seed {game.app.cup.seed}.")
  game.press("\r")
  expect game.screen().contains("Race 1 of 5")
}

test "one save follows a player through four cups" {
  var game = Game.at_start_line()
  game.press("\r")
  game.app.race_to(204)
  game = game.run_again(9)
  game.press("c")
  expect game.row(0).contains("0:20.00") and game.row(2).contains("Paused")
  game.race()
  expect game.row(12).ends_with("0:41.50 + 267 faults = 1:34.90")
  expect game.row(22).starts_with("Cup 1. Miser 0:33.06 2. Dash 0:33.08")

  game.finish_cup("")
  expect game.row(22).ends_with("You 18:00.90") and game.row(0).contains("New best")
  game = game.run_again(9)
  expect game.listed() == ["> 1 18:00.90 4,079 170 mm 4", "", ""] and game.row(21) == ""

  // Sharpening between races beats that.
  game.press("b\r")
  game.race()
  game.press("\rs")
  game.race()
  expect game.screen().contains("= 2:34.40") and game.screen().count(" mm") == 4
  game.finish_cup("s")
  expect game.row(22).ends_with("You 15:54.90") and game.row(0).contains("New best")
  best = "> 1 15:54.90 3,419 110 mm 4"
  expect game.listed() == [best, "", ""]

  // A cup that's left during a snap doesn't.
  game.press("r \r")
  game.wait(800ms)
  expect game.screen().contains("SNAP!")
  game = game.run_again(9)
  game.press("c")
  expect game.screen().contains("165 mm")
  game.race()
  expect game.screen().contains("= 2:00.62") and game.row(1) == "Ghost: race +25.72, cup +25.72"
  game.finish_cup("")
  expect game.row(22).ends_with("You 18:29.02") and game.listed() == [best, "", ""]

  // The next seed's cup outlasts a new one that's never started.
  game.press("\r")
  game.race()
  line_up_screen = game.screen()
  game = game.run_again(5)
  game.press("\r")
  game = game.run_again(5)
  game.press("c")
  expect game.screen() == line_up_screen and not line_up_screen.contains("Ghost")
  game.finish_cup("")
  expect game.listed()[0] == best and game.listed()[1].starts_with("2 22:17.50 ")
}
