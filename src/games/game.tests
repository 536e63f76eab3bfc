// The whole game on a screen with no terminal and no disk, for the tests in this folder. Each of
// the other files has one subject.
import extra/term_ui as ui
import extra/tui { Frame }
import /src/app { App }
import /src/bests { Best, Bests }
import /src/rival { Rival }
import /src/save { Save }
import /src/saver { Status }
import /src/screenshot { Screenshot }
import /src/view
import /test/autoplay { Race, finished_cup }

pub const up = "\x1b[A"
pub const down = "\x1b[B"
pub const right = "\x1b[C"
pub const left = "\x1b[D"

// What a player might press during a race.
pub const all_keys: List<Text> = [up, down, left, right, " ", "s", "p", "\r", "x", "r", "pr\r"]

pub data Game { app: App, session: ui.Session, saving: Status = Status {} }

pub fn Game.at_title(seed: Int = 1, saved: Save = Save {}) -> Game {
  Game { app: App.new(seed, saved), session: ui.Session.new((80, 24)) }
}

pub fn Game.at_start_line(seed: Int = 1, saved: Save = Save {}) -> Game {
  var game = Game.at_title(seed, saved)
  game.press("\r")
  game
}

// At the first start line of this seed, when seed 1 has a best that was raced in this style.
pub fn Game.with_best(style: Rival?, seed: Int = 1) -> Game {
  var bests = Bests.new()
  _ = bests.offer(Best.of(finished_cup(1, style)))
  Game.at_start_line(seed, Save { bests })
}

// At the title of seed 9. Seed 1 has a best, and another cup on it was left at 0:02 in race 2.
pub fn Game.with_kept_cup() -> Game { Game.at_title(9, save.first_layout_save()) }

// The title of a new game with this seed, after leaving this one.
pub fn Game.run_again(self, seed: Int) -> Game {
  Game.at_title(seed, save.decode(save.encode(@app.save())))
}

pub fn Game.press(edit self, keys: Str) {
  @session.send_keys(keys)
  _ = @screen()
}

pub fn Game.wait(edit self, time: Duration) {
  for _ in 0..time.ms() / 20 {
    @session.advance(20ms)
    _ = @screen()
  }
}

// Presses Enter, and races to the line-up without drawing each frame.
pub fn Game.race(edit self, style: Rival? = none) {
  @press("\r")
  @app.race(style)
  expect @app.phase is :line_up
}

// From the first start line to the last line-up.
pub fn Game.race_cup(edit self, style: Rival?) {
  for race in 1..=5 {
    if race > 1 { @press("\r") }
    @race(style)
  }
}

// From a line-up to the last one, with these keys at each start line.
pub fn Game.finish_cup(edit self, keys: Str) {
  while not @app.cup.is_over() {
    @press("\r{keys}")
    @race()
  }
}

// From a start line: steers out of the lane and rolls, pauses at 0:02, and starts over.
pub fn Game.false_start(edit self) {
  @press("\r" + up.repeat(10) + right)
  for _ in 0..100 { @app.tick() }
  @press("p")
  expect @app.cup.player().sheet.faults > 0
  expect @row(2).contains("Paused. Press Enter to go on, or R to start this race over")
  @press("r")
}

pub fn Game.frame(edit self) -> Frame {
  @session.render((edit provider) => with ui.View = edit provider {
    view.show(edit @app, is_screen_behind: false, saving: @saving, has_colors: true)
  })
}

pub fn Game.screen(edit self) -> Text { @frame().text() }

// With one space between its words.
pub fn Game.row(edit self, row: Int) -> Text { @screen().lines()[row].words().list().join(" ") }

// The difference from the ghost at the last gap.
pub fn Game.difference(edit self) -> Text { Screenshot(@frame()).text(57, 17, 23) }

// The first three rows of the list of bests.
pub fn Game.listed(edit self) -> List<Text> {
  @press("b")
  rows = [3, 4, 5].map(row => @row(row))
  @press("b")
  rows
}

pub fn Game.expect_ignored(edit self, keys: Str) {
  before = @app
  @press(keys)
  expect @app == before
}

// None of these keys changes the screen or its colors.
pub fn Game.expect_same_screen(edit self, keys: [Text]) {
  before = @frame().runs()
  for key in keys {
    @press(key)
    expect @frame().runs() == before
  }
}
