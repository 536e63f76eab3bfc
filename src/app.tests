import /test/autoplay { Race }
import ./lane { Course, Lane }
import ./pencil { Pencil }
import ./run { Stop }
import ./tip { Tip }

test "each race has its seed's lane, and the next cup has the next seed's and new pencils" {
  var app = App.new(7)
  app.go_on()
  for seed in [7, 8] {
    expect app.cup.entries.all(entry => entry.run.pencil == Pencil.new() and entry.total() == 0s)
    for course in Course.all {
      expect app.phase is :ready
      expect app.cup.entries.all(entry => entry.run.sheet.lane == Lane.new(course, seed))
      app.go_on()
      app.race()
      app.go_on()
    }
  }
}

test "at the start line a player can roll and set the pressure, but not steer" {
  var app = App.new(1)
  app.go_on()
  for move in [Move.roll_forward, :change_pressure, each(:up, :down)] { app.act(move) }
  waiting = app.cup.player()
  expect waiting.pencil.tip.roll == 1 and waiting.pressure == :hard and waiting.row == 14
}

test "only a race can be paused, and Enter doesn't interrupt one" {
  var app = App.new(1)
  for phase in [Phase.title, :ready] {
    app.pause()
    expect app.phase == phase
    app.go_on()
  }

  app.go_on()
  expect app.phase is :racing

  app.race()
  app.pause()
  expect app.phase is :line_up
}

// Each step is whether to start over, a move or none for Enter, and the ticks that follow, in tens.
type Steps = List<(Bool, Move?, u8)> where it.size <= 16

fn App.play(edit self, starts_over: Bool, move: Move?, ticks: Int) {
  if starts_over { @start_over() }
  if @phase is :paused or move is none { @go_on() }
  if move is some(made) { @act(made) }
  for _ in 0..ticks { @tick() }
}

test "a cup that's left and continued after every step goes on as one that's only paused" (
  seed: Int,
  steps: Steps,
) {
  set_time_limit(120s)
  var paused = App.new(seed)
  for _ in 0..2 { paused.go_on() }
  var continued = copy paused
  for (starts_over, move, tens) in steps {
    paused.pause()
    continued = App.new(seed +% 1, save.decode(save.encode(continued.save())))
    continued.continue_kept()
    expect continued == paused

    paused.play(starts_over, move, 10 * Int(tens) + 1)
    continued.play(starts_over, move, 10 * Int(tens) + 1)
    if paused.cup.is_over() { return }
  }
}

// A wait is in ticks. A few of them are too short to finish a race.
type Action = make(Move) | wait(u8) | leave
type Actions = List<Action> where it.size <= 5

// What's done at the start line, and then in the race. Each Bool is whether that ends in a
// sharpening, which would seldom be drawn otherwise.
data Attempt { at_line: (Actions, Bool), in_race: (Actions, Bool) }

fn all_of(drawn: (Actions, Bool)) -> List<Action> {
  if drawn.1 { drawn.0 + [Action.make(:sharpen)] } else { drawn.0 }
}

fn App.perform(edit self, action: Action) {
  match action {
    :make(move) => @act(move)
    :wait(ticks) => for _ in 0..ticks { @tick() }
    :leave => {
      self = App.new(0, save.decode(save.encode(@save())))
      @continue_kept()
      if @phase is :paused { @go_on() }
    }
  }
}

test "starting over keeps the player's length, and just the sharpening made at the start line" (
  attempts: [Attempt; 3],
) {
  set_time_limit(120s)
  var app = App.new(1), has_paid = false
  for _ in 0..2 { app.go_on() }
  app.race()
  app.go_on()
  first = app.cup
  for attempt in attempts {
    (at_line, in_race) = (all_of(attempt.at_line), all_of(attempt.in_race))
    for action in at_line { app.perform(action) }
    has_paid = has_paid or at_line.has(:make(:sharpen))
    app.go_on()
    for action in in_race { app.perform(action) }
    length = app.cup.player().pencil.length
    app.pause()
    app.start_over()

    (back, worn) = (app.cup.player(), first.player().pencil)
    expect back.pencil.length == length and app.cup.entries[1..] == first.entries[1..]
    if has_paid {
      expect back.pencil.tip == Tip {} and back.pencil.strain == 0
      expect back.stop == Stop { delay: :sharpening, left: 1500ms }
    } else {
      expect back.pencil.tip == worn.tip and back.pencil.strain == worn.strain
      expect back.stop is none
    }
  }
}
