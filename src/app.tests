import ./lane { Course, Lane }
import ./pencil { Pencil }

// From the start line to the line-up, pressing nothing.
fn App.race(edit self) {
  @go_on()
  while @phase is :racing { @tick() }
}

test "each race has its seed's lane, and the next cup has the next seed's and new pencils" {
  var app = App.new(7)
  app.go_on()
  for seed in [7, 8] {
    expect app.cup.entries.all(entry => entry.run.pencil == Pencil.new() and entry.total() == 0s)
    for course in Course.all {
      expect app.phase is :ready
      expect app.cup.entries.all(entry => entry.run.sheet.lane == Lane.new(course, seed))
      app.race()
      app.go_on()
    }
  }
}

test "at the start line a player can roll and set the pressure, but not steer" {
  var app = App.new(1)
  app.go_on()
  for move in [Move.roll_forward, :change_pressure, each(:up, :down)] { app.act(move) }
  waiting = app.cup.player()
  expect waiting.pencil.tip.roll == 1 and waiting.pressure == :hard and waiting.row == 14
}

test "only a race can be paused, and Enter doesn't interrupt one" {
  var app = App.new(1)
  for phase in [Phase.title, :ready] {
    app.pause()
    expect app.phase == phase
    app.go_on()
  }

  app.go_on()
  expect app.phase is :racing

  app.race()
  app.pause()
  expect app.phase is :line_up
}

// Each step is whether to start over, a move or none for Enter, and the ticks that follow, in tens.
type Steps = List<(Bool, Move?, u8)> where it.size <= 16

fn App.play(edit self, starts_over: Bool, move: Move?, ticks: Int) {
  if starts_over { @start_over() }
  if @phase is :paused or move is none { @go_on() }
  if move is some(made) { @act(made) }
  for _ in 0..ticks { @tick() }
}

test "a cup that's left and continued after every step goes on as one that's only paused" (
  seed: Int,
  steps: Steps,
) {
  set_time_limit(120s)
  var paused = App.new(seed)
  for _ in 0..2 { paused.go_on() }
  var continued = copy paused
  for (starts_over, move, tens) in steps {
    paused.pause()
    continued = App.new(seed +% 1, save.decode(save.encode(continued.save())))
    continued.continue_kept()
    expect continued == paused

    paused.play(starts_over, move, 10 * Int(tens) + 1)
    continued.play(starts_over, move, 10 * Int(tens) + 1)
    if paused.cup.is_over() { return }
  }
}
