// A straight lane with 100 cells from start to finish.
fn straight_run(width: Int) -> Run {
  Run.new(Pencil.new(), Lane {
    spans: List.filled(109, Span { middle: start_row, width }),
    gaps: [],
  })
}

fn Run.wait(edit self, time: Duration) {
  for _ in 0..time.ms() / 20 { @tick() }
}

fn Run.marked_rows(self, column: Size) -> List<Int> {
  List.filled_by(30, row => row).filter(row => @sheet.cell(column, lane.Row(row)).ink != :blank)
}

test "a light line covers ten cells a second, and nothing changes after the finish" {
  var run = straight_run(9)
  run.wait(12s)
  expect run.is_finished() and run.time == 10s and run.score() == 10s

  finished = run
  run.act(each(Move.all))
  expect run == finished
}

test "the line broadens as it goes, and each fault adds a fifth of a second" {
  var run = straight_run(2)
  run.wait(10s)
  expect [5, 50, 100].map(column => run.marked_rows(column)) == [[14], [14, 15], [13, 14, 15]]
  expect run.sheet.faults == 32 and run.score() == 16400ms
}

test "rolling to a fresh edge saves those faults" {
  var run = straight_run(2)
  run.wait(6s)
  for _ in 0..4 { run.act(:roll_forward) }
  run.wait(4s)
  expect run.is_finished() and run.sheet.faults == 0
}

test "a flat that's turned sideways broadens a sideways stroke" {
  var run = straight_run(9)
  run.wait(8s)
  for move in [Move.roll_back, :roll_back, :up, :up] { run.act(move) }
  expect [82, 83, 84, 85, 86].map(column => run.marked_rows(column).has(12))
    == [false, true, true, true, false]
}

test "pressing hard is faster" {
  var run = straight_run(9)
  run.wait(7s)
  run.act(:change_pressure)
  run.wait(3s)
  expect run.time == 8800ms and run.snaps == 0
}

test "a snap stops the pencil, and sharpening it then adds to the wait" {
  var run = straight_run(9)
  run.act(:change_pressure)
  run.wait(720ms)
  expect run.snaps == 1 and run.pressure == :light and run.stop?.delay == :snapped

  for move in [Move.sharpen, :sharpen, :up] { run.act(move) }
  run.wait(2500ms)
  expect run.column == 16 and run.row == 14 and run.stop is none
  expect run.sharpenings == 1 and run.pencil.length == 150
}

test "a snap on the finish line costs length, but no time" {
  lane = Lane { spans: List.filled(21, Span { middle: start_row, width: 9 }), gaps: [] }
  var run = Run.new(Pencil.new(), lane)
  run.act(:change_pressure)
  run.wait(3s)
  expect run.is_finished() and run.snaps == 1 and run.pencil.length == 165 and run.time == 720ms
}

test "during a snap or a sharpening, a pencil can roll but not steer either way" {
  var run = straight_run(9)
  run.act(:change_pressure)
  run.wait(720ms)
  if each(false, true) { run.act(:sharpen) }

  stopped = run
  run.act(each(:up, :down))
  expect run == stopped

  run.act(:roll_forward)
  expect run.pencil.tip.roll == 1
}

test "hard writing is dark, and light writing isn't" {
  var run = straight_run(9)
  run.act(:up)
  run.act(:change_pressure)
  run.act(:up)
  expect run.sheet.cell(4, 13).ink == :light and run.sheet.cell(4, 12).ink == :dark
}

test "steering stops at the sheet's edge, even with the broadest line" {
  var run = straight_run(9)
  for _ in 0..400 {
    for move in [Move.up, :down] { run.act(move) }
  }

  for _ in 0..40 { run.act(:up) }
  for _ in 0..40 { run.act(:down) }
  expect run.marked_rows(start_column).size == sheet_rows
}

// A move, and the ticks that follow it.
type Step = (Move, u8)
type Steps = List<Step> where it.size <= 60

test "any run ends, with the faults of a plain model" (
  course: lane.Course,
  seed: Int,
  steps: Steps,
) {
  lane = Lane.new(course, seed)
  var run = Run.new(Pencil.new(), lane), marked = Set<(Int, Int)>()
  var inputs = List<Move?>()
  for (move, ticks) in steps {
    inputs.push(move)
    inputs.grow_by(ticks % 32, none)
  }

  // That's time for the longest lane, and for every stop that a pencil has the length for.
  inputs.grow_by(5000, none)
  for input in inputs {
    nib = run.pencil.tip.nib()
    was_at = (run.column, run.row)
    if input is some(move) { run.act(move) } else { run.tick() }
    if (run.column, run.row) == was_at { continue }
    for right in 0..nib.length {
      for down in 0..nib.width {
        marked.add((run.column + nib.length / 2 - right, run.row + nib.width / 2 - down))
      }
    }
  }

  expect run.is_finished()
  expect run.sheet.faults == marked.count(((column, row)) => not lane.spans[column].has(row))
}
