import ./lane { Course, Lane }
import ./pencil { Pencil }

// Races one pencil down each course in turn.
fn race_all(seed: Int, choose: fn(Run) -> Move?) -> List<Run> {
  var held = Pencil.new(), runs = List<Run>()
  for course in Course.all {
    var run = Run.new(held, Lane.new(course, seed))
    while not run.is_finished() {
      if choose(run) is some(move) { run.act(move) }
      run.tick()
    }

    held = run.pencil
    runs.push(run)
  }

  runs
}

fn total_ms(runs: [Run]) -> Int { runs.sum(run => run.score().ms()) }

test "with quick enough hands, one pencil can race every lane without a fault" (seed: Int) {
  set_time_limit(120s)
  runs =
    race_all(seed, run => if run.time.ms() % 60 == 0 { Rival.prim.best_move(run) } else { none })
  expect runs.map(run => run.sheet.faults) == [0, 0, 0, 0, 0]
}

test "Dash is quickest and ends as a stub, Miser takes faults instead, and Prim is slow and neat" {
  seed = each(1, 2, 3)
  dash = race_all(seed, run => Rival.dash.choose(run))
  miser = race_all(seed, run => Rival.miser.choose(run))
  prim = race_all(seed, run => Rival.prim.choose(run))
  expect total_ms(dash) < total_ms(miser) < total_ms(prim)
  expect dash[4].pencil.is_stub() and miser[4].pencil.length > 100
  expect miser.sum(run => run.sheet.faults) > 50 and prim.sum(run => run.sheet.faults) < 5
}
