import /test/autoplay { Race }
import ./cup { Cup }
import ./run { Move }

// A move, and the ticks that follow it.
type Steps = List<(Move, u8)> where it.size <= 40

test "a trace has the spot at every tick, and the score on first passing each gap" (
  seed: Int,
  steps: Steps,
) {
  var inputs = List<Move?>()
  for (move, ticks) in steps {
    inputs.push(move)
    inputs.grow_by(ticks % 64, none)
  }

  inputs.grow_by(4000, none)

  // Each item is the spot and the score after that many ticks.
  var seen: List<(Spot, Duration)> = [(Spot { column: 4, row: 14 }, 0s)], cup = Cup.new(seed)
  for input in inputs {
    if cup.is_race_over() { break }
    if input is some(move) {
      cup.act(move)
    } else {
      cup.tick()
      run = cup.player()
      seen.push((Spot { column: run.column, row: run.row }, run.time + 200ms * run.sheet.faults))
    }
  }

  for tick, (spot, _) in seen { expect cup.trace.spot_at(20ms * tick) == spot }
  (finish, score) = seen[seen.size - 1]
  expect cup.trace.spot_at(1h) == finish and cup.trace.score() == score
  expect cup.trace.splits == cup.player().sheet.lane.gaps
    .filter_map(gap => { seen.first_where(((spot, _)) => spot.column >= gap.end)?.1 })
}

test "each race has its own trace, with the cup's total so far" {
  var cup = Cup.new(1)
  cup.race()
  first = cup.trace
  expect (first.time, first.faults, first.total()) == (41500ms, 267, 94900ms)

  cup.start_next_race()
  expect cup.earlier_traces == [first] and cup.trace == Trace.new(94900ms)
}
