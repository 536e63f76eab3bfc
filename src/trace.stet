// What's remembered of one race, so that it can be shown again: where the tip was, and its times.
import bytes { Bytes }
import ./lane { start_column, start_row }
import ./run { Run, fault_time, tick_time }

pub data Spot { column: Int, row: Int }

data Turn { tick: Int, row: Int }

// The path counts time in ticks, and has only the changes, which keeps a save small.
pub type Trace {
  pub readonly earlier: Duration,  // the sum of the scores in the cup's races before this one
  pub readonly time: Duration = 0s,
  pub readonly faults: Size = 0,
  pub readonly splits: List<Duration> = [],  // the score on reaching the column after each gap
  arrivals: List<Int> = [],                  // when each column after the start was reached
  turns: List<Turn> = [],
}

pub Trace is Bytes

pub fn Trace.new(earlier: Duration) -> Trace { Trace { earlier } }

pub fn Trace.score(self) -> Duration {
  claim result == @time + 200ms * @faults

  @time + fault_time * @faults
}

pub fn Trace.total(self) -> Duration { @earlier + @score() }

fn ticks_in(time: Duration) -> Int { time.ms() / tick_time.ms() }

// Call this after each tick of the run.
pub fn Trace.record(edit self, run: Run) {
  claim @time == run.time and @faults == run.sheet.faults and @earlier == old @earlier

  // A split is the run's own score, and is never changed once it's taken.
  claim @splits == old @splits or @splits == old @splits + [run.spec_score()]

  (@time, @faults) = (run.time, run.sheet.faults)
  tick = ticks_in(run.time)
  if run.row != (@turns.last()?.row else start_row) { @turns.push(Turn { tick, row: run.row }) }
  if run.column > start_column + @arrivals.size {
    @arrivals.push(tick)
    if run.sheet.lane.gaps.any(gap => gap.end == run.column) { @splits.push(run.score()) }
  }
}

// Where the tip was when the clock reached `time`. After the finish, it stays there.
pub fn Trace.spot_at(self, time: Duration) -> Spot {
  tick = ticks_in(time)
  Spot {
    column: start_column + @arrivals.count(arrival => arrival <= tick),
    row: @turns.last_where(turn => turn.tick <= tick)?.row else start_row,
  }
}

// This race's score less the other's, at the last gap that this one has passed. The other has to
// have finished the same lane.
pub fn Trace.gap_difference(self, other: Trace) -> Duration? {
  latest = try @splits.last()
  latest - other.splits[@splits.size - 1]
}
