// A cup: four pencils race each course in turn, and keep their length and wear between races.
import bytes { Bytes }
import ./lane { Course, Lane }
import ./pencil { Pencil }
import ./rival { Rival }
import ./run { Delay, Move, Run }
import ./tip
import ./trace { Trace }

pub type Driver = player | computer(Rival)

pub fn Driver.title(self) -> Str {
  match self {
    :player => "You"
    :computer(rival) => rival.title
  }
}

// `earlier` is the sum of its scores in the races before this run.
pub data Entry { driver: Driver, run: Run, earlier: Duration = 0s }

pub fn Entry.total(self) -> Duration {
  claim result == @spec_total()

  @earlier + @run.score()
}

spec fn Entry.spec_total(self) -> Duration { @earlier + @run.spec_score() }

// The player's entry is the first, and the traces are the player's.
pub type Cup {
  pub readonly seed: Int,
  pub readonly course: Course,
  pub readonly entries: [Entry; 4],
  pub readonly trace: Trace = Trace.new(0s),
  pub readonly earlier_traces: List<Trace> = [],
  // The pencils as they first came to this race's start line. A race that was continued from the
  // save's first layout has none.
  pub readonly start_pencils: [Pencil; 4]? = none,
  pub readonly restarts: Size = 0,  // how often any of its races has been started over
  pub readonly is_sharpened_at_start: Bool = false,  // the player's pencil, for this race
}
  // Each race has one trace, which ends with the player's own time, faults and total.
  claim @earlier_traces.size == Int(@course) and @trace.earlier == @entries[0].earlier
  claim if @entries[0].run.is_finished() {
    @trace.time == @entries[0].run.time and @trace.faults == @entries[0].run.sheet.faults
  }
  claim every method {
    every at in 0..4 { @entries[at].driver == (old @entries)[at].driver }
  }
  // The player's pencil never gets longer. Nor does a rival's, unless its race is started over.
  claim every method {
    @entries[0].run.pencil.length <= (old @entries)[0].run.pencil.length
  }
  claim every method except [start_over] {
    every at in 1..4 {
      @entries[at].run.pencil.length <= (old @entries)[at].run.pencil.length
    }
  }
  // Nothing but the start of the next race changes a lane, or the total from the races before.
  claim every method except [start_next_race] {
    @course == old @course and every at in 0..4 { @entries[at].is_same_race((old @entries)[at]) }
  }
  claim every method except [start_next_race] { @earlier_traces == old @earlier_traces }
  // Only a sharpening at the start line changes what a start over goes back to.
  claim every method except [start_next_race] { @start_pencils == old @start_pencils }
  claim every method except [start_next_race, act_at_start_line] {
    @is_sharpened_at_start == old @is_sharpened_at_start
  }
  claim every method { @seed == old @seed }

pub Cup is Bytes

pub fn Cup.new(seed: Int) -> Cup {
  claim result.seed == seed and result.course == :doodle and result.restarts == 0
  claim result.is_set_up(player_length: 170) and not result.is_sharpened_at_start
  claim every entry in result.entries {
    entry.run.pencil == Pencil.new()
      and entry.spec_total() == 0s
      and entry.run.sheet.lane == Lane.new(:doodle, seed)
  }

  course = Course.all[0]
  run = Run.new(Pencil.new(), Lane.new(course, seed))
  entries = [
    Entry { driver: :player, run },
    Entry { driver: :computer(:dash), run },
    Entry { driver: :computer(:miser), run },
    Entry { driver: :computer(:prim), run },
  ]
  Cup { seed, course, entries, start_pencils: pencils_of(entries) }
}

// The race is yet to begin, and has its start pencils, except that the player's is this long, and
// has a new point if it was sharpened at the start line.
pub spec fn Cup.is_set_up(self, player_length: Int) -> Bool {
  pencils = @start_pencils else return false
  @trace == Trace.new(@entries[0].earlier) and every at in 0..4 {
    is_sharpened = at == 0 and @is_sharpened_at_start
    (run, first) = (@entries[at].run, pencils[at])
    run.is_at_start(is_sharpened)
      and run.pencil.tip == (if is_sharpened { tip.Tip {} } else { first.tip })
      and run.pencil.strain == (if is_sharpened { 0 } else { first.strain })
      and run.pencil.length == if at == 0 { player_length } else { first.length }
  }
}

fn pencils_of(entries: [Entry; 4]) -> [Pencil; 4] {
  [entries[0].run.pencil, entries[1].run.pencil, entries[2].run.pencil, entries[3].run.pencil]
}

pub fn Cup.player(self) -> read Run { @entries[0].run }

pub fn Cup.is_race_over(self) -> Bool { @entries.all(entry => entry.run.is_finished()) }

pub fn Cup.next_course(self) -> Course? { Course.all.get(Int(@course) + 1) }

pub fn Cup.is_over(self) -> Bool { @is_race_over() and @next_course() is none }

// Returns the stop that this move began, if any.
pub fn Cup.act(edit self, move: Move) -> ignorable Delay? {
  claim result == @entries[0].run.stop_begun_since((old @entries)[0].run)

  // The player's keys reach the player's run and no rival's, and can't put off the finish.
  claim @entries[0].run == (old @entries)[0].run.after_move(move)
  claim every at in 1..4 { @entries[at] == (old @entries)[at] }
  claim @entries[0].run.most_ticks_left() <= (old @entries)[0].run.most_ticks_left()

  @entries[0].run.act(move)
}

// Like `act`, but a sharpening belongs to the whole race, so that starting over keeps it.
pub fn Cup.act_at_start_line(edit self, move: Move) -> Delay? {
  claim @entries[0].run == (old @entries)[0].run.after_move(move)
  claim every at in 1..4 { @entries[at] == (old @entries)[at] }

  spec held = (old @entries)[0].run.pencil
  spec sharpens = move is :sharpen and held.length > 50 and not held.tip.is_fresh()
  claim @is_sharpened_at_start
    == (old @is_sharpened_at_start or (sharpens and not (old @entries)[0].run.is_finished()))

  begun = @act(move)
  if begun is :sharpening { @is_sharpened_at_start = true }
  begun
}

// Once the player has finished, the rivals finish at once, so that nobody has to wait for them.
// Returns the stop that the player began in this tick, if any.
pub fn Cup.tick(edit self) -> ignorable Delay? {
  claim result == @entries[0].run.stop_begun_since((old @entries)[0].run)

  // Each tick brings the player nearer the finish, and no rival can keep the game waiting there.
  claim terminates
  claim @entries[0].run.is_finished()
    or @entries[0].run.most_ticks_left() < (old @entries)[0].run.most_ticks_left()
  claim @is_race_over() == @entries[0].run.is_finished()

  begun = @entries[0].run.tick()
  tick_rivals(edit @entries)
  @trace.record(@entries[0].run)
  begun
}

// For the claims of callers that pass a tick on.
pub spec fn Cup.after_tick(self) -> Cup {
  var after = self
  after.tick()
  after
}

fn tick_rivals(edit entries: [Entry; 4]) {
  claim entries[0] == (old entries)[0]
  claim every at in 0..4 { entries[at].follows((old entries)[at]) }
  claim if entries[0].run.is_finished() {
    every entry in entries { entry.run.is_finished() }
  }

  for at in 1..4 {
    if entries[0].run.is_finished() { entries[at].finish() } else { entries[at].tick() }
  }
}

pub spec fn Entry.is_same_race(self, before: Entry) -> Bool {
  @driver == before.driver
    and @earlier == before.earlier
    and @run.sheet.lane == before.run.sheet.lane
}

// The same entry in the same race, with a pencil that's no longer.
spec fn Entry.follows(self, before: Entry) -> Bool {
  @is_same_race(before) and @run.pencil.length <= before.run.pencil.length
}

fn Entry.tick(edit self) {
  claim @follows(old self)
  claim (old @run).is_finished() or @run.most_ticks_left() < (old @run).most_ticks_left()

  if @driver is :computer(rival) and rival.choose(@run) is some(move) { @run.act(move) }
  @run.tick()
}

fn Entry.finish(edit self) {
  claim @follows(old self) and @run.is_finished()

  while not @run.is_finished() {
    decreases @run.most_ticks_left()

    @tick()
  }
}

pub fn Cup.start_next_race(edit self) {
  require @is_race_over() and @next_course() is not none

  // Each pencil starts just as it finished, and its total so far is neither lost nor added to.
  claim every at in 0..4 { @entries[at].run.pencil == (old @entries)[at].run.pencil }
  claim every at in 0..4 { @entries[at].spec_total() == (old @entries)[at].spec_total() }

  // They all race the lane that the cup's seed gives for the next course.
  claim Int(@course) == Int(old @course) + 1
  claim every entry in @entries { entry.run.sheet.lane == Lane.new(@course, @seed) }

  claim @earlier_traces == old @earlier_traces + [old @trace]
  claim @is_set_up(player_length: old @entries[0].run.pencil.length) and not @is_sharpened_at_start

  @course = @next_course() else panic("the cup is over")
  lane = Lane.new(@course, @seed)
  for edit entry in @entries {
    entry.earlier = entry.total()
    entry.run = Run.new(entry.run.pencil, lane)
  }

  @earlier_traces.push(replace(edit @trace, Trace.new(@entries[0].earlier)))
  @start_pencils = pencils_of(@entries)
  @is_sharpened_at_start = false
}

pub fn Cup.can_start_over(self) -> Bool {
  @start_pencils is not none and not @player().is_finished()
}

// Gives up this attempt, and sets the race up as it first was. The player's pencil keeps its
// present length, since it never gets longer, and any sharpening that it had at the start line.
pub fn Cup.start_over(edit self) {
  proved require @can_start_over()

  claim @is_set_up(player_length: old @entries[0].run.pencil.length)
  claim @restarts == old @restarts + 1

  // The attempt leaves nothing in any total.
  claim every at in 0..4 { @entries[at].spec_total() == (old @entries)[at].earlier }

  pencils = @start_pencils else panic("this race can't be started over")
  (held, lane) = (@player().pencil, @player().sheet.lane)
  @entries[0].run = if @is_sharpened_at_start {
    Run.sharpened(held, lane)
  } else {
    Run.new(held.restored(pencils[0]), lane)
  }

  for at in 1..4 {
    edit entry = @entries[at]
    entry.run = Run.new(pencils[at], entry.run.sheet.lane)
  }

  @trace = Trace.new(@entries[0].earlier)
  @restarts += 1
}

// The pencils by height, tallest first. Those of one height go by their scores in this race.
pub fn Cup.line_up(self) -> List<Entry> {
  claim is_permutation(result, @entries)
  claim every at in 1..result.size {
    result[at - 1].run.pencil.length >= result[at].run.pencil.length
  }

  claim every at in 1..result.size {
    (left, right) = (result[at - 1].run, result[at].run)
    if left.pencil.length == right.pencil.length {
      left.spec_score().ms() <= right.spec_score().ms()
    }
  }

  @entries.sorted_by(entry => (-entry.run.pencil.length, entry.run.score().ms()))
}

// The pencils by total time, the leader first. A tie goes to the taller one.
pub fn Cup.standings(self) -> List<Entry> {
  claim is_permutation(result, @entries)
  claim every at in 1..result.size {
    (ahead, behind) = (result[at - 1], result[at])
    lead = behind.spec_total().ms() - ahead.spec_total().ms()
    lead > 0 or (lead == 0 and ahead.run.pencil.length >= behind.run.pencil.length)
  }

  @entries.sorted_by(entry => (entry.total().ms(), -entry.run.pencil.length))
}
