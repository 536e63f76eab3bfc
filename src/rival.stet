// The computer's pencils. They see what the player sees, and press one key at a time.
import ./lane
import ./pencil
import ./run { Move, Run }
import ./tip { Turns }

// - `reaction` is the time between its key presses.
// - `presses_from` is the finest line that it will press hard on, if it ever does.
// - `nerve` is the strain at which it eases off.
// - `overhang` is how many rows of faults it will take before it spends length on a sharpening.
pub table Rival | title: Str | reaction: Duration | presses_from: Int? | nerve: Int
    | overhang: Int {
  dash  | "Dash"  | 220ms | 1    | 60 | 0
  prim  | "Prim"  | 140ms | none | 0  | 0
  miser | "Miser" | 200ms | 3    | 0  | 1
}

// How many columns before a gap a rival starts to get ready for it.
const warning_distance = 26

// The rows that a rival likes to have spare in a bend.
const elbow_room = 3

// How far past a gap the back of a long nib can still be in it.
const nib_trail = 3

// Every face, the nearest first.
const all_turns: List<Turns> = [0, 1, -1, 2, -2, 3, -3, 4]

// The key that this rival presses before the run's next tick, if any.
pub fn Rival.choose(self, run: Run) -> Move? {
  if run.is_finished() or run.time.ms() % @reaction.ms() != 0 { return none }
  @best_move(run)
}

fn Rival.best_move(self, run: Run) -> Move? {
  if run.stop is some(stop) {
    return if stop.delay is :snapped { :sharpen } else { none }
  }

  steering(run) else @easing_off(run) else @tip_care(run) else @pressing(run)
}

fn steering(run: Run) -> Move? {
  target = run.sheet.lane.spans[run.column + 1].middle
  if target < run.row { :up } else if target > run.row { :down } else { none }
}

fn Rival.dares_press(self, run: Run) -> Bool {
  finest = @presses_from else return false
  run.pencil.tip.width() >= finest and (not run.pencil.is_fine() or run.pencil.strain < @nerve)
}

fn Rival.easing_off(self, run: Run) -> Move? {
  if run.pressure is :hard and (near_gap(run) is not none or not @dares_press(run)) {
    :change_pressure
  } else {
    none
  }
}

fn Rival.pressing(self, run: Run) -> Move? {
  is_ready = run.pressure is :light and run.pencil.strain == 0 and near_gap(run) is none
  if is_ready and @dares_press(run) { :change_pressure } else { none }
}

fn near_gap(run: Run) -> lane.Gap? {
  gap = try run.sheet.lane.next_gap(run.column)
  if gap.start - run.column <= warning_distance { gap } else { none }
}

// Before a gap, it rolls to the nearest face that will last through it. In the open, it writes on
// the most worn face that fits, to save the others.
fn Rival.tip_care(self, run: Run) -> Move? {
  worn = run.pencil.tip
  if near_gap(run) is some(gap) {
    cells = gap.end + nib_trail - run.column
    lasting = all_turns.first_where(turns => width_later(worn, turns, cells) <= gap.width)
    return if lasting is some(turns) { roll_by(turns) } else { @make_do(run, gap.width) }
  }

  // Just past a gap the lane is still opening, which is no reason to change anything.
  spans = run.sheet.lane.spans
  if spans[run.column + 3].width > spans[run.column].width { return none }

  room = spans[run.column].width - elbow_room
  fitting = all_turns.filter(turns => worn.width_after(turns) <= room)
  most_worn = fitting.max_by(turns => worn.wear_after(turns))
  if most_worn is some(turns) { roll_by(turns) } else { @make_do(run, room) }
}

// When no face suits the room that there is, it sharpens, or else uses the finest that it has.
fn Rival.make_do(self, run: Run, room: Int) -> Move? {
  worn = run.pencil.tip
  finest = all_turns.min_by(turns => worn.width_after(turns)) else panic("a tip has faces")
  is_worth_it = @overhang == 0 or worn.width_after(finest) > room + @overhang
  if is_worth_it and not run.pencil.is_stub() { :sharpen } else { roll_by(finest) }
}

// The width of the line after this roll, and then this many cells of light writing.
fn width_later(start: tip.Tip, turns: Turns, cells: Int) -> Int {
  var later = start
  later.turn(turns)
  later.wear_down(tip.Wear(cells * pencil.Pressure.light.wear))
  later.width()
}

fn roll_by(turns: Turns) -> Move? {
  if turns < 0 { :roll_back } else if turns > 0 { :roll_forward } else { none }
}
