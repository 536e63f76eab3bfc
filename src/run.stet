// One pencil's run down one lane. The player and the rivals all race through `act` and `tick`.
import bytes { Bytes }
import ./lane { Lane, Span, covers, sheet_rows, start_column, start_row }
import ./pencil { Pencil, Pressure }
import ./sheet { Sheet }
import ./tip { is_worn_by, max_width }

pub const tick_time = 20ms
pub const fault_time = 200ms

// The rows from which even the broadest line stays on the sheet.
const top_row = (max_width - 1) / 2
const bottom_row = sheet_rows - 1 - max_width / 2

pub type Move = up | down | roll_back | roll_forward | change_pressure | sharpen

// Why a pencil is standing still, and for how long it has to.
pub table Delay | time: Duration {
  sharpening    | 1500ms
  snapped       | 1s
}

pub data Stop { delay: Delay, left: Duration }

pub type Run {
  pub readonly pencil: Pencil,
  pub readonly sheet: Sheet,
  pub readonly column: Int = start_column,
  pub readonly row: Int = start_row,
  pub readonly pressure: Pressure = :light,
  pub readonly stop: Stop? = none,
  pub readonly time: Duration = 0s,
  pub readonly sharpenings: Size = 0,
  pub readonly snaps: Size = 0,
  time_on_cell: Duration = 0s,
}
  claim top_row <= @row <= bottom_row and @column >= start_column
  claim 0s <= @time_on_cell < 100ms and if @stop is some(stop) { stop.left > 0s }
  // Every race ends: no key adds to the ticks that it can still take, and each tick uses one up.
  claim every pub method { @most_ticks_left() <= (old self).most_ticks_left() }
  // A pencil never gets longer.
  claim every pub method { @pencil.length <= old @pencil.length }
  // Each step marks just the cells under the tip, as it was worn and rolled. Nothing else marks.
  claim every pub method {
    if @column == old @column and @row == old @row {
      @sheet.cells == old @sheet.cells
    } else {
      is_stroke(old @sheet, @sheet, (old @pencil).tip, @column, @row)
    }
  }
  claim every pub method { @sheet.lane == old @sheet.lane }
  // Each step wears the tip as hard as it was pressed, steering too. Only a step can snap it.
  claim every pub method {
    if @column == old @column and @row == old @row {
      @snaps == old @snaps
    } else if @snaps == old @snaps {
      is_worn_by(old @pencil.tip, @pencil.tip, if old @pressure is :hard { 3 } else { 1 })
        and @pencil.length == old @pencil.length
    } else {
      old @pressure is :hard
        and (old @pencil.tip).spec_width() <= 2
        and @stop == Stop { delay: :snapped, left: 1s }
        and @pressure is :light
    }
  }
  // A pencil stands still during a snap or a sharpening.
  claim every pub method {
    if old @stop is not none { @column == old @column and @row == old @row }
  }
  // Nothing changes after the finish.
  claim every pub method {
    if (old self).is_finished() { self == old self }
  }

pub Run is Bytes

spec fn is_stroke(before: Sheet, after: Sheet, worn: tip.Tip, column: Int, row: Int) -> Bool {
  after.cells.size == before.cells.size and every at in 0..after.cells.size {
    is_under_tip = covers(column, worn.spec_length(), at / sheet_rows)
      and covers(row, worn.spec_width(), at % sheet_rows)
    (after.cells[at].ink != :blank) == (before.cells[at].ink != :blank or is_under_tip)
  }
}

// The most ticks that the rest of the race can take, whatever is pressed. That's 5 for each cell,
// 75 for each sharpening that the pencil has the length for, and 50 for each point that could snap.
pub spec fn Run.most_ticks_left(self) -> Int {
  opaque

  claim result >= 0 and (result == 0) == @is_finished()

  cells = @sheet.lane.spans.size - 5 - @column
  if cells <= 0 { return 0 }
  waiting = if @stop is some(stop) { stop.left.micros().ceil_div(20_000) } else { 0 }
  sharpenings = (@pencil.length - 50).ceil_div(15)
  is_broken = every face in 0..8 { @pencil.tip.wear[face] == tip.max_wear }
  points = sharpenings + if is_broken { 0 } else { 1 }
  5 * cells - @time_on_cell.micros() / 20_000 + waiting + 75 * sharpenings + 50 * points
}

pub fn Run.new(pencil: Pencil, take lane: Lane) -> Run {
  claim result.pencil == pencil and result.sheet.lane == lane
  claim result.is_at_start(is_sharpened: false)

  // At 50 ticks a second, that's a tenth of a second for each column, and 21 seconds of stops.
  claim result.most_ticks_left() <= 5 * lane.spans.size + 1050

  Run { pencil, sheet: Sheet.new(lane) }
}

// A run that begins with a sharpening whose length has been spent already.
pub fn Run.sharpened(pencil: Pencil, take lane: Lane) -> Run {
  claim result.sheet.lane == lane and result.is_at_start(is_sharpened: true)
  claim result.pencil.length == pencil.length
  claim result.pencil.tip == tip.Tip {} and result.pencil.strain == 0

  Run {
    pencil: pencil.with_fresh_point(),
    sheet: Sheet.new(lane),
    stop: Stop { delay: :sharpening, left: Delay.sharpening.time },
    sharpenings: 1,
  }
}

// On the start line with a clean sheet, pressing lightly, with nothing to count or serve but that
// one sharpening, if there is one.
pub spec fn Run.is_at_start(self, is_sharpened: Bool) -> Bool {
  (@column, @row) == (start_column, start_row)
    and (@time, @time_on_cell) == (0s, 0s)
    and (@sheet.faults, @sharpenings, @snaps) == (0, if is_sharpened { 1 } else { 0 }, 0)
    and @pressure is :light
    and @stop == (if is_sharpened { Stop { delay: :sharpening, left: 1500ms } } else { none })
    and @sheet.cells.all(cell => cell.ink == :blank)
}

pub fn Run.is_finished(self) -> Bool { @column >= @sheet.lane.finish_column() }

pub fn Run.penalty(self) -> Duration { fault_time * @sheet.faults }

// The time that counts for the cup.
pub fn Run.score(self) -> Duration {
  claim result == @spec_score()

  @time + @penalty()
}

pub spec fn Run.spec_score(self) -> Duration { @time + 200ms * @sheet.faults }

// The rows that the line covers now.
pub fn Run.line(self) -> Span {
  claim result.middle == @row and result.width == @pencil.tip.spec_width()

  Span { middle: @row, width: @pencil.tip.width() }
}

table time_per_cell(pressure: Pressure) -> Duration {
  :light => 100ms
  :hard  => 60ms
}

// Returns the stop that this move began, if any.
pub fn Run.act(edit self, move: Move) -> ignorable Delay? {
  claim result == @stop_begun_since(old self)

  // No key moves a pencil along the lane, or moves the clock.
  claim @column == old @column and @time == old @time

  // A pencil that's moving steers by one row, as far as the edges of the sheet allow.
  spec is_racing = not (old self).is_finished()
  spec can_steer = is_racing and old @stop is none
  claim @row == match move {
    :up if can_steer => max(old @row - 1, 2)
    :down if can_steer => min(old @row + 1, 26)
    else => old @row
  }

  // It can roll even when it's standing still.
  claim if is_racing and move is :roll_back | :roll_forward {
    @pencil.tip.roll == (old @pencil.tip.roll + if move is :roll_back { 7 } else { 1 }) % 8
  }

  // Only writing and sharpening change a pencil's shape, and every sharpening is waited for.
  spec can_sharpen = is_racing and old @pencil.length > 50 and not (old @pencil.tip).is_fresh()
  claim if move is :sharpen and can_sharpen {
    @pencil.length < old @pencil.length
      and @pencil.tip.is_fresh()
      and @pressure is :light
      and @stop == Stop { delay: :sharpening, left: ((old @stop)?.left else 0s) + 1500ms }
  } else if @row == old @row {
    @pencil.length == old @pencil.length
      and @pencil.tip.wear == old @pencil.tip.wear
      and @pencil.strain == old @pencil.strain
      and @stop == old @stop
  }

  // A sharpening or a snap eases off. Otherwise the pressure and the roll change only when asked.
  claim if @snaps == old @snaps and not (move is :sharpen and can_sharpen) {
    (@pressure != old @pressure) == (is_racing and move is :change_pressure)
      and (move is :roll_back | :roll_forward or @pencil.tip.roll == old @pencil.tip.roll)
  }

  if @is_finished() { return none }
  match move {
    :up => if @stop is none and @row > top_row { return @step_to(@column, @row - 1) }
    :down => if @stop is none and @row < bottom_row { return @step_to(@column, @row + 1) }
    :roll_back => @pencil.roll(-1)
    :roll_forward => @pencil.roll(1)
    :change_pressure => @pressure = if @pressure is :light { :hard } else { :light }
    :sharpen => if @pencil.sharpen() {
      @sharpenings += 1
      return @stop_for(:sharpening)
    }
  }

  none
}

pub spec fn Run.stop_begun_since(self, before: Run) -> Delay? {
  if @snaps > before.snaps { return :snapped }
  if @sharpenings > before.sharpenings { :sharpening } else { none }
}

// For the claims of callers that pass a move on.
pub spec fn Run.after_move(self, move: Move) -> Run {
  var after = self
  after.act(move)
  after
}

// Lets `tick_time` pass, and returns the stop that began in it, if any.
pub fn Run.tick(edit self) -> ignorable Delay? {
  claim result == @stop_begun_since(old self)

  // The clock runs until the finish, even while the pencil stands still.
  claim if not (old self).is_finished() {
    @time == old @time + 20ms and @most_ticks_left() < (old self).most_ticks_left()
  }

  // Time only carries a pencil straight on, and doesn't change one that hasn't written.
  claim @row == old @row
  claim @column == old @column + 1 or (@column == old @column and @pencil == old @pencil)

  // Only a snap changes the pressure.
  claim if @snaps == old @snaps { @pressure == old @pressure }

  if @is_finished() { return none }
  @time += tick_time
  if @stop is some(stop) {
    @stop = if stop.left > tick_time { Stop { ..stop, left: stop.left - tick_time } } else { none }
    return none
  }

  @time_on_cell += tick_time
  if @time_on_cell < time_per_cell(@pressure) { return none }
  @time_on_cell = 0s
  @step_to(@column + 1, @row)
}

fn Run.step_to(edit self, column: Int, row: Int) -> Delay? {
  proved require top_row <= row <= bottom_row
    and start_column <= column <= @sheet.lane.finish_column()

  (@column, @row) = (column, row)
  nib = @pencil.tip.nib()
  ink: sheet.Ink = if @pressure is :hard { :dark } else { :light }
  @sheet.mark(
    Span { middle: column, width: nib.length },
    Span { middle: row, width: nib.width },
    ink,
  )
  has_snapped = @pencil.write(@pressure)
  if not has_snapped { return none }
  @snaps += 1
  @stop_for(:snapped)
}

// The pencil starts again lightly, or else a fresh point would snap at once.
fn Run.stop_for(edit self, delay: Delay) -> Delay {
  still_to_wait = @stop?.left else 0s
  @stop = Stop { delay, left: still_to_wait + delay.time }
  @pressure = :light
  delay
}
