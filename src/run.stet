// One pencil's run down one lane. The player and the rivals all race through `act` and `tick`.
import ./lane { Lane, Span, covers, sheet_rows, start_column, start_row }
import ./pencil { Pencil, Pressure }
import ./sheet { Sheet }
import ./tip { max_width }

pub const tick_time = 20ms
pub const fault_time = 200ms

// The rows from which even the broadest line stays on the sheet.
const top_row = (max_width - 1) / 2
const bottom_row = sheet_rows - 1 - max_width / 2

pub type Move = up | down | roll_back | roll_forward | change_pressure | sharpen

// Why a pencil is standing still, and for how long it has to.
pub table Delay | time: Duration {
  sharpening    | 1500ms
  snapped       | 1s
}

pub data Stop { delay: Delay, left: Duration }

pub type Run {
  pub readonly pencil: Pencil,
  pub readonly sheet: Sheet,
  pub readonly column: Int = start_column,
  pub readonly row: Int = start_row,
  pub readonly pressure: Pressure = :light,
  pub readonly stop: Stop? = none,
  pub readonly time: Duration = 0s,
  pub readonly sharpenings: Size = 0,
  pub readonly snaps: Size = 0,
  time_on_cell: Duration = 0s,
}
  // A pencil never gets longer.
  claim every pub method { @pencil.length <= old @pencil.length }
  // Each step marks just the cells under the tip, as it was worn and rolled. Nothing else marks.
  claim every pub method {
    if @column == old @column and @row == old @row {
      @sheet.cells == old @sheet.cells
    } else {
      is_stroke(old @sheet, @sheet, (old @pencil).tip, @column, @row)
    }
  }
  claim every pub method { @sheet.lane == old @sheet.lane }

spec fn is_stroke(before: Sheet, after: Sheet, worn: tip.Tip, column: Int, row: Int) -> Bool {
  after.cells.size == before.cells.size and every at in 0..after.cells.size {
    is_under_tip = covers(column, worn.spec_length(), at / sheet_rows)
      and covers(row, worn.spec_width(), at % sheet_rows)
    (after.cells[at].ink != :blank) == (before.cells[at].ink != :blank or is_under_tip)
  }
}

pub fn Run.new(pencil: Pencil, take lane: Lane) -> Run {
  claim result.pencil == pencil

  Run { pencil, sheet: Sheet.new(lane) }
}

pub fn Run.is_finished(self) -> Bool { @column >= @sheet.lane.finish_column() }

pub fn Run.penalty(self) -> Duration { fault_time * @sheet.faults }

// The time that counts for the cup.
pub fn Run.score(self) -> Duration { @time + @penalty() }

// The rows that the line covers now.
pub fn Run.line(self) -> Span {
  claim result.middle == @row and result.width == @pencil.tip.spec_width()

  Span { middle: @row, width: @pencil.tip.width() }
}

table time_per_cell(pressure: Pressure) -> Duration {
  :light => 100ms
  :hard  => 60ms
}

pub fn Run.act(edit self, move: Move) {
  if @is_finished() { return }
  match move {
    :up => if @stop is none and @row > top_row { @step_to(@column, @row - 1) }
    :down => if @stop is none and @row < bottom_row { @step_to(@column, @row + 1) }
    :roll_back => @pencil.roll(-1)
    :roll_forward => @pencil.roll(1)
    :change_pressure => @pressure = if @pressure is :light { :hard } else { :light }
    :sharpen => if @pencil.sharpen() {
      @sharpenings += 1
      @stop_for(:sharpening)
    }
  }
}

// Lets `tick_time` pass.
pub fn Run.tick(edit self) {
  if @is_finished() { return }
  @time += tick_time
  if @stop is some(stop) {
    @stop = if stop.left > tick_time { Stop { ..stop, left: stop.left - tick_time } } else { none }
    return
  }

  @time_on_cell += tick_time
  if @time_on_cell >= time_per_cell(@pressure) {
    @time_on_cell = 0s
    @step_to(@column + 1, @row)
  }
}

fn Run.step_to(edit self, column: Int, row: Int) {
  (@column, @row) = (column, row)
  nib = @pencil.tip.nib()
  ink: sheet.Ink = if @pressure is :hard { :dark } else { :light }
  @sheet.mark(
    Span { middle: column, width: nib.length },
    Span { middle: row, width: nib.width },
    ink,
  )
  if @pencil.write(@pressure) {
    @snaps += 1
    @stop_for(:snapped)
  }
}

// The pencil starts again lightly, or else a fresh point would snap at once.
fn Run.stop_for(edit self, delay: Delay) {
  still_to_wait = @stop?.left else 0s
  @stop = Stop { delay, left: still_to_wait + delay.time }
  @pressure = :light
}
