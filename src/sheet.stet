// One pencil's sheet of paper, with the lane printed on it, the marks made so far and their faults.
import bytes { Bytes }
import ./lane { Lane, Row, Span, covers, sheet_rows }

// From faintest to darkest.
pub type Ink = blank | light | dark

pub data Cell { is_outside: Bool, ink: Ink = :blank }

pub fn Cell.is_fault(self) -> Bool { @is_outside and @ink != :blank }

// `cells` goes down each column in turn.
pub type Sheet {
  pub readonly lane: Lane,
  pub readonly cells: List<Cell>,
  pub readonly faults: Size = 0,
}
  claim @cells.size == @lane.spans.size * sheet_rows
  // A cell is outside if the lane's span in its column leaves it out.
  claim every at in 0..@cells.size {
    span = @lane.spans[at / sheet_rows]
    @cells[at].is_outside == not covers(span.middle, span.width, at % sheet_rows)
  }
  // Every marked cell outside the lane is one fault, however often it was marked.
  claim @faults == @cells.count(cell => cell.is_outside and cell.ink != :blank)

pub Sheet is Bytes

pub fn Sheet.new(take lane: Lane) -> Sheet {
  claim result.lane == lane and result.cells.all(cell => cell.ink == :blank)

  cells = List.filled_by(lane.spans.size * sheet_rows, at => {
    Cell { is_outside: not lane.spans[at / sheet_rows].has(at % sheet_rows) }
  })

  Sheet { lane, cells }
}

pub fn Sheet.columns(self) -> Size { @lane.spans.size }

pub fn Sheet.cell(self, column: Size, row: Row) -> Cell { @cells[column * sheet_rows + row] }

pub spec fn Sheet.has_fault_at(self, column: Int, row: Row) -> Bool {
  if not 0 <= column < @lane.spans.size { return false }
  span = @lane.spans[column]
  @cells[column * sheet_rows + row].ink != :blank and not covers(span.middle, span.width, row)
}

// Marks each cell that's in one of these columns and one of these rows.
pub fn Sheet.mark(edit self, columns: Span, rows: Span, ink: Ink) {
  require ink != :blank
  require 0 <= columns.first() and columns.end() <= @columns()
  require 0 <= rows.first() and rows.end() <= sheet_rows

  // Callers prove that too, so no race ends in a panic at the edge of the sheet.
  proved require 0 <= columns.first() and columns.end() <= @columns()
  proved require 0 <= rows.first() and rows.end() <= sheet_rows

  // Just those cells become marked, and nothing is ever rubbed out.
  claim @lane == old @lane
  claim adds_marks(old @cells, @cells, columns.first(), columns.end(), rows)

  for column in columns.first()..columns.end() {
    invariant @lane == old @lane and adds_marks(old @cells, @cells, columns.first(), column, rows)

    @mark_column(column, rows, ink)
  }
}

// The marked cells of `after` are those of `before`, and these rows of the columns `first..end`.
spec fn adds_marks(before: [Cell], after: [Cell], first: Int, end: Int, rows: Span) -> Bool {
  after.size == before.size and every at in 0..after.size {
    (after[at].ink != :blank)
      == (before[at].ink != :blank
        or (first <= at / sheet_rows < end and covers(rows.middle, rows.width, at % sheet_rows)))
  }
}

fn Sheet.mark_column(edit self, column: Size, rows: Span, ink: Ink) {
  require ink != :blank and column < @columns()
  require 0 <= rows.first() and rows.end() <= sheet_rows

  claim @lane == old @lane and adds_marks(old @cells, @cells, column, column + 1, rows)

  top = column * sheet_rows + rows.first()
  for next in top..top + rows.width { @mark_cell(next, ink) }
}

fn Sheet.mark_cell(edit self, at: Size, ink: Ink) {
  require ink != :blank

  cell = @cells[at]
  if cell.is_outside and cell.ink == :blank { @faults += 1 }
  if cell.ink != :dark { @cells[at] = Cell { ..cell, ink } }
}
