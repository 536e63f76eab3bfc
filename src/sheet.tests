// Ten columns, whose lane is rows 9 to 11.
fn straight_sheet() -> Sheet {
  Sheet.new(Lane { spans: List.filled(10, Span { middle: 10, width: 3 }), gaps: [] })
}

fn one(at: Int) -> Span { Span { middle: at, width: 1 } }

test "a line that just fills the lane has no faults" {
  var sheet = straight_sheet()
  sheet.mark(one(5), Span { middle: 10, width: 3 }, :light)
  expect sheet.faults == 0 and sheet.cells.count(cell => cell.ink == :light) == 3
}

test "each cell over either edge is a fault" {
  var sheet = straight_sheet()
  sheet.mark(Span { middle: 5, width: 2 }, Span { middle: 10, width: 6 }, :light)
  expect sheet.faults == 6
  expect [7, 8, 9, 11, 12, 13, 14].map(row => sheet.cell(6, Row(row)).is_fault())
    == [false, true, false, false, true, true, false]
}

test "a cell that's marked twice is one fault, and keeps its darker ink" {
  var sheet = straight_sheet()
  for ink in [Ink.light, :dark, :light] { sheet.mark(one(5), one(8), ink) }
  expect sheet.faults == 1 and sheet.cell(5, 8).ink == :dark
}
