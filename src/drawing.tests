import ./lane { Lane, Span }

type Column = Int where 0 <= it < 424

test "no mark or fault is too small to show" (column: Column, row: Row) {
  var paper = Sheet.new(Lane.new(:doodle, 1)), frame = Frame.new((54, 4))
  paper.mark(Span { middle: column, width: 1 }, Span { middle: row, width: 1 }, :light)
  draw(edit frame, (0, 0), 54, 4, paper)
  expect frame.text().char_list().count(char => not char.is_space()) == 1

  has_red = frame.runs().any(line => line.any(run => run.style.color == Paint.fault.color))
  expect has_red == (paper.faults == 1)
}

test "a line down the top left is drawn there" {
  var paper = Sheet.new(Lane { spans: List.filled(8, Span { middle: 14, width: 28 }), gaps: [] })
  paper.mark(Span { middle: 0, width: 1 }, Span { middle: 7, width: 15 }, :light)
  var frame = Frame.new((2, 1))
  draw(edit frame, (0, 0), 2, 1, paper)
  expect frame.text().trim() == "⠃"
}
