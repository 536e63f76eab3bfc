import ./lane { Lane, Span }

type Column = Int where 0 <= it < 424

test "no mark or fault is too small to show" (column: Column, row: Row) {
  var paper = Sheet.new(Lane.new(:doodle, 1)), frame = Frame.new((54, 4))
  paper.mark(Span { middle: column, width: 1 }, Span { middle: row, width: 1 }, :light)
  draw(edit frame, (0, 0), 54, 4, paper)
  expect frame.text().char_list().count(char => not char.is_space()) == 1

  has_red = frame.runs().any(line => line.any(run => run.style.color == Paint.fault.color))
  expect has_red == (paper.faults == 1)
}

test "a line down the top left is drawn there" {
  var paper = Sheet.new(Lane { spans: List.filled(8, Span { middle: 14, width: 28 }), gaps: [] })
  paper.mark(Span { middle: 0, width: 1 }, Span { middle: 7, width: 15 }, :light)
  var frame = Frame.new((2, 1))
  draw(edit frame, (0, 0), 2, 1, paper)
  expect frame.text().trim() == "⠃"
}

// The x and y of each dot. Braille numbers its dots down the left and the right, and then the
// bottom.
fn dots_in(frame: Frame) -> List<(Int, Int)> {
  places = [(0, 0), (0, 1), (0, 2), (1, 0), (1, 1), (1, 2), (0, 3), (1, 3)]
  var dots = List<(Int, Int)>()
  for row, line in frame.text().lines() {
    for column, char in line.char_list() {
      for bit, (x, y) in places {
        if char != ' ' and ((Int(char) >> bit) & 1) == 1 {
          dots.push((2 * column + x, 4 * row + y))
        }
      }
    }
  }

  dots
}

test "a mark's dot is at its own place in the drawing" (column: Column, row: Row) {
  var paper = Sheet.new(Lane.new(:doodle, 1)), frame = Frame.new((54, 4))
  paper.mark(Span { middle: column, width: 1 }, Span { middle: row, width: 1 }, :dark)
  draw(edit frame, (0, 0), 54, 4, paper)
  [(x, y)] = dots_in(frame) else panic("one mark is one dot")

  // The sheet is 424 by 30, and the drawing 108 by 16. The cell's far corner is inside the dot.
  expect x * 424 < (column + 1) * 108 <= (x + 1) * 424
  expect y * 30 < (row + 1) * 16 <= (y + 1) * 30
}
