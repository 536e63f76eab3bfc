test "a span has as many rows as it's wide, with an extra one below" {
  rows = List.filled_by(20, row => row)
  expect rows.filter(row => Span { middle: 9, width: 1 }.has(row)) == [9]
  expect rows.filter(row => Span { middle: 9, width: 3 }.has(row)) == [8, 9, 10]
  expect rows.filter(row => Span { middle: 9, width: 4 }.has(row)) == [8, 9, 10, 11]
}

test "a lane has both edges on the sheet, and no sudden steps" (course: Course, seed: Int) {
  lane = Lane.new(course, seed)
  expect lane.spans[start_column].middle == start_row
  expect lane.spans.all(span => span.width >= 2 and span.first() > 0 and span.end() < sheet_rows)
  for column in 2..lane.spans.size {
    expect (lane.spans[column].middle - lane.spans[column - 2].middle).abs() <= 1
    expect (lane.spans[column].width - lane.spans[column - 1].width).abs() <= 2
  }
}

test "each gap is straight, and as wide as it says" (course: Course, seed: Int) {
  lane = Lane.new(course, seed)
  for gap in lane.gaps {
    straight = Span { middle: lane.spans[gap.start].middle, width: gap.width }
    expect lane.spans[gap.start..gap.end].all(span => span == straight)
  }
}

test "the gaps narrow along a lane, and from race to race" {
  widths = Course.all.map(course => Lane.new(course, 1).gaps.map(gap => "{gap.width}").join(""))
  expect widths == ["5443", "44333", "43322", "333222", "333222"]
}

test "the open stretches narrow too, and each is wider than its gap" (course: Course, seed: Int) {
  lane = Lane.new(course, seed)
  open_widths = lane.gaps.map(gap => lane.spans[gap.start - funnel_length - 1].width)
  expect open_widths.reversed().is_sorted() and open_widths[0] > open_widths[lane.gaps.size - 1]
  for at, gap in lane.gaps { expect open_widths[at] > gap.width }
}

test "a seed always gives the same lane, and another gives another" {
  course = each(Course.all)
  expect Lane.new(course, 7) == Lane.new(course, 7)
  expect Lane.new(course, 7) != Lane.new(course, 8)
}

test "the next gap changes once a gap is passed" {
  lane = Lane.new(:doodle, 1)
  expect lane.next_gap(each(0, lane.gaps[0].end - 1)) == lane.gaps[0]
  expect lane.next_gap(lane.gaps[0].end) == lane.gaps[1]
  expect lane.next_gap(lane.finish_column()) is none
}
