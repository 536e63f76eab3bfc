// The lane, which runs from left to right across a sheet of cells. It's made of winding stretches,
// each narrower than the last, and each ends in a tight, straight gap.
import random

pub const sheet_rows = 30

pub type Row = Int where 0 <= it < sheet_rows

// The races of a cup, in order. Widths shrink evenly from the first stretch to the last.
pub table Course | title: Str       | stretches: Int | open_widths: (Int, Int) | gap_widths: (Int, Int) {
  doodle         | "The Doodle"     | 4              | (14, 11)                | (5, 3)
  margin         | "The Margin"     | 5              | (13, 10)                | (4, 3)
  crossword      | "The Crossword"  | 5              | (12, 9)                 | (4, 2)
  signature      | "The Signature"  | 6              | (11, 8)                 | (3, 2)
  fine_print     | "The Fine Print" | 6              | (10, 7)                 | (3, 2)
}

// A run of rows in one column. If its width is even, the extra row is below the middle. A line is
// laid out the same way, so one that's no wider than the lane fits when their middles agree.
pub data Span { middle: Int, width: Int }

pub fn Span.first(self) -> Int { @middle - (@width - 1) / 2 }
pub fn Span.end(self) -> Int { @first() + @width }

// What claims mean by a span: it reaches half its width each way.
pub spec fn covers(middle: Int, width: Int, at: Int) -> Bool { -width < 2 * (at - middle) <= width }

pub fn Span.has(self, at: Int) -> Bool {
  claim result == covers(@middle, @width, at)

  @first() <= at < @end()
}

pub data Gap { start: Int, end: Int, width: Int }

// `spans` has an item for each column.
pub data Lane { spans: List<Span>, gaps: List<Gap> }

// There's lane before the start and past the finish, so that a long nib stays on the sheet.
pub const start_column = 4
const run_off = 4

pub const start_row = 14

// The lane's middle stays between these rows, so that its edges are always on the sheet.
const highest_middle = 8
const lowest_middle = 20

// Lengths, in columns.
const straight_length = 20
const bend_length = 28
const funnel_length = 16
const gap_length = 14
const opening_length = 10

pub fn Lane.new(course: Course, seed: Int) -> Lane {
  var rng = random.stream(seed, Int(course))
  var at = Span { middle: start_row, width: course.open_widths.0 }
  var lane = Lane { spans: List.filled(straight_length, at), gaps: [] }
  for stretch in 0..course.stretches {
    open_width = narrowed(course.open_widths, stretch, course.stretches)
    gap_width = narrowed(course.gap_widths, stretch, course.stretches)
    for _ in 0..2 {
      lane.ease(
        edit at,
        Span { middle: swerve(edit rng, at.middle), width: open_width },
        bend_length,
      )
    }

    lane.ease(edit at, Span { ..at, width: gap_width }, funnel_length)
    start = lane.spans.size
    lane.gaps.push(Gap { start, end: start + gap_length, width: gap_width })
    lane.spans.grow_by(gap_length, at)
    lane.ease(edit at, Span { ..at, width: open_width }, opening_length)
  }

  lane.spans.grow_by(straight_length, at)
  lane
}

fn narrowed(widths: (Int, Int), stretch: Int, stretches: Int) -> Int {
  (widest, narrowest) = widths
  widest - nearest(F64((widest - narrowest) * stretch) / F64(stretches - 1))
}

fn nearest(number: F64) -> Int {
  number.round().to_int() else panic("a lane's numbers are small")
}

// Chooses the row that a bend leads to. It's far enough to need steering, and near enough that a
// few key presses a second keep up.
fn swerve(edit rng: random.Rng, from: Int) -> Int {
  var rows = List<Int>()
  for row in highest_middle..=lowest_middle {
    if 3 <= (row - from).abs() <= 8 { rows.push(row) }
  }

  rng.choice(rows) else panic("every row has another within reach")
}

// Adds columns that curve smoothly from `at` to `to`, and moves `at` there.
fn Lane.ease(edit self, edit at: Span, to: Span, length: Int) {
  for column in 1..=length {
    part = F64(column) / F64(length)
    eased = part * part * (3.0 - 2.0 * part)
    @spans.push(Span {
      middle: at.middle + nearest(F64(to.middle - at.middle) * eased),
      width: at.width + nearest(F64(to.width - at.width) * eased),
    })
  }

  at = to
}

pub fn Lane.finish_column(self) -> Int { @spans.size - 1 - run_off }

// The gap that this column is in, or else the next one.
pub fn Lane.next_gap(self, column: Int) -> Gap? { @gaps.first_where(gap => column < gap.end) }
