// The paper as it scrolls past the player's pencil. One pixel is one cell of the sheet.
import extra/tui { Frame }
import ./cup { Cup }
import ./lane { Row, sheet_rows }
import ./picture { Paint }
import ./run { Run }
import ./sprite
import ./trace { Spot }

pub const rows = sheet_rows / 2

// Where the tip is on the screen. Most of the paper that shows is ahead of it.
const tip_x = 22

// How far ahead the dots go that show where the line's edges are heading.
const guide_length = 30

const millimeters_per_pixel = 7.0

pub fn draw(edit frame: Frame, top: Int, cup: Cup, ghost: Spot?, has_colors: Bool) {
  for row in 0..rows {
    for x in 0..frame.columns {
      var upper = paint_at(cup, ghost, x, 2 * row), lower = paint_at(cup, ghost, x, 2 * row + 1)

      // With no colors, half a fault would look like any other half block, so it fills its cell.
      if not has_colors and (upper is :fault or lower is :fault) {
        (upper, lower) = (:fault, :fault)
      }

      picture.draw_cell(edit frame, x, top + row, upper, lower)
    }
  }
}

fn paint_at(cup: Cup, ghost: Spot?, x: Int, y: Int) -> Paint {
  run = cup.player()
  column = run.column - tip_x + x
  pencil_paint(run, column, y) else paper_paint(cup, ghost, column, Row(y))
}

// The pencil leans back from its tip, so that it hides neither the line nor the lane ahead.
fn pencil_paint(run: Run, column: Int, row: Int) -> Paint? {
  lift = if run.stop is none { 1 } else { 4 }
  (back, up) = (F64(run.column - column), F64(run.row - lift - row))
  size = F64(run.pencil.length) / millimeters_per_pixel
  sprite.paint(:player, run.pencil, size, back * 0.8 + up * 0.6, back * 0.6 - up * 0.8)
}

fn paper_paint(cup: Cup, ghost: Spot?, column: Int, row: Row) -> Paint {
  // What's painted as a fault is just what counts as one.
  claim (result is :fault) == cup.entries[0].run.sheet.has_fault_at(column, row)

  run = cup.player()
  if not 0 <= column < run.sheet.columns() { return :verge }

  cell = run.sheet.cell(column, row)
  if cell.is_fault() { return :fault }
  if ghost is some(tip) and is_in_cross(tip, column, row) { return :ghost }
  if cell.ink is :dark { return :dark_lead }
  if cell.ink is :light { return :light_lead }
  if rival_paint(cup, column, row) is some(paint) { return paint }
  if is_guide(run, column, row) {
    return if cell.is_outside { :warning } else { :guide }
  }

  lane = run.sheet.lane
  if cell.is_outside {
    return if lane.next_gap(column) is some(gap) and column >= gap.start {
      :gap_verge
    } else {
      :verge
    }
  }

  is_checker = column >= lane.finish_column() and (column + row) % 2 == 0
  if is_checker { :metal } else { :paper }
}

// The ghost's speck is a cross, so that it's told from a rival's by its shape as well as its color.
fn is_in_cross(middle: Spot, column: Int, row: Int) -> Bool {
  (column - middle.column).abs() + (row - middle.row).abs() <= 1
}

// A rival writes on its own sheet, so only a speck of its color shows where it has got to.
fn rival_paint(cup: Cup, column: Int, row: Int) -> Paint? {
  rival = try cup.entries[1..].first_where(entry => {
    entry.run.row == row and 0 <= entry.run.column - column <= 1
  })

  sprite.barrel(rival.driver).0
}

fn is_guide(run: Run, column: Int, row: Int) -> Bool {
  line = run.line()
  is_edge = row == line.first() or row == line.end() - 1
  is_edge and 0 < column - run.column <= guide_length and column % 3 == 0
}
