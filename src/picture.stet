// Pictures of square pixels, two to a terminal cell.
import extra/tui { Color, Frame, Style }

// Where two paints share a cell, the later one in this table is drawn as the half block. That and
// `fill`, the glyph for a whole cell, keep a picture readable on a terminal with no colors.
// One with 16 shows each color as the nearest of those, so src/picture.tests checks that they
// differ.
pub table Paint | color: Color   | fill: Str {
  clear         | :usual         | " "
  paper         | :numbered(231) | " "
  verge         | :numbered(153) | "░"
  gap_verge     | :numbered(109) | "░"
  flat          | :numbered(251) | "·"
  guide         | :numbered(252) | "·"
  warning       | :numbered(214) | "·"
  wood          | :numbered(179) | "▒"
  metal         | :numbered(248) | "▒"
  eraser        | :numbered(212) | "▓"
  yellow        | :numbered(220) | "▓"
  dark_yellow   | :numbered(172) | "█"
  blue          | :numbered(39)  | "▓"
  dark_blue     | :numbered(26)  | "█"
  green         | :numbered(77)  | "▓"
  dark_green    | :numbered(28)  | "█"
  violet        | :numbered(134) | "▓"
  dark_violet   | :numbered(91)  | "█"
  ghost         | :numbered(100) | "G"
  light_lead    | :numbered(243) | "█"
  dark_lead     | :numbered(235) | "█"
  fault         | :numbered(196) | "X"
}

// Draws a picture of `columns` by `rows` cells. `paint_at` is given a pixel's x and y.
pub fn draw(
  edit frame: Frame,
  corner: (Int, Int),
  columns: Int,
  rows: Int,
  paint_at: fn(Int, Int) -> Paint,
) {
  (left, top) = corner
  for row in 0..rows {
    for x in 0..columns {
      draw_cell(edit frame, left + x, top + row, paint_at(x, 2 * row), paint_at(x, 2 * row + 1))
    }
  }
}

pub fn draw_cell(edit frame: Frame, column: Int, row: Int, upper: Paint, lower: Paint) {
  (glyph, style) = cell_for(upper, lower)
  frame.put(column, row, glyph, style)
}

fn cell_for(upper: Paint, lower: Paint) -> (Str, Style) {
  if upper == lower {
    (upper.fill, Style { color: upper.color, background: upper.color })
  } else if Int(upper) > Int(lower) {
    ("▀", Style { color: upper.color, background: lower.color })
  } else {
    ("▄", Style { color: lower.color, background: upper.color })
  }
}

test "each pixel keeps its color, and a clear one is never the glyph" (upper: Paint, lower: Paint) {
  (glyph, style) = cell_for(upper, lower)
  shown = if glyph == "▄" {
    (style.background, style.color)
  } else {
    (style.color, style.background)
  }

  expect shown == (upper.color, lower.color)
  expect glyph == " " or style.color != :usual
}
