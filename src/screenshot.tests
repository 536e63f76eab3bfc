// Reads a frame back as a player sees it, colors and all, for the tests of what's drawn.
import colors { ColorSupport }
import extra/tui { Color, Frame, Style }

pub type Screenshot { columns: Size, cells: List<List<(Char, Style)>> }

pub fn Screenshot.new(frame: Frame) -> Screenshot {
  var cells = List<List<(Char, Style)>>()
  for runs in frame.runs() {
    var row = runs.flat_map(run => run.text.char_list().map(char => (char, run.style)))
    row.grow_to(frame.columns, (' ', Style {}))
    cells.push(row)
  }

  Screenshot { columns: frame.columns, cells }
}

// As a terminal with these colors shows it.
pub fn Screenshot.in_palette(frame: Frame, palette: ColorSupport) -> Screenshot {
  var display = tui.Display.new(tui.Modes { palette })
  var terminal = tui.Pane.new(tui.Dimension(frame.columns), tui.Dimension(frame.rows), 0)
  _ = terminal.push(display.draw(frame))
  Screenshot(terminal.frame(0))
}

pub fn Screenshot.style(self, column: Int, row: Int) -> Style { @cells[row][column].1 }

// Without the spaces at either end.
pub fn Screenshot.text(self, column: Int, row: Int, length: Int) -> Text {
  @cells[row][column..column + length].map(cell => "{cell.0}").join("").trim()
}

// There are two pixels to a cell, one above the other.
pub fn Screenshot.pixel(self, x: Int, y: Int) -> Color {
  (glyph, style) = @cells[y / 2][x]
  inked_half = if y % 2 == 0 { '▀' } else { '▄' }
  if glyph == inked_half { style.color } else { style.background }
}

// The x and y of each pixel that has one of these colors, row by row.
pub fn Screenshot.find(self, colors: [Color]) -> List<(Int, Int)> {
  var found = List<(Int, Int)>()
  for y in 0..2 * @cells.size {
    for x in 0..@columns {
      if colors.has(@pixel(x, y)) { found.push((x, y)) }
    }
  }

  found
}

// Plays these frames on a terminal, and returns each time that a race's clock showed, in order.
// With a banner, only the frames that have it count.
pub fn clocks_shown(frames: [List<u8>], banner: Str = "") -> List<Duration> {
  var terminal = tui.Pane.new(80, 24, 0), clocks = List<Duration>()
  for drawn in frames {
    _ = terminal.push(drawn)
    (header, banner_row) = (row_text(terminal, 0), row_text(terminal, 2))
    if banner_row.contains(banner) and header.cut_text(" 0:").1 is some(rest) {
      hundredths = rest.first_bytes(5).replace(".", "").to_int() else panic("that's no clock")
      clocks.push(10ms * hundredths)
    }
  }

  clocks.dedup()
  clocks
}

fn row_text(terminal: tui.Pane, row: Int) -> Text {
  terminal.row(row).map(run => run.text).join("")
}
