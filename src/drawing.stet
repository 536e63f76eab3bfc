// A whole sheet, shrunk to a few rows of braille dots.
import extra/tui { Frame, Style }
import ./lane { Row, sheet_rows }
import ./picture { Paint }
import ./sheet { Cell, Sheet }

const blank_braille = 0x2800

// The bit for each dot of a braille character, by its row and then its column.
const dot_bits: [[Int; 2]; 4] = [[0x01, 0x08], [0x02, 0x10], [0x04, 0x20], [0x40, 0x80]]

// A dot is set if any cell under it is marked, and a character is red if any under it is a fault.
pub fn draw(edit frame: Frame, corner: (Int, Int), columns: Int, rows: Int, paper: Sheet) {
  (left, top) = corner
  for row in 0..rows {
    for column in 0..columns {
      var bits = 0, ink = Paint.dark_lead
      for down, row_bits in dot_bits {
        for right, bit in row_bits {
          cells = cells_under(paper, (2 * column + right, 4 * row + down), (2 * columns, 4 * rows))
          if cells.any(cell => cell.ink != :blank) { bits += bit }
          if cells.any(cell => cell.is_fault()) { ink = :fault }
        }
      }

      dots = Char.of(u32(blank_braille + bits)) else panic("braille has every pattern of dots")
      style = Style { color: ink.color, background: Paint.paper.color }
      frame.put(left + column, top + row, if bits == 0 { " " } else { "{dots}" }, style)
    }
  }
}

// The part of the sheet that one dot stands for, in a drawing of `size` dots.
fn cells_under(paper: Sheet, dot: (Int, Int), size: (Int, Int)) -> List<Cell> {
  (x, y) = dot
  (width, height) = size
  var cells = List<Cell>()
  for column in x * paper.columns() / width..(x + 1) * paper.columns() / width {
    for row in y * sheet_rows / height..(y + 1) * sheet_rows / height {
      cells.push(paper.cell(column, Row(row)))
    }
  }

  cells
}
