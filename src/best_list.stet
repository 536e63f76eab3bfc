// The screen that lists the best cups.
import extra/tui { Frame, Style }
import ./bests { Bests }
import ./words

const top = 3
const shown_rows = 19

// The list scrolls to keep the chosen row near its middle.
pub fn draw(edit frame: Frame, bests: Bests, choice: Size) {
  frame.put(0, 0, "Your best cups", Style { bold: true })
  listed = bests.listed()
  if listed.is_empty() {
    frame.put(0, top, "There are no bests yet. Finish a cup to set one.", Style {})
    return
  }

  position = "{choice + 1} of {listed.size}"
  frame.put(frame.columns - position.size, 0, position, Style { dim: true })
  frame.put(2, top - 1, columns(["Seed", "Total", "Faults", "Height", "Place"]), Style {
    dim: true,
  })

  first = (choice - shown_rows / 2).clamp(0, max(listed.size - shown_rows, 0))
  for row, best in listed[first..].first_items(shown_rows) {
    figures = columns([
      "{best.seed}",
      words.clock(best.total()),
      best.faults().with_commas(),
      "{best.height} mm",
      "{best.place}",
    ])
    is_chosen = first + row == choice
    marker = if is_chosen { ">" } else { " " }
    frame.put(0, top + row, "{marker} {figures} ", Style { reverse: is_chosen })
  }
}

// The first column has room for any seed.
fn columns(cells: [Text]) -> Text {
  cells[0].pad_start(20) + cells[1..].map(cell => cell.pad_start(12)).join("")
}
