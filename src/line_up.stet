// The screen after a race: the pencils stand by height, beside their times and drawings.
import extra/tui { Frame, Style }
import ./cup { Cup, Driver, Entry }
import ./dashboard { alarm }
import ./drawing
import ./picture
import ./sprite
import ./trace { Trace }
import ./words

// The first row has these two notes, between the longest race title and the longest headline.
const new_best_left = 29
const unsaved_left = 39

const top = 2

// The pencils are on the left, each in a slot of its own.
const slot_columns = 6
const pencil_rows = 18
const millimeters_per_pixel = 5.0

// On the right, each has a row of figures over its drawing.
const results_left = 26
const drawing_rows = 4

pub fn draw(edit frame: Frame, cup: Cup, ghost: read Trace?, is_new_best: Bool) {
  standings = cup.standings()
  frame.put(0, 0, words.race_title(cup), Style { bold: true })
  if is_new_best {
    frame.put(new_best_left, 0, "New best", Style { color: :green, bold: true })
  }

  news = headline(cup, standings[0].driver)
  frame.put(frame.columns - news.size, 0, news, Style { bold: true })

  if ghost is some(best) { draw_differences(edit frame, cup.trace, best) }
  if cup.is_over() {
    frame.put(0, 1, "This was seed {cup.seed}.", Style { dim: true })
  }

  for place, entry in cup.line_up() {
    draw_pencil(edit frame, place * slot_columns, entry)
    draw_result(edit frame, top + place * (drawing_rows + 1), entry)
  }

  frame.put(0, frame.rows - 2, "Cup", Style { bold: true })
  for place, entry in standings {
    text = "{place + 1}. {entry.driver.title()} {words.clock(entry.total())}"
    frame.put(6 + place * 19, frame.rows - 2, text, name_style(entry.driver))
  }
}

// There's no room for the whole sentence that a race shows.
pub fn draw_unsaved(edit frame: Frame) {
  frame.put(unsaved_left, 0, "Cup & bests not saved", alarm)
}

fn draw_differences(edit frame: Frame, own: Trace, ghost: Trace) {
  race = words.difference(own.score() - ghost.score())
  text = "Ghost: race {race}, cup {words.difference(own.total() - ghost.total())}"
  frame.put(frame.columns - text.size, 1, text, Style {})
}

fn headline(cup: Cup, leader: Driver) -> Text {
  verb = if cup.next_course() is none { "win" } else { "lead" }
  "{leader.title()} {verb}{if leader is :player { "" } else { "s" }} the cup"
}

fn name_style(driver: Driver) -> Style {
  Style { color: sprite.barrel(driver).0.color, bold: true }
}

// It stands on its eraser.
fn draw_pencil(edit frame: Frame, left: Int, entry: Entry) {
  held = entry.run.pencil
  size = F64(held.length) / millimeters_per_pixel
  tip_y = F64(2 * pencil_rows) - size
  picture.draw(edit frame, (left, top), slot_columns, pencil_rows, (x, y) => {
    sprite.paint(entry.driver, held, size, F64(y) - tip_y, F64(x) - 2.0) else :clear
  })

  frame.put(left, top + pencil_rows, centered(entry.driver.title()), name_style(entry.driver))
  frame.put(left, top + pencil_rows + 1, centered("{held.length}"), Style {})
}

fn centered(label: Str) -> Text { " ".repeat((slot_columns - label.size) / 2) + label }

fn draw_result(edit frame: Frame, row: Int, entry: Entry) {
  run = entry.run
  faults = run.sheet.faults.with_noun("fault", "faults")
  figures = "{"{run.pencil.length}".pad_start(3)} mm   {words.clock(run.time)} + {faults.pad_end(11)} = {words.clock(run.score())}"
  frame.put(results_left, row, entry.driver.title(), name_style(entry.driver))
  frame.put(results_left + 7, row, figures, Style {})
  drawing.draw(
    edit frame,
    (results_left, row + 1),
    frame.columns - results_left,
    drawing_rows,
    run.sheet,
  )
}
