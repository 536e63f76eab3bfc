// What's shown around the paper during a race: the clock, the field, the tip and the pencil.
import math { tau }
import extra/tui { Frame, Style }
import ./cup { Cup }
import ./pencil { breaking_strain }
import ./picture { Paint }
import ./run { Run }
import ./sprite
import ./tip { Tip, Turns, face_count }
import ./trace { Spot }
import ./words

const plain = Style {}
const muted = Style { dim: true }
const strong = Style { bold: true }
const good = Style { color: :green, bold: true }
const bad = Style { color: :red, bold: true }
pub const alarm = Style { color: :red, bold: true, reverse: true }

// Takes two rows.
pub fn draw_header(edit frame: Frame, cup: Cup, ghost: Spot? = none) {
  run = cup.player()
  frame.put(0, 0, words.race_title(cup), strong)
  frame.put(36, 0, words.clock(run.time), strong)
  faults =
    "{run.sheet.faults.with_noun("fault", "faults")} +{run.penalty().float_seconds().to_fixed(1)}s"
  frame.put(frame.columns - faults.size, 0, faults, if run.sheet.faults == 0 { muted } else { bad })
  draw_field(edit frame, cup, ghost)
}

// The whole lane in one row, with its gaps and each pencil's initial. The player's is never hidden.
fn draw_field(edit frame: Frame, cup: Cup, ghost: Spot?) {
  lane = cup.player().sheet.lane
  (last_x, finish) = (frame.columns - 1, lane.finish_column())
  frame.put(0, 1, "─".repeat(last_x) + "┤", muted)
  for gap in lane.gaps { frame.put(gap.start * last_x / finish, 1, "══", muted) }
  for entry in reverse cup.entries {
    style = Style { color: sprite.barrel(entry.driver).0.color, bold: true, reverse: true }
    frame.put(entry.run.column * last_x / finish, 1, entry.driver.title().first_bytes(1), style)
  }

  // A close race would keep the G under the player's initial, so then it goes beside it.
  spot = ghost else return
  column = cup.player().column
  var x = spot.column * last_x / finish
  if x == column * last_x / finish {
    x += if x == last_x or (x > 0 and spot.column <= column) { -1 } else { 1 }
  }

  frame.put(x, 1, "G", Style { color: Paint.ghost.color, bold: true, reverse: true })
}

// Takes six rows.
pub fn draw_gauges(edit frame: Frame, top: Int, run: Run, is_saving: Bool = false) {
  picture.draw(edit frame, (0, top), 14, 6, (x, y) => tip_paint(run.pencil.tip, x, y))
  draw_faces(edit frame, 16, top + 1, run)
  draw_readings(edit frame, 48, top + 1, run, is_saving)
}

// This goes in the gauges' first row, above the other readings.
pub fn draw_difference(edit frame: Frame, top: Int, difference: Duration) {
  style = if difference < 0s { good } else if difference > 0s { bad } else { plain }
  frame.put(48, top, "Ghost", muted)
  frame.put(57, top, words.difference(difference), style)
}

// So does this, above the bars.
pub fn draw_unsaved(edit frame: Frame, top: Int) { frame.put(16, top, words.unsaved, alarm) }

// The lead from its end, with the paper below it. The flats are pale.
fn tip_paint(worn: Tip, x: Int, y: Int) -> Paint {
  radius = 5.1
  (right, down) = (F64(x) - 6.5, F64(y) - 5.5)
  if y == 11 { return :paper }
  if right.hypot(down) > radius { return :clear }
  for turns in 0..face_count {
    angle = tau * F64(turns) / F64(face_count)
    depth = min(0.2 * F64(worn.wear_after(turns)).sqrt(), radius)
    if right * angle.sin() + down * angle.cos() > radius - depth { return :flat }
  }

  :light_lead
}

// Two rows of bar, the upper one first.
table bar(width: tip.Width) -> (Str, Str) {
  1 => ("  ", "▂▂")
  2 => ("  ", "▅▅")
  3 => ("  ", "██")
  4 => ("▂▂", "██")
  5 => ("▅▅", "██")
  6 => ("██", "██")
}

// The width that each roll would give, with the present one in the middle. It's green if it would
// fit the next gap.
fn draw_faces(edit frame: Frame, left: Int, top: Int, run: Run) {
  gap = run.sheet.lane.next_gap(run.column)
  frame.put(left, top, "Line width at each roll", muted)
  frame.put(left, top + 3, "←", muted)
  frame.put(left + 27, top + 3, "→", muted)
  for turns in -3..=4 {
    width = run.pencil.tip.width_after(Turns(turns))
    color: tui.Color = if gap is some(next) and width > next.width { :red } else { :green }
    x = left + 11 + 3 * turns
    frame.put(x, top + 1, bar(width).0, Style { color })
    frame.put(x, top + 2, bar(width).1, Style { color })
    frame.put(x, top + 3, " {width}", Style { bold: turns == 0, reverse: turns == 0 })
  }

  frame.put(left + 7, top + 4, "on ▲ paper", muted)
}

fn draw_readings(edit frame: Frame, left: Int, top: Int, run: Run, is_saving: Bool) {
  held = run.pencil
  readings = [
    ("Gap", gap_reading(run)),
    ("Line", line_reading(run)),
    ("Pressure", if run.pressure is :hard { ("HARD", strong) } else { ("light", plain) }),
    ("Strain", strain_reading(held)),
    ("Pencil", if is_saving { ("saving…", muted) } else { length_reading(held) }),
  ]
  for row, (label, (text, style)) in readings {
    frame.put(left, top + row, label, muted)
    frame.put(left + 9, top + row, text, style)
  }
}

fn gap_reading(run: Run) -> (Text, Style) {
  gap = run.sheet.lane.next_gap(run.column) else return ("home straight", plain)
  distance = gap.start - run.column
  ("{gap.width} wide, {if distance > 0 { "in {distance}" } else { "now" }}", plain)
}

fn line_reading(run: Run) -> (Text, Style) {
  width = run.line().width
  gap = run.sheet.lane.next_gap(run.column) else return ("{width} wide", plain)
  if width > gap.width { ("{width} wide, too broad", bad) } else { ("{width} wide, fits", good) }
}

fn strain_reading(held: pencil.Pencil) -> (Text, Style) {
  filled = (held.strain * 10).ceil_div(breaking_strain)
  meter = "█".repeat(filled) + "·".repeat(10 - filled)
  note = if held.is_fine() { "can snap" } else { "sturdy" }
  ("{meter} {note}", if held.strain > 0 { bad } else { plain })
}

fn length_reading(held: pencil.Pencil) -> (Text, Style) {
  if held.is_stub() { return ("{held.length} mm, a stub", bad) }
  ("{held.length} mm, {held.sharpenings_left().with_noun("sharpening", "sharpenings")}", plain)
}
