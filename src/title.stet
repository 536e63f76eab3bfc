// The first screen, which says how to play.
import extra/tui { Frame, Style }
import ./cup { Cup }
import ./pencil { Pencil }
import ./picture
import ./sprite
import ./words

const left = 4

const lessons: List<(Text, Text)> = [
  ("↑ ↓", "Steer. Each cell that you mark outside the lane costs 0.2 seconds."),
  ("← →", "Roll. Writing wears a flat on the tip, which draws a broad line."),
  ("", "Use the flat in the open, and roll to a fresh edge for the gaps."),
  ("Space", "Press hard, or ease off. Hard is faster, but wears the tip quickly,"),
  ("", "and can snap a point that's 1 or 2 wide. Watch the strain."),
  ("S", "Sharpen. It costs time and length, and a stub can't be sharpened."),
]

pub fn draw(edit frame: Frame) {
  frame.put(left, 2, "D O W N   T O   T H E   S T U B", Style { bold: true })
  picture.draw(edit frame, (left, 4), 72, 3, (x, y) => {
    line: picture.Paint = if y == 2 or (y == 3 and x > 12) or (y == 1 and x > 26) {
      :light_lead
    } else {
      :paper
    }

    if x < 40 {
      line
    } else {
      sprite.paint(:player, Pencil.new(), 30.0, F64(x - 40), F64(y - 2)) else :paper
    }
  })

  frame.put(
    left,
    9,
    "One pencil has to last you five races. The lowest total time wins the cup.",
    Style {},
  )
  var row = 9
  for (key, lesson) in lessons {
    row += if key.is_empty() { 1 } else { 2 }
    draw_key(edit frame, row, key, lesson)
  }
}

pub fn draw_offer(edit frame: Frame, kept: Cup) {
  draw_key(edit frame, 21, "C", "Continue your cup: {words.seed_and_race(kept)}.")
}

fn draw_key(edit frame: Frame, row: Int, key: Str, lesson: Str) {
  frame.put(left, row, key, Style { color: :yellow, bold: true })
  frame.put(left + 7, row, lesson, Style {})
}
