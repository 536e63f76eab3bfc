import colors { ColorSupport }
import ./screenshot { Screenshot }

// What a player has to tell apart on the paper: the lane, the dots ahead, the specks and the marks.
const on_paper: List<Paint> = [
  :paper,
  :verge,
  :gap_verge,
  :guide,
  :warning,
  :blue,
  :green,
  :violet,
  :ghost,
  :light_lead,
  :dark_lead,
]

fn color_shown(paint: Paint, palette: ColorSupport) -> Color {
  var frame = Frame.new((1, 1))
  draw(edit frame, (0, 0), 1, 1, (_, _) => paint)
  Screenshot.in_palette(frame, palette).pixel(0, 0)
}

// The paints among these that such a terminal shows just as it does `paint`.
fn lookalikes(paint: Paint, among: [Paint], palette: ColorSupport) -> List<Paint> {
  among.filter(other => color_shown(other, palette) == color_shown(paint, palette))
}

test "on any color terminal, no other paint looks like a fault" {
  expect lookalikes(:fault, Paint.all, each(:ansi16, :ansi256, :true_color)) == [:fault]
}

test "on any color terminal, each thing on the paper has a color of its own" {
  paint = each(on_paper)
  expect lookalikes(paint, on_paper, each(:ansi16, :ansi256, :true_color)) == [paint]
}
