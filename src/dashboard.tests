import /test/autoplay { Race }
import ./lane { Gap, Lane, Span }
import ./pencil { Pencil }
import ./screenshot { Screenshot }

// The gauges at the start of a lane whose one gap is this wide, or that has none.
fn gauges(held: Pencil, gap_width: Int?) -> Screenshot {
  gaps: List<Gap> = if gap_width is some(width) { [Gap { start: 50, end: 64, width }] } else { [] }
  gauges_of(Run.new(held, Lane { spans: List.filled(80, Span { middle: 14, width: 9 }), gaps }))
}

fn gauges_of(run: Run) -> Screenshot {
  var frame = Frame.new((80, 6))
  draw_gauges(edit frame, 0, run)
  Screenshot(frame)
}

fn Screenshot.reading(self, label: Str) -> (Text, tui.Color) {
  row = [1, 2, 3, 4, 5].first_where(row => @text(48, row, 9) == label) else panic("no {label}")
  (@text(57, row, 23), @style(57, row).color)
}

fn worn_to(width: Int) -> Pencil {
  var held = Pencil.new()
  while held.tip.width() < width { _ = held.write(:light) }
  held
}

test "a line fits just when it would go through the gap without a fault" {
  (width, gap) = (each(1..=6), each(2..=5))
  var through = Run.new(worn_to(width), Lane {
    spans: List.filled(20, Span { middle: 14, width: gap }),
    gaps: [],
  })

  for _ in 0..5 { through.tick() }

  shot = gauges(worn_to(width), gap)
  if through.sheet.faults == 0 {
    expect shot.reading("Line") == ("{width} wide, fits", :green)
    expect shot.style(27, 3).color == :green
  } else {
    expect shot.reading("Line") == ("{width} wide, too broad", :red)
    expect shot.style(27, 3).color == :red
  }

  expect shot.reading("Gap").0 == "{gap} wide, in 46"
}

// In eighths of a row.
fn bar_height(glyphs: Str) -> Int {
  ["", "▁▁", "▂▂", "▃▃", "▄▄", "▅▅", "▆▆", "▇▇", "██"].find(glyphs) else panic("not a bar")
}

test "each bar has the width that rolling to it gives, and is green just if that fits" {
  (flat, gap) = (each(1..=6), each(2..=5))

  // A second flat makes the two sides differ.
  var held = worn_to(flat)
  held.roll(1)
  for _ in 0..70 { _ = held.write(:light) }

  shot = gauges(held, gap)
  expect shot.text(26, 5, 1) == "▲"
  for turns in -3..=4 {
    var rolled = copy held
    for _ in 0..turns.abs() { rolled.roll(Turns(turns.sign())) }
    (width, x) = (rolled.tip.width(), 27 + 3 * turns)
    expect shot.text(x, 4, 2) == "{width}" and shot.style(x + 1, 4).reverse == (turns == 0)
    expect bar_height(shot.text(x, 2, 2)) + bar_height(shot.text(x, 3, 2)) == 8 * width / 3
    expect shot.style(x, 3).color == if width <= gap { :green } else { :red }
  }
}

test "after the last gap, no line is too broad" {
  shot = gauges(worn_to(6), none)
  expect shot.reading("Gap").0 == "home straight" and shot.reading("Line") == ("6 wide", :usual)
  expect shot.style(27, 3).color == :green
}

test "the gap's reading counts down to it, and stays until the tip is through" {
  lane = Lane.new(:doodle, 1)
  (column, text) =
    each((91, "5 wide, in 1"), (92, "5 wide, now"), (105, "5 wide, now"), (106, "4 wide, in 82"))
  var run = Run.new(Pencil.new(), lane)
  while run.column < column { run.tick() }
  expect gauges_of(run).reading("Gap").0 == text
}

test "the strain meter fills a block at a time, and is full just before the snap" {
  var held = Pencil.new(), blocks = List<Int>()
  expect gauges(held, 3).reading("Strain") == ("·········· can snap", :usual)

  while not held.write(:hard) {
    (meter, color) = gauges(held, 3).reading("Strain")
    blocks.push(meter.count("█"))
    expect meter.count("█") + meter.count("·") == 10 and color == :red
  }

  expect blocks == [1, 2, 3, 4, 5, 6, 7, 8, 9, 9, 10]
  expect gauges(held, 3).reading("Strain") == ("·········· sturdy", :usual)
}

test "only a point that's 1 or 2 wide is said to be able to snap" {
  width = each(1..=6)
  note = if width <= 2 { "can snap" } else { "sturdy" }
  expect gauges(worn_to(width), 3).reading("Strain").0.ends_with(note)
}

test "the pressure is shown" {
  var run = Run.new(Pencil.new(), Lane.new(:doodle, 1))
  expect gauges_of(run).reading("Pressure").0 == "light"
  run.act(:change_pressure)
  expect gauges_of(run).reading("Pressure").0 == "HARD"
}

test "the tip's picture has its flat on the paper, and turns with the roll" {
  expect gauges(Pencil.new(), 3).find([Paint.flat.color]).is_empty()

  // From the lead's middle, with y going down.
  (turns, side) = each((0, (0, 1)), (2, (-1, 0)), (-2, (1, 0)), (4, (0, -1)))
  var held = worn_to(4)
  held.roll(Turns(turns))
  flat = gauges(held, 3).find([Paint.flat.color])
  expect (flat.sum(((x, _)) => 2 * x - 13).sign(), flat.sum(((_, y)) => 2 * y - 11).sign()) == side
}

test "the header has the player's own clock, and each pencil's place in the field" {
  var cup = Cup.new(1), frame = Frame.new((80, 2))
  for _ in 0..8 { cup.act(:up) }
  for _ in 0..1000 { cup.tick() }
  draw_header(edit frame, cup)
  expect cup.entries.map(entry => entry.run.column) == [204, 275, 246, 204]

  // Prim is level with the player, whose initial is on top.
  expect frame.text().lines() == [
    "Race 1 of 5: The Doodle             0:20.00                   515 faults +103.0s",
    "─────────────────══────────────────══─Y───────M────D─══────────────────══──────┤",
  ]
}

test "the ghost's G is at its place in the field, or beside the player's initial" {
  (column, ghost_column, player_x, ghost_x) = each(
    (4, 4, 0, 1),
    (204, 100, 38, 18),
    (204, 204, 38, 37),
    (204, 206, 38, 39),
    (204, 419, 38, 79),
  )
  var cup = Cup.new(1), frame = Frame.new((80, 2))
  cup.race_to(column)
  draw_header(edit frame, cup, Spot { column: ghost_column, row: 14 })
  field = frame.text().lines()[1].char_list()
  expect field.find('Y') == player_x and field.find('G') == ghost_x
}
