import /test/autoplay { Race }
import ./run { Move }
import ./screenshot { Screenshot }
import ./sheet

fn frame_of(cup: Cup, ghost: Spot? = none) -> Frame {
  var frame = Frame.new((80, rows))
  draw(edit frame, 0, cup, ghost, has_colors: true)
  frame
}

fn shot_of(cup: Cup, ghost: Spot? = none) -> Screenshot { Screenshot(frame_of(cup, ghost)) }

// The cell under each pixel, but for those that the player's pencil hides. The tip is at x = 22.
fn cells_in_view(run: Run) -> List<(Int, Row, sheet.Cell)> {
  var cells = List<(Int, Row, sheet.Cell)>()
  for column in max(run.column - 22, 0)..min(run.column + 58, run.sheet.columns()) {
    for row in 0..30 {
      if pencil_paint(run, column, row) is not none { continue }
      cells.push((column - run.column + 22, Row(row), run.sheet.cell(column, Row(row))))
    }
  }

  cells
}

// Each step is a move, how often it repeats, and the ticks that follow.
type Steps = List<(Move, u8, u8)> where it.size <= 12

test "the track shows each fault, each other mark, and the lane where it is" (
  seed: Int,
  steps: Steps,
) {
  var cup = Cup.new(seed)
  for (move, repeats, ticks) in steps {
    for _ in 0..=repeats % 12 { cup.act(move) }
    for _ in 0..ticks { cup.tick() }
  }

  shot = shot_of(cup)
  for (x, y, cell) in cells_in_view(cup.player()) {
    allowed: List<Paint> = match (cell.ink, cell.is_outside) {
      (:light | :dark, true) => [:fault]
      (:light, false) => [:light_lead]
      (:dark, false) => [:dark_lead]
      // A rival's speck can be on either.
      (:blank, true) => [:verge, :gap_verge, :warning, :blue, :violet, :green]
      (:blank, false) => [:paper, :metal, :guide, :blue, :violet, :green]
    }

    expect allowed.any(paint => paint.color == shot.pixel(x, y))
  }
}

test "a stroke over the edge is red from the first cell outside the lane" {
  var cup = Cup.new(1)
  for _ in 0..9 { cup.act(:down) }
  cup.race_to(6)
  expect shot_of(cup).find([Paint.fault.color]) == [(20, 22), (20, 23), (21, 23), (22, 23)]
}

test "with only 16 colors, nothing but the faults is red" {
  var cup = Cup.new(1)
  for _ in 0..9 { cup.act(:down) }
  cup.race_to(6)
  shot = Screenshot.in_palette(frame_of(cup), :ansi16)
  expect shot.find([shot.pixel(22, 23)]) == [(20, 22), (20, 23), (21, 23), (22, 23)]
}

// Each rival covers the pixel at its tip, and the one behind.
fn specks(cup: Cup) -> List<(Int, Int)> {
  cup.entries[1..].flat_map(rival => {
    List.filled_by(
      2,
      behind => (22 + rival.run.column - cup.player().column - behind, rival.run.row),
    )
  })
}

test "the dots ahead are on the top and bottom rows of the next mark" {
  (column, width) = each((9, 1), (48, 2), (90, 3), (150, 4), (240, 5), (330, 6))
  var cup = Cup.new(1)
  cup.race_to(column)
  dots = shot_of(cup).find([Paint.guide.color, Paint.warning.color])
  hidden = specks(cup)

  cup.race_to(column + 1)
  paper = cup.player().sheet
  marked = List.filled_by(30, y => y).filter(y => paper.cell(column + 1, Row(y)).ink != :blank)
  expect marked.size == width

  edges = if width == 1 { marked } else { [marked[0], marked[width - 1]] }
  expected = edges.flat_map(y => List.filled_by(10, at => (25 + 3 * at, y)))
  expect dots == expected.filter(dot => not hidden.has(dot))
}

test "a rival that's ahead shows as a speck of its own color" {
  var cup = Cup.new(1)
  cup.race_to(150)
  (dash, miser) = (specks(cup)[..2].sorted(), specks(cup)[2..4].sorted())
  expect shot_of(cup).find([Paint.blue.color]) == dash
  expect shot_of(cup).find([Paint.violet.color]) == miser
}

test "a gap's verge is darker, and the finish is checkered" {
  var cup = Cup.new(1)
  cup.race_to(80)
  gap = cup.player().sheet.lane.gaps[0]
  verge = shot_of(cup).find([Paint.gap_verge.color]).filter(((_, y)) => y == 29)
  expect verge == List.filled_by(14, at => (22 + gap.start - 80 + at, 29))

  cup.race_to(cup.player().sheet.lane.finish_column() - 10)
  checks = shot_of(cup).find([Paint.metal.color]).map(((x, _)) => x).filter(x => x > 22)
  expect checks.min() == 32
}

test "the pencil hides nothing ahead of its tip, and is drawn shorter as it's used up" {
  var cup = Cup.new(1), sizes = List<Int>()
  for _ in 0..8 {
    for _ in 0..12 { cup.act(:down) }
    cup.act(:up)
    cup.act(:sharpen)
    body = shot_of(cup).find([Paint.wood, :yellow, :dark_yellow, :eraser].map(paint => paint.color))
    expect body.all(((x, y)) => x <= 22 and y < cup.player().row)
    sizes.push(body.size)
    for _ in 0..75 { cup.tick() }
  }

  expect every at in 1..8 { sizes[at] < sizes[at - 1] }
}

test "the ghost is a cross that shows over the player's line, but hides no fault" {
  var cup = Cup.new(1)
  for _ in 0..7 { cup.act(:down) }
  cup.race_to(14)
  cup.act(:down)
  cup.race_to(15)
  expect shot_of(cup, Spot { column: 14, row: 21 }).find([Paint.fault.color])
    == [(21, 22), (22, 22)]
  expect shot_of(cup, Spot { column: 8, row: 21 }).find([Paint.ghost.color])
    == [(15, 20), (14, 21), (15, 21), (16, 21), (15, 22)]
}

test "with no colors, the ghost's speck has a G in it" {
  var frame = Frame.new((80, rows))
  draw(
    edit frame,
    0,
    Cup.new(1),
    Spot { column: 30, row: each(14, 15) },
    has_colors: each(false, true),
  )
  expect frame.text().count("G") == 1
}
