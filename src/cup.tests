import /test/autoplay { Race }

fn titles(entries: [Entry]) -> List<Str> { entries.map(entry => entry.driver.title()) }

test "the player's keys move only the player's pencil" {
  var cup = Cup.new(1)
  cup.act(:up)
  expect cup.entries.map(entry => entry.run.row) == [13, 14, 14, 14]
}

test "the rivals race by the player's rules, even those that finish later" {
  var cup = Cup.new(1)
  (rival, at) = each((Rival.dash, 1), (Rival.miser, 2), (Rival.prim, 3))
  cup.race(rival)
  expect cup.player() == cup.entries[at].run

  var other = Cup.new(1)
  other.race(:dash)
  expect other.entries[at] == cup.entries[at]
}

test "a cup has five races, whose scores add up" {
  var cup = Cup.new(1), scores = List<Int>()
  loop {
    cup.race(:miser)
    scores.push(cup.player().score().ms())
    if cup.next_course() is none { break }
    cup.start_next_race()
    expect cup.player().time == 0s and cup.player().sheet.faults == 0
  }

  expect scores.size == 5 and cup.entries[0].total().ms() == scores.sum()
}

test "a pencil that's never steered or sharpened is the tallest, and last in the cup" {
  var cup = Cup.new(1)
  cup.race(none)
  cup.start_next_race()
  cup.race(none)
  expect titles(cup.line_up()) == ["You", "Miser", "Prim", "Dash"]
  expect titles(cup.standings()) == ["Dash", "Miser", "Prim", "You"]
}

test "a tie on time goes to the taller pencil" {
  var cup = Cup.new(1)
  cup.act(:up)
  cup.act(:sharpen)
  expect titles(cup.standings()) == ["Dash", "Miser", "Prim", "You"]
}

test "a tie on time and height goes to the player" {
  var cup = Cup.new(1)
  expect titles(cup.standings())[0] == "You"

  cup.race(:miser)
  expect titles(cup.standings()).first_items(2) == ["You", "Miser"]
}

test "of two pencils of one height, a quicker one lines up behind if its faults cost more" {
  var cup = Cup.new(1)
  while cup.player().pencil.is_fine() { cup.tick() }
  cup.act(:change_pressure)
  cup.race(none)
  (player, prim) = (cup.entries[0].run, cup.entries[3].run)
  expect player.pencil.length == prim.pencil.length and player.time < prim.time
  expect titles(cup.line_up()) == ["Miser", "Prim", "You", "Dash"]
}

// As it first comes to this race's start line.
fn Cup.at_start_of(course: Course) -> Cup {
  var cup = Cup.new(1)
  while cup.course != course {
    cup.race(:dash)
    cup.start_next_race()
  }

  cup
}

test "a race that's started over is as it first was, even after the rivals have sharpened" {
  first = Cup.at_start_of(each(Course.all))
  var cup = copy first
  for move in [Move.roll_forward, :up, :up] { cup.act(move) }
  cup.race_to(cup.player().sheet.lane.finish_column() - 1)
  if first.course is :margin {
    expect cup.entries[1].run.pencil.length < first.entries[1].run.pencil.length
  }

  cup.start_over()
  expect cup.entries == first.entries and cup.trace == first.trace
}

test "starting over gives back no length that a snap or a sharpening took" {
  (move, length) = each((Move.change_pressure, 165), (Move.sharpen, 155))
  var cup = Cup.new(1)
  cup.act(:up)
  cup.act(move)
  for _ in 0..40 { cup.tick() }
  cup.start_over()
  back = cup.player()
  expect back.pencil.length == length and back.pencil.tip == Pencil.new().tip
  expect back.stop is none and back.pressure == :light and back.sharpenings + back.snaps == 0
}

test "a finished race can't be started over" {
  var cup = Cup.new(1)
  cup.race(none)
  expect not cup.can_start_over()
}

// Each step is a move, and then the ticks that follow. They're too few to finish a race.
type Attempt = List<(Move, u8)> where it.size <= 6

test "whatever is done in an attempt, nothing is left of it but a shorter pencil" (
  attempts: [Attempt; 2],
) {
  set_time_limit(120s)
  first = Cup.at_start_of(:margin)
  var cup = copy first
  for attempt in attempts {
    for (move, ticks) in attempt {
      cup.act(move)
      for _ in 0..ticks { cup.tick() }
    }

    length = cup.player().pencil.length
    cup.start_over()
    (back, was) = (cup.player().pencil, first.player().pencil)
    expect back.length == length and back.tip == was.tip and back.strain == was.strain
    expect cup.player() == Run.new(back, first.player().sheet.lane)
    expect cup.entries[0].total() == first.entries[0].total()
    expect cup.entries[1..] == first.entries[1..]
    expect cup.trace == first.trace and cup.earlier_traces == first.earlier_traces
  }
}
