// The player races as this rival would, or presses nothing.
fn Cup.race(edit self, style: Rival?) {
  while not @is_race_over() {
    if style is some(rival) and rival.choose(@player()) is some(move) { @act(move) }
    @tick()
  }
}

fn titles(entries: [Entry]) -> List<Str> { entries.map(entry => entry.driver.title()) }

test "the player's keys move only the player's pencil" {
  var cup = Cup.new(1)
  cup.act(:up)
  expect cup.entries.map(entry => entry.run.row) == [13, 14, 14, 14]
}

test "the rivals race by the player's rules, even those that finish later" {
  var cup = Cup.new(1)
  (rival, at) = each((Rival.dash, 1), (Rival.miser, 2), (Rival.prim, 3))
  cup.race(rival)
  expect cup.player() == cup.entries[at].run

  var other = Cup.new(1)
  other.race(:dash)
  expect other.entries[at] == cup.entries[at]
}

test "a cup has five races, whose scores add up" {
  var cup = Cup.new(1), scores = List<Int>()
  loop {
    cup.race(:miser)
    scores.push(cup.player().score().ms())
    if cup.next_course() is none { break }
    cup.start_next_race()
    expect cup.player().time == 0s and cup.player().sheet.faults == 0
  }

  expect scores.size == 5 and cup.entries[0].total().ms() == scores.sum()
}

test "a pencil that's never steered or sharpened is the tallest, and last in the cup" {
  var cup = Cup.new(1)
  cup.race(none)
  cup.start_next_race()
  cup.race(none)
  expect titles(cup.line_up()) == ["You", "Miser", "Prim", "Dash"]
  expect titles(cup.standings()) == ["Dash", "Miser", "Prim", "You"]
}

test "a tie on time goes to the taller pencil" {
  var cup = Cup.new(1)
  cup.act(:up)
  cup.act(:sharpen)
  expect titles(cup.standings()) == ["Dash", "Miser", "Prim", "You"]
}

test "a tie on time and height goes to the player" {
  var cup = Cup.new(1)
  expect titles(cup.standings())[0] == "You"

  cup.race(:miser)
  expect titles(cup.standings()).first_items(2) == ["You", "Miser"]
}

test "of two pencils of one height, a quicker one lines up behind if its faults cost more" {
  var cup = Cup.new(1)
  while cup.player().pencil.is_fine() { cup.tick() }
  cup.act(:change_pressure)
  cup.race(none)
  (player, prim) = (cup.entries[0].run, cup.entries[3].run)
  expect player.pencil.length == prim.pencil.length and player.time < prim.time
  expect titles(cup.line_up()) == ["Miser", "Prim", "You", "Dash"]
}
