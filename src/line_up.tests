import /test/autoplay { Race }
import ./picture { Paint }
import ./rival { Rival }
import ./screenshot { Screenshot }

// Races a whole cup, and passes on each line-up.
fn each_line_up(seed: Int, style: Rival?, look: fn(Cup, Screenshot)) {
  var cup = Cup.new(seed)
  loop {
    cup.race(style)
    var frame = Frame.new((80, 24))
    draw(edit frame, cup, ghost: none, is_new_best: false)
    look(cup, Screenshot(frame))
    if cup.next_course() is none { return }
    cup.start_next_race()
  }
}

fn entry_named(cup: Cup, name: Str) -> Entry {
  cup.entries.first_where(entry => entry.driver.title() == name) else panic("who is {name}?")
}

test "each pencil is drawn as tall as it is, in its own color, and the tallest is first" {
  each_line_up(1, each(none, Rival.dash), (cup, shot) => {
    var names = List<Text>(), heights = List<Int>()
    for slot in 0..4 {
      entry = entry_named(cup, shot.text(6 * slot, 20, 6))
      lead_x = 6 * slot + 2
      drawn = List.filled_by(36, y => 4 + y).filter(y => shot.pixel(lead_x, y) != :usual)

      // A pixel is 5 mm, and they all stand on the same floor.
      expect 5 * drawn.size == entry.run.pencil.length
      expect drawn.first() == 40 - drawn.size and shot.pixel(lead_x, 39) == Paint.eraser.color

      (bright, shaded) = sprite.barrel(entry.driver)
      expect [bright.color, shaded.color].has(shot.pixel(lead_x, 36))
      names.push(entry.driver.title())
      heights.push(drawn.size)
    }

    expect names.sorted() == ["Dash", "Miser", "Prim", "You"] and heights.reversed().is_sorted()
  })
}

test "the Cup row has each pencil's total over the races so far, the lowest first" {
  var totals = Map<Text, Int>()
  each_line_up(2, none, (cup, shot) => {
    for entry in cup.entries {
      totals.get_or_insert(entry.driver.title(), 0) += entry.run.time.ms()
        + 200 * entry.run.sheet.faults
    }

    ranked = totals.entry_list().sorted_by(total => total.value)
    for place, total in ranked {
      expect shot.text(6 + 19 * place, 22, 17)
        == "{place + 1}. {total.key} {words.clock(Duration.from_ms(total.value))}"
    }

    expect shot.text(40, 0, 40).starts_with(ranked[0].key)
  })
}
