import gzip
import /test/autoplay { finished_cup }
import ./bests { Best, made_up_best }

// It has a best, and a cup that was left in the middle of a snap.
pub fn sample_save() -> Save {
  var bests = Bests.new(), cup = Cup.new(2)
  _ = bests.offer(Best.of(finished_cup(1, :dash)))
  cup.act(:change_pressure)
  for _ in 0..40 { cup.tick() }
  Save { bests, kept: Frozen.of(Kept { cup, stage: :race }) }
}

// The save's first layout is from before a race could be started over. This one has a best on seed
// 1, and another cup on it that was left at 0:02 in race 2. No key was pressed in any race.
const first_layout: [u8] = embed "first_layout.save.gz"

pub fn first_layout_save() -> Save { decode(gzip.decompress(first_layout)) }

// The second layout didn't keep a start line's sharpening, or how long a snap's banner had shown.
// This save is like the one above, except that the pencil was sharpened at race 2's start line.
const second_layout: [u8] = embed "second_layout.save.gz"

pub fn second_layout_save() -> Save { decode(gzip.decompress(second_layout)) }

// Space was pressed at race 1's start line on seed 1, and the race was left at 0:01.20, mid-snap.
const second_layout_mid_snap: [u8] = embed "second_layout_mid_snap.save.gz"

pub fn second_layout_save_mid_snap() -> Save { decode(gzip.decompress(second_layout_mid_snap)) }

fn small_save() -> List<u8> {
  var bests = Bests.new()
  _ = bests.offer(made_up_best(1, 1m))
  encode(Save { bests })
}

test "a save reads back as it was" {
  saved = each(Save {}, sample_save())
  expect decode(encode(saved)) == saved
}

test "a save that's cut short anywhere is damaged" {
  contents = small_save()
  for size in 0..contents.size { expect decode(contents[..size]) fails :damaged }
}

test "a save with any one byte changed or added is damaged" {
  contents = small_save()
  for flipped in 1..=255 {
    expect decode(contents + [u8(flipped)]) fails :damaged
    for at in 0..contents.size {
      var changed = copy contents
      changed[at] ^= u8(flipped)
      expect decode(changed) fails :damaged
    }
  }
}

test "other files aren't this game's" {
  expect decode(each("hello", "hello\n", "hello\n".repeat(99))) fails :foreign
}

test "an intact body that isn't a save is refused" {
  expect decode(concat([label, crc.crc32(0, "hello").le_bytes(), "hello"])) fails :foreign
}
