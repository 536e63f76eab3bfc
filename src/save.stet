// What the game remembers from one run to the next, and its bytes.
import bytes { Bytes }
import crc
import ./bests { Bests }
import ./cup { Cup }

pub type Stage = start_line | race | line_up

// An unfinished cup, where the player left it, and how much they had seen of a snap's banner.
pub data Kept { cup: Cup, stage: Stage, snap_shown: Duration? = none }
  where stage is not :line_up or (cup.is_race_over() and cup.course is not :fine_print)

pub data Save { bests: Bests = Bests.new(), kept: Frozen<Kept>? = none }

Save is Bytes { is_saved = true }

// The bytes are this label, a checksum of the body, and then the body.
const label = "Down to the Stub\n"
pub const header_size = label.size + 4

pub table Unusable | message: LogLine {
  damaged          | "is damaged"
  foreign          | "isn't this game's save"
}

pub fn encode(saved: Save) -> List<u8> {
  claim decode(result) returns back and back == saved

  body = bytes.encode(saved)
  concat([label, crc.crc32(0, body).le_bytes(), body])
}

pub fn decode(contents: [u8]) -> Save {
  has_label = contents.starts_with(label)
  is_intact = contents.size > header_size
    and contents.le32(label.size) == crc.crc32(0, contents[header_size..])
  if has_label and is_intact {
    return bytes.try_decode<Save>(contents[header_size..]) else fail Unusable.foreign
  }

  // The damage may be in the label, or may have cut it short.
  if has_label or is_intact or label.bytes.starts_with(contents) { fail Unusable.damaged }
  fail Unusable.foreign
}
