// What the game remembers from one run to the next.
import ./bests { Bests }
import ./cup { Cup }

pub type Stage = start_line | race | line_up

// An unfinished cup, and where the player left it.
pub data Kept { cup: Cup, stage: Stage }
  where stage is not :line_up or (cup.is_race_over() and cup.course is not :fine_print)

pub data Save { bests: Bests = Bests.new(), kept: Frozen<Kept>? = none }
