// Races for the player, in the tests and the scripts. With a style, the player races as that rival
// would, and with none, presses nothing.
import /src/app { App }
import /src/cup { Cup }
import /src/rival { Rival }
import /src/run { Move, Run }

// A cup on its own, or the whole game around one.
pub trait Race {
  own_run(self) -> read Run
  make(edit self, move: Move)
  advance(edit self)
}

pub Cup is Race {
  fn own_run(self) -> read Run { @player() }
  fn make(edit self, move: Move) { @act(move) }
  fn advance(edit self) { @tick() }
}

pub App is Race {
  fn own_run(self) -> read Run { @cup.player() }
  fn make(edit self, move: Move) { @act(move) }
  fn advance(edit self) {
    if @phase is :racing { @tick() } else { panic("no race is running") }
  }
}

pub fn Race.race_to(edit self, column: Int, style: Rival? = none) {
  while @own_run().column < column {
    if style is some(rival) and rival.choose(@own_run()) is some(move) { @make(move) }
    @advance()
  }
}

pub fn Race.race(edit self, style: Rival? = none) {
  @race_to(@own_run().sheet.lane.finish_column(), style)
}

pub fn finished_cup(seed: Int, style: Rival?) -> Cup {
  var cup = Cup.new(seed)
  cup.race(style)
  while not cup.is_over() {
    cup.start_next_race()
    cup.race(style)
  }

  cup
}
