// Which screen is showing, and how the player gets from one to the next.
import ./cup { Cup }
import ./run { Move }

pub type Phase = title | ready | racing | paused | line_up

pub type App { pub readonly cup: Cup, pub readonly phase: Phase = :title }

pub fn App.new(seed: Int) -> App { App { cup: Cup.new(seed) } }

// At the start line the player can already roll and sharpen. The time for that is served once the
// race begins.
pub fn App.act(edit self, move: Move) {
  if @phase is :racing or (@phase is :ready and move is not :up | :down) { @cup.act(move) }
}

pub fn App.tick(edit self) {
  if @phase is not :racing { return }
  @cup.tick()
  if @cup.is_race_over() { @phase = :line_up }
}

pub fn App.pause(edit self) {
  if @phase is :racing { @phase = :paused }
}

// What Enter does.
pub fn App.go_on(edit self) {
  match @phase {
    :title => @phase = :ready
    :ready | :paused => @phase = :racing
    :racing => {}
    :line_up => {
      if @cup.next_course() is none {
        @cup = Cup.new(@cup.seed +% 1)
      } else {
        @cup.start_next_race()
      }

      @phase = :ready
    }
  }
}
