// Which of the player's stops a race announces, and for how long.
//
// A sharpening is announced while the pencil stands still. A snap is announced for a full second,
// which a slow save can put off until after the pencil has moved on, so it has a timer of its own.
import ./run { Delay, Stop, tick_time }

const snap_time = 1s

pub type Notice = sharpening | snap

// `snap_shown` is the time on the race's clock for which a snap has been announced. It's none
// unless one is due or showing.
pub data Announcer { snap_shown: Duration? = none }

// Call this with the stop that a move or a tick began, if any.
pub fn Announcer.note(edit self, begun: Delay?) {
  match begun {
    some(:snapped) => @snap_shown = 0s
    some(:sharpening) => @snap_shown = none
    none => {}
  }
}

// Nothing shows while a save is under way, so that time doesn't count toward a snap's second.
pub fn Announcer.tick(edit self, is_saving: Bool) {
  if @snap_shown is some(shown) and not is_saving {
    @snap_shown = if shown < snap_time { shown + tick_time } else { none }
  }
}

pub fn Announcer.notice(self, stop: Stop?, is_saving: Bool) -> Notice? {
  // A shorter pencil isn't announced until it's saved, so killing the game can't undo it.
  if is_saving { return none }
  if @snap_shown is not none { return :snap }
  match try stop?.delay {
    :sharpening => :sharpening
    // A snap has no timer if it was continued from an older save, and then ends with its stop.
    :snapped => :snap
  }
}
