// A snap, and how long its banner shows.
import /src/saver { Status }
import ./game { Game, down, right, up }

test "a snap is announced" {
  var game = Game.at_start_line()
  game.press("\r ")
  game.wait(800ms)
  expect game.screen().contains("SNAP! Press S to sharpen")
}

test "during a snap, the keys roll and sharpen but don't steer" {
  var game = Game.at_start_line()
  game.press("\r ")
  game.wait(800ms)
  game.press("{up}s{right}")
  stopped = game.app.cup.player()
  expect stopped.row == 14 and stopped.pencil.length == 150 and stopped.pencil.tip.roll == 1
}

test "a snap whose save outlasts its race isn't announced in the next" {
  var game = Game.at_start_line()
  game.press(" \r")
  while game.app.phase is :racing { game.app.tick(is_saving: true) }
  expect game.screen().contains("= 2:00.62")
  game.press("\r\r")
  expect not game.screen().contains("SNAP")
}

type Deed = wait | press_hard | sharpen | pause | start_over | leave
type Ticks = Int where 0 <= it <= 60

// Each has what the player does, how saving stands, and the ticks that follow.
type Spells = [(Deed, Status, Ticks); 4]

fn Game.perform(edit self, deed: Deed) {
  match deed {
    :wait => {}
    :press_hard => @press(" ")
    :sharpen => @press("s")
    :pause => {
      @press("p")
      @wait(60ms)
      @press("p")
    }
    :start_over => @press("pr \r")
    :leave => {
      self = Game { ..@run_again(9), saving: @saving }
      @press("c\r")
    }
  }
}

test "whenever saves end or fail, each snap shows for a second, and the race is the same" (
  spells: Spells,
) {
  set_time_limit(120s)
  var game = Game.at_start_line(), on_fast_disk = Game.at_start_line()
  game.saving.is_busy = true
  snap = "\r " + (up + down).repeat(6)
  game.press(snap)
  on_fast_disk.press(snap)

  // How long the latest snap's banner has been up, unless the player has dealt with it.
  var shown: Duration? = 0s
  for (deed, saving, ticks) in spells {
    game.saving = saving
    game.perform(deed)
    on_fast_disk.perform(deed)
    if deed is :sharpen | :start_over { shown = none }
    for _ in 0..ticks {
      is_due = not saving.is_busy and shown is some(time) and time <= 1s

      // The frame that ends the second may have the banner or not.
      expect game.row(2).contains("SNAP! Press S to sharpen") == is_due or (is_due and shown == 1s)
      if is_due { shown = shown.map(so_far => so_far + 20ms) }

      snaps = game.app.cup.player().snaps
      game.wait(20ms)
      on_fast_disk.app.tick()
      if game.app.cup.player().snaps > snaps { shown = 0s }
    }

    expect game.app.cup == on_fast_disk.app.cup
  }
}
