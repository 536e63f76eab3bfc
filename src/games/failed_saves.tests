// What the screen says when a save has failed. src/saving.tests makes the disk fail.
import system { FsError }
import /src/words
import ./game { Game }

test "a failed save shows beside a new best, and in the list" {
  var game = Game.at_start_line()
  game.race_cup(none)
  game.saving.failure = :full
  expect game.row(0)
    == "Race 5 of 5: The Fine Print New best Cup & bests not saved Dash wins the cup"

  game.press("b")
  expect game.screen().contains("Cup & bests not saved")
}

test "a pause has room for any reason that a save failed, whether or not it offers R" {
  var game = Game.with_kept_cup()
  game.press(each("c", "\ryp"))
  for failure in FsError.all {
    sentence = "The cup and bests aren't saved, because {words.why_unsaved(failure)}"
    game.saving.failure = failure
    expect game.screen().contains(sentence)
  }
}
