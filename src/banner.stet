// The lines of text that lie over the top of the track.
import system { FsError }
import extra/tui { Frame, Style }
import ./app { App }
import ./saver { Status }
import ./words

pub fn draw(edit frame: Frame, top: Int, app: App, saving: Status) {
  for row, text in lines(app, saving) {
    left = (frame.columns - text.char_count()) / 2 - 1
    frame.put(left, top + row, " {text} ", Style { bold: true, reverse: true })
  }
}

fn lines(app: App, saving: Status) -> List<Text> {
  match app.phase {
    :ready => at_start_line(app)
    :racing => in_race(app, saving.is_busy)
    :paused => in_pause(app, saving.failure)
    :title | :line_up | :best_list(_) => []
  }
}

fn at_start_line(app: App) -> List<Text> {
  kept = app.cup_at_risk() else return ["Press Enter to start"]
  [
    "Press Y to start, or C to continue your kept cup",
    "Starting replaces your kept cup ({words.seed_and_race(kept)})",
  ]
}

fn in_race(app: App, is_saving: Bool) -> List<Text> {
  notice = app.notice(is_saving) else return []
  match notice {
    :sharpening => ["Sharpening…"]
    :snap if app.cup.player().pencil.is_stub() => ["SNAP!"]
    :snap => ["SNAP! Press S to sharpen"]
  }
}

fn in_pause(app: App, save_failure: FsError?) -> List<Text> {
  var banner: List<Text> = ["Paused. Press Enter to go on"]
  if app.can_start_over() {
    banner[0].add(", or R to start this race over")
    banner.push("If you start over, lost length won't come back")
  }

  if save_failure is some(failure) {
    banner.push("{words.unsaved}, because {words.why_unsaved(failure)}")
  }

  banner
}
