// The screen at a start line, in a race and in a pause.
import extra/tui { Frame }
import ./app { App }
import ./banner
import ./dashboard
import ./saver { Status }
import ./track

const track_top = 2
const gauges_top = track_top + track.rows

pub fn draw(edit frame: Frame, app: App, saving: Status, has_colors: Bool) {
  cup = app.cup
  ghost_spot = app.ghost_trace().map(ghost => ghost.spot_at(cup.player().time))
  dashboard.draw_header(edit frame, cup, ghost_spot)
  track.draw(edit frame, track_top, cup, ghost_spot, has_colors)
  dashboard.draw_gauges(edit frame, gauges_top, cup.player(), is_saving: saving.is_busy)
  if app.ghost_trace() is some(ghost) and cup.trace.gap_difference(ghost) is some(difference) {
    dashboard.draw_difference(edit frame, gauges_top, difference)
  }

  if saving.failure is not none { dashboard.draw_unsaved(edit frame, gauges_top) }
  banner.draw(edit frame, track_top, app, saving)
}
