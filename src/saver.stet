// Saves during a game. The writing is done by a task of its own, so that a race doesn't wait for
// it.
import tasks
import ./app { App, Milestone }
import ./save { Save }
import ./save_file { SaveFile }

// `is_busy` is true from when a save is asked for until the latest one has worked or failed.
pub data Status { is_busy: Bool = false, has_failed: Bool = false }

// Woken when a save is asked for, and when one ends.
pub const changed = tasks.Notify.new()

pub shared port Saves = Outbox { milestone, status, request, next, report }

// Only the latest save waits to be written, since it has all that an earlier one had.
pub type Outbox { reached: Milestone? = none, waiting: Save? = none, state: Status = Status {} }

pub fn Outbox.new() -> Outbox { Outbox {} }

fn Outbox.milestone(self) -> Milestone? { @reached }

fn Outbox.status(self) -> Status { @state }

fn Outbox.request(edit self, milestone: Milestone?, take saved: Save) {
  (@reached, @waiting) = (milestone, saved)
  @state.is_busy = true
  changed.wake_all()
}

fn Outbox.next(edit self) -> Save? { @waiting.take() }

fn Outbox.report(edit self, has_failed: Bool) {
  @state = Status { is_busy: @waiting is not none, has_failed }
  changed.wake_all()
}

// Call this before each pass of the view. It saves if the cup has reached a new milestone.
pub fn keep_up(app: App) -> Status {
  if Saves.milestone() != app.milestone() {
    Saves.request(app.milestone(), app.save())

    // A line-up waits to say how its save went. Half a tick is as long as a race can spare.
    patience = if app.phase is :line_up { 2s } else { 10ms }
    _ = changed.wait_until(patience, () => not Saves.status().is_busy)
  }

  Saves.status()
}

// Runs until it's canceled.
pub fn write_requests(edit file: SaveFile) {
  while changed.wait_for_item(() => Saves.next()) is :ok(saved) {
    file.write(saved)
    Saves.report(has_failed: file.failure is not none)
  }
}
