// Saves during a game. The writing is done by a task of its own, so that a race doesn't wait for
// it.
import system { FsError }
import tasks
import ./app { App, Milestone }
import ./save { Save }
import ./save_file { SaveFile }

// `is_busy` is true from when a save is asked for until the latest one has worked or failed.
// `failure` is why the last one to end failed, if it did.
pub data Status { is_busy: Bool = false, failure: FsError? = none }

// Woken when a save is asked for, and when one ends.
pub const changed = tasks.Notify.new()

pub shared port Saves = Outbox { update, latest, status, next, report }

// Only the latest save is ever written, since it has all that an earlier one had.
pub type Outbox {
  current: Save,
  reached: Milestone? = none,
  is_due: Bool = false,
  state: Status = Status {},
}

pub fn Outbox.new(take current: Save) -> Outbox { Outbox { current } }

// A new milestone asks for a save, and then this returns how long the view should wait for it.
fn Outbox.update(edit self, take current: Save, milestone: Milestone?) -> Duration? {
  @current = current
  if milestone == @reached { return none }
  wait = patience(@reached, milestone)
  (@reached, @is_due) = (milestone, true)
  @state.is_busy = true
  changed.wake_all()
  wait
}

// A line-up waits to say how its save went, and a race that's started over waits until a kill can't
// undo that. Half a tick is as long as a race can spare.
fn patience(last: Milestone?, next: Milestone?) -> Duration {
  match (last, next) {
    (_, some(now)) if now.is_line_up => 2s
    (some(before), some(now)) if now.restarts > before.restarts => 2s
    else => 10ms
  }
}

fn Outbox.latest(self) -> Save { @current }

fn Outbox.status(self) -> Status { @state }

fn Outbox.next(edit self) -> Save? {
  if replace(edit @is_due, false) { @current } else { none }
}

fn Outbox.report(edit self, failure: FsError?) {
  @state = Status { is_busy: @is_due, failure }
  changed.wake_all()
}

// Call this before each pass of the view. It saves if the cup has reached a new milestone.
pub fn keep_up(app: App) -> Status {
  if Saves.update(app.save(), app.milestone()) is some(wait) {
    _ = changed.wait_until(wait, () => not Saves.status().is_busy)
  }

  Saves.status()
}

// Runs until it's canceled, and then saves once more. That doesn't wait for the view to end, which
// it can't while the terminal is stuck.
pub fn write_requests(edit file: SaveFile) {
  while changed.wait_for_item(() => Saves.next()) is :ok(saved) {
    file.write(saved)
    Saves.report(file.failure?.reason)
  }

  as_cleanup(() => file.write(Saves.latest()))
}
