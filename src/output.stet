// Keeps track of whether the terminal has taken all that was drawn. A frozen terminal holds up
// term_ui's timers for only half a second, and after that the view runs on with nobody watching.
import screen_io { ScreenIo }

pub shared port Output = Backlog { is_behind, set_behind }

pub type Backlog { has_frame: Bool = false }

pub fn Backlog.new() -> Backlog { Backlog {} }

pub fn Backlog.is_behind(self) -> Bool { @has_frame }

fn Backlog.set_behind(edit self, is_behind: Bool) { @has_frame = is_behind }

// Wraps the screen, and tells `Output` while a frame is waiting for the terminal.
pub data Watcher {}

pub Watcher is ScreenIo {
  forward size, palette, is_full_screen, hold, release, write, read, wait_for_resize, suspend

  fn draw(self, text: Str) -> ScreenIo.draw {
    Output.set_behind(true)
    drawn = ScreenIo.draw(text)
    Output.set_behind(false)
    drawn
  }
}
