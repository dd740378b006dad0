// The terminal as the widgets use it, keeping track of what it has yet to take.
import screen_io { ScreenIo }

pub type Unsent { is_picture: Bool = false }

pub shared port Backlog = Unsent { is_empty, set }

default Backlog = Unsent {}

// Whether the terminal has taken all that has been drawn.
pub fn Unsent.is_empty(self) -> Bool { not @is_picture }

pub fn Unsent.set(edit self, is_picture: Bool) { @is_picture = is_picture }

pub data Display {}

pub Display is ScreenIo {
  fn draw(self, text: Str) -> ScreenIo.draw {
    Backlog.set(true)
    drawn = ScreenIo.draw(text)
    Backlog.set(false)
    drawn
  }

  forward size, palette, is_full_screen, hold, release, write, read, wait_for_resize, suspend
}
