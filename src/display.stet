// The terminal as the widgets use it. What it has yet to take waits in a backlog, so that one which
// has stalled can't keep the game from hearing a signal.
import colors { ColorSupport }
import screen_io { ScreenIo }
import system { Stdout }
import terminal { Screen }

pub type Unsent { bytes: List<u8> = [] }

pub shared port Backlog = Unsent { is_empty, all, add, remove_first }

default Backlog = Unsent {}

// Whether the terminal has taken all that has been drawn.
pub fn Unsent.is_empty(self) -> Bool { @bytes.is_empty() }

fn Unsent.all(self) -> List<u8> { @bytes }

fn Unsent.add(edit self, bytes: [u8]) { @bytes.extend(bytes) }

fn Unsent.remove_first(edit self, count: Size) { @bytes.remove_range(0, count) }

// Waits for the terminal to take the backlog, but stops at a signal, even in the middle of a
// picture.
fn send_backlog() {
  unsent = Backlog.all()
  match Stdout.write_unbuffered(unsent, more_ms: 0) {
    :done => Backlog.remove_first(unsent.size)
    :torn(sent) => Backlog.remove_first(sent)

    // It all stays in the backlog, which holds the clock.
    :canceled | :timed_out | :malformed | :failed(_) => {}
  }
}

// This blocks the whole program for as long as the terminal is stalled, so save before calling it.
pub fn flush() {
  unsent = Backlog.all()
  Backlog.remove_first(unsent.size)
  Stdout.write(unsent)
}

// Reads from the screen as its own `io()` does, but writes through the backlog. Only `suspend` can
// block.
pub data Display { screen: Screen }

pub Display is ScreenIo {
  fn draw(self, text: Str) -> ScreenIo.draw {
    Backlog.add(text)
    send_backlog()
    :done
  }

  fn write(self, text: Str) { Backlog.add(text) }

  // After SIGCONT, this writes to take the screen back.
  fn wait_for_resize(self) -> ScreenIo.wait_for_resize {
    with Stdout = ToBacklog {}, ScreenIo = @screen.io() { ScreenIo.wait_for_resize() }
  }

  fn suspend(self) -> ScreenIo.suspend {
    flush()
    with ScreenIo = @screen.io() { ScreenIo.suspend() }
  }

  fn size(self) -> (Int, Int) {
    with ScreenIo = @screen.io() { ScreenIo.size() }
  }

  fn palette(self) -> ColorSupport {
    with ScreenIo = @screen.io() { ScreenIo.palette() }
  }

  fn is_full_screen(self) -> Bool {
    with ScreenIo = @screen.io() { ScreenIo.is_full_screen() }
  }

  fn hold(self) {
    with ScreenIo = @screen.io() { ScreenIo.hold() }
  }

  fn release(self) {
    with ScreenIo = @screen.io() { ScreenIo.release() }
  }

  fn read(self, max_bytes: Size) -> ScreenIo.read {
    with ScreenIo = @screen.io() { ScreenIo.read(max_bytes) }
  }
}

type ToBacklog {}

ToBacklog is Stdout {
  fn write(self, data: [u8]) { Backlog.add(data) }

  fn flush(self) -> Stdout.flush { :done }

  fn write_unbuffered(self, data: [u8], _more_ms: Int) -> Stdout.write_unbuffered {
    Backlog.add(data)
    :done
  }
}
