// Runs the real main at the far end of a link that's slow, or stalled, for a while.
import sockets { FakeSignals }
import system { FakeEnv, FakeLog, FakeStdin, Stdout }
import tasks
import unix { FakeTerminal }
import extra/tui { Frame }
import ./main

// From `start` to `end`, the link takes only `room` bytes and then `rate` more in each second.
pub data Trouble { start: Duration, end: Duration, room: Size = 0, rate: Size = 0 }

pub const no_trouble = Trouble { start: 0s, end: 0s }

// A picture that the terminal has taken whole, and when.
pub data Picture { time: Duration, frame: Frame }

pub data Sitting { exit_code: u8, pictures: List<Picture> }

type Link {
  trouble: Trouble,
  opened: MonotonicTime,
  taken_in_trouble: Int = 0,
  pane: tui.Pane = tui.Pane.new(80, 24, 0),
  pictures: List<Picture> = [],
}

shared port FarEnd = Link { accept, keep_picture, kept_pictures }

// Returns how many of the bytes the terminal takes now.
fn Link.accept(edit self, data: [u8]) -> Size {
  now = Clock.monotonic() - @opened
  var size = data.size
  if @trouble.start <= now < @trouble.end {
    allowed = @trouble.room + @trouble.rate * (now - @trouble.start).ms() / 1000
    size = min(size, allowed - @taken_in_trouble)
    @taken_in_trouble += size
  }

  _ = @pane.push(data[..size])
  size
}

fn Link.keep_picture(edit self) {
  @pictures.push(Picture { time: Clock.monotonic() - @opened, frame: @pane.frame(0) })
}

fn Link.kept_pictures(self) -> List<Picture> { @pictures }

type NearEnd {}

NearEnd is Stdout {
  fn write(self, data: [u8]) { _ = FarEnd.accept(data) }

  fn flush(self) -> Stdout.flush { :done }

  fn write_unbuffered(self, data: [u8], _more_ms: Int) -> Stdout.write_unbuffered {
    var sent = FarEnd.accept(data)
    while sent < data.size {
      _ = tasks.sleep(10ms)
      sent += FarEnd.accept(data[sent..])
    }

    FarEnd.keep_picture()
    :done
  }
}

// Types each of the keys at its time, at 80 by 24 with 256 colors.
pub fn play(arguments: Str, trouble: Trouble, keys: [(Duration, Str)]) -> Sitting {
  with Env = FakeEnv.new(),
      Log = FakeLog.new(),
      Signals = FakeSignals.new(),
      Stdin = FakeStdin { input: [], stays_open: true },
      Terminal = FakeTerminal.new(),
      FarEnd = Link { trouble, opened: Clock.monotonic() },
      Stdout = NearEnd {} {
    Env.arguments = arguments.words().map(word => copy word)
    Env.vars["TERM"] = "xterm-256color"
    for (time, typed) in keys { Stdin.after(time, typed) }
    Sitting { exit_code: main.main(), pictures: FarEnd.kept_pictures() }
  }
}
