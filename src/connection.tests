// Runs the real main at the far end of a connection that's slow, or stalled, for a while.
import sockets { FakeSignals }
import system { FakeDisk, FakeEnv, FakeLog, FakeStdin, Stdout }
import tasks
import unix { FakeTerminal, SignalKind }
import extra/tui { Frame }
import ./main

with Fs, Disk, FileInfo, FileControl = FakeDisk.new()

// From `start` to `end`, the connection takes only `room` bytes and then `rate` more in each
// second.
pub data Trouble { start: Duration, end: Duration, room: Size = 0, rate: Size = 0 }

pub const no_trouble = Trouble { start: 0s, end: 0s }

// A picture that the terminal has taken whole, and when.
pub data Picture { time: Duration, frame: Frame }

pub data Sitting {
  exit_code: u8,
  pictures: List<Picture>,
  // What the file `trip` held when the game first blocked on the connection. Nothing runs after
  // that for as long as the connection is stalled, so this is all that a signal would leave.
  file_when_blocked: List<u8>?,
}

type Connection {
  trouble: Trouble,
  opened: MonotonicTime,
  taken_in_trouble: Int = 0,
  pane: tui.Pane = tui.Pane.new(80, 24, 0),
  pictures: List<Picture> = [],
  file_when_blocked: List<u8>? = none,
}

shared port FarEnd = Connection { accept, keep_picture, block, sitting }

// Returns how many of the bytes the terminal takes now.
fn Connection.accept(edit self, data: [u8]) -> Size {
  now = Clock.monotonic() - @opened
  var size = data.size
  if @trouble.start <= now < @trouble.end {
    allowed = @trouble.room + @trouble.rate * (now - @trouble.start).ms() / 1000
    size = min(size, allowed - @taken_in_trouble)
    @taken_in_trouble += size
  }

  _ = @pane.push(data[..size])
  size
}

fn Connection.keep_picture(edit self) {
  @pictures.push(Picture { time: Clock.monotonic() - @opened, frame: @pane.frame(0) })
}

fn Connection.block(edit self, file: [u8]) {
  if @file_when_blocked is none { @file_when_blocked = copy file }
}

fn Connection.sitting(self, exit_code: u8) -> Sitting {
  Sitting { exit_code, pictures: @pictures, file_when_blocked: @file_when_blocked }
}

type NearEnd {}

NearEnd is Stdout {
  fn write(self, data: [u8]) {
    if FarEnd.accept(data) < data.size { FarEnd.block(Fs.files.get("trip") else []) }
  }

  fn flush(self) -> Stdout.flush { :done }

  fn write_unbuffered(self, data: [u8], more_ms: Int) -> Stdout.write_unbuffered {
    var sent = FarEnd.accept(data), overtime = 0ms
    while sent < data.size {
      if tasks.sleep(10ms) is not :woke {
        if sent == 0 { return :canceled }
        if overtime.ms() >= more_ms { return :torn(sent) }
        _ = tasks.uncanceled(1s, () => tasks.sleep(10ms))
        overtime += 10ms
      }

      sent += FarEnd.accept(data[sent..])
    }

    FarEnd.keep_picture()
    :done
  }
}

// Types each of the keys, and sends each signal, at its time. It's 80 by 24, with 256 colors.
pub fn play(
  arguments: Str,
  trouble: Trouble,
  keys: [(Duration, Str)],
  signals: [(Duration, SignalKind)] = [],
) -> Sitting {
  with Env = FakeEnv.new(),
      Log = FakeLog.new(),
      Signals = FakeSignals.new(),
      Stdin = FakeStdin { input: [], stays_open: true },
      Terminal = FakeTerminal.new(),
      FarEnd = Connection { trouble, opened: Clock.monotonic() },
      Stdout = NearEnd {} {
    Env.arguments = arguments.words().map(word => copy word)
    Env.vars["TERM"] = "xterm-256color"
    for (time, typed) in keys { Stdin.after(time, typed) }
    for (time, signal) in signals { Signals.after(time, signal) }
    FarEnd.sitting(main.main())
  }
}
