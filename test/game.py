"""Plays the built program, PROGRAM, on a terminal of its own."""
import fcntl, os, pty, re, select, struct, termios, time

PROGRAM = os.environ["PROGRAM"]


class Game:
    def __init__(self, *arguments, term="xterm", colorterm="", errors=None):
        """Standard error goes to the file named `errors`, or else to the terminal."""
        self.pid, self.terminal = pty.fork()
        if self.pid == 0:
            fcntl.ioctl(0, termios.TIOCSWINSZ, struct.pack("HHHH", 24, 80, 0, 0))
            if errors:
                os.dup2(os.open(errors, os.O_WRONLY | os.O_CREAT), 2)
            os.execve(PROGRAM, [PROGRAM, *arguments], {"TERM": term, "COLORTERM": colorterm})

    def press(self, keys, pattern):
        """Types the keys, and returns the first match in what's drawn from then on."""
        os.write(self.terminal, keys)
        output, deadline = b"", time.monotonic() + 20
        while not (found := re.search(pattern, output)):
            assert time.monotonic() < deadline, (pattern, output[-2000:])
            if select.select([self.terminal], [], [], 0.2)[0]:
                output += os.read(self.terminal, 65536)
            elif output:
                os.write(self.terminal, b"\x0c")  # Ctrl-L draws all of the screen, not just changes.
        return found

    def take_slowly(self, seconds, bytes_per_second):
        """Takes no more output than that, for that long. At 0, the terminal is stalled."""
        for _ in range(seconds * 10):
            time.sleep(0.1)
            if bytes_per_second and select.select([self.terminal], [], [], 0)[0]:
                os.read(self.terminal, bytes_per_second // 10)

    def stop_output(self):
        """Stalls the terminal at once, with no room left in its buffer."""
        games_end = os.open(f"/proc/{self.pid}/fd/1", os.O_WRONLY | os.O_NOCTTY)
        termios.tcflow(games_end, termios.TCOOFF)
        os.close(games_end)

    def leave(self, way):
        """Returns the exit code, or minus the signal that ended the game."""
        if way != "close":
            os.write(self.terminal, way) if isinstance(way, bytes) else os.kill(self.pid, way)
            try:
                while os.read(self.terminal, 65536):
                    pass
            except OSError:
                pass  # The game has ended.
        os.close(self.terminal)
        return os.waitstatus_to_exitcode(os.waitpid(self.pid, 0)[1])
