#!/usr/bin/env python3
"""Leaves a journey in the built program, PROGRAM, in the ways that only a real terminal can show."""
import ctypes, os, re, shutil, signal, subprocess
from game import PROGRAM, Game

signal.alarm(100)  # Ending this script closes each game's terminal.

for way, code in [(b"q", 0), (b"\x03", 130), (signal.SIGTERM, -15), ("close", -1), (signal.SIGKILL, -9)]:
    name = f"trip{code}"
    game = Game("--journey", name, "--seed", "7")
    game.press(b"", rb"3 lives")
    game.press(b"cpr", rb"2 lives")
    game.press(b"c", rb"6\d s left")

    other = subprocess.run([PROGRAM, "--journey", name], capture_output=True, text=True)
    assert other.returncode == 1
    assert other.stderr == f"bear: can't open {name}: it's open in another game\n", other.stderr
    assert game.leave(way) == code, way

    game = Game("--journey", name)
    rest = rb"0\.\d\d s.*Space run" if way == signal.SIGKILL else rb"[1-9][\d.]+ s.*p go on"
    game.press(b"", rb"(?s)journey 7  leg 1 of 5  2 lives  total " + rest)
    assert game.leave(b"q") == 0

for way in [b"q", "close"]:
    os.mkdir("folder")
    game = Game("--journey", "folder/trip")
    game.press(b"", rb"3 lives")
    shutil.rmtree("folder")
    game.press(b"cpr", rb"Couldn't save: no such file or folder")
    assert game.leave(way) == 1, way

# The program's limits name only FILE, and have to let a save follow a link that has come since.
game = Game("--journey", "trip-linked", "--seed", "7")
game.press(b"", rb"3 lives")
os.mkdir("trip-kept")
os.rename("trip-linked", "trip-kept/trip")
os.symlink("trip-kept/trip", "trip-linked")
game.press(b"cpr", rb"2 lives")
assert game.leave(b"q") == 0 and os.path.islink("trip-linked")
game = Game("--journey", "trip-kept/trip")
game.press(b"", rb"2 lives")
assert game.leave(b"q") == 0

# A save keeps the file's mode.
os.chmod("trip-kept/trip", 0o600)
game = Game("--journey", "trip-kept/trip")
game.press(b"", rb"2 lives")
game.press(b"cpr", rb"1 life")
assert game.leave(b"q") == 0 and os.stat("trip-kept/trip").st_mode & 0o777 == 0o600
game = Game("--journey", "trip-kept/trip")
game.press(b"", rb"1 life")
assert game.leave(b"q") == 0


def briefing(**terminal):
    game = Game("--journey", "trip-briefing", "--seed", "7", **terminal)
    drawn = game.press(b"", rb"(?s)SPRAWL.*?q quit")[0]
    assert game.leave(b"q") == 0
    os.remove("trip-briefing")
    return drawn


# A journey has the colors of the terminal that it's drawn on, wherever errors go.
for term, colorterm, sample in [
    ("xterm-256color", "truecolor", rb"38;2;"),
    ("xterm-256color", "", rb"38;5;"),
    ("xterm", "", "whole/cracked ██/&& run".encode()),
]:
    drawn = briefing(term=term, colorterm=colorterm, errors="trip-errors")
    assert drawn == briefing(term=term, colorterm=colorterm), (term, colorterm)
    assert sample in drawn or sample in re.sub(rb"\x1b\[[\d;]*m", b"", drawn), drawn

# Programs that root starts from here on lose its right to override permissions.
PR_CAPBSET_DROP, CAP_DAC_OVERRIDE = 24, 1
assert os.geteuid() != 0 or ctypes.CDLL(None).prctl(PR_CAPBSET_DROP, CAP_DAC_OVERRIDE, 0, 0, 0) == 0
os.chmod("trip-kept", 0o555)
refused = subprocess.run([PROGRAM, "--journey", "trip-kept/trip"], capture_output=True, text=True)
os.chmod("trip-kept", 0o755)
assert refused.returncode == 1 and os.listdir("trip-kept") == ["trip"]
assert refused.stderr == "bear: can't open trip-kept/trip: access is denied\n", refused.stderr

assert all(name.startswith("trip") for name in os.listdir()), os.listdir()
