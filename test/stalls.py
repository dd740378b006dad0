#!/usr/bin/env python3
"""Plays the built program on a real terminal that's slow, or that stops taking output."""
import multiprocessing, os, signal, time
from game import Game

PAUSED = rb"(?s)3 lives  total ([\d.]+) s, 0 swims.*Paused"


def running_for_a_second(*arguments):
    game = Game(*arguments, "--seed", "7", term="xterm-256color")
    game.press(b"", rb"Press Space")
    game.press(b"z", rb"69 s left")
    return game


def expect_paused_early(game):
    total = float(game.press(b"", PAUSED)[1])
    assert 1 <= total <= 3, total
    assert game.leave(b"q") == 0


def a_key_in_a_stall_stops_the_clock(key):
    game = running_for_a_second("--journey", "trip")
    game.take_slowly(2, 0)
    os.write(game.terminal, key)
    game.take_slowly(6, 0)
    if key == b"q":
        assert game.leave(b"") == 0
        game = Game("--journey", "trip")
    expect_paused_early(game)


def the_clock_waits_and_then_goes_on(bytes_per_second):
    game = running_for_a_second()
    game.take_slowly(8, bytes_per_second)
    clock = float(game.press(b"m", rb"mark at ([\d.]+) s")[1])
    assert clock <= 3, clock
    game.press(b"", rb"6[0-5] s left")
    assert game.leave(b"q") == 0


def signal_and_never_read_again(game, kind):
    os.kill(game.pid, kind)
    time.sleep(5)
    os.kill(game.pid, signal.SIGKILL)
    os.waitpid(game.pid, 0)  # It has the file locked until it has gone.


def a_signal_in_a_stall_keeps_the_try(kind):
    game = running_for_a_second("--journey", "trip")
    game.take_slowly(2, 0)
    signal_and_never_read_again(game, kind)
    expect_paused_early(Game("--journey", "trip"))


def a_signal_keeps_a_pause_whatever_came_before_it(before):
    game = running_for_a_second("--journey", "trip")
    total = game.press(b"p", PAUSED)[1]
    game.stop_output()
    os.write(game.terminal, before) if isinstance(before, bytes) else os.kill(game.pid, before)
    time.sleep(1)
    signal_and_never_read_again(game, signal.SIGTERM)
    assert Game("--journey", "trip").press(b"", PAUSED)[1] == total


def a_terminal_that_comes_back_after_a_signal_is_put_back():
    game = running_for_a_second("--journey", "trip")
    game.take_slowly(2, 0)
    os.kill(game.pid, signal.SIGTERM)
    time.sleep(1)
    game.press(b"", rb"\x1b\[\?1049l")
    assert game.leave(b"") == -signal.SIGTERM
    expect_paused_early(Game("--journey", "trip"))


def a_lone_crossing_that_is_left_in_a_stall_puts_the_terminal_back(way, code):
    game = running_for_a_second()
    game.take_slowly(2, 0)
    os.write(game.terminal, way) if isinstance(way, bytes) else os.kill(game.pid, way)
    time.sleep(1)
    game.press(b"", rb"\x1b\[\?1049l")
    assert game.leave(b"") == code and os.listdir() == []


CASES = [
    (a_key_in_a_stall_stops_the_clock, b"p"),
    (a_key_in_a_stall_stops_the_clock, b"q"),
    (the_clock_waits_and_then_goes_on, 0),
    (the_clock_waits_and_then_goes_on, 2000),
    (a_signal_in_a_stall_keeps_the_try, signal.SIGTERM),
    (a_signal_in_a_stall_keeps_the_try, signal.SIGHUP),
    *[
        (a_signal_keeps_a_pause_whatever_came_before_it, before)
        for before in [b"", b"q", b"\x03", b"\x1a", signal.SIGCONT, signal.SIGWINCH]
    ],
    (a_terminal_that_comes_back_after_a_signal_is_put_back,),
    (a_lone_crossing_that_is_left_in_a_stall_puts_the_terminal_back, signal.SIGTERM, -signal.SIGTERM),
    (a_lone_crossing_that_is_left_in_a_stall_puts_the_terminal_back, b"q", 0),
]


def run(number):
    signal.alarm(100)  # Ending this process closes the game's terminal.
    os.mkdir(str(number))
    os.chdir(str(number))
    case, *arguments = CASES[number]
    case(*arguments)


# The cases mostly wait, so they run side by side.
runs = [multiprocessing.get_context("fork").Process(target=run, args=[n]) for n in range(len(CASES))]
for process in runs:
    process.start()
for process in runs:
    process.join()
failed = [case for case, process in zip(CASES, runs) if process.exitcode != 0]
assert not failed, failed
