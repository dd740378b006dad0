#!/usr/bin/env python3
"""Plays the built program on a real terminal that's slow, or that stops taking output."""
import multiprocessing, os, signal
from game import Game

PAUSED = rb"(?s)3 lives  total ([\d.]+) s, 0 swims.*Paused"


def running_for_a_second(*arguments):
    game = Game(*arguments, "--seed", "7", term="xterm-256color")
    game.press(b"", rb"Press Space")
    game.press(b"z", rb"69 s left")
    return game


def expect_paused_early(game):
    total = float(game.press(b"", PAUSED)[1])
    assert 1 <= total <= 3, total
    assert game.leave(b"q") == 0


def a_key_in_a_stall_stops_the_clock(key):
    game = running_for_a_second("--journey", "trip")
    game.take_slowly(2, 0)
    os.write(game.terminal, key)
    game.take_slowly(6, 0)
    if key == b"q":
        assert game.leave(b"") == 0
        game = Game("--journey", "trip")
    expect_paused_early(game)


def the_clock_waits_and_then_goes_on(bytes_per_second):
    game = running_for_a_second()
    game.take_slowly(8, bytes_per_second)
    clock = float(game.press(b"m", rb"mark at ([\d.]+) s")[1])
    assert clock <= 3, clock
    game.press(b"", rb"6[0-5] s left")
    assert game.leave(b"q") == 0


CASES = [
    (a_key_in_a_stall_stops_the_clock, b"p"),
    (a_key_in_a_stall_stops_the_clock, b"q"),
    (the_clock_waits_and_then_goes_on, 0),
    (the_clock_waits_and_then_goes_on, 2000),
]


def run(number):
    signal.alarm(100)  # Ending this process closes the game's terminal.
    os.mkdir(str(number))
    os.chdir(str(number))
    case, *arguments = CASES[number]
    case(*arguments)


# The cases mostly wait, so they run side by side.
runs = [multiprocessing.get_context("fork").Process(target=run, args=[n]) for n in range(len(CASES))]
for process in runs:
    process.start()
for process in runs:
    process.join()
failed = [case for case, process in zip(CASES, runs) if process.exitcode != 0]
assert not failed, failed
