#!/usr/bin/env python3
# Takes three tours of the comets in the built program, talking to one game over a pipe.
import os
import re
import signal
import subprocess
import time

SIDES = ["anchor", "antenna", "battery", "CAMERA", "drill", "LEGS"]  # as a refusal lists them

# How many of its six sides each comet refuses. The rest of the first 50 refuse none.
REFUSALS_BY_COMET = {1: 4, 2: 3, 3: 2, 4: 1, 5: 1, 6: 4, 35: 1}

signal.alarm(300)  # An answer that was never flushed would hang this script.
game = subprocess.Popen(
    [os.environ["PROGRAM"]], stdin=subprocess.PIPE, stdout=subprocess.PIPE, text=True
)


def ask(command, pattern):
    """Types a command, and reads as far as the first line that matches."""
    print(command, file=game.stdin, flush=True)
    for line in game.stdout:
        if match := re.search(pattern, line):
            return match
    raise SystemExit(f"the game ended while answering {command!r}")


def visit(number):
    """Goes to a comet, and returns the number of hops in its title."""
    return int(ask(f"comet {number}", rf"COMET {number}: it can be done in (\d+) hops")[1])


def follow_hints(flight, hops):
    """Follows hints home, and expects each to count the hops that are left."""
    for left in range(hops, 0, -1):
        hint = ask("hint", r"Mission control (?:says: hop (\w+)\. You can be home in (\d+))?")
        assert hint[2] == str(left), f"{flight}: {hint.string}"
        ending = ask(hint[1], "Which way|TOUCHDOWN|CRUNCH|OUT OF BOUNCES")[0]
        assert ending == ("TOUCHDOWN" if left == 1 else "Which way"), f"{flight}: {ending}"


def follow_beacons(flight, hops):
    """Follows hints home in that many hops, and expects to reach each beacon."""
    for made in range(1, hops + 1):
        hint = ask("hint", r"Mission control (?:says: hop (\w+))?")
        line = ask(hint[1], "^(Beacon|BEACON|NO BEACON|Which way|TOUCHDOWN|CRUNCH|OUT OF)").string
        if made == hops:
            expected = "TOUCHDOWN"
        else:
            expected = f"BEACON: land hop {made + 1} " if made % 2 else "Beacon reached!"
        assert line.startswith(expected), f"{flight}, hop {made}: {line}"


def tour_by_hints(comets):
    """Wins each comet in the hops that its title gives."""
    slowest = 0
    for number in range(1, comets + 1):
        started = time.monotonic()
        hops = visit(number)
        slowest = max(slowest, time.monotonic() - started)
        follow_hints(f"comet {number}", hops)

    print(f"the slowest comet took {slowest * 1000:.0f} ms to make")


def tour_by_beacons(comets):
    """Wins each comet by way of its beacons, which have to be on."""
    for number in range(1, comets + 1):
        follow_beacons(f"comet {number}", visit(number))


def try_every_side(number):
    """Wins by beacons with each side down, and expects each refusal to list the sides that won.

    Returns how many sides were refused.
    """
    ask(f"comet {number}", "Which way")
    won, advice = [], []
    for side in SIDES:
        answer = ask(f"start {side}", rf"it can be done in (\d+) hop|can't be won with {side}")
        if answer[1]:
            follow_beacons(f"comet {number}, {side} down", int(answer[1]))
            won.append(side)
        else:
            assert answer.string.endswith(" down at the start.\n"), answer.string
            advice.append(game.stdout.readline())

    for line in advice:
        assert line == f"Sides that can win: {', '.join(won)}.\n", f"comet {number}: {line}"

    return len(advice)


def tour_of_sides(comets):
    """Starts each comet with each side down. Beacons have to be on."""
    for number in range(1, comets + 1):
        refused = try_every_side(number)
        assert refused == REFUSALS_BY_COMET.get(number, 0), f"comet {number}: {refused} refused"


tour_by_hints(comets=2000)
ask("beacons", "TOUCHDOWN")  # This draws the last win again.
tour_by_beacons(comets=200)
tour_of_sides(comets=50)

ask("quit", "Goodbye")
assert game.wait() == 0
