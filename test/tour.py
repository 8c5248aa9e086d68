#!/usr/bin/env python3
# Wins the first 2,000 comets in the built program, by asking for each hop over a pipe. Then it
# wins the first 200 again with beacons on, and reaches each one. Last, it does that on the first 50
# with each side down, and checks that each refusal lists the sides that it won with.
import os
import re
import signal
import subprocess
import time

signal.alarm(300)  # An answer that was never flushed would hang this script.
game = subprocess.Popen(
    [os.environ["PROGRAM"]], stdin=subprocess.PIPE, stdout=subprocess.PIPE, text=True
)


def ask(command, pattern):
    """Types a command, and reads as far as the first line that matches."""
    print(command, file=game.stdin, flush=True)
    for line in game.stdout:
        if match := re.search(pattern, line):
            return match
    raise SystemExit(f"the game ended while answering {command!r}")


def follow_beacons(flight, hops):
    """Follows hints home in that many hops, and expects to reach each beacon."""
    for made in range(1, hops + 1):
        hint = ask("hint", r"Mission control (?:says: hop (\w+))?")
        line = ask(hint[1], "^(Beacon|BEACON|NO BEACON|Which way|TOUCHDOWN|CRUNCH|OUT OF)").string
        if made == hops:
            expected = "TOUCHDOWN"
        else:
            expected = f"BEACON: land hop {made + 1} " if made % 2 else "Beacon reached!"
        assert line.startswith(expected), f"{flight}, hop {made}: {line}"


slowest = 0
for number in range(1, 2001):
    started = time.monotonic()
    hops = int(ask(f"comet {number}", rf"COMET {number}: it can be done in (\d+) hops")[1])
    slowest = max(slowest, time.monotonic() - started)
    for left in range(hops, 0, -1):
        hint = ask("hint", r"Mission control (?:says: hop (\w+)\. You can be home in (\d+))?")
        assert hint[2] == str(left), f"comet {number}: {hint.string}"
        ending = ask(hint[1], "Which way|TOUCHDOWN|CRUNCH|OUT OF BOUNCES")[0]
        assert ending == ("TOUCHDOWN" if left == 1 else "Which way"), f"comet {number}: {ending}"

ask("beacons", "TOUCHDOWN")
for number in range(1, 201):
    hops = int(ask(f"comet {number}", rf"COMET {number}: it can be done in (\d+) hops")[1])
    follow_beacons(f"comet {number}", hops)

refused = []
for number in range(1, 51):
    ask(f"comet {number}", "Which way")
    won, advice = [], []
    for side in ["anchor", "antenna", "battery", "CAMERA", "drill", "LEGS"]:
        answer = ask(f"start {side}", rf"it can be done in (\d+) hop|can't be won with {side}")
        if answer[1]:
            follow_beacons(f"comet {number}, {side} down", int(answer[1]))
            won.append(side)
        else:
            assert answer.string.endswith(" down at the start.\n"), answer.string
            refused.append(number)
            advice.append(game.stdout.readline())

    for line in advice:
        assert line == f"Sides that can win: {', '.join(won)}.\n", f"comet {number}: {line}"

assert refused == [1, 1, 1, 1, 2, 2, 2, 3, 3, 4, 5, 6, 6, 6, 6, 35], refused

ask("quit", "Goodbye")
assert game.wait() == 0
print(f"the slowest comet took {slowest * 1000:.0f} ms to make")
