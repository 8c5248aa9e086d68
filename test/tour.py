#!/usr/bin/env python3
# Wins the first 2,000 comets in the built program, by asking for each hop over a pipe. Then it
# wins the first 200 again with beacons on, and reaches each one.
import os
import re
import signal
import subprocess
import time

signal.alarm(300)  # An answer that was never flushed would hang this script.
game = subprocess.Popen(
    [os.environ["PROGRAM"]], stdin=subprocess.PIPE, stdout=subprocess.PIPE, text=True
)


def ask(command, pattern):
    """Types a command, and reads as far as the first line that matches."""
    print(command, file=game.stdin, flush=True)
    for line in game.stdout:
        if match := re.search(pattern, line):
            return match
    raise SystemExit(f"the game ended while answering {command!r}")


slowest = 0
for number in range(1, 2001):
    started = time.monotonic()
    hops = int(ask(f"comet {number}", rf"COMET {number}: it can be done in (\d+) hops")[1])
    slowest = max(slowest, time.monotonic() - started)
    for left in range(hops, 0, -1):
        hint = ask("hint", r"Mission control (?:says: hop (\w+)\. You can be home in (\d+))?")
        assert hint[2] == str(left), f"comet {number}: {hint.string}"
        ending = ask(hint[1], "Which way|TOUCHDOWN|CRUNCH|OUT OF BOUNCES")[0]
        assert ending == ("TOUCHDOWN" if left == 1 else "Which way"), f"comet {number}: {ending}"

ask("beacons", "TOUCHDOWN")
for number in range(1, 201):
    hops = int(ask(f"comet {number}", rf"COMET {number}: it can be done in (\d+) hops")[1])
    for made in range(1, hops + 1):
        hint = ask("hint", r"Mission control (?:says: hop (\w+))?")
        line = ask(hint[1], "^(Beacon|BEACON|NO BEACON|Which way|TOUCHDOWN|CRUNCH|OUT OF)").string
        if made == hops:
            expected = "TOUCHDOWN"
        else:
            expected = f"BEACON: land hop {made + 1} " if made % 2 else "Beacon reached!"
        assert line.startswith(expected), f"comet {number}, hop {made}: {line}"

ask("quit", "Goodbye")
assert game.wait() == 0
print(f"the slowest comet took {slowest * 1000:.0f} ms to make")
