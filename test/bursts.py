#!/usr/bin/env python3
"""Sends the built program bursts of requests, and checks its replies and its peak memory."""
import itertools
import os
import subprocess
import sys
import tempfile
import time

sys.dont_write_bytecode = True
from harness import Rig, about, line, tile

KILOBYTE = 1024 if sys.platform == "darwin" else 1  # in the units of ru_maxrss
ASK = {"type": "ask", "layer": 1}
CORNER = (0, 0)


def waiting(side):
    return line({"type": "waiting", "layer": 1, "tiles": [
        {"row": row, "column": column, "take": 1} for row in range(side) for column in range(side)]})


def repeated(count, *items):
    return (item for _ in range(count) for item in items)


def check_burst(name, side, megabytes, requests, replies):
    """The requests are all there at once, and nobody reads the replies for the first second."""
    with tempfile.TemporaryDirectory(dir=".") as folder, open(f"{folder}/lines", "w+") as lines:
        lines.writelines(map(line, requests))
        lines.seek(0)
        with subprocess.Popen(
                Rig(folder, side, side, size=64, overlap=20).command(f"--memory {megabytes}M"),
                stdin=lines, stdout=subprocess.PIPE, stderr=subprocess.DEVNULL, text=True) as worker:
            time.sleep(1)
            assert worker.stdout.readline() == waiting(side)
            for number, (said, reply) in enumerate(itertools.zip_longest(worker.stdout, replies)):
                assert said == reply, f"{name}: reply {number} is {said!r:.200}"
            peak = os.wait4(worker.pid, 0)[2].ru_maxrss // KILOBYTE // 1024
    print(f"{name}: {peak}M of {megabytes}M")
    assert peak < megabytes


# Each reply lists the grid, between changes that have to be saved first.
check_burst("restores and asks", 100, 104,
            repeated(300, about("abandon", 1, CORNER, reason="typo"), about("restore", 1, CORNER), ASK),
            repeated(300, line(about("abandoned", 1, CORNER, reason="typo")),
                     line(about("restored", 1, CORNER)), waiting(100)))

# No one of these lines is too much, but a few hundred are.
LONG = "x" * 500_000
check_burst("long reasons", 2, 80, repeated(300, about("abandon", 1, CORNER, reason=LONG)),
            repeated(300, line(about("abandoned", 1, CORNER, reason=LONG))))
check_burst("long mistakes", 2, 80, repeated(300, about("abandon", 2, CORNER, reason=LONG)),
            (line({"type": "refused", "line": number, "reason": "the current layer is 1"})
             for number in range(1, 301)))

# The takes come faster than they can be read.
check_burst("takes", 2, 80,
            (tile(1, CORNER, take, "x" * 4000) for take in range(1, 30_000)), [])

# This goes last, since a child's peak starts from what this script has used.
check_burst("asks", 300, 1024, [ASK] * 300, [waiting(300)] * 300)
