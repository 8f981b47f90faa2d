#!/usr/bin/env python3
"""Measures the worker's peak memory against the least --memory that it accepts. Needs Linux.

    python3 slow/memory.py PROGRAM

The peak depends on the machine, so the gate doesn't run this.
"""
import json
import os
import random
import re
import subprocess
import sys
import tempfile

SIDE = 8


def measure(size, overlap, jobs):
    """Returns the budget and the peak, in kilobytes."""
    with tempfile.TemporaryDirectory() as folder:
        with open(f"{folder}/a.pgm", "wb") as picture:
            picture.write(b"P5 %d %d 65535\n" % (size, size))
            for _ in range(size):
                picture.write(random.randbytes(2 * size))

        command = [sys.argv[1], "--tiles", folder, "--out", f"{folder}/out",
                   *f"--rows {SIDE} --columns {SIDE} --width {size} --height {size}".split(),
                   *f"--overlap {overlap} --jobs {jobs} --memory".split()]
        refusal = subprocess.run([*command, "1"], capture_output=True, text=True).stderr
        budget = int(re.search(r"at least (\d+)K", refusal)[1])

        # Like the black squares of a chessboard first, so that the most files are read again.
        spots = sorted(((row, column) for row in range(SIDE) for column in range(SIDE)),
                       key=lambda spot: sum(spot) % 2)
        worker = subprocess.Popen([*command, f"{budget}K"], text=True, stdin=subprocess.PIPE,
                                  stdout=subprocess.DEVNULL, stderr=subprocess.DEVNULL)
        for row, column in spots:
            print(json.dumps({"type": "tile", "layer": 1, "row": row, "column": column, "take": 1,
                              "file": "a.pgm"}), file=worker.stdin)
        worker.stdin.close()

        _, status, usage = os.wait4(worker.pid, 0)
        assert os.waitstatus_to_exitcode(status) == 1, "a layer of noise should await retakes"
        return budget, usage.ru_maxrss


excesses = 0
for size, overlap in [(1024, 64), (2048, 64), (4096, 50), (4096, 100), (4096, 400), (8192, 64)]:
    for jobs in [1, 2, 4]:
        budget, peak = measure(size, overlap, jobs)
        print(f"{size} pixels, overlap {overlap}, {jobs} jobs: {peak >> 10}M of {budget >> 10}M")
        excesses += peak > budget
sys.exit(f"{excesses} runs went over their budget" if excesses else 0)
