#!/usr/bin/env python3
"""Measures the worker's peak memory against the least --memory that it accepts. Needs Linux.

    python3 slow/memory.py PROGRAM

The peak depends on the machine, so the gate doesn't run this.
"""
import json
import os
import random
import re
import subprocess
import sys
import tempfile
import time

SIDE = 8
CHECKED = ["--min-detail", "50"]


def start(folder, options):
    """Starts a worker with the least memory that it accepts, and returns that too, in kilobytes."""
    command = [sys.argv[1], "--tiles", folder, "--out", f"{folder}/out", *options, "--memory"]
    refusal = subprocess.run([*command, "1"], capture_output=True, text=True).stderr
    budget = int(re.search(r"at least (\d+)K", refusal)[1])
    with open(f"{folder}/said", "w") as said:
        return budget, subprocess.Popen([*command, f"{budget}K"], text=True, stdin=subprocess.PIPE,
                                        stdout=said, stderr=subprocess.DEVNULL)


def announce(worker, layer, side):
    # Like the black squares of a chessboard first, so that the most files are read again.
    for color in range(2):
        for row in range(side):
            for column in range((row + color) % 2, side, 2):
                print(json.dumps({"type": "tile", "layer": layer, "row": row, "column": column,
                                  "take": 1, "file": "a.pgm"}), file=worker.stdin)
    worker.stdin.flush()


def peak_of(worker, exit_code):
    worker.stdin.close()
    _, status, usage = os.wait4(worker.pid, 0)
    assert os.waitstatus_to_exitcode(status) == exit_code
    return usage.ru_maxrss


def measure_tiles(size, overlap, jobs, more_options):
    """Returns the budget and the peak, for a layer of noise that ends up awaiting retakes."""
    with tempfile.TemporaryDirectory() as folder:
        with open(f"{folder}/a.pgm", "wb") as picture:
            picture.write(b"P5 %d %d 65535\n" % (size, size))
            for _ in range(size):
                picture.write(random.randbytes(2 * size))

        budget, worker = start(folder, [
            *f"--rows {SIDE} --columns {SIDE} --width {size} --height {size}".split(),
            *f"--overlap {overlap} --jobs {jobs}".split(), *more_options])
        announce(worker, 1, SIDE)
        return budget, peak_of(worker, 1)


def measure_grid(side, more_options):
    """Returns the budget and the peak, for four sound layers with a restart after the second."""
    with tempfile.TemporaryDirectory() as folder:
        # The picture repeats every 21 pixels, so it matches itself across every seam.
        rng = random.Random(1)
        grains = [[rng.randbytes(2) for _ in range(7)] for _ in range(7)]
        with open(f"{folder}/a.pgm", "wb") as picture:
            picture.write(b"P5 41 41 65535\n" + b"".join(
                grains[y // 3 % 7][x // 3 % 7] for y in range(41) for x in range(41)))

        peaks = []
        for layers in [(1, 2), (3, 4)]:
            budget, worker = start(folder, [
                *f"--rows {side} --columns {side} --width 41 --height 41".split(),
                *"--overlap 20 --max-shift 2".split(), *more_options])
            for layer in layers:
                announce(worker, layer, side)
                wait_for_cut(folder, layer)
            peaks.append(peak_of(worker, 0))
        return budget, max(peaks)


def wait_for_cut(folder, layer):
    for _ in range(600):
        with open(f"{folder}/said", "rb") as said:
            said.seek(max(os.path.getsize(said.name) - 99, 0))
            if said.read().endswith(b'{"type":"cut","layer":%d}\n' % layer):
                return
        time.sleep(0.5)
    sys.exit(f"layer {layer} wasn't cut")


def is_over(name, budget, peak):
    print(f"{name}: {peak >> 10}M of {budget >> 10}M", flush=True)
    return peak > budget


excesses = 0
for more_options in [CHECKED, []]:
    print(" ".join(more_options) or "no --min-detail")
    for side in [100, 300]:
        excesses += is_over(f"{side} by {side} tiles", *measure_grid(side, more_options))
    for size, overlap in [(1024, 64), (2048, 64), (4096, 50), (4096, 100), (4096, 400), (8192, 64)]:
        for jobs in [1, 2, 4]:
            excesses += is_over(f"{size} pixels, overlap {overlap}, {jobs} jobs",
                                *measure_tiles(size, overlap, jobs, more_options))
sys.exit(f"{excesses} runs went over their budget" if excesses else 0)
