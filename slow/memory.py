#!/usr/bin/env python3
"""Measures the worker's peak memory against the least --memory that it accepts. Needs Linux.

    python3 slow/memory.py PROGRAM

The peak depends on the machine, so the gate doesn't run this.
"""
import os
import random
import subprocess
import sys
import tempfile
import time

sys.dont_write_bytecode = True
sys.path.insert(0, os.path.join(os.path.dirname(os.path.abspath(__file__)), "..", "test"))
from harness import Rig, cut, line, tile

PROGRAM = sys.argv[1]
SIDE = 8


def start(rig, options):
    """Starts a worker with the least memory that it accepts, and returns that too, in kilobytes."""
    budget = rig.least_memory(options)
    with open(f"{rig.folder}/said", "w") as said:
        return budget, subprocess.Popen(rig.command(f"{options} --memory {budget}K"), text=True,
                                        stdin=subprocess.PIPE, stdout=said, stderr=subprocess.DEVNULL)


def announce(worker, layer, side):
    # Like the black squares of a chessboard first, so that the most files are read again.
    for color in range(2):
        for row in range(side):
            for column in range((row + color) % 2, side, 2):
                worker.stdin.write(line(tile(layer, (row, column), 1, "a.pgm")))
    worker.stdin.flush()


def peak_of(worker, exit_code):
    worker.stdin.close()
    _, status, usage = os.wait4(worker.pid, 0)
    assert os.waitstatus_to_exitcode(status) == exit_code
    return usage.ru_maxrss


def measure_tiles(size, overlap, jobs, more_options):
    """Returns the budget and the peak, for a layer of noise that ends up awaiting retakes."""
    with tempfile.TemporaryDirectory() as folder:
        with open(f"{folder}/a.pgm", "wb") as picture:
            picture.write(b"P5 %d %d 65535\n" % (size, size))
            for _ in range(size):
                picture.write(random.randbytes(2 * size))

        rig = Rig(folder, SIDE, SIDE, size, overlap, program=PROGRAM)
        budget, worker = start(rig, f"--jobs {jobs} {more_options}")
        announce(worker, 1, SIDE)
        return budget, peak_of(worker, 1)


def measure_grid(side, more_options):
    """Returns the budget and the peak, for four sound layers with a restart after the second."""
    with tempfile.TemporaryDirectory() as folder:
        rig = Rig(folder, side, side, size=41, overlap=20, program=PROGRAM)
        rig.save_repeating("a.pgm")
        peaks = []
        for layers in [(1, 2), (3, 4)]:
            budget, worker = start(rig, f"--max-shift 2 {more_options}")
            for layer in layers:
                announce(worker, layer, side)
                wait_for_cut(folder, layer)
            peaks.append(peak_of(worker, 0))
        return budget, max(peaks)


def wait_for_cut(folder, layer):
    for _ in range(600):
        with open(f"{folder}/said", "rb") as said:
            said.seek(max(os.path.getsize(said.name) - 99, 0))
            if said.read().endswith(line(cut(layer)).encode()):
                return
        time.sleep(0.5)
    sys.exit(f"layer {layer} wasn't cut")


def is_over(name, budget, peak):
    print(f"{name}: {peak >> 10}M of {budget >> 10}M", flush=True)
    return peak > budget


excesses = 0
for more_options in ["--min-detail 50", ""]:
    print(more_options or "no --min-detail")
    for side in [100, 300]:
        excesses += is_over(f"{side} by {side} tiles", *measure_grid(side, more_options))
    for size, overlap in [(1024, 64), (2048, 64), (4096, 50), (4096, 100), (4096, 400), (8192, 64)]:
        for jobs in [1, 2, 4]:
            excesses += is_over(f"{size} pixels, overlap {overlap}, {jobs} jobs",
                                *measure_tiles(size, overlap, jobs, more_options))
sys.exit(f"{excesses} runs went over their budget" if excesses else 0)
