#!/usr/bin/env python3
"""Runs the built program against the pretend microscope, at real sizes and short of memory."""
import dataclasses
import os
import sys

sys.dont_write_bytecode = True
from harness import Rig, cut, microscope, tile

PROGRAM = os.environ["PROGRAM"]

# Many layers, large tiles, and a large grid.
microscope.run([PROGRAM, "--layers", "12"])
microscope.run([PROGRAM, *"--layers 1 --rows 3 --columns 4 --size 4096 --overlap 400".split()])
microscope.run([PROGRAM, *"--layers 1 --rows 100 --columns 100 --size 128 --overlap 32".split(),
                "--spoiled", "20"])

# With overlaps this wide, tiles are read many times faster than one job can compare them.
roomy = Rig("tiles", 6, 12, size=1024, overlap=480, out="roomy")
tight = dataclasses.replace(roomy, out="tight")
surface, requests = roomy.surface(), []
for row, column in roomy.spots():
    file = f"{row}-{column}.pgm"
    roomy.save(file, surface.photograph((row, column), 1))
    requests.append(tile(1, (row, column), 1, file))

assert roomy.run(requests) == (0, [cut(1)])
assert tight.run(requests, "--jobs 1 --memory 136M") == (0, [{"type": "hold"}, {"type": "resume"}, cut(1)])
assert tight.record_text(1) == roomy.record_text(1), "the record depends on memory or on the number of jobs"
