#!/usr/bin/env python3
"""Runs the built program against the pretend microscope, at real sizes and short of memory."""
import argparse
import json
import os
import subprocess
import sys

sys.dont_write_bytecode = True
sys.path.insert(0, os.path.join(os.path.dirname(os.path.abspath(__file__)), "..", "demo"))
import microscope

PROGRAM = os.environ["PROGRAM"]

# Many layers, large tiles, and a large grid.
microscope.run([PROGRAM, "--layers", "12"])
microscope.run([PROGRAM, *"--layers 1 --rows 3 --columns 4 --size 4096 --overlap 400".split()])
microscope.run([PROGRAM, *"--layers 1 --rows 100 --columns 100 --size 128 --overlap 32".split(),
                "--spoiled", "20"])


def replay(out, *options):
    """Announces a whole layer at once, and returns the types of the replies, and the record."""
    ended = subprocess.run(
        [PROGRAM, *f"--tiles tiles --out {out} --rows 6 --columns 12".split(),
         *"--width 1024 --height 1024 --overlap 480".split(), *options],
        input="".join(lines), stdout=subprocess.PIPE, text=True, check=True, timeout=120)
    with open(f"{out}/layer-000001.json") as record:
        return [json.loads(line)["type"] for line in ended.stdout.splitlines()], record.read()


# With overlaps this wide, tiles are read many times faster than one job can compare them.
surface = microscope.Surface(argparse.Namespace(rows=6, columns=12, size=1024, overlap=480, spoiled=0), 1)
os.mkdir("tiles")
lines = []
for row, column in surface.positions:
    file = f"{row}-{column}.pgm"
    with open(f"tiles/{file}", "wb") as picture:
        picture.write(surface.photograph((row, column), 1))
    lines.append(json.dumps(
        {"type": "tile", "layer": 1, "row": row, "column": column, "take": 1, "file": file}) + "\n")

roomy_replies, roomy_record = replay("roomy")
assert roomy_replies == ["waiting", "cut"], roomy_replies

tight_replies, tight_record = replay("tight", "--jobs", "1", "--memory", "136M")
assert tight_replies == ["waiting", "hold", "resume", "cut"], tight_replies
assert tight_record == roomy_record, "the record depends on memory or on the number of jobs"
