#!/usr/bin/env python3
"""Runs the built program with --min-detail, on large tiles and on a large grid."""
import dataclasses
import os
import sys

sys.dont_write_bytecode = True
from harness import about, cut, largest_rigs, microscope

# Half of the contrast keeps 25% of the detail.
CHECKED = "--min-detail 26"


def cut_sharp_layer(rig, layer, take=1):
    assert rig.run(rig.tiles(layer, take, "sharp.pgm"), CHECKED) == (0, [cut(layer)])


def was_compared(rig, layer):
    return all(tile["detail_kept"] == 100 for tile in rig.record(layer)["tiles"])


def check_lost_contrast(rig):
    """All of a dim layer is retaken, and it's cut once it's sharp again."""
    rig.save_repeating("sharp.pgm")
    rig.save_repeating("dim.pgm", gain=1)
    cut_sharp_layer(rig, 1)
    assert rig.run(rig.tiles(2, 1, "dim.pgm"), CHECKED) == (
        1, [about("retake", 2, spot, take=2, reason="faded") for spot in rig.spots()])
    cut_sharp_layer(rig, 2, take=2)
    assert was_compared(rig, 2)


def check_mistyped_start(rig):
    """A start with the wrong --rows, which records nothing, loses no reference."""
    rig.save_repeating("sharp.pgm")
    cut_sharp_layer(rig, 1)
    assert dataclasses.replace(rig, rows=rig.rows + 1).run([], CHECKED) == (0, [])
    cut_sharp_layer(rig, 2)
    assert was_compared(rig, 2)


# Each layer is new tissue, with a few spoiled tiles.
microscope.run([os.environ["PROGRAM"], *"--layers 4 --min-detail 50".split()])

for check in check_lost_contrast, check_mistyped_start:
    for rig in largest_rigs(check.__name__):
        check(rig)
