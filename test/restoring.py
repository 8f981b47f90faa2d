#!/usr/bin/env python3
"""Has the built program take back a mistaken gap in nearly every tile, which must leave no trace."""
import sys

sys.dont_write_bytecode = True
from harness import about, cut, largest_rigs

CHECKED = "--min-detail 26"


def mistakes(rig, abandon, restore):
    spots = rig.spots()[:-1]
    return ([about(abandon, 2, spot, reason="typo") for spot in spots]
            + [about(restore, 2, spot) for spot in spots])


for rig in largest_rigs("restoring"):
    rig.save_repeating("a.pgm")
    assert rig.run(rig.tiles(1, 2, "a.pgm"), CHECKED) == (0, [cut(1)])

    *early, last = rig.tiles(2, 2, "a.pgm")
    assert rig.run(early + mistakes(rig, "abandon", "restore") + [last], CHECKED) == (
        0, mistakes(rig, "abandoned", "restored") + [cut(2)])
    first, second = rig.record(1), rig.record(2)
    assert second["tiles"] == [{**tile, "detail_kept": 100} for tile in first["tiles"]]
    assert second["seams"] == first["seams"]
