#!/usr/bin/env python3
"""Runs the built program with --min-detail, on large tiles and on a large grid."""
import json
import os
import random
import subprocess
import sys

sys.dont_write_bytecode = True
sys.path.insert(0, os.path.join(os.path.dirname(os.path.abspath(__file__)), "..", "demo"))
import microscope

PROGRAM = os.environ["PROGRAM"]

# Each layer is new tissue, with a few spoiled tiles.
microscope.run([PROGRAM, *"--layers 4 --min-detail 50".split()])


def check_lost_contrast(side, size, overlap):
    """Cuts a sharp layer, has all of a dim one retaken, and cuts that once it's sharp again.
    Then it cuts a third, after a mistyped start and a mistaken gap in nearly every tile."""
    folder = f"{side}-{size}"
    os.mkdir(folder)

    # The pictures have 16 bits, and repeat so that each matches itself across every seam.
    step, rng = size - overlap, random.Random(1)
    grains = [rng.choices(range(32768), k=step // 3) for _ in range(step // 3)]
    for name, gain in [("sharp", 2), ("dim", 1)]:
        rows = [(b"".join((gain * gray).to_bytes(2, "big") * 3 for gray in row) * 2)[:2 * size]
                for row in grains]
        with open(f"{folder}/{name}.pgm", "wb") as picture:
            picture.write(b"P5 %d %d 65535\n" % (size, size))
            picture.writelines(rows[y % step // 3] for y in range(size))

    spots = [{"row": row, "column": column} for row in range(side) for column in range(side)]

    def run(requests, rows=side):
        ended = subprocess.run(
            [PROGRAM, *f"--tiles {folder} --out {folder}/out --rows {rows} --columns {side}".split(),
             *f"--width {size} --height {size} --overlap {overlap} --min-detail 26".split()],
            input="".join(json.dumps(request) + "\n" for request in requests),
            stdout=subprocess.PIPE, text=True, timeout=120)
        return [json.loads(line) for line in ended.stdout.splitlines()[1:]]

    def tiles(layer, take, name):
        return [{"type": "tile", "layer": layer, **spot, "take": take, "file": f"{name}.pgm"}
                for spot in spots]

    def replies(layer, take, name):
        return run(tiles(layer, take, name))

    def saved_record(layer):
        with open(f"{folder}/out/layer-{layer:06}.json") as record:
            return json.load(record)

    assert replies(1, 1, "sharp") == [{"type": "cut", "layer": 1}]
    assert replies(2, 1, "dim") == [
        {"type": "retake", "layer": 2, **spot, "take": 2, "reason": "faded"} for spot in spots]
    assert replies(2, 2, "sharp") == [{"type": "cut", "layer": 2}]
    assert all(tile["detail_kept"] == 100 for tile in saved_record(2)["tiles"])

    def mistakes(abandon, restore):
        return [{"type": kind, "layer": 3, **spot, **more}
                for kind, more in [(abandon, {"reason": "typo"}), (restore, {})]
                for spot in spots[:-1]]

    assert run([], rows=side + 1) == []
    *first, last = tiles(3, 2, "sharp")
    assert run(first + mistakes("abandon", "restore") + [last]) == (
        mistakes("abandoned", "restored") + [{"type": "cut", "layer": 3}])
    second, third = saved_record(2), saved_record(3)
    assert third["tiles"] == [{**tile, "retakes": 0} for tile in second["tiles"]]
    assert third["seams"] == second["seams"]


check_lost_contrast(side=2, size=4099, overlap=400)
check_lost_contrast(side=100, size=41, overlap=20)
