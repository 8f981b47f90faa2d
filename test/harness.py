"""What the scripts in test/ and slow/ share: the worker's command line, and the lines that it's sent."""
import argparse
import dataclasses
import json
import os
import random
import re
import subprocess
import sys

sys.path.insert(0, os.path.join(os.path.dirname(os.path.abspath(__file__)), "..", "demo"))
import microscope


def about(kind, layer, spot, **more):
    """Any request or reply about one tile."""
    return {"type": kind, "layer": layer, "row": spot[0], "column": spot[1], **more}


def tile(layer, spot, take, file):
    return about("tile", layer, spot, take=take, file=file)


def cut(layer):
    return {"type": "cut", "layer": layer}


def line(message):
    """Spells a message as the worker does."""
    return json.dumps(message, separators=(",", ":")) + "\n"


@dataclasses.dataclass
class Rig:
    """A grid of square tiles. Their pictures go in `folder`, and the worker's output below that."""
    folder: str
    rows: int
    columns: int
    size: int
    overlap: int
    out: str = "out"
    program: str = os.environ.get("PROGRAM")

    def __post_init__(self):
        os.makedirs(self.folder, exist_ok=True)

    def spots(self):
        return [(row, column) for row in range(self.rows) for column in range(self.columns)]

    def tiles(self, layer, take, file):
        """Announces the same file for every tile."""
        return [tile(layer, spot, take, file) for spot in self.spots()]

    def command(self, options=""):
        return [self.program, "--tiles", self.folder, "--out", f"{self.folder}/{self.out}",
                *f"--rows {self.rows} --columns {self.columns} --width {self.size}".split(),
                *f"--height {self.size} --overlap {self.overlap} {options}".split()]

    def least_memory(self, options=""):
        """Returns the least --memory that the worker accepts, in kilobytes. Only its refusal says."""
        refusal = subprocess.run(self.command(f"{options} --memory 1"), capture_output=True, text=True)
        return int(re.search(r"at least (\d+)K", refusal.stderr)[1])

    def run(self, requests, options=""):
        """Runs the worker to the end of these. Returns its exit code, and its replies after `waiting`."""
        ended = subprocess.run(self.command(options), input="".join(map(line, requests)),
                               stdout=subprocess.PIPE, text=True, timeout=120)
        waiting, *replies = map(json.loads, ended.stdout.splitlines())
        assert waiting["type"] == "waiting"
        return ended.returncode, replies

    def record_text(self, layer):
        with open(f"{self.folder}/{self.out}/layer-{layer:06}.json") as record:
            return record.read()

    def record(self, layer):
        return json.loads(self.record_text(layer))

    def surface(self):
        """Returns a layer of the demo's specimen, with no spoiled tiles."""
        return microscope.Surface(argparse.Namespace(**vars(self), spoiled=0), 1)

    def save(self, file, picture):
        with open(f"{self.folder}/{file}", "wb") as saved:
            saved.write(picture)

    def save_repeating(self, file, gain=2):
        """Saves 16-bit tissue that matches itself across every seam. A gain of 1 halves its contrast."""
        size, step, rng = self.size, self.size - self.overlap, random.Random(1)
        grains = [rng.choices(range(32768), k=step // 3) for _ in range(step // 3)]
        rows = [(b"".join((gain * gray).to_bytes(2, "big") * 3 for gray in row) * 2)[:2 * size]
                for row in grains]
        self.save(file, b"P5 %d %d 65535\n" % (size, size)
                  + b"".join(rows[y % step // 3] for y in range(size)))


def largest_rigs(name):
    """Returns a rig with large tiles and one with a large grid, which both suit `save_repeating`."""
    return [Rig(f"{name}-tiles", 2, 2, size=4099, overlap=400),
            Rig(f"{name}-grid", 100, 100, size=41, overlap=20)]
