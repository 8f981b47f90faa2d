"""A pretend microscope that drives the worker, spoils some tiles, and checks the positions.

    python3 demo/microscope.py PROGRAM [--rows N] [--size PIXELS] ... [options for the worker]
"""
import argparse
import collections
import json
import math
import os
import queue
import random
import subprocess
import sys
import tempfile
import threading

FLAWS = ["blank", "drifting", "out of place", "truncated"]
GRAIN = 3


class Surface:
    """One layer of the specimen, and where the stage really puts each tile on it."""

    def __init__(self, options, layer):
        self.options = options
        self.rng = random.Random(layer)
        self.step = options.size - options.overlap
        self.margin = options.overlap * 2
        grains = self.rng.randbytes(4_000_000)
        self.texture = bytearray(len(grains) * GRAIN)
        for phase in range(GRAIN):
            self.texture[phase::GRAIN] = grains
        height = options.rows * self.step + options.size + 2 * self.margin
        self.row_starts = [self.rng.randrange(len(grains)) for _ in range(height // GRAIN + 1)]

        error = options.overlap // 8
        self.positions = {
            (row, column): (column * self.step + self.rng.randint(-error, error),
                            row * self.step + self.rng.randint(-error, error))
            for row in range(options.rows) for column in range(options.columns)}
        spoiled = self.rng.sample(sorted(self.positions), options.spoiled)
        self.flaws = {spot: FLAWS[(layer + i) % len(FLAWS)] for i, spot in enumerate(spoiled)}

    def photograph(self, spot, take):
        size, overlap = self.options.size, self.options.overlap
        flaw = self.flaws.get(spot) if take == 1 else None
        left, top = (n + self.margin for n in self.positions[spot])
        if flaw == "out of place":
            left += overlap
        lines = [b"P5 %d %d 255\n" % (size, size)]
        for y in range(size // 2 if flaw == "truncated" else size):
            drift = 5 * (1 if y < overlap else -1 if y >= size - overlap else 0)
            start = self.row_starts[(top + y) // GRAIN] + left + (drift if flaw == "drifting" else 0)
            lines.append(bytes(size) if flaw == "blank" else self.texture[start:start + size])
        return b"".join(lines)

    def worst_error(self, record):
        """The largest error in where a tile is, relative to a neighbor."""
        errors = {spot: (tile["x"] - self.positions[spot][0], tile["y"] - self.positions[spot][1])
                  for tile in record["tiles"] for spot in [(tile["row"], tile["column"])]}
        return max((math.dist(error, errors[neighbor]) for (row, column), error in errors.items()
                    for neighbor in [(row, column + 1), (row + 1, column)] if neighbor in errors),
                   default=0)


class Microscope:
    def __init__(self, options, worker_options, folder):
        self.options, self.folder = options, folder
        self.holds = 0
        os.mkdir(f"{folder}/tiles")
        self.worker = subprocess.Popen(
            [options.program, "--tiles", f"{folder}/tiles", "--out", f"{folder}/out",
             "--rows", str(options.rows), "--columns", str(options.columns),
             "--width", str(options.size), "--height", str(options.size),
             "--overlap", str(options.overlap), *worker_options],
            stdin=subprocess.PIPE, stdout=subprocess.PIPE, text=True, bufsize=1)
        self.messages = queue.Queue()
        threading.Thread(target=self.listen, daemon=True).start()

    def listen(self):
        for line in self.worker.stdout:
            self.messages.put(json.loads(line))
        self.messages.put({"type": "exited"})

    def shoot(self, surface, layer, spot, take):
        file = f"{spot[0]}-{spot[1]}-{take}.pgm"
        with open(f"{self.folder}/tiles/{file}", "wb") as picture:
            picture.write(surface.photograph(spot, take))
        print(json.dumps({"type": "tile", "layer": layer, "row": spot[0], "column": spot[1],
                          "take": take, "file": file}), file=self.worker.stdin)

    def image_layer(self, layer):
        """Shoots tiles as fast as the worker allows until it permits the cut."""
        surface = Surface(self.options, layer)
        to_shoot = collections.deque((spot, 1) for spot in surface.positions)
        is_held = False
        while True:
            if to_shoot and not is_held and self.messages.empty():
                self.shoot(surface, layer, *to_shoot.popleft())
                continue
            message = self.messages.get(timeout=120)
            kind = message["type"]
            if kind == "cut":
                break
            if kind == "retake":
                spot = (message["row"], message["column"])
                to_shoot.append((spot, message["take"]))
                print(f"layer {layer}: retake {spot}, which was {surface.flaws.pop(spot, 'fine')}")
            elif kind in ("hold", "resume"):
                is_held = kind == "hold"
                self.holds += is_held
            elif kind != "waiting":
                sys.exit(f"layer {layer}: the microscope stops at {message}")

        assert message["layer"] == layer and not to_shoot and not is_held, "the cut came too early"
        with open(f"{self.folder}/out/layer-{layer:06}.json") as record:
            error = surface.worst_error(json.load(record))
        print(f"layer {layer}: cut, with every seam right to {error:.2f} pixels")
        assert error < 0.25, "a tile is out of place"
        assert not surface.flaws, f"these flaws were missed: {surface.flaws}"


def run(arguments):
    parser = argparse.ArgumentParser(description=__doc__, allow_abbrev=False)
    parser.add_argument("program")
    defaults = {"rows": 5, "columns": 6, "size": 512, "overlap": 64, "layers": 3, "spoiled": 2}
    for name, default in defaults.items():
        parser.add_argument(f"--{name}", type=int, default=default)
    options, worker_options = parser.parse_known_args(arguments)

    with tempfile.TemporaryDirectory(dir=".") as folder:
        microscope = Microscope(options, worker_options, folder)
        try:
            for layer in range(1, options.layers + 1):
                microscope.image_layer(layer)
            microscope.worker.stdin.close()
            assert microscope.worker.wait(timeout=60) == 0
        finally:
            microscope.worker.kill()
    print(f"the microscope was held back {microscope.holds} times")


if __name__ == "__main__":
    run(sys.argv[1:])
