#!/usr/bin/env python3
"""Runs the built program on tiles whose files hang, since the simulated disk gives up by itself.

A file hangs while this script holds a lease on it. Linux breaks a lease after 45 seconds, so the
cases run side by side, and each has to be over before then.
"""
import concurrent.futures
import fcntl
import json
import os
import queue
import signal
import subprocess
import sys
import threading
import time

sys.dont_write_bytecode = True
from harness import Rig, about, cut, line, tile

CUT = cut(1)


def hang(path):
    """The file hangs until what this returns is closed."""
    file = open(path, "r+b")
    fcntl.fcntl(file, fcntl.F_SETLEASE, fcntl.F_WRLCK)
    return file


def file_of(spot, take=1):
    return f"{spot[0]}-{spot[1]}-{take}.pgm"


class Worker:
    def __init__(self, folder, rows, columns, is_tight=False):
        self.rig = Rig(folder, rows, columns, size=128, overlap=32)
        self.spots = self.rig.spots()
        surface = self.rig.surface()
        for spot in self.spots:
            for take in 1, 2:
                self.rig.save(file_of(spot, take), surface.photograph(spot, take))

        options = f"--jobs 1 --memory {self.rig.least_memory('--jobs 1')}K" if is_tight else ""
        self.process = subprocess.Popen(self.rig.command(options), stdin=subprocess.PIPE,
                                        stdout=subprocess.PIPE, stderr=subprocess.PIPE, text=True, bufsize=1)
        self.messages = queue.Queue()
        threading.Thread(target=self.listen, daemon=True).start()
        assert self.hear()["type"] == "waiting"

    def listen(self):
        for said in self.process.stdout:
            self.messages.put(json.loads(said))

    def hear(self):
        return self.messages.get(timeout=40)

    def path(self, spot):
        return f"{self.rig.folder}/{file_of(spot)}"

    def send(self, request):
        self.process.stdin.write(line(request))

    def announce(self, spots, take=1):
        self.announced = time.monotonic()
        for spot in spots:
            self.send(tile(1, spot, take, file_of(spot, take)))

    def expect_after_the_limit(self, message):
        assert self.hear() == message
        assert 29.9 < time.monotonic() - self.announced < 40

    def expect_exit(self, hung_spot):
        self.process.stdin.close()
        assert self.process.wait(timeout=5) == 0
        assert file_of(hung_spot) in self.process.stderr.read()
        assert self.messages.empty()


def retake(spot):
    return about("retake", 1, spot, take=2)


def first_read(worker):
    with hang(worker.path((0, 0))):
        worker.announce(worker.spots)
        worker.expect_after_the_limit(retake((0, 0)))
        worker.announce([(0, 0)], take=2)
        assert worker.hear() == CUT
        worker.expect_exit((0, 0))


def later_read(worker):
    """A tile's new picture is compared with its neighbor, whose file is read again."""
    os.truncate(worker.path((0, 2)), 100)
    worker.announce(worker.spots)
    assert worker.hear() == retake((0, 2))
    with hang(worker.path((0, 0))):
        worker.announce([(0, 2), (0, 1)], take=2)
        worker.expect_after_the_limit(retake((0, 0)))
        worker.announce([(0, 0)], take=2)
        assert worker.hear() == CUT
        worker.expect_exit((0, 0))


def late_answer(worker):
    with hang(worker.path((0, 0))):
        worker.announce(worker.spots)
        worker.expect_after_the_limit(retake((0, 0)))
    time.sleep(2)
    assert worker.messages.empty()
    worker.announce([(0, 0)], take=2)
    assert worker.hear() == CUT
    worker.expect_exit((0, 0))


def abandoned_meanwhile(worker):
    with hang(worker.path((0, 0))):
        worker.announce(worker.spots)
        time.sleep(2)
        worker.send(about("abandon", 1, (0, 0), reason="hung"))
        assert worker.hear()["type"] == "abandoned"
        worker.expect_after_the_limit(CUT)
        worker.expect_exit((0, 0))


def held(worker):
    """The only comparison hangs on a neighbor's file, so the strips behind it fill the memory."""
    os.truncate(worker.path((0, 2)), 100)
    first_row = worker.spots[:4]
    for spot in worker.spots[4:]:
        worker.send(about("abandon", 1, spot, reason="later"))
        assert worker.hear()["type"] == "abandoned"
    worker.announce(first_row)
    assert worker.hear() == retake((0, 2))

    with hang(worker.path((0, 0))):
        worker.announce(worker.spots[1:], take=2)
        assert worker.hear() == {"type": "hold"}
        worker.expect_after_the_limit({"type": "resume"})
        assert worker.hear() == retake((0, 0))
        worker.announce([(0, 0)], take=2)
        assert worker.hear() == CUT
        worker.expect_exit((0, 0))


try:
    open("probe", "w").close()
    hang("probe").close()
except (AttributeError, OSError) as problem:
    with open(os.environ["SKIP_FILE"], "w") as skip:
        skip.write(f"this machine has no file leases: {problem}")
    sys.exit()

signal.signal(signal.SIGIO, signal.SIG_IGN)  # It asks for the lease back.
cases = [(case, Worker(case.__name__, 1, 3))
         for case in [first_read, later_read, late_answer, abandoned_meanwhile]]
cases.append((held, Worker("held", 4, 4, is_tight=True)))
try:
    with concurrent.futures.ThreadPoolExecutor(len(cases)) as pool:
        for outcome in [pool.submit(case, worker) for case, worker in cases]:
            outcome.result()
finally:
    for _, worker in cases:
        worker.process.kill()
