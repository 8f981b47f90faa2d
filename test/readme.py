#!/usr/bin/env python3
"""Runs README.md's example: its `sh` blocks have to print its `text` blocks."""
import os
import pathlib
import re
import subprocess

readme = (pathlib.Path(__file__).resolve().parent.parent / "README.md").read_text()


def blocks(language):
    return "".join(re.findall(f"^```{language}\n(.*?)^```$", readme, re.MULTILINE | re.DOTALL))


os.mkdir("tmp")
os.symlink(os.environ["PROGRAM"], "tmp/main")
printed = subprocess.run(["sh", "-ec", blocks("sh")], stdout=subprocess.PIPE, text=True, check=True).stdout
assert '"cut"' in printed and printed == blocks("text"), printed
