#!/usr/bin/env python3
"""Compares and prints a square lot full of stalls. Its side in feet may be given as an argument."""
import json
import os
import subprocess
import sys
import tempfile

half = int(sys.argv[1]) // 2 if len(sys.argv) > 1 else 330


def spot(x, y):
    return {"x": x * 12, "y": y * 12}


def aisle(start, end):
    return {"from": spot(*start), "to": spot(*end), "left": "deg90", "right": "deg90"}


def run(*arguments):
    return subprocess.check_output([os.environ["PROGRAM"], *arguments], text=True, timeout=300)


centers = range(-half + 30, half - 29, 60)
lot = {
    "corners": [spot(-half, -half), spot(half, -half), spot(half, half), spot(-half, half)],
    "entrances": [spot(12 - half, -half)],
    "door": spot(0, half),
    "trees": [{"at": spot(x, y + 30)} for y in centers for x in range(100 - half, half, 140)],
    "aisles": [aisle((-half, y), (half, y)) for y in centers]
    + [aisle((12 - half, -half), (12 - half, half))],
}

with tempfile.TemporaryDirectory() as folder:
    path = os.path.join(folder, "lot.json")
    with open(path, "w") as file:
        json.dump({"draft": lot, "layouts": {"Large": lot}}, file)
    counts = run(path, "--compare").splitlines()[1].split()
    sheet = run(path, "--print", "Large")

total, accessible, needed, cut_off = map(int, counts[1:5])
with_nothing_in_the_way = len(centers) * 2 * (2 * half // 9)
assert 0.85 * with_nothing_in_the_way < total <= with_nothing_in_the_way, counts
assert accessible == needed and cut_off == 0, counts
assert sheet.count(" stall\n") == total and sheet.count("ACCESSIBLE") == accessible
