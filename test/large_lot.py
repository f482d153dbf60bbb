#!/usr/bin/env python3
"""Compares and prints a square lot full of stalls, at the first sizes and then at the smallest.

Its side in feet may be given as an argument.
"""
import json
import math
import os
import subprocess
import sys
import tempfile

half = int(sys.argv[1]) // 2 if len(sys.argv) > 1 else 330


def spot(x, y):
    return {"x": x * 12, "y": y * 12}


def run(*arguments):
    return subprocess.check_output([os.environ["PROGRAM"], *arguments], text=True, timeout=300)


def check(pitch, stall_width, sizes, is_compact):
    """The aisles are `pitch` feet apart."""

    def aisle(start, end):
        sides = {"left": "deg90", "right": "deg90"}
        if is_compact:
            sides.update(is_left_compact=True, is_right_compact=True)
        return {"from": spot(*start), "to": spot(*end), **sides}

    reach = pitch // 2
    centers = range(-half + reach, half - reach + 1, pitch)
    lot = {
        "corners": [spot(-half, -half), spot(half, -half), spot(half, half), spot(-half, half)],
        "entrances": [spot(12 - half, -half)],
        "door": spot(0, half),
        "trees": [{"at": spot(x, y + reach)} for y in centers for x in range(100 - half, half, 140)],
        "aisles": [aisle((-half, y), (half, y)) for y in centers]
        + [aisle((12 - half, -half), (12 - half, half))],
        "sizes": sizes,
    }

    with tempfile.TemporaryDirectory() as folder:
        path = os.path.join(folder, "lot.json")
        with open(path, "w") as file:
            json.dump({"draft": lot, "layouts": {"Large": lot}}, file)
        counts = run(path, "--compare").splitlines()[1].split()
        sheet = run(path, "--print", "Large")

    total, accessible, needed, cut_off = map(int, counts[1:5])
    compact = int(counts[6])
    with_nothing_in_the_way = len(centers) * 2 * (2 * half // stall_width)
    assert 0.85 * with_nothing_in_the_way < total <= with_nothing_in_the_way, counts
    assert cut_off == 0, counts

    # Among compact rows the accessible stalls cost so many others that the lot may then need fewer.
    most_needed = 10 + math.ceil(with_nothing_in_the_way / 100) if is_compact else needed
    assert needed <= accessible <= most_needed, counts
    assert compact == (total - accessible if is_compact else 0), counts
    assert sheet.count(" stall\n") == total and sheet.count("ACCESSIBLE") == accessible
    assert sheet.count("COMPACT") == compact
    assert max(map(len, sheet.splitlines())) <= 80


check(60, 9, {}, is_compact=False)
smallest = {"standard_width": 96, "standard_length": 192, "compact_width": 90, "compact_length": 180}
check(50, 7.5, {**smallest, "behind_90": 240, "two_way": 240}, is_compact=True)
