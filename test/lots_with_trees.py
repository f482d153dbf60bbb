#!/usr/bin/env python3
"""Counts lots that have a tree every 20 ft between their rows. Each may take 3 s at most.

The number of random lots may be given as an argument.
"""
import json
import os
import random
import resource
import subprocess
import sys
import tempfile


def spot(x, y):
    return {"x": round(x * 12), "y": round(y * 12)}


def lot_with_trees(angle, pitch, aisles, door, building=None):
    """It's 400 ft wide, and its aisles are `pitch` feet apart."""
    depth = pitch * aisles
    rows = [
        {"from": spot(12, y + pitch / 2), "to": spot(388, y + pitch / 2), "left": angle, "right": angle}
        for y in range(0, depth, pitch)
    ]
    return {
        "corners": [spot(0, 0), spot(400, 0), spot(400, depth), spot(0, depth)],
        "entrances": [spot(12, 0), spot(388, 0)],
        "door": spot(*door),
        "trees": [{"at": spot(x, y)} for y in range(pitch, depth, pitch) for x in range(40, 370, 20)],
        "islands": [{"from": spot(*building[0]), "to": spot(*building[1])}] if building else [],
        "aisles": rows + [{"from": spot(x, 0), "to": spot(x, depth)} for x in (12, 388)],
    }


def any_lot(draw):
    angle, pitch = draw.choice([("deg90", 60), ("deg75", 62), ("deg60", 59)])
    aisles = draw.randint(7, 10)
    depth = pitch * aisles
    x = draw.randrange(-30, 440, 20) + draw.randint(-2, 2)  # between two trees
    y = draw.choice([depth - 66, depth + 9, depth // 2, draw.randint(-200, depth + 200)])
    middle = draw.randint(50, 350)
    building = draw.choice([None, ((middle - 11, depth - 66), (middle + 11, depth - 16))])
    if building and abs(x - middle) < 14 and depth - 66 < y < depth - 16:
        y = depth - 66
    return lot_with_trees(angle, pitch, aisles, (x, y), building)


def count(lot):
    """Returns the stalls, the accessible ones and how many of those are needed."""
    with tempfile.TemporaryDirectory() as folder:
        path = os.path.join(folder, "lot.json")
        with open(path, "w") as file:
            json.dump({"draft": {}, "layouts": {"Trees": lot}}, file)

        # This goes by the processor's time, since other tests may be running.
        before = resource.getrusage(resource.RUSAGE_CHILDREN).ru_utime
        printed = subprocess.check_output([os.environ["PROGRAM"], path, "--compare"], text=True, timeout=30)
        seconds = resource.getrusage(resource.RUSAGE_CHILDREN).ru_utime - before

    assert seconds <= 3, (seconds, lot["door"])
    return tuple(map(int, printed.splitlines()[1].split()[1:4]))


school = ((181, 465), (203, 515))
assert count(lot_with_trees("deg60", 59, 9, (193, 465), school)) == (316, 8, 8)
assert count(lot_with_trees("deg60", 59, 9, (193, 540), school)) == (322, 8, 8)
assert count(lot_with_trees("deg90", 60, 10, (110, 285))) == (389, 8, 8)

# The same goes wherever the door is, in the lot or outside it. The building may stand across the
# last aisle, so that cars can't reach the row that's nearest.
draw = random.Random(0)
for _ in range(int(sys.argv[1]) if len(sys.argv) > 1 else 16):
    lot = any_lot(draw)
    total, accessible, needed = count(lot)
    assert total > 200 and accessible >= needed, (total, accessible, needed, lot["door"])
