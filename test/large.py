#!/usr/bin/env python3
"""Splices a whole drill site with the built program, and checks it against the true depths.

The site has CORES cores, with a sample every STEP micrometres. Each sample records its true depth.
"""
import os
import random

from program import METRE, metres, rows, run, timed
from three_holes import make_cores

CORES = int(os.environ.get("CORES", 180))
STEP = int(os.environ.get("STEP", 1_000))

random.seed(1)
run("init")
cores = make_cores(CORES)
for core in cores:
    samples = [f"{metres(at)},{core.true_depth_at(at)}\n" for at in range(0, core.length, STEP)]
    core.seal("offset,true_depth\n" + "".join(samples))

ties = []
for at, upper in enumerate(cores):
    for lower in cores[at + 1 : at + 3]:
        for _ in range(2):
            depth = random.randrange(lower.top, upper.bottom, 10_000)
            ties.append((upper.point(depth), lower.point(depth)))
random.shuffle(ties)
for tie in ties[1:]:
    run("tie", *tie)
timed("tie", *ties[0])
timed("publish")

# Ties join the record from top to bottom.
kinds = [row[0] for row in rows(timed("locate"))]
assert kinds[0] == "piece" and set(kinds[1:]) == {"tie"}, kinds

# No sediment is read twice, out of order or not at all, and stretching doesn't run away.
lines = timed("read").stdout.splitlines()[1:]
last_depth, last_true_depth = -1.0, -1
for line in lines:
    depth, _, _, true_depth = line.split(",")
    assert float(depth) > last_depth and -3 <= int(true_depth) - last_true_depth <= 2.1 * STEP, line
    last_depth, last_true_depth = float(depth), int(true_depth)
assert cores[-1].bottom - last_true_depth <= 1.1 * STEP
assert last_depth * METRE <= last_true_depth * 9.6 / 8.8
print(f"{len(cores)} cores, {len(ties)} ties, {len(lines)} spliced samples, {last_depth} m")

window = timed("read", "--from", "20", "--to", "21").stdout.splitlines()[1:]
assert window == [line for line in lines if 20 <= float(line.split(",")[0]) < 21]
timed("verify")
