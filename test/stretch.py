#!/usr/bin/env python3
"""Publishes CORES cores with TIES ties whose loops don't add up, and checks the time and factors.

Each end of a tie is picked to about 2 cm.
"""
import os
import random
from collections import defaultdict, deque

from program import metres, micrometres, rows, run, timed
from three_holes import make_cores

CORES = int(os.environ.get("CORES", 100))
TIES = int(os.environ.get("TIES", 300))


def pick(core, true_depth):
    return core, cores[core].offset_at(true_depth) + random.randint(-20_000, 20_000)


random.seed(1)
run("init")
cores = make_cores(CORES)
for core in cores:
    core.seal("offset\n0\n")

# The tied layers are 5 cm apart or more, so that a bad pick can't swap two of them.
overlaps = [
    (upper, lower, depth)
    for upper in range(CORES)
    for lower in range(upper + 1, min(upper + 3, CORES))
    for depth in range(cores[lower].top + 50_000, cores[upper].bottom, 50_000)
]
random.shuffle(overlaps)
pairs = {depth: (upper, lower) for upper, lower, depth in overlaps}
ties = [[pick(core, depth) for core in pairs[depth]] for depth in random.sample(list(pairs), TIES)]
for tie in ties:
    run("tie", *(f"{core}@{metres(offset)}" for core, offset in tie))

timed("publish", limit=5)

knots = rows(run("mappings"))
depths = {(int(core), micrometres(offset)): micrometres(depth) for core, offset, depth in knots}
points = list(depths)
intervals = [(upper, lower) for upper, lower in zip(points, points[1:]) if upper[0] == lower[0]]


def factor(upper, lower, rounding=0):
    return (depths[lower] - depths[upper] + rounding) / (lower[1] - upper[1])


# Raising a point lifts another, unless the factor being lessened is above the number beside it.
lifts = defaultdict(list)
for a, b in ties:
    assert depths[a] == depths[b]
    lifts[a].append((b, float("inf")))
    lifts[b].append((a, float("inf")))
for upper, lower in intervals:
    assert factor(upper, lower) >= 1
    lifts[upper].append((lower, factor(upper, lower, rounding=1)))
    if factor(upper, lower) == 1:
        lifts[lower].append((upper, float("inf")))


def is_forced(upper, lower):
    least = factor(upper, lower, rounding=-1)
    lifted, waiting = {lower}, deque([lower])
    while waiting and upper not in lifted:
        for other, limit in lifts[waiting.popleft()]:
            if limit >= least and other not in lifted:
                lifted.add(other)
                waiting.append(other)
    return upper in lifted


stretched = [interval for interval in intervals if factor(*interval) > 1]
assert len(stretched) > TIES // 2
for interval in stretched:
    assert is_forced(*interval), interval
print(f"{len(stretched)} of {len(intervals)} intervals are stretched, and each has to be")
