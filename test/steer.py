#!/usr/bin/env python3
"""Steers a site of CORES cores and TIES ties with MARKS marks, and checks the time and the samples.

The cores have a sample every 10 cm, and marks end on samples.
"""
import os
import random
from bisect import bisect_right
from collections import defaultdict

from program import metres, micrometres, rows, run, timed
from three_holes import make_cores

CORES = int(os.environ.get("CORES", 90))
TIES = int(os.environ.get("TIES", 300))
MARKS = int(os.environ.get("MARKS", 300))
STEP = 100_000

random.seed(1)
run("init")
cores = make_cores(CORES, length_step=STEP)
lengths = [core.length for core in cores]
for core in cores:
    core.seal("offset\n" + "".join(f"{metres(at)}\n" for at in range(0, core.length, STEP)))

for _ in range(TIES):
    upper = random.randrange(CORES - 2)
    lower = upper + random.randint(1, 2)
    depth = random.randrange(cores[lower].top, cores[upper].bottom, 1_000)
    run("tie", cores[upper].point(depth), cores[lower].point(depth))

run("publish")
unsteered = run("read").stdout, run("mappings").stdout

# The number of each sample's latest preference, or 0, and the samples that are excluded.
preferred, excluded = defaultdict(int), set()
for number in range(1, MARKS + 1):
    kind, core = random.choice(["exclude", "prefer"]), random.randrange(CORES)
    start = random.randrange(0, lengths[core], STEP)
    end = min(start + random.randint(1, 30) * STEP, lengths[core])
    run(kind, str(core), "--from", metres(start), "--to", metres(end), "--reason", f"no. {number}")
    for offset in range(start, end, STEP):
        if kind == "exclude":
            excluded.add((core, offset))
        else:
            preferred[core, offset] = number

timed("publish", limit=5)
timed("read", "--from", "100", "--to", "101", limit=1, may_report_gaps=True)
assert len(rows(timed("marks", "--version", "2", limit=1))) == MARKS
assert (run("read", "--version", "1").stdout, run("mappings").stdout) == unsteered

knots = defaultdict(list)
for core, offset, depth in rows(run("mappings")):
    knots[int(core)].append((micrometres(offset), micrometres(depth)))


def depth_of(core, offset):
    lower = next(at for at, knot in enumerate(knots[core]) if at > 0 and knot[0] >= offset)
    (start, top), (end, bottom) = knots[core][lower - 1 : lower + 1]
    return top + (offset - start) * (bottom - top) // (end - start)


places = rows(timed("locate", limit=5))
place_tops = [micrometres(place[1]) for place in places]
answer = timed("read", limit=5, may_report_gaps=True)
given = {(int(core), micrometres(offset)) for _, core, offset in rows(answer)}
assert not given & excluded
assert len(answer.stderr.splitlines()) == sum(place[3] == "" for place in places)

for core in range(CORES):
    for offset in range(0, lengths[core], STEP):
        depth = depth_of(core, offset)
        kind, _, _, source = places[bisect_right(place_tops, depth) - 1][:4]
        assert ((core, offset) in given) == (source == str(core))
        if (core, offset) in excluded:
            assert kind != "gap"
            continue

        # Usable sediment is never in a gap, and gives way only to a later preference.
        assert source != ""
        if preferred[core, offset] and source != str(core):
            rival = int(source)
            above = max(at for at in range(0, lengths[rival], STEP) if depth_of(rival, at) <= depth)
            assert preferred[rival, above] > preferred[core, offset]

# A core by itself has all its usable samples, and those that are in the splice are the same there.
for core in random.sample(range(CORES), 5):
    alone = rows(timed("read", "--core", str(core), limit=1, may_report_gaps=True))
    usable = [offset for offset in range(0, lengths[core], STEP) if (core, offset) not in excluded]
    assert [(micrometres(depth), micrometres(offset)) for depth, _, offset in alone] == [
        (depth_of(core, offset), offset) for offset in usable
    ]
    assert all(row in alone for row in rows(answer) if row[1] == str(core))

    pointed_to = []
    for kind, *_, file, start, end in rows(timed("locate", "--core", str(core), limit=1)):
        if kind != "excluded":
            with open(f"site/{file}") as sealed:
                pointed_to += sealed.read()[int(start) : int(end)].split()
    assert pointed_to == [metres(offset) for offset in usable]

print(f"{len(places)} rows, {sum(place[0] == 'excluded' for place in places)} of them excluded")
