#!/usr/bin/env python3
"""Steers a site of CORES cores and TIES ties with MARKS marks, and checks the time and the samples.

Three holes have swollen or shrunken cores, with a sample every 10 cm. Marks end on samples.
"""
import os
import random
import subprocess
import time
from bisect import bisect_right
from collections import defaultdict
from decimal import Decimal

CORES = int(os.environ.get("CORES", 90))
TIES = int(os.environ.get("TIES", 300))
MARKS = int(os.environ.get("MARKS", 300))
METRE = 1_000_000
STEP = 100_000


def run(*arguments, stdin=None):
    command = [os.environ["PROGRAM"], "site", *arguments]
    result = subprocess.run(command, input=stdin, capture_output=True, text=True)
    assert result.returncode == 0, (arguments, result.stderr)
    return result


def rows(result):
    return [line.split(",") for line in result.stdout.splitlines()[1:]]


def timed(limit, *arguments):
    start = time.monotonic()
    result = run(*arguments)
    seconds = time.monotonic() - start
    print(f"{' '.join(arguments)}: {seconds:.3f} s")
    assert seconds < limit
    return result


def metres(units):
    return f"{units // METRE}.{units % METRE:06}"


def micrometres(text):
    return int(Decimal(text) * METRE)


def point(core, true_depth):
    return f"{core}@{metres((true_depth - tops[core]) * lengths[core] // (9 * METRE))}"


random.seed(1)
run("init")
tops = [core // 3 * 10 * METRE + core % 3 * 3 * METRE for core in range(CORES)]
lengths = [random.randrange(8_800_000, 9_600_000, STEP) for _ in range(CORES)]
for core in range(CORES):
    samples = "".join(f"{metres(offset)}\n" for offset in range(0, lengths[core], STEP))
    options = ["--top", metres(tops[core]), "--length", metres(lengths[core])]
    run("seal", str(core), "-", "--hole", "ABC"[core % 3], *options, stdin="offset\n" + samples)

for _ in range(TIES):
    upper = random.randrange(CORES - 2)
    lower = upper + random.randint(1, 2)
    depth = random.randrange(tops[lower], tops[upper] + 9 * METRE, 1_000)
    run("tie", point(upper, depth), point(lower, depth))

run("publish")
unsteered = run("read").stdout, run("mappings").stdout

# The number of each sample's latest preference, or 0, and the samples that are excluded.
preferred, excluded = defaultdict(int), set()
for number in range(1, MARKS + 1):
    kind, core = random.choice(["exclude", "prefer"]), random.randrange(CORES)
    start = random.randrange(0, lengths[core], STEP)
    end = min(start + random.randint(1, 30) * STEP, lengths[core])
    run(kind, str(core), "--from", metres(start), "--to", metres(end), "--reason", f"no. {number}")
    for offset in range(start, end, STEP):
        if kind == "exclude":
            excluded.add((core, offset))
        else:
            preferred[core, offset] = number

timed(5, "publish")
timed(1, "read", "--from", "100", "--to", "101")
assert len(rows(timed(1, "marks", "--version", "2"))) == MARKS
assert (run("read", "--version", "1").stdout, run("mappings").stdout) == unsteered

knots = defaultdict(list)
for core, offset, depth in rows(run("mappings")):
    knots[int(core)].append((micrometres(offset), micrometres(depth)))


def depth_of(core, offset):
    lower = next(at for at, knot in enumerate(knots[core]) if at > 0 and knot[0] >= offset)
    (start, top), (end, bottom) = knots[core][lower - 1 : lower + 1]
    return top + (offset - start) * (bottom - top) // (end - start)


places = rows(timed(5, "locate"))
place_tops = [micrometres(place[1]) for place in places]
answer = timed(5, "read")
given = {(int(core), micrometres(offset)) for _, core, offset in rows(answer)}
assert not given & excluded
assert len(answer.stderr.splitlines()) == sum(place[3] == "" for place in places)

for core in range(CORES):
    for offset in range(0, lengths[core], STEP):
        depth = depth_of(core, offset)
        kind, _, _, source = places[bisect_right(place_tops, depth) - 1][:4]
        assert ((core, offset) in given) == (source == str(core))
        if (core, offset) in excluded:
            assert kind != "gap"
            continue

        # Usable sediment is never in a gap, and gives way only to a later preference.
        assert source != ""
        if preferred[core, offset] and source != str(core):
            rival = int(source)
            above = max(at for at in range(0, lengths[rival], STEP) if depth_of(rival, at) <= depth)
            assert preferred[rival, above] > preferred[core, offset]

# A core by itself has all its usable samples, and those that are in the splice are the same there.
for core in random.sample(range(CORES), 5):
    alone = rows(timed(1, "read", "--core", str(core)))
    usable = [offset for offset in range(0, lengths[core], STEP) if (core, offset) not in excluded]
    assert [(micrometres(depth), micrometres(offset)) for depth, _, offset in alone] == [
        (depth_of(core, offset), offset) for offset in usable
    ]
    assert all(row in alone for row in rows(answer) if row[1] == str(core))

    pointed_to = []
    for kind, *_, file, start, end in rows(timed(1, "locate", "--core", str(core))):
        if kind != "excluded":
            with open(f"site/{file}") as sealed:
                pointed_to += sealed.read()[int(start) : int(end)].split()
    assert pointed_to == [metres(offset) for offset in usable]

print(f"{len(places)} rows, {sum(place[0] == 'excluded' for place in places)} of them excluded")
