#!/usr/bin/env python3
"""Splices a whole drill site with the built program, and checks it against the true depths.

Three holes each have CORES cores, with a sample every STEP micrometres. Every core is a slightly
squeezed or swollen piece of one sediment column, and each sample records its true depth.
"""
import os
import random
import subprocess
import time

CORES = int(os.environ.get("CORES", 60))
STEP = int(os.environ.get("STEP", 1_000))
METRE = 1_000_000


def run(*arguments, stdin=None):
    command = [os.environ["PROGRAM"], "site", *arguments]
    result = subprocess.run(command, input=stdin, capture_output=True, text=True)
    assert (result.returncode, result.stderr) == (0, ""), (arguments, result.stderr)
    return result.stdout


def timed(*arguments):
    start = time.monotonic()
    output = run(*arguments)
    print(f"{' '.join(arguments)}: {time.monotonic() - start:.3f} s")
    return output


def metres(micrometres):
    return f"{micrometres // METRE}.{micrometres % METRE:06}"


class Core:
    def __init__(self, hole, number):
        self.name = f"{hole}{number}"
        self.hole = hole
        self.top = (number * 10 + "ABC".index(hole) * 3) * METRE
        self.bottom = self.top + 9 * METRE
        self.length = random.randint(8_800_000, 9_600_000)

    def point(self, true_depth):
        return f"{self.name}@{metres((true_depth - self.top) * self.length // (9 * METRE))}"

    def seal(self):
        rows = "".join(
            f"{metres(offset)},{self.top + offset * 9 * METRE // self.length}\n"
            for offset in range(0, self.length, STEP)
        )
        options = ["--hole", self.hole, "--top", metres(self.top), "--length", metres(self.length)]
        run("seal", self.name, "-", *options, stdin="offset,true_depth\n" + rows)


random.seed(1)
run("init")
cores = [Core(hole, number) for number in range(CORES) for hole in "ABC"]
for core in cores:
    core.seal()

ties = []
for at, upper in enumerate(cores):
    for lower in cores[at + 1 : at + 3]:
        for _ in range(2):
            depth = random.randrange(lower.top, upper.bottom, 10_000)
            ties.append((upper.point(depth), lower.point(depth)))
random.shuffle(ties)
for tie in ties[1:]:
    run("tie", *tie)
timed("tie", *ties[0])
timed("publish")

# Ties join the record from top to bottom.
kinds = [line.split(",")[0] for line in timed("locate").splitlines()[1:]]
assert kinds[0] == "piece" and set(kinds[1:]) == {"tie"}, kinds

# No sediment is read twice, out of order or not at all, and stretching doesn't run away.
lines = timed("read").splitlines()[1:]
last_depth, last_true_depth = -1.0, -1
for line in lines:
    depth, _, _, true_depth = line.split(",")
    assert float(depth) > last_depth and -3 <= int(true_depth) - last_true_depth <= 2.1 * STEP, line
    last_depth, last_true_depth = float(depth), int(true_depth)
assert cores[-1].bottom - last_true_depth <= 1.1 * STEP
assert last_depth * METRE <= last_true_depth * 9.6 / 8.8
print(f"{len(cores)} cores, {len(ties)} ties, {len(lines)} spliced samples, {last_depth} m")

window = timed("read", "--from", "20", "--to", "21").splitlines()[1:]
assert window == [line for line in lines if 20 <= float(line.split(",")[0]) < 21]
timed("verify")
