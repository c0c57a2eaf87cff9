"""A made-up drill site, whose holes A, B and C take turns down one column of sediment.

Each hole has a core every 10 m, 3 m below the hole before it. A core holds 9 m of the column, but
has swollen or shrunk a little, so the loops that ties make don't add up.
"""
import random

from program import METRE, metres, run

TRUE_LENGTH = 9 * METRE


class Core:
    """A core is named by its number. `top` and `bottom` are its true depths."""

    def __init__(self, number, length):
        self.name = str(number)
        self.hole = "ABC"[number % 3]
        self.top = (number // 3 * 10 + number % 3 * 3) * METRE
        self.bottom = self.top + TRUE_LENGTH
        self.length = length

    def offset_at(self, true_depth):
        return (true_depth - self.top) * self.length // TRUE_LENGTH

    def true_depth_at(self, offset):
        return self.top + offset * TRUE_LENGTH // self.length

    def point(self, true_depth):
        return f"{self.name}@{metres(self.offset_at(true_depth))}"

    def seal(self, file):
        options = ["--hole", self.hole, "--top", metres(self.top), "--length", metres(self.length)]
        run("seal", self.name, "-", *options, stdin=file)


def make_cores(count, length_step=1):
    """Returns the cores from the top down. Their lengths are multiples of the step."""
    return [Core(at, random.randrange(8_800_000, 9_600_000, length_step)) for at in range(count)]
