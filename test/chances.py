#!/usr/bin/env python3
"""Checks the printed chances in the hotels that are too large to try every shuffle.

It works them out in another way than the program: backward from the finish, in fractions, and a
whole stretch between rumbles at a time. A lead is negative if the right cube has it.
"""
import functools
import itertools
import os
import re
import subprocess
from fractions import Fraction

FLOORS = ["tile", "carpet", "boards", "stairs"]


def without(pool, floors):
    rest = list(pool)
    for floor in floors:
        rest.remove(floor)
    return tuple(rest)


@functools.cache
def stretches(pool, expected):
    """Returns the probability of each first four floors after a rumble.

    An order comes from one shuffle, and from one more for each expected floor in a row after its
    first, since the first could have been swapped with any of those.
    """
    others = len(pool) - pool.count(expected)
    if others == 0:
        return {pool[:4]: Fraction(1)}
    found = {}
    for stretch in itertools.product(FLOORS, repeat=min(len(pool), 4)):
        if stretch[0] == expected or any(stretch.count(f) > pool.count(f) for f in FLOORS):
            continue
        run = len(list(itertools.takewhile(expected.__eq__, stretch[1:])))
        share = Fraction(1 + run)
        if run == len(stretch) - 1:
            share += Fraction(pool.count(expected) - run, others)  # how far it goes on, on average
        for i, floor in enumerate(stretch):
            share *= Fraction(pool.count(floor) - stretch[:i].count(floor), len(pool) - i)
        found[stretch] = share
    assert sum(found.values()) == 1
    return found


class Listener:
    def __init__(self, size, form):
        self.cycle = tuple(FLOORS[place % 4] for place in range(size))
        self.left, self.right = (floors.split("+") for floors in form.split(","))

    @functools.cache
    def wins(self, lead, floors, pool, expected):
        """The left cube's chance if `floors` come next, and then a rumble shuffles any `pool`."""
        if floors:
            steps = [1] if floors[0] in self.left else [-1] if floors[0] in self.right else [1, -1]
            leads = [max(-3, min(3, lead + step or step)) for step in steps]
            return sum(self.wins(each, floors[1:], pool, expected) for each in leads) / len(leads)
        if not pool:
            return Fraction(3 + lead, 6)
        return self.average(lead, pool, stretches(pool, expected), 0)

    def average(self, lead, pool, weights, run):
        """The left cube's chance `run` corridors into one of these stretches."""
        length = 3 if len(pool) > 4 else len(pool)
        return sum(
            weight * self.wins(lead, each[run:length], without(pool, each[:length]), each[-1])
            for each, weight in weights.items()
        ) / sum(weights.values())

    def chance(self, heard, lead):
        pool = tuple(sorted(self.cycle[6:]))
        if len(heard) <= 6:
            return self.wins(lead, self.cycle[len(heard) : 6], pool, self.cycle[6])
        heard, suspects = heard[6:], {self.cycle[6]: 1}
        while True:
            rumbles_again = len(heard) > 3 and len(pool) > 4
            known = heard[:3] if rumbles_again else heard
            weights = {}
            for expected, weight in suspects.items():
                for each, share in stretches(pool, expected).items():
                    if each[: len(known)] == known:
                        weights[each] = weights.get(each, 0) + weight * share
            if not rumbles_again:
                return self.average(lead, pool, weights, len(known))
            heard, pool = heard[3:], without(pool, known)
            suspects = {each[3]: weight for each, weight in weights.items()}


def quoted(chance):
    name, best = ("Chip", chance) if 2 * chance > 1 else ("Berg", 1 - chance)
    percent = 100 if best == 1 else min(99, int(100 * best + Fraction(1, 2)))
    return "evens" if percent == 50 else f"{name} {percent}%"


def check(listener, form, seed):
    options = ["-s", str(seed), "-c", str(len(listener.cycle)), "-t", "200", "--form", form]
    command = [os.environ["PROGRAM"], "Chip", "Berg", *options]
    printed = subprocess.run(command, check=True, capture_output=True, text=True).stdout
    assert f"\nChances:   {quoted(listener.chance((), 0))}\n" in printed, printed
    heard = ()
    for floor, leader, margin, odds in re.findall(r"\((\w+)\) +(\w+) by a (\w+) \((.*)\)", printed):
        heard += (floor,)
        gap = 1 + ["drip", "splash", "puddle"].index(margin)
        expected = quoted(listener.chance(heard, gap if leader == "Chip" else -gap))
        assert odds == expected, (options, len(heard), odds, expected)
    assert len(heard) == len(listener.cycle), printed


if __name__ == "__main__":
    forms = ["boards,stairs", "carpet,tile+boards", "tile+stairs,carpet+boards"]
    for size, form in zip(range(15, 25), itertools.cycle(forms)):
        listener = Listener(size, form)
        for seed in [size, 100 + size]:
            check(listener, form, seed)
