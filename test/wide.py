#!/usr/bin/env python3
"""Runs the built program, $PROGRAM, on wide, tight bays whose trucks are all within five stacks.

If five stacks alone get a plan in a quarter of a second, the whole bay has to get one that's no
longer in the default time. To fit more bays in, this gives both a fifth of that.
"""
import dataclasses
import random

from support.bays import Bay
from support.program import run
from support.sheets import check_sheet

ALONE_SECONDS, WHOLE_SECONDS = 0.05, 2


def made_up_bay(seed):
    rng = random.Random(seed)
    width = rng.randint(6, 20)
    limits = {"height": 5, "reach": rng.choice([1, 2, 2, 3]), "margin": rng.choice([0, 2])}
    stacks = [[f"C{at}_{tier}" for tier in range(rng.choice([2, 3, 4, 4]))] for at in range(width)]
    weights = {name: rng.randint(8, 30) for stack in stacks for name in stack}
    first = rng.randint(0, width - 5)
    near = [name for stack in stacks[first : first + 5] for name in stack[:-1]]
    return Bay(limits, weights, stacks, rng.sample(near, rng.choice([1, 1, 2, 3])))


def fives_of(bay):
    """Each run of five stacks that holds all the trucks' containers, as a bay of its own."""
    for first in range(len(bay.stacks) - 4):
        five = bay.stacks[first : first + 5]
        if set(bay.pickups) <= {name for stack in five for name in stack}:
            yield dataclasses.replace(bay, stacks=five)


def extra_lifts(bay, seconds):
    result = run(bay, seconds)
    assert result.returncode in (0, 1, 4), result.stderr
    return len(check_sheet(bay, result.stdout)) if result.returncode == 0 else None


compared = 0
for seed in range(80):
    bay = made_up_bay(seed)
    alone = [extra_lifts(five, ALONE_SECONDS) for five in fives_of(bay)]
    fewest = min((lifts for lifts in alone if lifts is not None), default=None)
    if fewest is not None:
        whole = extra_lifts(bay, WHOLE_SECONDS)
        assert whole is not None and whole <= fewest, f"seed {seed}: {whole}, and alone {alone}"
        compared += 1
assert compared >= 40, compared
