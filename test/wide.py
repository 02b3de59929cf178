#!/usr/bin/env python3
"""Runs the built program, $PROGRAM, on wide, tight bays whose trucks are all within five stacks.

If five stacks alone get a plan in a quarter of a second, the whole bay has to get one that's no
longer in the default time. To fit more bays in, this gives both a fifth of that.
"""
import random

from sheets import replay, run

ALONE_SECONDS, WHOLE_SECONDS = 0.05, 2


def made_up_bay(seed):
    rng = random.Random(seed)
    width = rng.randint(6, 20)
    limits = {"height": 5, "reach": rng.choice([1, 2, 2, 3]), "margin": rng.choice([0, 2])}
    stacks = [[f"C{at}_{tier}" for tier in range(rng.choice([2, 3, 4, 4]))] for at in range(width)]
    weights = {name: rng.randint(8, 30) for stack in stacks for name in stack}
    first = rng.randint(0, width - 5)
    near = [name for stack in stacks[first : first + 5] for name in stack[:-1]]
    return limits, weights, stacks, rng.sample(near, rng.choice([1, 1, 2, 3]))


def extra_lifts(limits, weights, stacks, pickups, seconds):
    result = run(limits, weights, stacks, pickups, seconds)
    assert result.returncode in (0, 1, 4), result.stderr
    if result.returncode != 0:
        return None
    replay(result.stdout, limits, weights, [list(stack) for stack in stacks], pickups)
    return result.stdout.count(": move ")


compared = 0
for seed in range(80):
    limits, weights, stacks, pickups = made_up_bay(seed)
    fives = [stacks[first : first + 5] for first in range(len(stacks) - 4)]
    fives = [five for five in fives if set(pickups) <= {name for stack in five for name in stack}]
    alone = [extra_lifts(limits, weights, five, pickups, ALONE_SECONDS) for five in fives]
    fewest = min((lifts for lifts in alone if lifts is not None), default=None)
    if fewest is not None:
        whole = extra_lifts(limits, weights, stacks, pickups, WHOLE_SECONDS)
        assert whole is not None and whole <= fewest, f"seed {seed}: {whole}, and alone {alone}"
        compared += 1
assert compared >= 40, compared
