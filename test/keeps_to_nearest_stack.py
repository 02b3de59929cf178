#!/usr/bin/env python3
"""A "Shortest plan" passes the nearest empty stack only if a plain search shows that they all do.

That's the rule for bays of up to 8 stacks and 14 containers, which these are.
"""
import functools
import random

from support.bays import Bay
from support.program import run
from support.sheets import check_sheet, nearer_stacks


def made_up_bay(seed):
    """Tall stacks between empty ones, with a short reach, make the choice of stack matter."""
    rng = random.Random(seed)
    limits = {"height": 5, "reach": 2, "margin": 0}
    heights = rng.choice([[4, 5], [5, 3, 4], [3, 3, 3], [4, 3, 2, 4], [2, 3, 3, 3, 3]])
    stacks = [[f"C{at}_{tier}" for tier in range(height)] for at, height in enumerate(heights)]
    for _ in range(rng.randint(2, 3)):
        stacks.insert(rng.randint(0, len(stacks)), [])
    weights = {name: rng.randint(5, 30) for stack in stacks for name in stack}
    pickups = rng.sample(list(weights), rng.randint(4, 8))
    return Bay(limits, weights, stacks, pickups, slot_size=2 if seed % 4 == 0 else 0)


def can_keep_to_nearest(bay, extra_lifts):
    """Only plans that load each truck as soon as they can count."""
    pickups = bay.pickups
    turns = {name: truck // (bay.slot_size or 1) for truck, name in enumerate(pickups)}

    def blockers(stack):
        due = [turns.get(name, len(pickups)) for name in stack]
        return sum(turn > min(due[: tier + 1]) for tier, turn in enumerate(due))

    @functools.cache
    def can_finish(stacks, served, spare):
        if served == len(pickups):
            return True
        if truck := bay.next_truck(stacks, served):
            left = (tuple(name for name in stack if name != pickups[truck - 1]) for stack in stacks)
            return can_finish(tuple(left), served + 1, spare)
        if sum(map(blockers, stacks)) > spare:
            return False
        for source, stack in enumerate(stacks, 1):
            for target, beneath in enumerate(stacks, 1):
                if not stack or not bay.allows(stack[-1], source, target, beneath):
                    continue
                after = list(stacks)
                after[source - 1], after[target - 1] = stack[:-1], beneath + stack[-1:]
                if not nearer_stacks(stacks, source, target):
                    if can_finish(tuple(after), served, spare - 1):
                        return True
        return False

    return can_finish(tuple(map(tuple, bay.stacks)), 0, extra_lifts)


had_to_pass = 0
for seed in range(1000):
    bay = made_up_bay(seed)
    sheet = run(bay, 60).stdout
    assert sheet.startswith("Shortest plan"), f"seed {seed}: {sheet[:200]}"
    lifts = check_sheet(bay, sheet)
    if any(lift.passed for lift in lifts):
        assert not can_keep_to_nearest(bay, len(lifts)), f"seed {seed} passes a stack for nothing"
        had_to_pass += 1
assert had_to_pass >= 10, had_to_pass
