#!/usr/bin/env python3
"""A wide bay does as well as any five neighboring stacks that hold all its trucks' containers.

If those alone get a plan in a quarter of a second, the whole bay has to get one that's no longer in
the default time. To fit more bays in, the made-up ones get a fifth of both.
"""
import dataclasses
import random

from support.bays import Bay, written_bay
from support.program import run, sheet_for
from support.sheets import check_sheet

ALONE_SECONDS, WHOLE_SECONDS = 0.05, 2


def made_up_bay(seed):
    rng = random.Random(seed)
    width = rng.randint(6, 20)
    limits = {"height": 5, "reach": rng.choice([1, 2, 2, 3]), "margin": rng.choice([0, 2])}
    stacks = [[f"C{at}_{tier}" for tier in range(rng.choice([2, 3, 4, 4]))] for at in range(width)]
    weights = {name: rng.randint(8, 30) for stack in stacks for name in stack}
    first = rng.randint(0, width - 5)
    near = [name for stack in stacks[first : first + 5] for name in stack[:-1]]
    return Bay(limits, weights, stacks, rng.sample(near, rng.choice([1, 1, 2, 3])))


def fives_of(bay):
    """Each run of five stacks that holds all the trucks' containers, as a bay of its own."""
    for first in range(len(bay.stacks) - 4):
        five = bay.stacks[first : first + 5]
        if set(bay.pickups) <= {name for stack in five for name in stack}:
            yield dataclasses.replace(bay, stacks=five)


def extra_lifts(bay, seconds):
    result = run(bay, seconds)
    assert result.returncode in (0, 1, 4), result.stderr
    return len(check_sheet(bay, result.stdout)) if result.returncode == 0 else None


def check_lifts(most, bay):
    """The bay has to get this few extra lifts in the default time, under either verdict."""
    sheet = sheet_for(bay)
    assert len(check_sheet(bay, sheet)) <= most, sheet[:200]


# The last four stacks alone get 6 at once, however many stand to their left.
TWELVE_STACKS = """
stack AA:21 AB:26 AC:21
stack AD:14 AE:8
stack AF:14 AG:20 AH:8
stack AI:28 AJ:13 AK:21 AL:23
stack AM:21 AN:24 AO:19
stack AP:9 AQ:13 AR:30 AS:10
stack AT:17 AU:29 AV:15
stack AW:16 AX:30 AY:15 AZ:8
stack BA:11 BB:30 BC:19 BD:9
stack BE:21 BF:9
stack BG:17 BH:29
stack BI:30 BJ:22
"""
EIGHT_MORE = "\n".join(TWELVE_STACKS.splitlines()[:9]).replace(" A", " C")
for layout in (TWELVE_STACKS, EIGHT_MORE + TWELVE_STACKS):
    check_lifts(6, written_bay({"height": 5, "reach": 2, "margin": 0}, layout, "BI"))

# Stacks 3 to 7 alone get 9.
ELEVEN_STACKS = """
stack AA:16 AB:13 AC:8
stack AD:18 AE:8 AF:20 AG:15
stack AH:17 AI:10 AJ:18 AK:16
stack AL:15 AM:28
stack AN:15 AO:25 AP:13 AQ:8
stack AR:21 AS:8 AT:8
stack AU:30 AV:30 AW:23 AX:11
stack AY:24 AZ:30 BA:8 BB:9
stack BC:17 BD:8 BE:11 BF:15
stack BG:16 BH:10 BI:11
stack BJ:18 BK:29 BL:8 BM:18
"""
check_lifts(9, written_bay({"height": 5, "reach": 2, "margin": 2}, ELEVEN_STACKS, "AH"))

compared = 0
for seed in range(80):
    bay = made_up_bay(seed)
    alone = [extra_lifts(five, ALONE_SECONDS) for five in fives_of(bay)]
    fewest = min((lifts for lifts in alone if lifts is not None), default=None)
    if fewest is not None:
        whole = extra_lifts(bay, WHOLE_SECONDS)
        assert whole is not None and whole <= fewest, f"seed {seed}: {whole}, and alone {alone}"
        compared += 1
assert compared >= 40, compared
