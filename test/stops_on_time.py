#!/usr/bin/env python3
"""The search stops at its time limit, however large the bay, and says so only once it has.

`run` times each of these, and fails if it's too late or too early.
"""
import random

from support.bays import Bay, random_bay
from support.program import run, sheet_for
from support.sheets import check_sheet


def crowded_bay(empty_stacks):
    """With reach 2, its shortest plan passes an empty stack. No W can be lifted or set down on."""
    weights = {"A": 20, "B": 20, "C": 20, "D": 30, "E": 30, "F": 20}
    walls = [[f"W{at}{tier}" for tier in range(3)] for at in range(2)]
    weights |= {name: 40 for wall in walls for name in wall}
    stacks = [[], [], ["C", "A", "B"], ["D", "E", "F"]] + walls
    limits = {"height": 3, "reach": 2, "margin": 0, "capacity": 30}
    return Bay(limits, weights, stacks + [[] for _ in range(empty_stacks)], ["A", "D"])


def check_stops(stacks):
    """Its weights keep the first beam from a plan, so that each of the searches gets to run."""
    weights = {name: 9 if name in ("A", "B") else 1 for stack in stacks for name in stack}
    result = run(Bay({"height": 3, "reach": 1, "margin": 0}, weights, stacks, ["A"]), 1)
    assert result.returncode in (0, 4), result.stdout[:200] + result.stderr


def check_huge_slot(stacks, height):
    """Every N is in one slot with A, which is walled in by containers that can't be lifted."""
    left, right = ([f"{side}{tier}" for tier in range(height)] for side in "WV")
    stacks = [left, ["A", "B"], ["C"], right] + stacks
    names = [name for stack in stacks for name in stack]
    weights = {name: {"W": 10, "V": 10, "A": 9, "B": 9}.get(name[0], 1) for name in names}
    due = [name for name in names if name[0] in "AN"]
    random.Random(1).shuffle(due)
    limits = {"height": height, "reach": 1, "margin": 0, "capacity": 9}
    result = run(Bay(limits, weights, stacks, due, slot_size=len(due)), 1)
    assert result.returncode == 4, result.stdout[:200] + result.stderr


# With no --time it takes the default, and what it has by then is a whole sheet.
large = random_bay({"height": 8, "margin": 18, "reach": 4}, 30, 170)
check_sheet(large, sheet_for(large, verdict="Best plan found in time"))

# The search for a nearer stack comes to nothing here, and mustn't outlast the time limit.
check_sheet(crowded_bay(0), sheet_for(crowded_bay(0), 1, "Shortest plan: 3 extra lifts"))
assert run(crowded_bay(100_000), 1).returncode in (0, 4)

# Far beyond any real bay, it still stops on time, and doesn't call the bay impossible.
huge = run(random_bay({"height": 3, "reach": 2}, 10_000, 15_000), 1)
assert huge.returncode == 4 and huge.stdout.startswith("Out of time"), huge.stdout[:200]

# No step may take long, wherever the containers are among the stacks, and however many there are.
knot = [["Z", "Y"], ["A", "B"], ["C"]]
for gap in (100_000, 1_000, 10):
    others = [[f"C{at}"] if at % gap == gap // 2 else [] for at in range(100_000)]
    for at in (0, 50_000, 100_000):
        check_stops(others[:at] + knot + others[at:])
check_stops([[] for _ in range(100_000)] + knot)

# A huge slot mustn't hold it up, whether its containers are free, covered, or on one another.
check_huge_slot([[f"N{at}"] for at in range(60_000)], 3)
check_huge_slot([[f"N{at}", f"X{at}"] for at in range(30_000)], 3)
check_huge_slot([[f"N{at}_{tier}" for tier in range(200)] + [f"X{at}"] for at in range(200)], 300)
