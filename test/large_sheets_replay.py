#!/usr/bin/env python3
"""A large bay gets a sheet that replays, keeps to the nearest stacks and has no needless lift."""
from support.bays import random_bay
from support.program import sheet_for
from support.sheets import check_sheet


def check_plan(width, height, count, seconds, verdict, reach=4, **choices):
    limits = {"height": height, "margin": 18} | ({"reach": reach} if reach else {})
    bay = random_bay(limits, width, count, **choices)
    check_sheet(bay, sheet_for(bay, seconds, verdict))


check_plan(6, 5, 24, 60, "Shortest plan")
check_plan(30, 8, 170, 5, "Best plan found in time")
check_plan(30, 8, 170, 5, "Best plan found in time", slot_size=4)
check_plan(30, 8, 170, 60, "Shortest plan", slot_size=170)
for seed in range(20):
    for slot_size in (4, 8):
        check_plan(6, 5, 24, None, "Shortest plan", slot_size=slot_size, seed=seed, trucks=24)

# With no reach line, every lift to an empty stack has to go to the nearest.
check_plan(30, 8, 170, 3, "Best plan found in time", reach=None)
check_plan(30, 8, 170, 3, "Best plan found in time", slot_size=4, reach=None)
for seed in range(20):
    check_plan(10, 5, 24, None, "Shortest plan", reach=None, seed=seed, trucks=24)
