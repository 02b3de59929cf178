#!/usr/bin/env python3
"""Runs the built program, $PROGRAM, on bays that are hard to plan well in the default time."""
from sheets import replay, run


def check_lifts(most, limits, layout, pickups):
    """The bay has to get this few extra lifts, under either verdict. `layout` has a stack a line."""
    lines = [[word.split(":") for word in line.split()[1:]] for line in layout.strip().splitlines()]
    weights = {name: int(tonnes) for line in lines for name, tonnes in line}
    bay = weights, [[name for name, _ in line] for line in lines], pickups.split()
    result = run(limits, *bay, None)
    assert result.returncode == 0, result.stdout + result.stderr
    replay(result.stdout, limits, *bay)
    assert result.stdout.count(": move ") <= most, result.stdout[:200]


# The old planner finds 57 in about a second.
FOUR_STACKS = """
stack A:23 B:26 C:25 D:11 E:11
stack F:30 G:30 H:28 I:13
stack J:25 K:29 L:10
stack
"""
check_lifts(57, {"height": 5, "reach": 1, "margin": 0}, FOUR_STACKS, "F I K J H D C A G B L E")
