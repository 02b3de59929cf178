#!/usr/bin/env python3
"""A bay that the old planner solves within a second gets as few lifts in the default time.

This tries one such bay, with the whole of that time. old_planner.sh tries many, with a share of it.
"""
from support.bays import written_bay
from support.program import sheet_for
from support.sheets import check_sheet

# The old planner finds 57 extra lifts in about a second.
LAYOUT = """
stack A:23 B:26 C:25 D:11 E:11
stack F:30 G:30 H:28 I:13
stack J:25 K:29 L:10
stack
"""

bay = written_bay({"height": 5, "reach": 1, "margin": 0}, LAYOUT, "F I K J H D C A G B L E")
sheet = sheet_for(bay)
assert len(check_sheet(bay, sheet)) <= 57, sheet[:200]
