#!/usr/bin/env python3
"""Runs the built program, $PROGRAM, on bays that are hard to plan well in the default time."""
from support.bays import written_bay
from support.program import sheet_for
from support.sheets import check_sheet


def check_lifts(most, bay):
    """The bay has to get this few extra lifts, under either verdict."""
    sheet = sheet_for(bay)
    assert len(check_sheet(bay, sheet)) <= most, sheet[:200]


# The old planner finds 57 in about a second.
FOUR_STACKS = """
stack A:23 B:26 C:25 D:11 E:11
stack F:30 G:30 H:28 I:13
stack J:25 K:29 L:10
stack
"""
PICKUPS = "F I K J H D C A G B L E"
check_lifts(57, written_bay({"height": 5, "reach": 1, "margin": 0}, FOUR_STACKS, PICKUPS))

# The last four stacks alone get 6 at once, however many stand to their left.
TWELVE_STACKS = """
stack AA:21 AB:26 AC:21
stack AD:14 AE:8
stack AF:14 AG:20 AH:8
stack AI:28 AJ:13 AK:21 AL:23
stack AM:21 AN:24 AO:19
stack AP:9 AQ:13 AR:30 AS:10
stack AT:17 AU:29 AV:15
stack AW:16 AX:30 AY:15 AZ:8
stack BA:11 BB:30 BC:19 BD:9
stack BE:21 BF:9
stack BG:17 BH:29
stack BI:30 BJ:22
"""
EIGHT_MORE = "\n".join(TWELVE_STACKS.splitlines()[:9]).replace(" A", " C")
for layout in (TWELVE_STACKS, EIGHT_MORE + TWELVE_STACKS):
    check_lifts(6, written_bay({"height": 5, "reach": 2, "margin": 0}, layout, "BI"))

# Stacks 3 to 7 alone get 9.
ELEVEN_STACKS = """
stack AA:16 AB:13 AC:8
stack AD:18 AE:8 AF:20 AG:15
stack AH:17 AI:10 AJ:18 AK:16
stack AL:15 AM:28
stack AN:15 AO:25 AP:13 AQ:8
stack AR:21 AS:8 AT:8
stack AU:30 AV:30 AW:23 AX:11
stack AY:24 AZ:30 BA:8 BB:9
stack BC:17 BD:8 BE:11 BF:15
stack BG:16 BH:10 BI:11
stack BJ:18 BK:29 BL:8 BM:18
"""
check_lifts(9, written_bay({"height": 5, "reach": 2, "margin": 2}, ELEVEN_STACKS, "AH"))
