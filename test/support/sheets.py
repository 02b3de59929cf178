"""Checks a sheet from its text alone. Stacks and trucks are numbered as on the sheet."""
import collections
import re

# `target` is None for a truck. `passed` has the empty stacks that it should have preferred.
Lift = collections.namedtuple("Lift", "heading name source target passed")

HEADING = r"Lift \d+ of \d+: (move|load) (\w+) \((\d+) t\) from stack (\d+) \w+ \w+ (\d+)"


def check_sheet(bay, sheet):
    """Checks all that holds of every sheet, and returns its extra lifts."""
    lifts = replay(bay, sheet)
    extra_lifts = [lift for lift in lifts if lift.target]
    check_nearest_stacks(bay, extra_lifts)
    check_no_needless_lift(bay, lifts)
    return extra_lifts


def replay(bay, sheet):
    """Returns the sheet's lifts.

    They have to be legal, to load each truck as soon as they can, and to agree with the drawings,
    the verdict's count and the gate's list.
    """
    verdict, *parts = [part.splitlines() for part in sheet.split("\n\n")]
    calls = parts.pop(0) if bay.slot_size else None
    _legend, start, *pictures = parts
    stacks, loaded, lifts = bay.copy_stacks(), [], []
    assert drawn_stacks(start, len(stacks)) == stacks
    for heading, *drawing in pictures:
        truck = bay.next_truck(stacks, len(loaded))
        verb, name, *numbers = re.fullmatch(HEADING, heading).groups()
        weight, source, target = map(int, numbers)
        assert stacks[source - 1].pop() == name and bay.weights[name] == weight, heading
        if verb == "load":
            assert target == truck and name == bay.pickups[truck - 1], heading
            lifts.append(Lift(heading, name, source, None, []))
            loaded.append(truck - 1)
        else:
            assert truck is None and bay.allows(name, source, target, stacks[target - 1]), heading
            lifts.append(Lift(heading, name, source, target, nearer_stacks(stacks, source, target)))
            stacks[target - 1].append(name)
        assert drawn_stacks(drawing, len(stacks)) == stacks, heading
    assert len(loaded) == len(bay.pickups)
    extra = len(lifts) - len(loaded)
    assert f": {extra} extra lift{'' if extra == 1 else 's'}." in verdict[0]
    if bay.slot_size:
        assert calls == ["Call the trucks in this order"] + [
            f"  truck {at + 1} for {bay.pickups[at]}, slot {bay.slot_time(at)}" for at in loaded
        ]
    return lifts


def drawn_stacks(drawing, width):
    rows = [line.split("|")[1] for line in drawing if "|" in line]
    cells = [re.findall(r"[\[>](\w+)|\(|\.", row) for row in reversed(rows)]
    return [[row[at] for row in cells if row[at]] for at in range(width)]


def nearer_stacks(stacks, source, target):
    """The empty stacks that a lift to an empty stack should prefer."""
    empty = [number for number, stack in enumerate(stacks, 1) if not stack and number != source]
    empty.sort(key=lambda number: (abs(number - source), number))
    return empty[: empty.index(target)] if target in empty else []


def check_nearest_stacks(bay, extra_lifts):
    """A lift passes a nearer stack only if a later lift would be out of reach without that."""
    for at, lift in enumerate(extra_lifts):
        for number in lift.passed:
            trade = {lift.target: number, number: lift.target}
            ends = ((later.source, later.target) for later in extra_lifts[at:])
            farthest = max(abs(trade.get(a, a) - trade.get(b, b)) for a, b in ends)
            assert farthest > bay.reach(), f"{lift.heading} passes stack {number}"


def check_no_needless_lift(bay, lifts):
    assert can_be_made(bay, lifts)
    for at, lift in enumerate(lifts):
        others = lifts[:at] + lifts[at + 1 :]
        assert not (lift.target and can_be_made(bay, others)), f"{lift.heading} could be left out"


def can_be_made(bay, lifts):
    """Each lift takes its container from wherever that is, and is skipped if it's there already."""
    stacks = dict(enumerate(bay.copy_stacks(), 1))
    places = {name: number for number, stack in stacks.items() for name in stack}
    for lift in lifts:
        source = places[lift.name]
        if lift.target == source:
            continue
        if stacks[source].pop() != lift.name:
            return False
        if lift.target:
            if not bay.allows(lift.name, source, lift.target, stacks[lift.target]):
                return False
            stacks[lift.target].append(lift.name)
            places[lift.name] = lift.target
    return True
