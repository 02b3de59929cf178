#!/usr/bin/env python3
"""Runs the built program, $PROGRAM, on large bays, and replays each sheet from its text alone."""
import os
import random
import re
import subprocess
import time

DEFAULT_SECONDS = 10


def made_up_bay(width, height, count, seed=1, trucks=None):
    rng = random.Random(seed)
    weights = {f"C{number}": rng.randint(8, 30) for number in range(count)}
    stacks = [[] for _ in range(width)]
    slots = rng.sample(list(range(width)) * height, count)
    for name, at in zip(weights, slots):
        stacks[at].append(name)
    return weights, stacks, rng.sample(list(weights), trucks or count * 9 // 10)


def slot_time(truck, slot_size):
    return f"{truck // slot_size:02}:30"


def run(limits, weights, stacks, pickups, seconds, slot_size=None):
    """If `seconds` is None, there's no --time, and the limit should be the default."""
    lines = [f"{name} {value}" for name, value in limits.items()]
    lines += ["stack " + " ".join(f"{name}:{weights[name]}" for name in stack) for stack in stacks]
    if slot_size:
        for at in range(0, len(pickups), slot_size):
            names = " ".join(pickups[at : at + slot_size])
            lines.append(f"slot {slot_time(at, slot_size)} {names}")
    else:
        lines.append("pickup " + " ".join(pickups))
    command = [os.environ["PROGRAM"]] + (["--time", f"{seconds}s"] if seconds else [])
    limit = seconds or DEFAULT_SECONDS
    started = time.monotonic()
    result = subprocess.run(
        command, input="\n".join(lines), text=True, capture_output=True, timeout=limit + 5
    )
    if result.stdout.startswith(("Best plan found in time", "Out of time")):
        assert time.monotonic() - started >= limit, "it gave up before its time limit"
    return result


def drawn_stacks(drawing, width):
    rows = [line.split("|")[1] for line in drawing if "|" in line]
    cells = [re.findall(r"[\[>](\w+)|\(|\.", row) for row in reversed(rows)]
    return [[row[at] for row in cells if row[at]] for at in range(width)]


def next_truck(stacks, pickups, loaded, slot_size):
    """The lowest number whose turn has come and whose container is on top, if there is one."""
    first = len(loaded) // slot_size * slot_size
    tops = [stack[-1] for stack in stacks if stack]
    due = enumerate(pickups[first : first + slot_size], first + 1)
    return next((truck for truck, name in due if name in tops), None)


def nearer_stacks(stacks, source, target):
    """The empty stacks that a lift to an empty stack should prefer, numbered as on the sheet."""
    empty = [number for number, stack in enumerate(stacks, 1) if not stack and number != source]
    empty.sort(key=lambda number: (abs(number - source), number))
    return empty[: empty.index(target)] if target in empty else []


def check_nearest(moves, reach):
    """A lift passes a nearer stack only if a later lift would be out of reach without that."""
    for at, (heading, _, target, nearer) in enumerate(moves):
        for number in nearer:
            trade = {target: number, number: target}
            later = (abs(trade.get(a, a) - trade.get(b, b)) for _, a, b, _ in moves[at:])
            assert max(later) > reach, f"{heading} passes stack {number}"


def replay(sheet, limits, weights, stacks, pickups, slot_size=None):
    verdict, *parts = [part.splitlines() for part in sheet.split("\n\n")]
    calls = parts.pop(0) if slot_size else None
    _legend, start, *lifts = parts
    assert drawn_stacks(start, len(stacks)) == stacks
    loaded, moves, reach = [], [], limits.get("reach", len(stacks))
    for heading, *drawing in lifts:
        truck = next_truck(stacks, pickups, loaded, slot_size or 1)
        pattern = r"Lift \d+ of \d+: (move|load) (\w+) \((\d+) t\) from stack (\d+) \w+ \w+ (\d+)"
        verb, name, weight, source, target = re.fullmatch(pattern, heading).groups()
        assert stacks[int(source) - 1].pop() == name and weights[name] == int(weight), heading
        if verb == "load":
            assert int(target) == truck and name == pickups[truck - 1], heading
            loaded.append(truck - 1)
        else:
            assert truck is None, heading
            beneath = stacks[int(target) - 1]
            assert 0 < abs(int(target) - int(source)) <= reach, heading
            assert len(beneath) < limits["height"], heading
            assert all(weights[name] - weights[low] <= limits["margin"] for low in beneath), heading
            ends = int(source), int(target)
            moves.append((heading, *ends, nearer_stacks(stacks, *ends)))
            beneath.append(name)
        assert drawn_stacks(drawing, len(stacks)) == stacks, heading
    assert len(loaded) == len(pickups)
    check_nearest(moves, reach)
    extra = len(lifts) - len(pickups)
    assert f": {extra} extra lift{'' if extra == 1 else 's'}." in verdict[0]
    if slot_size:
        assert calls == ["Call the trucks in this order"] + [
            f"  truck {at + 1} for {pickups[at]}, slot {slot_time(at, slot_size)}" for at in loaded
        ]


def check_sheet(limits, bay, seconds, verdict, slot_size=None):
    result = run(limits, *bay, seconds, slot_size)
    assert result.returncode == 0 and result.stdout.startswith(verdict), result.stdout[:200]
    replay(result.stdout, limits, *bay, slot_size)


def check_plan(width, height, count, seconds, verdict, slot_size=None, reach=4, **choices):
    limits = {"height": height, "margin": 18} | ({"reach": reach} if reach else {})
    check_sheet(limits, made_up_bay(width, height, count, **choices), seconds, verdict, slot_size)


check_plan(6, 5, 24, 60, "Shortest plan")
check_plan(30, 8, 170, 5, "Best plan found in time")
check_plan(30, 8, 170, None, "Best plan found in time")
check_plan(30, 8, 170, 5, "Best plan found in time", slot_size=4)
check_plan(30, 8, 170, 60, "Shortest plan", slot_size=170)
for seed in range(20):
    for slot_size in (4, 8):
        check_plan(6, 5, 24, None, "Shortest plan", slot_size, seed=seed, trucks=24)

# With no reach line, every lift to an empty stack has to go to the nearest.
check_plan(30, 8, 170, 3, "Best plan found in time", reach=None)
check_plan(30, 8, 170, 3, "Best plan found in time", slot_size=4, reach=None)
for seed in range(20):
    check_plan(10, 5, 24, None, "Shortest plan", reach=None, seed=seed, trucks=24)


def crowded_bay(empty_stacks):
    """With reach 2, its shortest plan passes an empty stack. No W can be lifted or set down on."""
    weights = {"A": 20, "B": 20, "C": 20, "D": 30, "E": 30, "F": 20}
    walls = [[f"W{at}{tier}" for tier in range(3)] for at in range(2)]
    weights |= {name: 40 for wall in walls for name in wall}
    stacks = [[], [], ["C", "A", "B"], ["D", "E", "F"]] + walls
    return weights, stacks + [[] for _ in range(empty_stacks)], ["A", "D"]


# The search for a nearer stack comes to nothing here, and mustn't outlast the time limit.
crowded = {"height": 3, "reach": 2, "margin": 0, "capacity": 30}
check_sheet(crowded, crowded_bay(0), 1, "Shortest plan: 3 extra lifts")
assert run(crowded, *crowded_bay(100_000), 1).returncode in (0, 4)

# Far beyond any real bay, it still stops on time, and doesn't call the bay impossible.
huge = run({"height": 3, "reach": 2}, *made_up_bay(10_000, 3, 15_000), 1)
assert huge.returncode == 4 and huge.stdout.startswith("Out of time"), huge.stdout[:200]


def check_stops(stacks):
    """Its weights keep the first beam from a plan, so that each of the searches gets a turn."""
    weights = {name: 9 if name in ("A", "B") else 1 for stack in stacks for name in stack}
    result = run({"height": 3, "reach": 1, "margin": 0}, weights, stacks, ["A"], 1)
    assert result.returncode in (0, 4), result.stdout[:200] + result.stderr


# No step may take long, wherever the containers are among the stacks, and however many there are.
knot = [["Z", "Y"], ["A", "B"], ["C"]]
for gap in (100_000, 1_000, 10):
    others = [[f"C{at}"] if at % gap == gap // 2 else [] for at in range(100_000)]
    for at in (0, 50_000, 100_000):
        check_stops(others[:at] + knot + others[at:])
check_stops([[] for _ in range(100_000)] + knot)


def check_huge_slot(stacks, height):
    """Every N is in one slot with A, which is walled in by containers that can't be lifted."""
    left, right = ([f"{side}{tier}" for tier in range(height)] for side in "WV")
    stacks = [left, ["A", "B"], ["C"], right] + stacks
    names = [name for stack in stacks for name in stack]
    weights = {name: {"W": 10, "V": 10, "A": 9, "B": 9}.get(name[0], 1) for name in names}
    due = [name for name in names if name[0] in "AN"]
    random.Random(1).shuffle(due)
    limits = {"height": height, "reach": 1, "margin": 0, "capacity": 9}
    result = run(limits, weights, stacks, due, 1, slot_size=len(due))
    assert result.returncode == 4, result.stdout[:200] + result.stderr


# Nor may a huge slot hold it up, whether its containers are free, covered, or on one another.
check_huge_slot([[f"N{at}"] for at in range(60_000)], 3)
check_huge_slot([[f"N{at}", f"X{at}"] for at in range(30_000)], 3)
check_huge_slot([[f"N{at}_{tier}" for tier in range(200)] + [f"X{at}"] for at in range(200)], 300)
