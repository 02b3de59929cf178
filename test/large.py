#!/usr/bin/env python3
"""Runs the built program, $PROGRAM, on large bays, and replays each sheet from its text alone."""
import os
import random
import re
import subprocess
import time

DEFAULT_SECONDS = 10


def made_up_bay(width, height, count):
    rng = random.Random(1)
    weights = {f"C{number}": rng.randint(8, 30) for number in range(count)}
    stacks = [[] for _ in range(width)]
    slots = rng.sample(list(range(width)) * height, count)
    for name, at in zip(weights, slots):
        stacks[at].append(name)
    return weights, stacks, rng.sample(list(weights), count * 9 // 10)


def run(limits, weights, stacks, pickups, seconds):
    """If `seconds` is None, there's no --time, and the limit should be the default."""
    lines = [f"{name} {value}" for name, value in limits.items()]
    lines += ["stack " + " ".join(f"{name}:{weights[name]}" for name in stack) for stack in stacks]
    lines.append("pickup " + " ".join(pickups))
    command = [os.environ["PROGRAM"]] + (["--time", f"{seconds}s"] if seconds else [])
    limit = seconds or DEFAULT_SECONDS
    started = time.monotonic()
    result = subprocess.run(
        command, input="\n".join(lines), text=True, capture_output=True, timeout=limit + 5
    )
    if result.stdout.startswith(("Best plan found in time", "Out of time")):
        assert time.monotonic() - started >= limit, "it gave up before its time limit"
    return result


def drawn_stacks(drawing, width):
    rows = [line.split("|")[1] for line in drawing if "|" in line]
    cells = [re.findall(r"[\[>](\w+)|\(|\.", row) for row in reversed(rows)]
    return [[row[at] for row in cells if row[at]] for at in range(width)]


def replay(sheet, limits, weights, stacks, pickups):
    verdict, _legend, start, *lifts = [part.splitlines() for part in sheet.split("\n\n")]
    assert drawn_stacks(start, len(stacks)) == stacks
    loaded = []
    for heading, *drawing in lifts:
        pattern = r"Lift \d+ of \d+: (move|load) (\w+) \((\d+) t\) from stack (\d+) \w+ \w+ (\d+)"
        verb, name, weight, source, target = re.fullmatch(pattern, heading).groups()
        assert stacks[int(source) - 1].pop() == name and weights[name] == int(weight), heading
        if verb == "load":
            loaded.append(name)
            assert len(loaded) == int(target), heading
        else:
            beneath = stacks[int(target) - 1]
            assert 0 < abs(int(target) - int(source)) <= limits["reach"], heading
            assert len(beneath) < limits["height"], heading
            assert all(weights[name] - weights[low] <= limits["margin"] for low in beneath), heading
            beneath.append(name)
        assert drawn_stacks(drawing, len(stacks)) == stacks, heading
    assert loaded == pickups
    assert f": {len(lifts) - len(pickups)} extra lifts." in verdict[0]


def check_plan(width, height, count, seconds, verdict):
    limits = {"height": height, "reach": 4, "margin": 18}
    bay = made_up_bay(width, height, count)
    result = run(limits, *bay, seconds)
    assert result.returncode == 0 and result.stdout.startswith(verdict), result.stdout[:200]
    replay(result.stdout, limits, *bay)


check_plan(6, 5, 24, 60, "Shortest plan")
check_plan(30, 8, 170, 5, "Best plan found in time")
check_plan(30, 8, 170, None, "Best plan found in time")

# Far beyond any real bay, it still stops on time, and doesn't call the bay impossible.
huge = run({"height": 3, "reach": 2}, *made_up_bay(10_000, 3, 15_000), 1)
assert huge.returncode == 4 and huge.stdout.startswith("Out of time"), huge.stdout[:200]


def check_stops(stacks):
    """Its weights keep the first beam from a plan, so that each of the searches gets a turn."""
    weights = {name: 9 if name in ("A", "B") else 1 for stack in stacks for name in stack}
    result = run({"height": 3, "reach": 1, "margin": 0}, weights, stacks, ["A"], 1)
    assert result.returncode in (0, 4), result.stdout[:200] + result.stderr


# No step may take long, wherever the containers are among the stacks, and however many there are.
knot = [["Z", "Y"], ["A", "B"], ["C"]]
for gap in (100_000, 1_000, 10):
    others = [[f"C{at}"] if at % gap == gap // 2 else [] for at in range(100_000)]
    for at in (0, 50_000, 100_000):
        check_stops(others[:at] + knot + others[at:])
check_stops([[] for _ in range(100_000)] + knot)
