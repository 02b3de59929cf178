"""Runs the built program, $PROGRAM, for the scripts, and replays a sheet from its text alone."""
import os
import re
import subprocess
import time

DEFAULT_SECONDS = 10


def slot_time(truck, slot_size):
    return f"{truck // slot_size:02}:30"


def run(limits, weights, stacks, pickups, seconds, slot_size=None):
    """If `seconds` is None, there's no --time, and the limit should be the default."""
    lines = [f"{name} {value}" for name, value in limits.items()]
    lines += ["stack " + " ".join(f"{name}:{weights[name]}" for name in stack) for stack in stacks]
    if slot_size:
        for at in range(0, len(pickups), slot_size):
            names = " ".join(pickups[at : at + slot_size])
            lines.append(f"slot {slot_time(at, slot_size)} {names}")
    else:
        lines.append("pickup " + " ".join(pickups))
    command = [os.environ["PROGRAM"]] + (["--time", f"{seconds}s"] if seconds else [])
    limit = seconds or DEFAULT_SECONDS
    started = time.monotonic()
    result = subprocess.run(
        command, input="\n".join(lines), text=True, capture_output=True, timeout=limit + 5
    )
    if result.stdout.startswith(("Best plan found in time", "Out of time")):
        assert time.monotonic() - started >= limit, "it gave up before its time limit"
    return result


def drawn_stacks(drawing, width):
    rows = [line.split("|")[1] for line in drawing if "|" in line]
    cells = [re.findall(r"[\[>](\w+)|\(|\.", row) for row in reversed(rows)]
    return [[row[at] for row in cells if row[at]] for at in range(width)]


def next_truck(stacks, pickups, loaded, slot_size):
    """The lowest number whose turn has come and whose container is on top, if there is one."""
    first = len(loaded) // slot_size * slot_size
    tops = [stack[-1] for stack in stacks if stack]
    due = enumerate(pickups[first : first + slot_size], first + 1)
    return next((truck for truck, name in due if name in tops), None)


def nearer_stacks(stacks, source, target):
    """The empty stacks that a lift to an empty stack should prefer, numbered as on the sheet."""
    empty = [number for number, stack in enumerate(stacks, 1) if not stack and number != source]
    empty.sort(key=lambda number: (abs(number - source), number))
    return empty[: empty.index(target)] if target in empty else []


def check_nearest(moves, reach):
    """A lift passes a nearer stack only if a later lift would be out of reach without that."""
    for at, (heading, _, target, nearer) in enumerate(moves):
        for number in nearer:
            trade = {target: number, number: target}
            later = (abs(trade.get(a, a) - trade.get(b, b)) for _, a, b, _ in moves[at:])
            assert max(later) > reach, f"{heading} passes stack {number}"


def is_allowed(limits, weights, name, source, target, beneath):
    return (
        0 < abs(target - source) <= limits.get("reach", abs(target - source))
        and len(beneath) < limits["height"]
        and all(weights[name] - weights[low] <= limits["margin"] for low in beneath)
    )


def can_be_made(lifts, limits, weights, start):
    """Each lift names a container and its new stack, or None for its truck."""
    stacks = dict(enumerate(map(list, start), 1))
    places = {name: number for number, stack in stacks.items() for name in stack}
    for name, target in lifts:
        source = places[name]
        if target == source:
            continue
        if stacks[source].pop() != name:
            return False
        if target:
            if not is_allowed(limits, weights, name, source, target, stacks[target]):
                return False
            stacks[target].append(name)
            places[name] = target
    return True


def check_needed(lifts, limits, weights, start):
    assert can_be_made(lifts, limits, weights, start)
    for at, (_, target) in enumerate(lifts):
        others = lifts[:at] + lifts[at + 1 :]
        assert not (target and can_be_made(others, limits, weights, start)), f"drop lift {at + 1}"


def replay(sheet, limits, weights, stacks, pickups, slot_size=None):
    """Returns the extra lifts, each with its heading, its two stacks and those that it passes."""
    verdict, *parts = [part.splitlines() for part in sheet.split("\n\n")]
    calls = parts.pop(0) if slot_size else None
    _legend, start, *lifts = parts
    assert drawn_stacks(start, len(stacks)) == stacks
    loaded, moves, reach = [], [], limits.get("reach", len(stacks))
    before, lifted = [list(stack) for stack in stacks], []
    for heading, *drawing in lifts:
        truck = next_truck(stacks, pickups, loaded, slot_size or 1)
        pattern = r"Lift \d+ of \d+: (move|load) (\w+) \((\d+) t\) from stack (\d+) \w+ \w+ (\d+)"
        verb, name, weight, source, target = re.fullmatch(pattern, heading).groups()
        assert stacks[int(source) - 1].pop() == name and weights[name] == int(weight), heading
        lifted.append((name, int(target) if verb == "move" else None))
        if verb == "load":
            assert int(target) == truck and name == pickups[truck - 1], heading
            loaded.append(truck - 1)
        else:
            assert truck is None, heading
            beneath = stacks[int(target) - 1]
            ends = int(source), int(target)
            assert is_allowed(limits, weights, name, *ends, beneath), heading
            moves.append((heading, *ends, nearer_stacks(stacks, *ends)))
            beneath.append(name)
        assert drawn_stacks(drawing, len(stacks)) == stacks, heading
    assert len(loaded) == len(pickups)
    check_nearest(moves, reach)
    check_needed(lifted, limits, weights, before)
    extra = len(lifts) - len(pickups)
    assert f": {extra} extra lift{'' if extra == 1 else 's'}." in verdict[0]
    if slot_size:
        assert calls == ["Call the trucks in this order"] + [
            f"  truck {at + 1} for {pickups[at]}, slot {slot_time(at, slot_size)}" for at in loaded
        ]
    return moves


def check_sheet(limits, bay, seconds, verdict, slot_size=None):
    result = run(limits, *bay, seconds, slot_size)
    assert result.returncode == 0 and result.stdout.startswith(verdict), result.stdout[:200]
    replay(result.stdout, limits, *bay, slot_size)
