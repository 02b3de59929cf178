"""A bay as the scripts hold it, with the rules that a sheet for it has to keep."""
import dataclasses
import random


@dataclasses.dataclass(frozen=True)
class Bay:
    limits: dict  # the height, reach, capacity and margin lines
    weights: dict  # in tonnes, by name
    stacks: list  # each with its names from the ground up
    pickups: list
    slot_size: int = 0  # the trucks in each time slot, or 0 for a pickup line

    def slot_time(self, truck):
        return f"{truck // self.slot_size:02}:30"

    def text(self):
        lines = [f"{name} {value}" for name, value in self.limits.items()]
        for stack in self.stacks:
            lines.append("stack " + " ".join(f"{name}:{self.weights[name]}" for name in stack))
        if self.slot_size:
            for at in range(0, len(self.pickups), self.slot_size):
                names = " ".join(self.pickups[at : at + self.slot_size])
                lines.append(f"slot {self.slot_time(at)} {names}")
        else:
            lines.append("pickup " + " ".join(self.pickups))
        return "\n".join(lines)

    def copy_stacks(self):
        return [list(stack) for stack in self.stacks]

    def reach(self):
        return self.limits.get("reach", len(self.stacks))

    def allows(self, name, source, target, beneath):
        """Whether the container may go from one stack to another, on top of those `beneath`."""
        weight = self.weights[name]
        return (
            0 < abs(target - source) <= self.reach()
            and len(beneath) < self.limits["height"]
            and all(weight - self.weights[low] <= self.limits["margin"] for low in beneath)
        )

    def next_truck(self, stacks, served):
        """The lowest number whose turn has come and whose container is on top, if there is one."""
        size = self.slot_size or 1
        first = served // size * size
        tops = [stack[-1] for stack in stacks if stack]
        due = enumerate(self.pickups[first : first + size], first + 1)
        return next((truck for truck, name in due if name in tops), None)


def written_bay(limits, layout, pickups):
    """The layout has a stack line for each stack, and `pickups` has names with spaces between."""
    lines = [[word.split(":") for word in line.split()[1:]] for line in layout.strip().splitlines()]
    weights = {name: int(tonnes) for line in lines for name, tonnes in line}
    return Bay(limits, weights, [[name for name, _ in line] for line in lines], pickups.split())


def random_bay(limits, width, count, seed=1, trucks=None, slot_size=0):
    """It has `count` containers. Unless `trucks` says otherwise, nine in ten are picked up."""
    rng = random.Random(seed)
    weights = {f"C{number}": rng.randint(8, 30) for number in range(count)}
    stacks = [[] for _ in range(width)]
    places = rng.sample(list(range(width)) * limits["height"], count)
    for name, at in zip(weights, places):
        stacks[at].append(name)
    pickups = rng.sample(list(weights), trucks or count * 9 // 10)
    return Bay(limits, weights, stacks, pickups, slot_size)
