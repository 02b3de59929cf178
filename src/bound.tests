import random
import ./bay { Bay }
import ./made_up

fn bound_for(text: Str) -> Int { lifts_needed(Position.new(bay.parse("height 9\n{text}"))) }

test "a blocker with a good place to go counts once" {
  expect bound_for("stack A:1 B:1\nstack C:1\npickup A B C") == 1
  expect bound_for("stack A:1 C:1\nstack B:1\nstack\npickup A B C") == 1
  expect bound_for("stack A:1 X:1\nstack Y:1\npickup A") == 1
}

test "a blocker that can only block again counts twice" {
  expect bound_for("stack A:1 C:1\nstack B:1\npickup A B C") == 2
}

test "each blocked layer adds a lift" {
  expect bound_for("stack A:1 D:1 E:1\nstack C:1 B:1\npickup A B C D E") == 4
}

test "the bound is never above the old planner's count" (seed: Int) {
  small = made_up.small_bay(seed)
  fewest = made_up.old_fewest(small) else return
  expect lifts_needed(Position.new(small)) <= fewest
}

// A bay that starts where this position is. Its only limit is height, so its plans are the shortest
// that the bound has to stay below.
fn bay_at(position: Position, crane: Crane) -> Bay {
  var text = "height {crane.height}\npickup"
  for at, stack in position.stacks {
    text.add("\nstack")
    for tier, placed in stack {
      name = if placed.due < position.trucks { "C{placed.due}" } else { "S{at}-{tier}" }
      text.add(" {name}:1")
    }
  }

  for due in position.served..position.trucks { text.add("\npickup C{due}") }
  bay.parse(text)
}

test "the bound is never above the old planner's count part of the way through a plan" (seed: Int) {
  small = made_up.sized_bay(seed, 3, 4, 7, trucks: each(4, 7))
  var rng = random.new(seed), position = Position.new(small)
  for _ in 0..rng.between(1, 12) {
    shift = Shift { from: rng.below(3), to: rng.below(3) }
    if shift.from == shift.to or position.stacks[shift.from].is_empty() { continue }
    if position.is_allowed(small.crane, shift.as_move()) {
      position = position.after(small.crane, shift)
    }
  }

  fewest = made_up.old_fewest(bay_at(position, small.crane)) else panic("there's room to dig")
  expect lifts_needed(position) <= fewest
}

test "the quick bound counts the blockers that a shift leaves" (seed: Int) {
  start = Position.new(made_up.small_bay(seed))
  for from, stack in start.stacks {
    for to in 0..start.stacks.size {
      if stack.is_empty() or to == from { continue }
      var next = copy start
      next.shift(Shift { from, to })
      expect blockers_after(start, Shift { from, to }) == next.blockers
    }
  }
}
