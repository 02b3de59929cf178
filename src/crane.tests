const crane = Crane { height: 2, reach: 1, capacity: 30_000, margin: 5_000 }

test "each of Go's rulings reaches Stet" {
  lift = Lift { weight: 20_000, from: 1, to: 2, beneath: [15_000] }
  expect CraneRules.check(crane, lift) == :allowed
  expect CraneRules.check(crane, Lift { ..lift, weight: 30_001 }) == :too_heavy
  expect CraneRules.check(crane, Lift { ..lift, to: 3 }) == :too_far
  expect CraneRules.check(crane, Lift { ..lift, beneath: [20_000, 20_000] }) == :too_high
  expect CraneRules.check(crane, Lift { ..lift, beneath: [14_999] }) == :crushes
}

test "a truck is in reach of every stack" {
  expect CraneRules.check(crane, Lift { weight: 1, from: 9, to: none, beneath: [] }) == :allowed
}

test "a limit that's left out doesn't apply" {
  lift = Lift { weight: Int.max_value(), from: 0, to: 1000, beneath: [0] }
  expect CraneRules.check(Crane { height: 2 }, lift) == :allowed
}

// The search relies on this when it loads each truck as soon as it can.
test "taking a container out of a stack never stops another from going there" (
  any_crane: Crane,
  lift: Lift,
) {
  if CraneRules.check(any_crane, lift) != :allowed { return }

  for gone in 0..lift.beneath.size {
    var lighter = copy lift
    _ = lighter.beneath.remove(gone)
    expect CraneRules.check(any_crane, lighter) == :allowed
  }
}

// Each call is checked against the rules in crane.stet, and panics if Go disagrees with them.
test "Go keeps the rules that the proofs go by, on both sides of every limit" {
  small = Crane {
    height: each(1, 2, 3),
    reach: each(none, 1, 2),
    capacity: each(none, 1),
    margin: each(none, 0, 1),
  }

  stacks: List<List<Kilograms>> = [[], [0], [1], [2], [0, 2], [2, 0], [1, 1], [2, 2, 2]]
  for weight in 0..3 {
    to_truck = CraneRules.check(small, Lift { weight, from: 3, to: none, beneath: [] })
    expect (to_truck == :allowed) == (small.capacity is none or weight < 2)
    for to in 0..7 {
      for beneath in stacks {
        _ = CraneRules.check(small, Lift { weight, from: 3, to, beneath })
      }
    }
  }
}
