import ./helpers { plan_of }
import ./made_up

fn finish(problem: Bay, memory: Int = default_memory) -> Finding {
  var flood = Flood.new(problem, memory)
  loop { return flood.step() else continue }
}

fn expect_old_count(small: Bay) {
  found = finish(small)
  match made_up.old_fewest(small) {
    some(fewest) => expect found is :plan(shifts) and plan_of(small, shifts).extra_lifts() == fewest
    none => expect found == :no_plan
  }
}

test "it agrees with the old planner" (seed: Int) {
  limits = each("", "reach 1", "margin 0")
  expect_old_count(made_up.sized_bay(seed, 3, 3, 7, limits, trucks: 4))
}

test "it agrees with the old planner's best order" (seed: Int) {
  expect_old_count(made_up.slotted_bay(seed))
}

test "a bay that needs no digging takes no shift and no memory" {
  expect finish(bay.parse("height 2\nstack B:1 A:1\npickup A B"), memory: 0) == :plan([])
}

test "when its memory runs out it gives up, and doesn't say that there's no plan" {
  deadlocked = bay.parse("height 3\nmargin 0\nstack A:9 B:9\nstack C:1\npickup A")
  expect finish(deadlocked) == :no_plan
  expect finish(deadlocked, memory: each(0, 600)) == :too_many_positions
}

test "a long plan takes memory for its positions' keys, and not for the positions" {
  tower = "height 7\nreach 1\nmargin 0\nstack A:7 B:6 C:5 D:4 E:3 F:2 G:1\nstack\nstack\npickup A"

  // It passes through 243 of them, and each would take 528 bytes.
  expect finish(bay.parse(tower), memory: 100_000) is :plan(shifts) and shifts.size == 243
}
