import ./driver
import ./helpers { solve_within }
import ./made_up

fn expect_old_count(small: Bay) {
  outcome = solve(small, () => false)
  match made_up.old_fewest(small) {
    some(fewest) => expect outcome is :shortest(plan) and plan.extra_lifts() == fewest
    none => expect outcome is :impossible(_)
  }
}

fn expect_true_verdicts(small: Bay) {
  fewest = made_up.old_fewest(small)
  for readings in [0, 1, 2, 4, 8, 16, 32, 64, 128, 256, 512, 1024, 2048] {
    match solve_within(small, readings) {
      :shortest(plan) => expect plan.extra_lifts() == fewest
      :impossible(_) => expect fewest is none
      :unproved(plan, at_least) => expect fewest is some(n) and at_least <= n <= plan.extra_lifts()
      :undecided(at_least) => if fewest is some(n) { expect at_least <= n }
    }
  }
}

// BI needs six extra lifts, all within these stacks.
const four_stacks = """
  stack BA:11 BB:30 BC:19 BD:9
  stack BE:21 BF:9
  stack BG:17 BH:29
  stack BI:30 BJ:22
  """

// These have no room for a heavy container, but their light ones can be moved in many ways.
fn busy_stacks(label: Str, count: Size) -> Text {
  List
    .filled_by(count, at => "stack {label}{at}a:8 {label}{at}b:8 {label}{at}c:{7 - at % 3}\n")
    .join("")
}

test "given time, it agrees with the old planner" (seed: Int) {
  expect_old_count(made_up.small_bay(seed))
}

test "with slots, it finds the old planner's least count over every order" (seed: Int) {
  expect_old_count(made_up.slotted_bay(seed))
}

test "whenever time runs out, what it says is true" (seed: Int) {
  expect_true_verdicts(made_up.small_bay(seed))
}

test "whenever time runs out, what it says is true of every order" (seed: Int) {
  expect_true_verdicts(made_up.slotted_bay(seed))
}

test "more time takes a hard bay from no plan, to an unproved one, to the shortest" {
  hard = made_up.sized_bay(3, 5, 4, 16, limits: "reach 1")
  expect solve_within(hard, 0) is :undecided(_)
  expect solve_within(hard, 1000) is :unproved(_, _)
  expect solve(hard, () => false) is :shortest(_)
}

test "a bay that needs no digging needs no time" {
  expect solve_within(bay.parse("height 2\nstack B:1 A:1\npickup A B"), 0) is :shortest(_)
}

test "a bay with few positions gets a plan, however long that has to be" {
  tower = bay.parse("""
    height 7
    reach 1
    margin 0
    stack A:30 B:28 C:26 D:24 E:22 F:20 G:18
    stack
    stack
    pickup A
    """)

  expect made_up.old_fewest(tower) == 243
  expect solve_within(tower, 50_000) is :shortest(plan) | :unproved(plan, _)
    and plan.extra_lifts() == 243
}

// The old planner considers every pair of stacks once in each layout.
test "a tight bay gets the old planner's answer, within five times its work" {
  set_time_limit(120s)
  var impossible = 0, planned = 0
  for seed in 0..250 {
    (width, height, count) = [(3, 5, 11), (4, 4, 13), (5, 3, 13), (4, 5, 16)][seed % 4]
    trucks = if seed % 5 == 0 { 2 } else { count }
    tight = made_up.sized_bay(seed, width, height, count, "reach 1\nmargin 10", trucks)
    layouts = [125, 250, 500].first_where(most => made_up.old_finishes(tight, most)) else continue
    outcome = solve_within(tight, 5 * layouts * width * width)
    if made_up.old_fewest(tight) is some(fewest) {
      expect outcome is :shortest(plan) | :unproved(plan, _) and plan.extra_lifts() == fewest
      planned += 1
    } else {
      expect outcome is :impossible(_)
      impossible += Int(outcome is :impossible(none))
    }
  }

  expect impossible >= 20 and planned >= 20
}

test "a tight bay gets the old planner's count even if a beam has found a longer plan first" {
  tight = bay.parse("""
    height 4
    reach 1
    margin 0
    stack A:28 B:28 C:22 D:10
    stack E:29 F:24 G:17
    stack H:21 I:21 J:18 K:11
    stack
    pickup E K
    """)

  expect made_up.old_fewest(tight) == 25 and not made_up.old_finishes(tight, 700)
  expect solve_within(tight, 5 * 700 * 4 * 4) is :shortest(plan) | :unproved(plan, _)
    and plan.extra_lifts() == 25
}

test "whenever time runs out, no lift of the plan could be left out" {
  set_time_limit(120s)
  readings = each(1000, 3000, 9000)
  var unproved = 0
  for seed in 0..60 {
    (trucks, longest_slot) = ([3, 12, 24][seed % 3], [0, 3][seed % 2])
    tight = made_up.sized_bay(seed, 8, 5, 24, "reach 2\nmargin 10", trucks, longest_slot)
    :unproved(plan, _) = solve_within(tight, readings) else continue
    expect driver.needless_lifts(plan) == []
    unproved += 1
  }

  expect unproved >= 10
}

test "stacks that a plan doesn't need don't keep it from being found" {
  (left, right) = each((0, 16), (7, 9), (16, 0))
  stacks = "{busy_stacks("L", left)}{four_stacks}\n{busy_stacks("R", right)}"
  wide = bay.parse("height 5\nreach 2\nmargin 0\n{stacks}pickup BI")
  expect solve_within(wide, 300_000) is :shortest(plan) | :unproved(plan, _)
    and plan.extra_lifts() <= 6
}
