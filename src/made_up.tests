// Made-up bays for the tests, and what the old planner says about them.
import random
import ./bay { Bay }
import ./old/old_planner { OldPlanner }
import ./plan { Plan }

// Cuts the names into lines, of which most are slots. None has more than `longest`.
fn slot_lines(edit rng: random.Rng, names: [Text], longest: Size) -> Text {
  var lines = "pickup", at = 0
  while at < names.size {
    due = names[at..].first_items(rng.between(1, longest))
    keyword = if rng.chance(0.8) { "slot {at.zero_pad(2)}:00" } else { "pickup" }
    lines.add("\n{keyword} {due.join(" ")}")
    at += due.size
  }

  lines
}

// Few weights are used, so that containers often weigh the same.
fn bay_of(
  edit rng: random.Rng,
  limits: Str,
  width: Size,
  height: Size,
  count: Size,
  trucks: Size,
  longest_slot: Size = 0,
  empty_stacks: Size = 0,
) -> Bay {
  var stacks = List.filled(width, List<Text>())
  var names = List.filled_by(count, number => "C{number}")
  for name in names {
    var at = rng.below(width)
    while stacks[at].size == height { at = rng.below(width) }
    stacks[at].push("{name}:{10 * rng.between(1, 3)}")
  }

  for _ in 0..empty_stacks { stacks.insert(rng.between(0, stacks.size), []) }
  rng.shuffle(edit names)
  lines = stacks.map(stack => "stack {stack.join(" ")}").join("\n")
  due = if longest_slot == 0 {
    "pickup {names[..trucks].join(" ")}"
  } else {
    slot_lines(edit rng, names[..trucks], longest_slot)
  }

  bay.parse("height {height}\n{limits}\n{lines}\n{due}")
}

// Every container is wanted, unless there are fewer trucks. There are no slots by default.
pub fn sized_bay(
  seed: Int,
  width: Size,
  height: Size,
  count: Size,
  limits: Str = "",
  trucks: Size? = none,
  longest_slot: Size = 0,
) -> Bay {
  var rng = random.new(seed)
  bay_of(edit rng, limits, width, height, count, trucks else count, longest_slot)
}

// A bay that's small enough for the old planner, with any mix of the crane's limits.
pub fn small_bay(seed: Int) -> Bay {
  var rng = random.new(seed), limits = ""
  if rng.chance(0.5) { limits.add("reach {rng.between(1, 2)}\n") }
  if rng.chance(0.5) { limits.add("margin {10 * rng.between(0, 1)}\n") }
  if rng.chance(0.1) { limits.add("capacity 20\n") }

  width = rng.between(2, 4)
  height = rng.between(2, 5)
  count = min(width * height - rng.between(1, height), 10 - width)
  trucks = if rng.chance(0.5) { count } else { rng.between(0, count) }
  bay_of(edit rng, limits, width, height, count, trucks)
}

// A bay with slots. It's smaller still, since the old planner has to search it in every order.
pub fn slotted_bay(seed: Int) -> Bay {
  var rng = random.new(seed), limits = ""
  if rng.chance(0.4) { limits.add("reach 1\n") }
  if rng.chance(0.4) { limits.add("margin {10 * rng.between(0, 1)}\n") }
  if rng.chance(0.05) { limits.add("capacity 20\n") }

  (width, height, count) = [(2, 4, 6), (2, 5, 7), (3, 3, 7), (3, 3, 8), (3, 4, 6)][rng.below(5)]
  bay_of(edit rng, limits, width, height, count, rng.between(3, 6), longest_slot: 3)
}

// A small bay with two stacks that are nearly full, and two or three that are empty.
pub fn roomy_bay(seed: Int, limits: Str) -> Bay {
  var rng = random.new(seed)
  count = rng.between(5, 6)
  trucks = rng.between(2, count)
  longest_slot = rng.between(0, 2)
  empty_stacks = rng.between(2, 3)
  bay_of(edit rng, limits, 2, 3, count, trucks, longest_slot, empty_stacks)
}

// Every order that starts with `served`. A waiting truck may go next if it's the first that's
// written, or is in the same slot as that one.
fn orders_after(made_up: Bay, served: List<Text>) -> List<List<Text>> {
  first = made_up.pickups.find_where(name => not served.has(name)) else return [served]
  slot = made_up.bookings[first].slot
  var orders = List<List<Text>>()
  for truck, name in made_up.pickups {
    is_next = truck == first or (slot is not none and made_up.bookings[truck].slot == slot)
    if is_next and not served.has(name) { orders.append(orders_after(made_up, served + [name])) }
  }

  orders
}

fn old_fewest_in(made_up: Bay, order: [Text]) -> Int? {
  match OldPlanner.search(made_up.crane, made_up.stacks, order, 1_000_000) {
    :found(moves) => Plan.replay(made_up, moves).extra_lifts()
    :impossible => none
    :gave_up => panic("a small bay is within the old planner's limit")
  }
}

// The fewest extra lifts by the old planner in any allowed order, or none if it finds the bay
// impossible in all of them.
pub fn old_fewest(made_up: Bay) -> Int? {
  orders_after(made_up, []).filter_map(order => old_fewest_in(made_up, order)).min()
}

// Whether the old planner finishes before it holds more than this many layouts.
pub fn old_finishes(made_up: Bay, layouts: Int) -> Bool {
  OldPlanner.search(made_up.crane, made_up.stacks, made_up.pickups, layouts) != :gave_up
}

test "the old planner's plans replay, and the small bays are a fair mix" {
  answers = List.filled_by(200, seed => small_bay(seed)).map(made_up => old_fewest(made_up))
  expect answers.count(fewest => fewest is none) >= 20
  expect answers.count(fewest => fewest is some(lifts) and lifts >= 4) >= 20
}

test "in a fair number of the slotted bays, the order that's written isn't the best" {
  var impossible = 0, freed = 0, shortened = 0
  for seed in 0..200 {
    slotted = slotted_bay(seed)
    match (old_fewest_in(slotted, slotted.pickups), old_fewest(slotted)) {
      (_, none) => impossible += 1
      (none, some(_)) => freed += 1
      (some(as_written), some(fewest)) => shortened += Int(fewest < as_written)
    }
  }

  expect impossible >= 20 and freed >= 10 and shortened >= 20
}

test "the old planner gives up on a bay of real size" {
  large = sized_bay(1, 6, 5, 24)
  expect OldPlanner.search(large.crane, large.stacks, large.pickups, 10_000) == :gave_up
}
