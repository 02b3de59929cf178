import ./made_up

fn obstacle_in(text: Str) -> Obstacle? { find(bay.parse("height 3\ncapacity 30\n{text}")) }

test "a container that's too heavy matters only if it has to move" {
  expect obstacle_in("stack A:31\npickup A") is some(:too_heavy(heavy)) and heavy.name == "A"
  expect obstacle_in("stack A:1 X:31\nstack\npickup A") is some(:too_heavy(heavy))
    and heavy.name == "X"
  expect obstacle_in("stack X:31 A:30\nstack Y:31\npickup A") is none
}

test "there has to be room for what's on top, once the earlier trucks have gone" {
  stacks = "stack A:1 X:1 Y:1\nstack Z:1 B:1"
  expect obstacle_in("{stacks}\npickup A B") is some(:no_room(buried)) and buried.name == "A"
  expect obstacle_in("{stacks}\npickup B A") is none
}

test "a container in a slot has room if it would as the slot's last" {
  stacks = "stack A:1 X:1 Y:1\nstack C:1 B:1 D:1"
  expect obstacle_in("{stacks}\nslot 08:00 A B D") is none
  expect obstacle_in("{stacks}\nslot 08:00 A D\npickup B") is some(:no_room(buried))
    and buried.name == "A"
}

test "a slot is jammed if every order comes to a container with no room" {
  // Either could go once the other had.
  expect obstacle_in("stack Z:1 A:1 X:1\nstack W:1 B:1 Y:1\nslot 08:00 A B") == :jammed

  // D can go first, but that leaves no room to dig out A or B.
  stacks = "stack A:1 X:1 Y:1\nstack B:1 Z:1 W:1\nstack V:1 C:1 D:1"
  expect obstacle_in("{stacks}\nslot 08:00 A B D\npickup C") == :jammed
  expect obstacle_in("{stacks}\nslot 08:00 A B C D") is none
}

// With no limit but height, only a lack of room can stop a plan.
test "with no other limit, a bay has an obstacle just when no order has a plan" (seed: Int) {
  (width, height, count) = each((2, 4, 7), (3, 3, 8))
  full = made_up.sized_bay(seed, width, height, count, trucks: 4, longest_slot: 4)
  expect (find(full) is not none) == (made_up.old_fewest(full) is none)
}

test "a huge height limit leaves room" {
  expect find(bay.parse("height {Int.max_value()}\nstack A:1 X:1\nstack\nstack\npickup A")) is none
}

test "the old planner finds no plan for a bay with an obstacle" (seed: Int) {
  small = made_up.small_bay(seed)
  if find(small) is not none { expect made_up.old_fewest(small) is none }
}

test "the old planner finds no plan for a bay with an obstacle, in any order" (seed: Int) {
  slotted = made_up.slotted_bay(seed)
  if find(slotted) is not none { expect made_up.old_fewest(slotted) is none }
}
