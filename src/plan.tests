import random

fn sample() -> Bay {
  bay.parse("""
    height 2
    reach 2
    capacity 30
    margin 5
    stack A:20 B:20
    stack C:5
    stack
    stack D:20 E:31
    pickup A B
    """)
}

fn shift(from: Size, to: Size) -> Move { Move { from, to } }
fn load(from: Size) -> Move { Move { from, to: none } }

test "a legal plan replays" {
  expect Plan.replay(sample(), [shift(0, 2), load(0), load(2)]).extra_lifts() == 1
}

test "a lift needs a container, and another stack to go to" {
  move = each(shift(2, 0), load(2), load(4), shift(0, 0), shift(0, 4))
  expect Plan.replay(sample(), [move]) fails :no_such_lift(_)
}

test "a lift that Go refuses doesn't replay" {
  expect Plan.replay(sample(), [shift(0, 1)]) fails :refused(_, :crushes)
  expect Plan.replay(sample(), [shift(0, 3)]) fails :refused(_, :too_far)
  expect Plan.replay(sample(), [shift(1, 0)]) fails :refused(_, :too_high)
  expect Plan.replay(sample(), [shift(3, 2)]) fails :refused(_, :too_heavy)
}

test "every truck gets its own container, and no other leaves" {
  expect Plan.replay(sample(), [load(0), load(0)]) fails :wrong_container(_)
  expect Plan.replay(sample(), [shift(0, 2), load(0)]) fails :truck_unserved
  expect Plan.replay(sample(), [shift(0, 2), load(0), load(2), load(1)]) fails :wrong_container(_)
}

// Each truck's container is alone in the stack that has its number.
fn spread_out() -> Bay {
  bay.parse("""
    height 1
    stack A:1
    stack B:1
    stack C:1
    stack D:1
    stack E:1
    slot 08:00 A B
    pickup C D
    slot 08:30 E
    """)
}

test "only a slot's trucks may change places" (seed: Int) {
  var rng = random.new(seed), order: List<Size> = [0, 1, 2, 3, 4]
  for _ in 0..rng.below(3) { order.swap(rng.below(5), rng.below(5)) }
  moves = order.map(truck => load(truck))
  if order[2..] == [2, 3, 4] {
    expect Plan.replay(spread_out(), moves).order == order
  } else {
    expect Plan.replay(spread_out(), moves) fails :wrong_container(_)
  }
}

test "a truck is never served ahead of an earlier slot's" {
  slots = bay.parse("height 4\nstack D:1 A:1 C:1 B:1\nstack\nslot 08:00 A B\nslot 08:30 C D")
  expect Plan.replay(slots, [load(0), load(0), load(0), load(0)]) fails :wrong_container(_)
  expect Plan.replay(slots, [load(0), shift(0, 1), load(0), load(0), load(1)]).order == [1, 0, 3, 2]
}
