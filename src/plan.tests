fn sample() -> Bay {
  bay.parse("""
    height 2
    reach 2
    capacity 30
    margin 5
    stack A:20 B:20
    stack C:5
    stack
    stack D:20 E:31
    pickup A B
    """)
}

fn shift(from: Size, to: Size) -> Move { Move { from, to } }
fn load(from: Size) -> Move { Move { from, to: none } }

test "a legal plan replays" {
  expect Plan.replay(sample(), [shift(0, 2), load(0), load(2)]).extra_lifts() == 1
}

test "a lift needs a container, and another stack to go to" {
  move = each(shift(2, 0), load(2), load(4), shift(0, 0), shift(0, 4))
  expect Plan.replay(sample(), [move]) fails :no_such_lift(_)
}

test "a lift that Go refuses doesn't replay" {
  expect Plan.replay(sample(), [shift(0, 1)]) fails :refused(_, :crushes)
  expect Plan.replay(sample(), [shift(0, 3)]) fails :refused(_, :too_far)
  expect Plan.replay(sample(), [shift(1, 0)]) fails :refused(_, :too_high)
  expect Plan.replay(sample(), [shift(3, 2)]) fails :refused(_, :too_heavy)
}

test "every truck gets its own container, and no other leaves" {
  expect Plan.replay(sample(), [load(0), load(0)]) fails :wrong_container(_)
  expect Plan.replay(sample(), [shift(0, 2), load(0)]) fails :truck_unserved
  expect Plan.replay(sample(), [shift(0, 2), load(0), load(2), load(1)]) fails :wrong_container(_)
}
