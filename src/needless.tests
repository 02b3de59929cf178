import random
import ./beam { Beam }
import ./driver
import ./helpers { plan_of, reworked }
import ./made_up

fn struck(text: Str, lifts: [(Int, Int)]) -> List<(Int, Int)>? { reworked(text, lifts, strike_off) }

const roomy = "height 3\nstack A:1 B:1\nstack\nstack C:1\nstack\npickup A\n"

test "a container that was never in the way stays put" {
  expect struck(roomy, [(3, 4), (1, 2)]) == [(1, 2)]
}

test "a container that's only brought back loses both lifts" {
  expect struck(roomy, [(3, 4), (4, 3), (1, 2)]) == [(1, 2)]
}

test "a container that's brought back loses both lifts, even if it's covered in between" {
  text = "height 3\nreach 1\nstack A:1 X:1 B:1\nstack C:1\nstack\npickup A"
  expect struck(text, [(2, 3), (1, 2), (3, 2), (1, 2)]) == [(1, 2), (1, 2)]
}

test "a later lift takes the container from where it stayed, if that's in reach" {
  text = "height 3\nstack A:9 X:9 B:1\nstack\nstack\npickup A\nmargin 0\n"
  expect struck(text, [(1, 2), (2, 3), (1, 2)]) == [(1, 3), (1, 2)]
  expect struck(text + "reach 1", [(1, 2), (2, 3), (1, 2)]) is none
}

test "a lift is kept if it makes room, or saves its container from being crushed" {
  stacks = "stack A:9 B:9\nstack D:9 C:1\nstack\npickup A"
  expect struck("height 3\n{stacks}", [(2, 3), (1, 2)]) == [(1, 2)]
  expect struck("height 2\n{stacks}", [(2, 3), (1, 2)]) is none
  expect struck("height 3\nmargin 0\n{stacks}", [(2, 3), (1, 2)]) is none
}

test "a lift is kept if its container would be buried when its truck comes" {
  expect struck("height 3\nstack A:1 B:1\nstack C:1\nstack\npickup A C", [(2, 3), (1, 2)]) is none
}

// B only has to make room for Y because X has kept A's truck, and so B's, waiting.
test "a container whose truck now comes sooner isn't lifted after it has gone" {
  stacks = "stack T:1 Z:1\nstack A:1\nstack X:1\nstack P:1 B:1\nstack C:1 Y:1\nstack\nstack"
  expect struck("height 2\n{stacks}\npickup T A B C", [(3, 2), (1, 6), (4, 7), (5, 4), (2, 3)])
    == [(1, 6), (5, 4)]
}

// Makes lifts at random, and then lets a beam finish.
fn wandering_shifts(problem: Bay, seed: Int) -> List<Shift>? {
  var rng = random.new(seed), here = Position.ready(problem), shifts = List<Shift>()
  for _ in 0..rng.below(60) {
    shift = Shift { from: rng.below(here.stacks.size), to: rng.below(here.stacks.size) }
    if here.is_done() or shift.from == shift.to or here.stacks[shift.from].is_empty() { continue }
    if not here.is_allowed(problem.crane, shift.as_move()) { continue }
    here = here.after(problem.crane, shift)
    shifts.push(shift)
  }

  beam = Beam { aim: :dig, width: 1, max_lifts: 20 }
  shifts + try beam.search_from(problem.crane, here, () => {})
}

test "it shortens a plan just when the driver could, and leaves a plan" (seed: Int) {
  limits = each("", "reach 1", "reach 2\nmargin 10")
  problem = made_up.sized_bay(seed, 5, 3, 9, limits, trucks: 5, longest_slot: each(0, 3))
  var shifts = wandering_shifts(problem, seed) else return
  while driver.needless_lifts(plan_of(problem, shifts)) != [] {
    shorter = strike_off(problem, shifts)
    expect shorter is some(fewer) and fewer.size < shifts.size
    shifts = shorter else return
  }

  expect strike_off(problem, shifts) is none
}
