// Why two positions of a bay that have the same key are the same position.
part of position

spec fn placed_key(placed: Placed, trucks: Int) -> List<u8> {
  leb128.encoding(placed.truck)
    + if placed.truck == trucks { leb128.encoding(placed.weight) } else { [] }
}

spec fn contents_key(stack: [Placed], trucks: Int) -> List<u8> {
  stack.flat_map(placed => placed_key(placed, trucks))
}

spec fn stack_key(stack: [Placed], trucks: Int) -> List<u8> {
  leb128.encoding(stack.size) + contents_key(stack, trucks)
}

spec fn stacks_key(stacks: [List<Placed>], trucks: Int) -> List<u8> {
  stacks.flat_map(stack => stack_key(stack, trucks))
}

pub spec fn key_of(state: State) -> List<u8> {
  opaque
  stacks_key(state.stacks, state.trucks)
}

// It's due at its truck's turn. If a truck wants it, it weighs what the bay says that that truck's
// container does.
spec fn is_from(placed: Placed, bay: Bay) -> Bool {
  placed.due == bay.turn_of(placed.truck)
    and (placed.truck == bay.pickups.size or weighs(bay, placed.truck, placed.weight))
}

spec fn weighs(bay: Bay, truck: Int, weight: Int) -> Bool {
  opaque
  0 <= truck < bay.pickups.size and any at in 0..bay.stacks.size, tier in 0..bay.stacks[at].size {
    bay.stacks[at][tier].name == bay.pickups[truck] and bay.stacks[at][tier].weight == weight
  }
}

spec fn are_from(stacks: [List<Placed>], bay: Bay) -> Bool {
  every stack in stacks, placed in stack { is_from(placed, bay) }
}

// What a key leaves out, since it's the same for all of a bay's positions.
pub spec fn belongs_to(state: State, bay: Bay) -> Bool {
  opaque
  state.is_valid()
    and state.trucks == bay.pickups.size
    and state.stacks.size == bay.stacks.size
    and state.containers() == bay.stacks.sum(stack => stack.size)
    and are_from(state.stacks, bay)
}

pub spec fn stays_in_bay(state: State, earlier: State) -> Bool {
  every bay: Bay {
    if belongs_to(earlier, bay) { belongs_to(state, bay) }
  }
}

proof fn start_belongs(start: State, bay: Bay) {
  require is_start(start, bay)
  claim belongs_to(start, bay)
}

proof fn shifting_stays(state: State, from: Int, to: Int) {
  require state.is_valid(), state.has_top(from), 0 <= to < state.stacks.size
  claim stays_in_bay(state.shifted(from, to), state)

  puzzle.shifting_keeps_valid(state, from, to)
}

pub proof fn same_key_is_same_state(one: State, other: State, bay: Bay) {
  require belongs_to(one, bay), belongs_to(other, bay), key_of(one) == key_of(other)
  claim one == other

  same_stacks(one.stacks, other.stacks, bay)
}

proof fn same_stacks(one: [List<Placed>], other: [List<Placed>], bay: Bay) {
  spec trucks = bay.pickups.size

  require one.size == other.size, stacks_key(one, trucks) == stacks_key(other, trucks)
  require are_from(one, bay), every stack in one { puzzle.is_stacked(stack) }
  require are_from(other, bay), every stack in other { puzzle.is_stacked(stack) }

  claim one == other

  if one.size == 0 { return }
  rest = stacks_key(one[1..], trucks)
  other_rest = stacks_key(other[1..], trucks)
  same_number(
    one[0].size,
    contents_key(one[0], trucks) + rest,
    other[0].size,
    contents_key(other[0], trucks) + other_rest,
  )
  same_contents(one[0], rest, other[0], other_rest, bay)
  alike_is_equal(one[0], other[0])
  same_stacks(one[1..], other[1..], bay)
}

proof fn same_contents(one: [Placed], rest: [u8], other: [Placed], other_rest: [u8], bay: Bay) {
  spec trucks = bay.pickups.size

  require one.size == other.size,
    contents_key(one, trucks) + rest == contents_key(other, trucks) + other_rest
  require every placed in one { is_from(placed, bay) },
    every placed in other { is_from(placed, bay) }

  claim is_alike(one, other) and rest == other_rest

  if one.size == 0 { return }
  same_placed(
    one[0],
    contents_key(one[1..], trucks) + rest,
    other[0],
    contents_key(other[1..], trucks) + other_rest,
    bay,
  )
  same_contents(one[1..], rest, other[1..], other_rest, bay)
}

proof fn same_placed(one: Placed, rest: [u8], other: Placed, other_rest: [u8], bay: Bay) {
  spec trucks = bay.pickups.size

  require placed_key(one, trucks) + rest == placed_key(other, trucks) + other_rest
  require is_from(one, bay), is_from(other, bay)

  claim one.truck == other.truck and one.weight == other.weight and rest == other_rest

  tail = if one.truck == trucks { leb128.encoding(one.weight) + rest } else { rest }
  other_tail = if other.truck == trucks {
    leb128.encoding(other.weight) + other_rest
  } else {
    other_rest
  }

  same_number(one.truck, tail, other.truck, other_tail)
  if one.truck == trucks { same_number(one.weight, rest, other.weight, other_rest) }
}

proof fn same_number(one: Int, rest: [u8], other: Int, other_rest: [u8]) {
  require one >= 0, other >= 0, leb128.encoding(one) + rest == leb128.encoding(other) + other_rest
  claim one == other and rest == other_rest

  if one >= 128 and other >= 128 { same_number(one / 128, rest, other / 128, other_rest) }
}
