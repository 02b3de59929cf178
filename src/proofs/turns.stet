// Why each turn comes only after the earlier ones' containers have left: there are no more of those
// than there are trucks with a lower number.
part of position

spec fn has_unique_trucks(stacks: [List<Placed>], trucks: Int) -> Bool {
  every at in 0..stacks.size, tier in 0..stacks[at].size, other in 0..stacks.size, other_tier in 0..stacks[other].size {
    if stacks[at][tier].truck == stacks[other][other_tier].truck < trucks {
      at == other and tier == other_tier
    }
  }
}

proof fn start_keeps_turns(start: State, bay: Bay) {
  require start.served == 0, start.trucks == bay.pickups.size
  require stand_for(start.stacks, bay.stacks, bay)
  claim start.keeps_turn(start.trucks)
  claim every stack in start.stacks, placed in stack {
    placed.due <= start.trucks and start.keeps_turn(placed.due)
  }

  start_keeps_turn(start, bay, start.trucks)
}

pub proof fn start_keeps_turn(start: State, bay: Bay, turn: Int) {
  require start.served == 0, start.trucks == bay.pickups.size
  require stand_for(start.stacks, bay.stacks, bay), bay.turn_of(turn) == turn
  claim start.keeps_turn(turn)

  trucks_are_unique(start.stacks, bay)
  few_trucks_below(start.stacks, start.trucks, turn)
  prove every stack in start.stacks {
    stack.count(placed => placed.due < turn) == stack.count(placed => placed.truck < turn)
  }
}

proof fn trucks_are_unique(stacks: [List<Placed>], bay: Bay) {
  require stand_for(stacks, bay.stacks, bay)
  claim has_unique_trucks(stacks, bay.pickups.size)

  // A container that's wanted has the name that its truck asked for, and no two share a name.
  prove every at in 0..stacks.size, tier in 0..stacks[at].size {
    if stacks[at][tier].truck < bay.pickups.size {
      bay.pickups[stacks[at][tier].truck] == bay.stacks[at][tier].name
    }
  }
}

proof fn few_trucks_below(stacks: [List<Placed>], trucks: Int, limit: Int) {
  require has_unique_trucks(stacks, trucks), 0 <= limit <= trucks
  decreases limit
  claim stacks.sum(stack => stack.count(placed => placed.truck < limit)) <= limit

  if limit == 0 { return }
  few_trucks_below(stacks, trucks, limit - 1)
  one_container_at_most(stacks, trucks, limit - 1)
  adds_one_truck(stacks, limit - 1, limit)
}

proof fn adds_one_truck(stacks: [List<Placed>], truck: Int, limit: Int) {
  require limit == truck + 1
  claim stacks.sum(stack => stack.count(placed => placed.truck < limit))
    == stacks.sum(stack => stack.count(placed => placed.truck < truck))
      + stacks.sum(stack => stack.count(placed => placed.truck == truck))
}

proof fn one_container_at_most(stacks: [List<Placed>], trucks: Int, truck: Int) {
  require has_unique_trucks(stacks, trucks), truck < trucks
  claim stacks.sum(stack => stack.count(placed => placed.truck == truck)) <= 1
}
