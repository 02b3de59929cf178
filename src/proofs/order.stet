// Why the orders that is_plan allows are just the fair ones.
part of plan

proof fn allowed_is_fair(bay: Bay, order: [Size], names: [Text]) {
  require is_allowed_order(bay, names), are_trucks_for(order, names, bay)
  claim is_fair(order, bay)

  prove every place in 0..order.size { bay.turn_of(order[place]) == bay.turn_of(place) }
  prove every later in 0..order.size, earlier in 0..later {
    bay.turn_of(earlier) <= bay.turn_of(later)
  }
}

// If a truck were served ahead of its turn's places, or after them, there would be too few trucks
// to fill the places on one side of it.
proof fn keeps_its_place(bay: Bay, order: [Size], place: Int) {
  require is_fair(order, bay), 0 <= place < order.size
  claim bay.turn_of(order[place]) == bay.turn_of(place)

  turn = bay.turn_of(order[place])
  pigeonhole_in_range(order[place..], truck => truck, turn, order.size)
  if turn < bay.turn_of(place) {
    pigeonhole_in_range(order[..=place], truck => truck, 0, bay.turn_of(place))
  }
}
