// Why the orders that is_plan allows are just the fair ones.
part of plan

// If a truck were served ahead of its turn's places, or after them, there would be too few trucks
// to fill the places on one side of it.
proof fn keeps_its_place(bay: Bay, order: [Size], place: Int) {
  require is_fair(order, bay), 0 <= place < order.size
  claim bay.turn_of(order[place]) == bay.turn_of(place)

  turn = bay.turn_of(order[place])
  pigeonhole_in_range(order[place..], truck => truck, turn, order.size)
  if turn < bay.turn_of(place) {
    pigeonhole_in_range(order[..=place], truck => truck, 0, bay.turn_of(place))
  }
}
