fn position_of(text: Str) -> Position { Position.new(bay.parse("height 4\n{text}")) }

test "a container blocks if it's above one that's due sooner" {
  expect position_of("stack A:1 C:1 B:1\npickup A B C").blockers == 2
  expect position_of("stack C:1 B:1 A:1\npickup A B C").blockers == 0
  expect position_of("stack X:1 Y:1 A:1 Z:1\npickup A").blockers == 1
}

test "a shift keeps the count of blockers, and its reverse undoes it" {
  start = position_of("stack A:1 C:1\nstack B:1\nstack\npickup A B C")
  (to, blockers) = each((1, 1), (2, 0))
  shift = Shift { from: 0, to }

  var position = copy start
  position.shift(shift)
  expect position.blockers == blockers
  position.shift(shift.reversed())
  expect position == start
}

test "trucks are loaded as soon as their containers are free" {
  buried = bay.parse("height 3\nstack B:1 C:1 A:1\nstack\npickup A B C")
  expect moves_for(buried, [Shift { from: 0, to: 1 }]).map(move => (move.from, move.to))
    == [(0, none), (0, 1), (0, none), (1, none)]
}

test "a container doesn't block another of its slot" {
  expect position_of("stack A:1 B:1 C:1\nslot 08:00 A B\npickup C").blockers == 1
}

test "of the trucks that could be loaded, the lowest number is next" {
  // C has to go before A, which is then ahead of D. E has to wait for the whole slot.
  text = "height 2\nstack E:1\nstack D:1\nstack A:1 C:1\nstack B:1\nslot 08:00 A B C D\npickup E"
  expect moves_for(bay.parse(text), []).map(move => move.from) == [3, 2, 2, 1, 0]
}

test "the searches load all of a slot that's free, wherever its containers are" {
  text = "height 2\nstack D:1\nstack B:1\nstack E:1 A:1\nstack C:1\npickup A\nslot 08:00 B C"
  expect Position.ready(bay.parse("{text}\nslot 08:30 E D")).is_done()
}

test "a truck isn't loaded if Go refuses" {
  expect moves_for(bay.parse("height 1\ncapacity 5\nstack A:6\npickup A"), []) == []
}

test "containers that stay are told apart only by weight" {
  key = position_of("stack X:1 A:1\nstack Y:1\nstack Z:2\npickup A").key()
  expect position_of("stack Y:1 A:1\nstack X:1\nstack Z:2\npickup A").key() == key
  expect position_of("stack Z:2 A:1\nstack Y:1\nstack X:1\npickup A").key() != key
  expect position_of("stack X:1\nstack A:1 Y:1\nstack Z:2\npickup A").key() != key
}
