import ./outcome { Outcome }
import ./planner

// What the whole bay has once each of its windows has been searched to the end.
fn after_windows(wide: Bay) -> Outcome {
  var whole = Search.new(wide), windows = all_in(wide)
  for edit window in windows {
    expect not window.catch_up(edit whole, Int.max_value(), () => false)
  }

  whole.so_far()
}

test "a window's plan goes to a nearer empty stack outside it" {
  walls = "stack W:1 X:1\nstack Y:1 Z:1"
  wide = bay.parse("height 2\nstack\nstack A:1 B:1\n{walls}\nstack\nstack C:1\npickup A C")
  expect after_windows(wide) is :shortest(plan)
    and position.shifts_of(plan) == [Shift { from: 1, to: 0 }]
}

test "a bay isn't impossible because its windows are" {
  // No M can be lifted, and nothing can go on one without crushing its L.
  walls = List.filled_by(4, at => "stack L{at}:1 M{at}:40").join("\n")
  wide = bay.parse("height 3\nmargin 0\ncapacity 9\nstack A:9 X:9 B:9\n{walls}\nstack\npickup A")
  expect all_in(wide).size == 1 and after_windows(wide) is :undecided(2)
  expect planner.solve(wide, () => false) is :shortest(plan) and plan.extra_lifts() == 2
}
