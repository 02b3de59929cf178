test "each step is counted, and the search stops once time is up" {
  var steps = Steps.new()
  for _ in 0..3 { steps.count(() => false) }
  expect steps.taken == 3
  expect steps.count(() => true) fails Stopped
}
