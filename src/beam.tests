import ./helpers { plan_of }
import ./made_up
import ./steps { Stopped }

fn lifts_found(beam: Beam, problem: Bay) -> Int? {
  shifts = try beam.search(problem, () => {})
  plan_of(problem, shifts).extra_lifts()
}

test "whatever it finds replays, within its limit" (seed: Int, aim: Aim) {
  beam = Beam { aim, width: each(1, 8), max_lifts: 5 }
  if lifts_found(beam, made_up.small_bay(seed)) is some(lifts) { expect lifts <= 5 }
}

test "the narrowest beam digs out a large bay" {
  large = made_up.sized_bay(each(0..3), 12, 6, 60, limits: "reach 4")
  expect lifts_found(Beam { aim: :dig, width: 1, max_lifts: 90 }, large) is not none
}

test "its caller can stop it" {
  beam = Beam { aim: :dig, width: 1, max_lifts: 90 }
  expect beam.search(made_up.sized_bay(0, 6, 5, 24), () => fail Stopped {}) fails Stopped
}
