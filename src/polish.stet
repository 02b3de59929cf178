// Makes what a search has found into a plan for the driver, with no needless lift, and with the
// nearest empty stacks. A plan is polished when it's found, again now and then while it's the best,
// and a last time if it turns out to be the shortest.
import ./bay { Bay }
import ./nearest
import ./needless
import ./plan { Plan }
import ./position { Shift }
import ./steps { Steps, Stopped }

// Even a plan that's found at once gets this many steps to look for nearer empty stacks.
const min_steps_for_nearest = 5000

// Looking for nearer empty stacks may take as many steps as finding the shifts did, which is their
// `effort`.
pub fn plan_from(
  bay: Bay,
  found: [Shift],
  effort: Int,
  edit steps: Steps,
  is_time_up: fn() -> Bool,
) -> Plan {
  claim result.bay == bay

  last_step = steps.taken + max(effort, min_steps_for_nearest)
  shifts = improved(bay, found, () => {
    if steps.taken >= last_step { fail Stopped {} }
    steps.count(is_time_up)
  })

  Plan.replay(bay, position.moves_for(bay, shifts)) catch _ {
    panic("a search proposes only plans that replay")
  }
}

// Striking off a lift can clear a nearer stack, and a nearer stack can make a lift needless.
fn improved(bay: Bay, found: [Shift], on_step: fn() fails Stopped) -> List<Shift> {
  var shifts = needless.strike_off(bay, found) else found
  loop {
    shifts = nearest.prefer(bay, shifts, on_step)
    shifts = needless.strike_off(bay, shifts) else return shifts
  }
}

// Rounds grow longer, so now and then a plan that's still the best has another try at nearer
// stacks.
pub fn shifts_to_retry(round: Size, best: Plan?) -> List<Shift>? {
  if round % 4 != 3 { return none }
  position.shifts_of(try best)
}

// Once a plan is known to be the shortest, the rest of the time may go on finding a nearer one.
pub fn with_nearest_stacks(take shortest: Plan, is_time_up: fn() -> Bool) -> Plan {
  claim result.bay == old shortest.bay and result.extra_lifts() == (old shortest).extra_lifts()

  shifts =
    nearest.insist(shortest.bay, position.shifts_of(shortest), is_time_up) else return shortest

  var steps = Steps.new()
  nearer = plan_from(shortest.bay, shifts, 0, edit steps, is_time_up)
  if nearer.extra_lifts() != shortest.extra_lifts() { panic("a nearer plan is just as short") }
  nearer
}
