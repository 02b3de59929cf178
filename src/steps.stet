// Counts the searches' work. They share it out in steps and not in time, so that a search that
// finishes always gives the same plan.
//
// So counting one step more or less can change which plan is found. Looking at the clock can't,
// since it counts nothing.

// A search has run out of time, or of steps.
pub data Stopped {}

pub type Steps { pub readonly taken: Int = 0 }

pub fn Steps.new() -> Steps { Steps {} }

// Counts a step that's about to be taken, and stops the search if time is up.
pub fn Steps.count(edit self, is_time_up: fn() -> Bool) {
  @taken += 1
  if is_time_up() { fail Stopped {} }
}
