// What the tests of the searches share.
import ./bay { Bay }
import ./outcome { Outcome }
import ./plan { Plan }
import ./planner
import ./position { Shift }

// Fails unless the shifts, with the trucks that they let in, pass the replay.
pub fn plan_of(problem: Bay, shifts: [Shift]) -> Plan {
  Plan.replay(problem, position.moves_for(problem, shifts))
}

// What `rework` makes of a plan's extra lifts, which have to replay both before and after. Stacks
// are numbered as on the sheet.
pub fn reworked(
  text: Str,
  lifts: [(Int, Int)],
  rework: fn(Bay, [Shift]) -> List<Shift>?,
) -> List<(Int, Int)>? {
  problem = bay.parse(text)
  found = lifts.map(((from, to)) => Shift { from: from - 1, to: to - 1 })
  _ = plan_of(problem, found)
  changed = try rework(problem, found)
  _ = plan_of(problem, changed)
  changed.map(shift => (shift.from + 1, shift.to + 1))
}

// Solves with a clock that runs out after it has been read this many times.
pub fn solve_within(problem: Bay, readings: Int) -> Outcome {
  var count = 0
  planner.solve(problem, () => {
    count += 1
    count > readings
  })
}
