// Runs the search, and decides what may be said about its result.
import ./bay { Bay }
import ./deepening { Deepening }
import ./plan { Plan }
import ./position { Shift }

pub type Outcome =
  | shortest(Plan)
  | impossible
  | undecided(at_least: Int)  // Time ran out. Any plan has at least this many extra lifts.

fn replayed(bay: Bay, shifts: [Shift]) -> Plan {
  Plan.replay(bay, position.moves_for(bay, shifts)) catch _ {
    panic("a search proposes only plans that replay")
  }
}

pub fn solve(bay: Bay, is_time_up: fn() -> Bool) -> Outcome {
  var search = Deepening.new(bay)
  loop {
    match search.step() {
      some(:shortest(shifts)) => return :shortest(replayed(bay, shifts))
      some(:no_plan) => return :impossible
      none => if is_time_up() { return :undecided(search.limit) }
    }
  }
}
