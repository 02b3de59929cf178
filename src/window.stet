// A few stacks of a wide bay, where the searches aren't spread over lifts that are far from any
// truck. They take the same steps as if those stacks were the bay, and so come to the same plans.
// Each is a plan for the whole bay too, but what they rule out says nothing about it.
import ./bay { Bay }
import ./obstacle
import ./plan { Plan }
import ./position { Shift }
import ./search { Search }

// A window has this many stacks. There can be five at once, so each has less memory than a bay.
const width = 5
const memory = 1 << 26

// `first` is the place of its first stack in the whole bay.
pub type Window { first: Size, search: Search }

pub fn all_in(bay: Bay) -> List<Window> {
  bay.windows(width).filter_map(((first, narrow)) => {
    if obstacle.find(narrow) is not none { return none }
    Window { first, search: Search.new(narrow, memory) }
  })
}

// The extra lifts of one of its plans, with the stacks numbered as in the whole bay.
fn Window.in_whole_bay(self, plan: Plan) -> List<Shift> {
  position.shifts_of(plan).map(shift => Shift { from: @first + shift.from, to: @first + shift.to })
}

// Runs rounds until it has taken `share` steps in all, and offers its plans to the whole bay's
// search. Returns whether it may have more to offer.
pub fn Window.catch_up(
  edit self,
  edit whole: Search,
  share: Int,
  is_time_up: fn() -> Bool,
) -> Bool {
  claim whole.bay == old whole.bay

  while whole.is_beaten_by(@search.lower_bound()) {
    if @search.steps.taken >= share { return true }

    outcome = @search.run_round(is_time_up)
    if @search.best is some(plan) {
      whole.adopt(@in_whole_bay(plan), @search.steps.taken, is_time_up)
    }

    if outcome is not none { break }
  }

  false
}
