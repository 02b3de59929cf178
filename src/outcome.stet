// What may be said about a bay once its search has ended. main.stet words it as the verdict.
import ./bay { Bay }
import ./obstacle { Obstacle }
import ./plan { Plan, extra_lifts_in, has_no_plan, needs_at_least }

// The last two cases mean that time ran out.
pub type Outcome =
  | shortest(Plan)
  | impossible(Obstacle?)  // With no obstacle, a search has tried every position.
  | unproved(Plan, at_least: Int)
  | undecided(at_least: Int)

// What each outcome says about a bay. A Plan's own claim says that it's legal and serves each
// truck.
pub spec fn Outcome.is_true_of(self, bay: Bay) -> Bool {
  match self {
    :shortest(best) => best.bay == bay and needs_at_least(bay, extra_lifts_in(best.moves))
    :impossible(_) => has_no_plan(bay)
    :unproved(best, at_least) =>
      best.bay == bay and needs_at_least(bay, at_least) and at_least < extra_lifts_in(best.moves)
    :undecided(at_least) => needs_at_least(bay, at_least)
  }
}

// What can be said so far, given that no plan has fewer than `at_least` extra lifts.
pub fn Outcome.judge(take best: Plan?, at_least: Int) -> Outcome {
  plan = take best else return :undecided(at_least)
  if plan.extra_lifts() < at_least { panic("no plan beats the lower bound") }
  if plan.extra_lifts() == at_least { :shortest(plan) } else { :unproved(plan, at_least) }
}

// No plan that a driver could find beats one that's called shortest, or a figure for "at least".
// Nor is there any plan for a bay that's called impossible.
pub proof fn no_plan_refutes(outcome: Outcome, rival: Plan) {
  require outcome.is_true_of(rival.bay)
  claim match outcome {
    :shortest(best) => best.moves.size <= rival.moves.size
    :impossible(_) => false
    :unproved(_, at_least) | :undecided(at_least) => at_least <= rival.extra_lifts()
  }

  if outcome is :shortest(best) { plan.each_truck_takes_a_lift(rival.bay, rival.moves) }
}
