// The three searches of one bay, which run in rounds. Deepening raises the lower bound, beams
// shorten the best plan, and a plan is the shortest once they meet. A flood looks for a plan too,
// and in a tight bay it comes to the best long before they do.
import ./bay { Bay }
import ./beam { Beam }
import ./deepening { Deepening }
import ./flood { Flood }
import ./outcome { Outcome }
import ./plan { Plan }
import ./polish
import ./position { Shift }
import ./steps { Steps }

// The beams of each pair of rounds are twice as wide as the last. After these rounds, wider ones
// would take much memory and seldom help, so the other searches have the rest of the time.
const beam_rounds = 26
const min_steps_per_round = 1000

pub type Search {
  pub readonly bay: Bay,
  pub readonly best: Plan? = none,
  pub readonly steps: Steps = Steps.new(),
  deepening: Deepening,
  flood: Flood?,
  round: Size = 0,
}
  // All of their results are for this bay.
  claim @deepening.bay() == @bay and if @best is some(plan) { plan.bay == @bay }
  claim if @flood is some(running) { running.problem() == @bay }

  claim every method { @bay == old @bay }

// If `memory` is given, deepening and the flood each have that many bytes in place of their own.
pub fn Search.new(bay: Bay, memory: Int? = none) -> Search {
  claim result.bay == bay

  Search {
    bay,
    deepening: Deepening.new(bay, memory else deepening.default_memory),
    flood: Flood.new(bay, memory else flood.default_memory),
  }
}

pub fn Search.lower_bound(self) -> Int { @deepening.lower_bound() }

// Whether a plan with this many extra lifts would be the best yet.
pub fn Search.is_beaten_by(self, extra_lifts: Int) -> Bool {
  if @best is some(plan) { extra_lifts < plan.extra_lifts() } else { true }
}

pub fn Search.so_far(self) -> Outcome { Outcome.judge(@best, @lower_bound()) }

fn beam_for(round: Size, bay: Bay, best: Plan?) -> Beam? {
  if round >= beam_rounds { return none }

  // Until there's a plan to beat, this keeps a beam that's lost from wandering for ever.
  patience = (round + 4) * bay.stacks.sum(stack => stack.size)
  Beam {
    aim: if round % 2 == 0 { :dig } else { :tidy },
    width: 1 << (round / 2),
    max_lifts: if best is some(plan) { plan.extra_lifts() - 1 } else { patience },
  }
}

// Runs each search for a while, and returns the outcome once that's settled or time is up.
pub fn Search.run_round(edit self, is_time_up: fn() -> Bool) -> Outcome? {
  claim if result is some(outcome) { outcome.is_true_of(@bay) }
  claim result is not some(:impossible(some(_)))

  // The longer that the beam takes, the longer the others get.
  var share = min_steps_per_round
  if beam_for(@round, @bay, @best) is some(beam) {
    before = @steps.taken
    found = beam.search(@bay, () => @steps.count(is_time_up)) catch _ { return @so_far() }
    share += @steps.taken - before
    if (found else polish.shifts_to_retry(@round, @best)) is some(shifts) {
      @best = polish.plan_from(@bay, shifts, share, edit @steps, is_time_up)
    }
  }

  best_lifts = @best?.extra_lifts()
  for _ in 0..share {
    if best_lifts == @lower_bound() { return @so_far() }
    @steps.count(is_time_up) catch _ { return @so_far() }

    finding = @deepening.step() else continue
    if finding is :shortest(shifts) {
      @best = polish.plan_from(@bay, shifts, share, edit @steps, is_time_up)
      return @so_far()
    }

    if @best is not none { panic("a bay with a plan isn't impossible") }
    return :impossible(none)
  }

  // The flood's steps are the cheapest, so it takes more of them.
  for _ in 0..2 * share {
    edit running = @flood else break
    @steps.count(is_time_up) catch _ { return @so_far() }

    finding = running.step() else continue
    if finding is :no_plan { return :impossible(none) }
    if finding is :plan(shifts) and @is_beaten_by(shifts.size) {
      @best = polish.plan_from(@bay, shifts, share, edit @steps, is_time_up)
    }

    @flood = none  // This frees its memory.
  }

  @round += 1
  none
}

// Keeps a plan that another search has found in `effort` steps, if it's the best yet.
pub fn Search.adopt(edit self, shifts: [Shift], effort: Int, is_time_up: fn() -> Bool) {
  if not @is_beaten_by(shifts.size) { return }

  // Other searches get their shares by this one's steps, so work on their plans isn't among those.
  var steps = Steps.new()
  @best = polish.plan_from(@bay, shifts, effort, edit steps, is_time_up)
}
