// Runs the searches in rounds. Deepening raises
// the lower bound, beams shorten the best plan, and a plan is the shortest once they meet. A flood
// looks for a plan too, and in a tight bay it comes to the best long before they do. In a wide
// bay, the few stacks around the trucks' containers are also searched by themselves.
import ./bay { Bay }
import ./beam { Beam }
import ./crane { CraneRules }
import ./deepening { Deepening }
import ./flood { Flood }
import ./memo { Memo }
import ./obstacle
import ./outcome { Outcome }
import ./plan { Plan }
import ./polish
import ./position { Shift }
import ./steps { Steps }

// The beams of each pair of rounds are twice as wide as the last. After these rounds, wider ones
// would take much memory and seldom help, so the other searches have the rest of the time.
const beam_rounds = 26
const min_steps_per_round = 1000

// A window has this many stacks. Each takes one step for every two of the whole bay's, after a head
// start in which most bays are settled. There can be five at once, so they have less memory.
const window_width = 5
const head_start = 20_000
const window_memory = 1 << 26

fn beats(extra_lifts: Int, best: Plan?) -> Bool {
  if best is some(plan) { extra_lifts < plan.extra_lifts() } else { true }
}

fn beam_for(round: Size, bay: Bay, best: Plan?) -> Beam? {
  if round >= beam_rounds { return none }

  // Until there's a plan to beat, this keeps a beam that's lost from wandering for ever.
  patience = (round + 4) * bay.stacks.sum(stack => stack.size)
  Beam {
    aim: if round % 2 == 0 { :dig } else { :tidy },
    width: 1 << (round / 2),
    max_lifts: if best is some(plan) { plan.extra_lifts() - 1 } else { patience },
  }
}

// All the searches of one bay, between their rounds.
type Search {
  bay: Bay,
  deepening: Deepening,
  flood: Flood?,
  best: Plan? = none,
  round: Size = 0,
  steps: Steps = Steps.new(),
}
  // All of their results are for this bay.
  claim @deepening.bay() == @bay and if @best is some(plan) { plan.bay == @bay }
  claim if @flood is some(running) { running.problem() == @bay }

  claim every method { @bay == old @bay }

fn Search.new(bay: Bay) -> Search {
  Search { bay, deepening: Deepening.new(bay), flood: Flood.new(bay) }
}

fn Search.with_memory(bay: Bay, memory: Int) -> Search {
  Search { bay, deepening: Deepening.new(bay, memory), flood: Flood.new(bay, memory) }
}

fn Search.so_far(self) -> Outcome { Outcome.judge(@best, @deepening.lower_bound()) }

// Runs each search for a while, and returns the outcome once that's settled or time is up.
fn Search.run_round(edit self, is_time_up: fn() -> Bool) -> Outcome? {
  claim if result is some(outcome) { outcome.is_true_of(@bay) }
  claim result is not some(:impossible(some(_)))

  // The longer that the beam takes, the longer the others get.
  var share = min_steps_per_round
  if beam_for(@round, @bay, @best) is some(beam) {
    before = @steps.taken
    found = beam.search(@bay, () => @steps.count(is_time_up)) catch _ { return @so_far() }
    share += @steps.taken - before
    if (found else polish.shifts_to_retry(@round, @best)) is some(shifts) {
      @best = polish.plan_from(@bay, shifts, share, edit @steps, is_time_up)
    }
  }

  best_lifts = @best?.extra_lifts()
  for _ in 0..share {
    if best_lifts == @deepening.lower_bound() { return @so_far() }
    @steps.count(is_time_up) catch _ { return @so_far() }

    finding = @deepening.step() else continue
    if finding is :shortest(shifts) {
      @best = polish.plan_from(@bay, shifts, share, edit @steps, is_time_up)
      return @so_far()
    }

    if @best is not none { panic("a bay with a plan isn't impossible") }
    return :impossible(none)
  }

  // The flood's steps are the cheapest, so it takes more of them.
  for _ in 0..2 * share {
    edit running = @flood else break
    @steps.count(is_time_up) catch _ { return @so_far() }

    finding = running.step() else continue
    if finding is :no_plan { return :impossible(none) }
    if finding is :plan(shifts) and beats(shifts.size, @best) {
      @best = polish.plan_from(@bay, shifts, share, edit @steps, is_time_up)
    }

    @flood = none  // This frees its memory.
  }

  @round += 1
  none
}

// Keeps a plan for the stacks from `first` on, if it's the best yet.
fn Search.adopt(edit self, plan: Plan, first: Size, effort: Int, is_time_up: fn() -> Bool) {
  if not beats(plan.extra_lifts(), @best) { return }
  shifts =
    position.shifts_of(plan).map(shift => Shift { from: first + shift.from, to: first + shift.to })

  // The windows' shares go by this search's steps, so what's done for a window isn't among them.
  var steps = Steps.new()
  @best = polish.plan_from(@bay, shifts, effort, edit steps, is_time_up)
}

// A few stacks of a wide bay, where the searches aren't spread over lifts that are far from any
// truck. They take the same steps as if those stacks were the bay, and so come to the same plans.
// Each is a plan for the whole bay too, but what they rule out says nothing about it.
type Window { first: Size, search: Search }

fn windows_of(bay: Bay) -> List<Window> {
  bay.windows(window_width).filter_map(((first, narrow)) => {
    if obstacle.find(narrow) is not none { return none }
    Window { first, search: Search.with_memory(narrow, window_memory) }
  })
}

// Runs rounds until it has had this many steps, and returns whether it may have more to offer.
fn Window.catch_up(edit self, edit whole: Search, steps: Int, is_time_up: fn() -> Bool) -> Bool {
  claim whole.bay == old whole.bay

  while beats(@search.deepening.lower_bound(), whole.best) {
    if @search.steps.taken >= steps { return true }

    outcome = @search.run_round(is_time_up)
    if @search.best is some(plan) { whole.adopt(plan, @first, @search.steps.taken, is_time_up) }
    if outcome is not none { break }
  }

  false
}

fn run_rounds(bay: Bay, is_time_up: fn() -> Bool) -> Outcome {
  claim result.is_true_of(bay)
  claim result is not :impossible(some(_))

  var whole = Search.new(bay), windows = windows_of(bay)
  loop {
    if whole.run_round(is_time_up) is some(outcome) { return outcome }

    share = (whole.steps.taken - head_start) / 2
    for at in reverse 0..windows.size {
      if not windows[at].catch_up(edit whole, share, is_time_up) { _ = windows.remove(at) }
    }
  }
}

pub fn solve(bay: Bay, is_time_up: fn() -> Bool) -> Outcome {
  // Whenever the clock stops it, what it says is true of this bay.
  claim result.is_true_of(bay)

  // is_true_of doesn't look at the reason that's given, which is never the searches' own.
  claim if result is :impossible(some(_)) { obstacle.find returned some(_) }

  if obstacle.find(bay) is some(found) { return :impossible(found) }
  with CraneRules = Memo.new(bay.crane) {
    match take run_rounds(bay, is_time_up) {
      :shortest(best) => :shortest(polish.with_nearest_stacks(best, is_time_up))
      other => other
    }
  }
}
