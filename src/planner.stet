// Plans a bay. Unless it has an obstacle, it's searched until the outcome is settled or time is up.
// In a wide bay, the few stacks around the trucks' containers are also searched by themselves.
import ./bay { Bay }
import ./crane { CraneRules }
import ./memo { Memo }
import ./obstacle
import ./outcome { Outcome }
import ./polish
import ./search { Search }
import ./window

// Most bays are settled within this many steps. After that, each window gets one step for every two
// of the whole bay's.
const head_start = 20_000

fn run_rounds(bay: Bay, is_time_up: fn() -> Bool) -> Outcome {
  claim result.is_true_of(bay)
  claim result is not :impossible(some(_))

  var whole = Search.new(bay), windows = window.all_in(bay)
  loop {
    if whole.run_round(is_time_up) is some(outcome) { return outcome }

    share = (whole.steps.taken - head_start) / 2
    for at in reverse 0..windows.size {
      if not windows[at].catch_up(edit whole, share, is_time_up) { _ = windows.remove(at) }
    }
  }
}

pub fn solve(bay: Bay, is_time_up: fn() -> Bool) -> Outcome {
  // Whenever the clock stops it, what it says is true of this bay.
  claim result.is_true_of(bay)

  // is_true_of doesn't look at the reason that's given, which is never the searches' own.
  claim if result is :impossible(some(_)) { obstacle.find returned some(_) }

  if obstacle.find(bay) is some(found) { return :impossible(found) }
  with CraneRules = Memo.new(bay.crane) {
    match take run_rounds(bay, is_time_up) {
      :shortest(best) => :shortest(polish.with_nearest_stacks(best, is_time_up))
      other => other
    }
  }
}
