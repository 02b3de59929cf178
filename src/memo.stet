// Remembers Go's rulings. A search asks about the same lifts over and over, and a call to Go takes
// about ten times as long as the rest of a step.
import ./crane { Crane, CraneRules, Lift, Ruling }

// Once the rulings take about this much memory, they're forgotten and it starts again.
const default_memory = 1 << 25
const bytes_per_ruling = 128
const bytes_per_weight = 8

pub type Memo { crane: Crane, rulings: Map<Lift, Ruling> = Map(), memory: Int, used: Int = 0 }

pub fn Memo.new(crane: Crane, memory: Int = default_memory) -> Memo { Memo { crane, memory } }

// The port's guards test each answer against crane.stet, whether it's new or remembered.
pub Memo is CraneRules {
  fn check(edit self, crane: Crane, lift: Lift) -> Ruling {
    // An answer is Go's, or is what's remembered of this very crane and lift.
    claim (any CraneRules.check(asked_crane, asked) returned ruling {
      asked_crane == crane and asked == lift and ruling == result
    }) or (crane == @crane and (old @rulings).get(lift) == result)

    // And nothing is remembered but those answers.
    claim every known, ruling in @rulings {
      (old @rulings).get(known) == ruling
        or (crane == @crane and known == lift and ruling == result)
    }

    if crane != @crane { return CraneRules.check(crane, lift) }
    if @rulings.get(lift) is some(known) { return known }

    if @used >= @memory {
      @rulings.clear()
      @used = 0
    }

    ruling = CraneRules.check(crane, lift)
    @rulings[lift] = ruling
    @used += bytes_per_ruling + lift.beneath.size * bytes_per_weight
    ruling
  }
}
