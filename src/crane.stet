// Asks the yard's Go module whether a lift is allowed. crane.go answers the port, and the rules
// themselves are in yard/crane.go.
//
// To call a plan shortest is to speak of lifts that Go was never asked about, and a proof can't
// read Go. So the rules are stated again here, and each of Go's answers is checked against them.

pub type Kilograms = Int where it >= 0

// A limit that's none doesn't apply.
pub data Crane {
  height: Int,                  // the most containers in a stack
  reach: Int? = none,           // the most stacks that one lift may carry a container sideways
  capacity: Kilograms? = none,  // the heaviest container that can be lifted
  margin: Kilograms? = none,    // how much a container may outweigh any that it's set down above
}

// `to` is a stack, or none for a truck. `beneath` has the weights that are in that stack already.
pub data Lift { weight: Kilograms, from: Size, to: Size?, beneath: List<Kilograms> }

// too_heavy means that the crane can't lift the container at all, from or to anywhere.
pub type Ruling = allowed | too_heavy | too_far | too_high | crushes

// Asking changes nothing in Go. It isn't `readonly` only so that memo.stet can keep the answers.
pub port CraneRules {
  check(crane: Crane, lift: Lift) -> Ruling
    guarded claim (result == :too_heavy) == not crane.can_lift(lift.weight)
    guarded claim (result == :allowed) == crane.allows(lift)
}

spec fn is_within(amount: Int, limit: Int?) -> Bool {
  if limit is some(most) { amount <= most }
}

pub spec fn Crane.can_lift(self, weight: Kilograms) -> Bool { is_within(weight, @capacity) }

pub spec fn Crane.can_move(
  self,
  weight: Kilograms,
  from: Int,
  to: Int,
  beneath: [Kilograms],
) -> Bool {
  @can_lift(weight)
    and is_within(max(to - from, from - to), @reach)
    and beneath.size < @height
    and every below in beneath { is_within(weight - below, @margin) }
}

spec fn Crane.allows(self, lift: Lift) -> Bool {
  if lift.to is some(to) {
    @can_move(lift.weight, lift.from, to, lift.beneath)
  } else {
    @can_lift(lift.weight)
  }
}

// Taking a container out of a stack never stops another from going there. The search relies on this
// when it loads each truck as soon as it can.
pub proof fn Crane.allows_with_less(
  self,
  weight: Kilograms,
  from: Int,
  to: Int,
  beneath: [Kilograms],
  gone: Int,
) {
  require @can_move(weight, from, to, beneath), 0 <= gone < beneath.size
  claim @can_move(weight, from, to, beneath.without(gone))
}
