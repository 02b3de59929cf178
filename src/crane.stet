// Asks the yard's Go module whether a lift is allowed. crane.go answers the port, and the rules
// themselves are in yard/crane.go.

pub type Kilograms = Int where it >= 0

// A limit that's none doesn't apply.
pub data Crane {
  height: Int,                  // the most containers in a stack
  reach: Int? = none,           // the most stacks that one lift may carry a container sideways
  capacity: Kilograms? = none,  // the heaviest container that can be lifted
  margin: Kilograms? = none,    // how much a container may outweigh any that it's set down above
}

// `to` is a stack, or none for a truck. `beneath` has the weights that are in that stack already.
pub data Lift { weight: Kilograms, from: Int, to: Int?, beneath: List<Kilograms> }

// too_heavy means that the crane can't lift the container at all, from or to anywhere.
pub type Ruling = allowed | too_heavy | too_far | too_high | crushes

pub port CraneRules {
  check(crane: Crane, lift: Lift) readonly -> Ruling
}
