// Package yard is the yard's older planner: the crane's rules, and a breadth-first search that
// follows them. Stacks are numbered from 0, and weights are in kilograms.
package yard

import "math"

// NoLimit turns off one of a Crane's limits.
const NoLimit = math.MaxInt

// Limit returns a limit that may be absent as a Crane holds it.
func Limit(limit *int) int {
	if limit == nil {
		return NoLimit
	}
	return *limit
}

// Truck is the destination of a lift that takes a container out of the bay. A truck pulls up
// beside the stack that it's loaded from, so reach doesn't apply to it.
const Truck = -1

// Crane holds the limits that every lift has to keep.
type Crane struct {
	Height   int // the most containers in a stack
	Reach    int // the most stacks that one lift may carry a container sideways
	Capacity int // the heaviest container that can be lifted
	Margin   int // how much a container may outweigh any that it's set down above
}

// Lift is all that the rules need to know about one move.
type Lift struct {
	Weight  int
	From    int
	To      int   // a stack, or Truck
	Beneath []int // the weights of the containers already in stack To
}

// Ruling says whether a lift is allowed, or else which rule it breaks.
type Ruling int

const (
	Allowed  Ruling = iota
	TooHeavy        // the crane can't lift this container at all, from or to anywhere
	TooFar
	TooHigh
	Crushes
)

// Check applies the crane's rules to a lift.
//
// Callers rely on this: taking a container out of Beneath never turns an allowed lift into a
// refused one. That's why it never costs a lift to load a truck as soon as its container is free.
//
// The new planner's proofs go by a statement of these rules in src/crane.stet, and it panics on an
// answer that disagrees with that. So change the two together.
func (c Crane) Check(lift Lift) Ruling {
	if lift.Weight > c.Capacity {
		return TooHeavy
	}
	if lift.To == Truck {
		return Allowed
	}
	if max(lift.To-lift.From, lift.From-lift.To) > c.Reach {
		return TooFar
	}
	if len(lift.Beneath) >= c.Height {
		return TooHigh
	}
	for _, weight := range lift.Beneath {
		if lift.Weight-weight > c.Margin {
			return Crushes
		}
	}
	return Allowed
}
