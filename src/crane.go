// The Go side of crane.stet, which passes each question on to the yard's module.
package main

import "yard"

var rulings = [...]Ruling{
	yard.Allowed:  RulingAllowed,
	yard.TooHeavy: RulingTooHeavy,
	yard.TooFar:   RulingTooFar,
	yard.TooHigh:  RulingTooHigh,
	yard.Crushes:  RulingCrushes,
}

func Check(crane Crane, lift Lift) Ruling {
	limits := yard.Crane{
		Height:   crane.Height,
		Reach:    yard.Limit(crane.Reach),
		Capacity: yard.Limit(crane.Capacity),
		Margin:   yard.Limit(crane.Margin),
	}
	asked := yard.Lift{Weight: lift.Weight, From: lift.From, To: yard.Truck, Beneath: lift.Beneath}
	if lift.To != nil {
		asked.To = *lift.To
	}
	return rulings[limits.Check(asked)]
}
