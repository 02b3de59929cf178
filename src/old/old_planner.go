// The Go side of old_planner.stet, which numbers the containers for the yard's search.
package main

import (
	"errors"
	"yard"
)

func Search(crane Crane, stacks [][]Container, pickups []string, maxLayouts Int) Answer {
	bay := yard.Bay{Stacks: make([][]int, len(stacks))}
	bay.Crane = yard.Crane{
		Height:   crane.Height,
		Reach:    yard.Limit(crane.Reach),
		Capacity: yard.Limit(crane.Capacity),
		Margin:   yard.Limit(crane.Margin),
	}
	numbers := map[string]int{}
	for at, stack := range stacks {
		for _, container := range stack {
			numbers[container.Name] = len(bay.Weights)
			bay.Stacks[at] = append(bay.Stacks[at], len(bay.Weights))
			bay.Weights = append(bay.Weights, container.Weight)
		}
	}
	for _, name := range pickups {
		bay.Pickups = append(bay.Pickups, numbers[name])
	}

	found, err := yard.Search(bay, maxLayouts)
	if errors.Is(err, yard.ErrImpossible) {
		return AnswerImpossible{}
	} else if err != nil {
		return AnswerGaveUp{}
	}
	moves := make([]Move, len(found))
	for at, move := range found {
		moves[at].From = move.From
		if move.To != yard.Truck {
			moves[at].To = &move.To
		}
	}
	return AnswerFound{moves}
}
