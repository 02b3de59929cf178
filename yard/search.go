package yard

import (
	"encoding/binary"
	"errors"
	"slices"
)

// Bay is a problem to solve. A container is an index into Weights.
type Bay struct {
	Crane   Crane
	Weights []int
	Stacks  [][]int // each from the ground up
	Pickups []int   // in the order that the trucks are due
}

// Move lifts the top container of stack From to stack To, or to the next Truck.
type Move struct{ From, To int }

var (
	ErrImpossible = errors.New("no plan serves every truck")
	ErrGaveUp     = errors.New("the search gave up before it had an answer")
)

// layout is one arrangement of the bay, and how the search first came to it.
type layout struct {
	stacks [][]int
	served int
	parent *layout
	move   Move
}

// Search returns a plan with the fewest moves. It tries every allowed move, breadth first, and
// gives up once it holds more than maxLayouts layouts.
//
// Every plan has one move for each truck, so the fewest moves is also the fewest extra lifts.
func Search(bay Bay, maxLayouts int) ([]Move, error) {
	start := &layout{stacks: bay.Stacks}
	seen := map[string]bool{start.key(): true}
	for queue := []*layout{start}; len(queue) > 0; queue = queue[1:] {
		current := queue[0]
		if current.served == len(bay.Pickups) {
			return current.moves(), nil
		}
		if len(seen) > maxLayouts {
			return nil, ErrGaveUp
		}
		for from := range current.stacks {
			for to := Truck; to < len(current.stacks); to++ {
				move := Move{from, to}
				if !bay.allows(current, move) {
					continue
				}
				next := current.after(move)
				if key := next.key(); !seen[key] {
					seen[key] = true
					queue = append(queue, next)
				}
			}
		}
	}
	return nil, ErrImpossible
}

func (bay Bay) allows(l *layout, move Move) bool {
	source := l.stacks[move.From]
	if len(source) == 0 || move.From == move.To {
		return false
	}
	container := source[len(source)-1]
	lift := Lift{Weight: bay.Weights[container], From: move.From, To: move.To}
	if move.To != Truck {
		for _, below := range l.stacks[move.To] {
			lift.Beneath = append(lift.Beneath, bay.Weights[below])
		}
	} else if container != bay.Pickups[l.served] {
		return false
	}
	return bay.Crane.Check(lift) == Allowed
}

func (l *layout) after(move Move) *layout {
	next := &layout{stacks: slices.Clone(l.stacks), served: l.served, parent: l, move: move}
	source := l.stacks[move.From]
	next.stacks[move.From] = source[:len(source)-1]
	if move.To == Truck {
		next.served++
	} else {
		// Layouts share their stacks, so Clip makes append copy this one.
		next.stacks[move.To] = append(slices.Clip(l.stacks[move.To]), source[len(source)-1])
	}
	return next
}

func (l *layout) key() string {
	var key []byte
	for _, stack := range l.stacks {
		key = binary.AppendUvarint(key, uint64(len(stack)))
		for _, container := range stack {
			key = binary.AppendUvarint(key, uint64(container))
		}
	}
	return string(key)
}

func (l *layout) moves() []Move {
	var moves []Move
	for ; l.parent != nil; l = l.parent {
		moves = append(moves, l.move)
	}
	slices.Reverse(moves)
	return moves
}
