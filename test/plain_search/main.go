// Compares the built program, $PROGRAM, with a plain search on bays of real size. With the argument
// "slots", their trucks come in time slots. The plain search shares only the Go rules with the
// program: it has no layers, no passes and no limit on memory, and it may keep a truck waiting.
package main

import (
	"cranemoves/test/support"
	"fmt"
	"log"
	"math/rand"
	"os"
	"slices"
	"strings"
	"yard"
)

const (
	maxLayouts = 150_000 // The plain search gives up past this many.
	impossible = -1
	gaveUp     = -2
)

// A container is its truck's number, and those from `trucks` on stay in the bay. The trucks come in
// slots of `slotSize`, or on pickup lines if that's 1.
// A layout is the stacks from the ground up, with a '|' between them.
type bay struct {
	crane    yard.Crane
	weights  []int
	trucks   int
	slotSize int
	layout   string
}

func madeUpBay(seed int64, hasSlots bool) bay {
	rng := rand.New(rand.NewSource(seed))
	oneOf := func(choices ...int) int { return choices[rng.Intn(len(choices))] }
	count, width := oneOf(18, 20, 22), oneOf(5, 6, 7)
	b := bay{trucks: oneOf(count, count*3/4, count/2, count/4)}
	b.crane = yard.Crane{
		Height:   count/width + oneOf(1, 2),
		Reach:    oneOf(1, 2, 3, yard.NoLimit),
		Capacity: yard.NoLimit,
		Margin:   oneOf(0, 10_000, 20_000, yard.NoLimit),
	}
	if seed%8 == 0 {
		b.crane.Capacity, b.trucks = 25_000, 3
	}
	stacks := make([]string, width)
	places := rng.Perm(width * b.crane.Height)
	for at, container := range rng.Perm(count) {
		b.weights = append(b.weights, oneOf(5_000, 15_000, 25_000, 30_000))
		stacks[places[at]%width] += string(rune(container))
	}
	b.layout = strings.Join(stacks, "|")
	b.slotSize = 1
	if hasSlots {
		b.slotSize = oneOf(2, 3, 4, 8)
	}
	return b
}

func (b bay) forProgram() support.Bay {
	whole := yard.Bay{Crane: b.crane, Weights: b.weights}
	for _, stack := range strings.Split(b.layout, "|") {
		var containers []int
		for _, container := range stack {
			containers = append(containers, int(container))
		}
		whole.Stacks = append(whole.Stacks, containers)
	}
	for container := range b.trucks {
		whole.Pickups = append(whole.Pickups, container)
	}
	return support.Bay{Bay: whole, SlotSize: b.slotSize}
}

// Which line a container is on. Those that stay come after them all.
func (b bay) line(container int) int {
	if container >= b.trucks {
		return b.trucks
	}
	return container / b.slotSize
}

// Each container that's above one that's due sooner needs an extra lift.
func (b bay) blockers(stacks []string) (count int) {
	for _, stack := range stacks {
		soonest := b.trucks
		for _, container := range stack {
			if soonest < b.line(int(container)) {
				count++
			}
			soonest = min(soonest, b.line(int(container)))
		}
	}
	return count
}

// Calls visit with the stacks after each allowed move, and the extra lifts that the move takes.
func (b bay) eachMove(stacks []string, served int, visit func([]string, int)) {
	for from, source := range stacks {
		for to := yard.Truck; to < len(stacks) && source != ""; to++ {
			top := source[len(source)-1]
			if to == from || (to == yard.Truck && b.line(int(top)) != b.line(served)) {
				continue
			}
			lift, extra := yard.Lift{Weight: b.weights[top], From: from, To: to}, 0
			next := slices.Clone(stacks)
			next[from] = source[:len(source)-1]
			if to != yard.Truck {
				for _, below := range stacks[to] {
					lift.Beneath = append(lift.Beneath, b.weights[below])
				}
				next[to] += string(top)
				extra = 1
			}
			if b.crane.Check(lift) == yard.Allowed {
				visit(next, extra)
			}
		}
	}
}

// Finds the fewest extra lifts by A*, and counts the layouts that it met. queues[n] has those whose
// lifts and blockers add up to n.
func (b bay) search() (fewest, layouts int) {
	lifts := map[string]int{}
	var queues [][]string
	reach := func(stacks []string, taken int) {
		layout := strings.Join(stacks, "|")
		if known, ok := lifts[layout]; ok && known <= taken {
			return
		}
		lifts[layout] = taken
		total := taken + b.blockers(stacks)
		for len(queues) <= total {
			queues = append(queues, nil)
		}
		queues[total] = append(queues[total], layout)
	}

	reach(strings.Split(b.layout, "|"), 0)
	for total := 0; total < len(queues); total++ {
		for len(queues[total]) > 0 {
			last := len(queues[total]) - 1
			layout := queues[total][last]
			queues[total] = queues[total][:last]
			served := len(b.layout) - len(layout)
			if served == b.trucks {
				return lifts[layout], len(lifts)
			}
			if len(lifts) > maxLayouts {
				return gaveUp, len(lifts)
			}
			b.eachMove(strings.Split(layout, "|"), served, func(next []string, extra int) {
				reach(next, lifts[layout]+extra)
			})
		}
	}
	return impossible, len(lifts)
}

func agrees(b bay, fewest int) bool {
	verdict := b.forProgram().Verdict("60s")
	if fewest != impossible {
		return strings.HasPrefix(verdict, fmt.Sprintf("Shortest plan: %d extra lift", fewest))
	}
	return strings.HasPrefix(verdict, "Impossible")
}

func main() {
	// How many bays of each kind have yet to be compared, so that giving up on them can't pass.
	owed := map[string]int{
		"impossible": 10, "reach": 50, "margin": 50, "capacity": 2,
		"some stay": 50, "none stay": 15, "beyond the blockers": 40,
		"impossible with many layouts": 1,
	}
	bays, hasSlots := 120, slices.Contains(os.Args, "slots")
	if hasSlots {
		bays = 60
		owed = map[string]int{
			"impossible": 2, "reach": 25, "margin": 25, "capacity": 1,
			"some stay": 25, "none stay": 7, "beyond the blockers": 10,
		}
	}
	note := func(kind string, applies bool) {
		if applies {
			owed[kind]--
		}
	}
	for seed := range int64(bays) {
		b := madeUpBay(seed, hasSlots)
		fewest, layouts := b.search()
		if fewest == gaveUp {
			continue
		}
		if !agrees(b, fewest) {
			log.Fatalf("the plain search gives %d for this bay:\n%s", fewest, b.forProgram().Text())
		}
		note("impossible", fewest == impossible)
		note("impossible with many layouts", fewest == impossible && layouts > 10_000)
		note("reach", fewest >= 0 && b.crane.Reach != yard.NoLimit)
		note("margin", fewest >= 0 && b.crane.Margin != yard.NoLimit)
		note("capacity", fewest >= 0 && b.crane.Capacity != yard.NoLimit)
		note("some stay", fewest >= 0 && b.trucks < len(b.weights))
		note("none stay", fewest >= 0 && b.trucks == len(b.weights))
		note("beyond the blockers", fewest > b.blockers(strings.Split(b.layout, "|"))+1)
	}
	for kind, count := range owed {
		if count > 0 {
			log.Fatalf("%d too few bays were compared of this kind: %s", count, kind)
		}
	}
}
