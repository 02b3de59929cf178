// A bay that the old planner solves in a second has to get as few lifts from the built program,
// $PROGRAM, in the default time. To fit more bays in, this gives both 30% of that.
package main

import (
	"cranemoves/test/support"
	"fmt"
	"log"
	"math/rand"
	"slices"
	"strings"
	"yard"
)

// The old planner considers every pair of stacks in each layout, at about three million a second.
// Counting those picks the same bays on any machine.
const (
	oldPairs = 1_000_000
	newTime  = "3s"
)

// Heavy containers are below light ones, and have to stay so, which makes plans long. Half of the
// bays also have full stacks that the crane can't lift.
func madeUpBay(seed int64) yard.Bay {
	rng := rand.New(rand.NewSource(seed))
	const width, height, count = 4, 5, 12
	bay := yard.Bay{
		Crane:   yard.Crane{Height: height, Reach: 1, Capacity: 35_000, Margin: 0},
		Stacks:  make([][]int, width),
		Pickups: rng.Perm(count),
	}
	add := func(at, tonnes int) {
		bay.Stacks[at] = append(bay.Stacks[at], len(bay.Weights))
		bay.Weights = append(bay.Weights, 1000*tonnes)
	}
	for number, place := range rng.Perm(width * height)[:count] {
		add(place%width, 30-number)
	}
	for range 4 * (seed % 2) {
		bay.Stacks = slices.Insert(bay.Stacks, 0, nil)
		for range height {
			add(0, 40)
		}
	}
	return bay
}

func main() {
	const longPlan = 30
	for seed, owed := int64(0), 10; owed > 0; seed++ {
		bay := support.Bay{Bay: madeUpBay(seed)}
		moves, err := yard.Search(bay.Bay, oldPairs/(len(bay.Stacks)*len(bay.Stacks)))
		if err != nil {
			continue
		}
		fewest := len(moves) - len(bay.Pickups)
		if got := bay.Verdict(newTime); !strings.Contains(got, fmt.Sprintf(": %d extra lift", fewest)) {
			log.Fatalf("the old planner gives %d, and the new one %q, for:\n%s", fewest, got, bay.Text())
		}
		if fewest >= longPlan {
			owed--
		}
	}
}
