package yard

import (
	"slices"
	"testing"
)

// buried has container 0, which a truck wants, under container 1. Stack 1 holds a light container,
// and stack 2 is empty.
func buried(crane Crane) Bay {
	return Bay{crane, []int{20, 20, 5}, [][]int{{0, 1}, {2}, {}}, []int{0}}
}

func TestSearchFollowsTheCrane(t *testing.T) {
	cases := []struct {
		name  string
		crane Crane
		want  []Move
		err   error
	}{
		{"no limits", Crane{2, NoLimit, NoLimit, NoLimit}, []Move{{0, 1}, {0, Truck}}, nil},
		{"past the light one", Crane{2, NoLimit, NoLimit, 0}, []Move{{0, 2}, {0, Truck}}, nil},
		{"the light one first", Crane{2, 1, NoLimit, 0}, []Move{{1, 2}, {0, 1}, {0, Truck}}, nil},
		{"too heavy", Crane{2, NoLimit, 19, NoLimit}, nil, ErrImpossible},
	}
	for _, c := range cases {
		if got, err := Search(buried(c.crane), 1000); !slices.Equal(got, c.want) || err != c.err {
			t.Errorf("%s: got %v, %v, want %v, %v", c.name, got, err, c.want, c.err)
		}
	}
}

func TestTrucksAreServedInOrder(t *testing.T) {
	bay := Bay{Crane{2, 1, 1, 0}, []int{1, 1}, [][]int{{0, 1}, {}}, []int{0, 1}}
	want := []Move{{0, 1}, {0, Truck}, {1, Truck}}
	if got, err := Search(bay, 1000); !slices.Equal(got, want) || err != nil {
		t.Errorf("got %v, %v", got, err)
	}
}

func TestGivingUpIsNotImpossible(t *testing.T) {
	if _, err := Search(buried(Crane{2, 1, NoLimit, 0}), 1); err != ErrGaveUp {
		t.Errorf("got %v", err)
	}
}
