package yard

import "testing"

func TestEachRuleAtItsLimit(t *testing.T) {
	crane := Crane{Height: 3, Reach: 2, Capacity: 30_000, Margin: 5_000}
	cases := []struct {
		name string
		lift Lift
		want Ruling
	}{
		{"at capacity", Lift{30_000, 0, 1, nil}, Allowed},
		{"over capacity", Lift{30_001, 0, 1, nil}, TooHeavy},
		{"over capacity, to a truck", Lift{30_001, 0, Truck, nil}, TooHeavy},
		{"to a truck from a far stack", Lift{30_000, 9, Truck, nil}, Allowed},
		{"full reach to the right", Lift{1, 3, 5, nil}, Allowed},
		{"full reach to the left", Lift{1, 3, 1, nil}, Allowed},
		{"too far to the right", Lift{1, 3, 6, nil}, TooFar},
		{"too far to the left", Lift{1, 3, 0, nil}, TooFar},
		{"into the top tier", Lift{1, 0, 1, []int{1, 1}}, Allowed},
		{"onto a full stack", Lift{1, 0, 1, []int{1, 1, 1}}, TooHigh},
		{"heavier by the margin", Lift{15_000, 0, 1, []int{10_000}}, Allowed},
		{"heavier by more", Lift{15_001, 0, 1, []int{10_000}}, Crushes},
		{"above a light one further down", Lift{20_000, 0, 1, []int{4_000, 20_000}}, Crushes},
	}
	for _, c := range cases {
		if got := crane.Check(c.lift); got != c.want {
			t.Errorf("%s: got ruling %d, want %d", c.name, got, c.want)
		}
	}
}

func TestNoLimitAllowsAnything(t *testing.T) {
	crane := Crane{NoLimit, NoLimit, NoLimit, NoLimit}
	if got := crane.Check(Lift{NoLimit, 0, 1_000_000, []int{1}}); got != Allowed {
		t.Errorf("got ruling %d", got)
	}
}
