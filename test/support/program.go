// Package support writes out a bay and runs the built program, $PROGRAM, on it.
package support

import (
	"fmt"
	"os"
	"os/exec"
	"strings"
	"yard"
)

// Bay is one of the yard's bays, whose weights have to be whole tonnes. Its trucks come in time
// slots of SlotSize, or on pickup lines if that's 0 or 1.
type Bay struct {
	yard.Bay
	SlotSize int
}

// Text is the bay as the program reads it. Each container is named C and its number.
func (bay Bay) Text() string {
	const tonne = 1000
	text := fmt.Sprintf("height %d", bay.Crane.Height)
	addLimit := func(name string, limit, unit int) {
		if limit != yard.NoLimit {
			text += fmt.Sprintf("\n%s %d", name, limit/unit)
		}
	}
	addLimit("reach", bay.Crane.Reach, 1)
	addLimit("capacity", bay.Crane.Capacity, tonne)
	addLimit("margin", bay.Crane.Margin, tonne)
	for _, stack := range bay.Stacks {
		text += "\nstack"
		for _, container := range stack {
			text += fmt.Sprintf(" C%d:%d", container, bay.Weights[container]/tonne)
		}
	}
	for truck, container := range bay.Pickups {
		if bay.SlotSize <= 1 {
			text += "\npickup"
		} else if truck%bay.SlotSize == 0 {
			text += fmt.Sprintf("\nslot %02d:00", truck)
		}
		text += fmt.Sprintf(" C%d", container)
	}
	return text + "\n"
}

// Verdict is the first line that the program prints for the bay, with this as its --time.
func (bay Bay) Verdict(time string) string {
	command := exec.Command(os.Getenv("PROGRAM"), "--time", time)
	command.Stdin = strings.NewReader(bay.Text())
	output, _ := command.CombinedOutput()
	line, _, _ := strings.Cut(string(output), "\n")
	return line
}
