# Notes

## Open questions
- The spec names rules for stack height, reach and weight, but doesn't say what they are. The ones
  in yard/crane.go are the builder's reading. Are they the yard's?
- May the crane move a container that isn't on top of the one due next? It may here, since that
  can save lifts. A yard that forbids it would need longer plans for some bays.

## Rules that must always hold
1. Every plan replays from the starting bay: each lift takes a container from the top of a stack,
   and the crane's rules, in Go, allow it.
2. Each truck gets the container that it came for, in the pickup order, and no other leaves the bay.
3. A plan is called shortest only when every plan with fewer extra lifts has been ruled out.
4. A bay is called impossible only when it has no plan. Running out of time is never reported so.
5. Wherever the new search and the old Go planner both finish, they count the same extra lifts.
6. Each drawing on the sheet shows the bay as it is after that lift.
