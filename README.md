# Fewest Crane Moves

Plans how to dig containers out of a yard bay in pickup order with the fewest extra lifts, and
prints a sheet for the crane driver with a drawing of the bay after each lift. The crane's rules
are in the yard's Go module, which the planner asks about each lift.

## Running it
You need Stet, Go 1.23 or later, and a C compiler. Keep the folder main.foreign beside the program.

    stet build
    tmp/main examples/bay.txt
    tmp/main --time 1m < examples/bay.txt

A bay looks like this. `reach`, `capacity` and `margin` may be left out, and then don't apply.

    height 3      # the most containers in a stack
    reach 2       # the most stacks that a lift may go sideways
    capacity 35   # the heaviest container that the crane lifts, in tonnes
    margin 10     # how much a container may outweigh any beneath it

    # One line for each stack, left to right, with NAME:TONNES from the ground up.
    stack A:24 D:26 E:18.5
    stack F:30 B:12
    stack C:20
    stack G:4

    pickup A B C D   # in the order that the trucks are due

Its sheet has seven lifts, of which this is the first:

    Lift 1 of 7: move B (12 t) from stack 2 to stack 3
      3 | [E   ]   .      .      .
      2 | [D #4] (    ) >B #2<   .
      1 | [A #1] [F   ] [C #3] [G   ]
        +----------------------------
            1      2      3      4

An extra lift is one that doesn't load a truck. The first line of the output is the verdict:

| Verdict | Meaning | Exit code |
|-|-|-|
| Shortest plan | Every plan with fewer extra lifts has been ruled out. | 0 |
| Best plan found in time | The plan is legal, but a shorter one may exist. It says how short at best. | 0 |
| Impossible | No plan serves every truck. | 1 |
| Out of time | There's no plan yet, but the bay may have one. | 4 |

Bad input exits with 2, and lost output with 3. The search stops after 10 seconds, or `--time`.
Bays of 6 to 10 stacks often get a shortest plan within a second. Wider ones, and those with tight
limits on reach or weight, tend to get the best plan found. A long search can use about 1 GB.

## How it works
- yard/ is the older Go module, with the crane's rules and a breadth-first search. The program
  calls only the rules, and the tests call the search.
- src/deepening.stet rules out short plans by iterative deepening. It prunes by the lower bounds in
  src/bound.stet, and by remembering positions.
- src/beam.stet takes turns with it to find good plans early, and src/obstacle.stet spots bays that
  are plainly impossible. src/planner.stet gives the verdict.
- src/plan.stet replays every plan from the starting bay before it's printed.

## How far to trust it
**Checked on every run.** A plan is printed only if it passes the replay. It's proved that in a plan
that passes, each lift takes the top container of a stack, Go was asked about that very lift and
allowed it, and the containers that leave are exactly the pickups, in order.

**Proved.** The planner calls a plan shortest only if its extra lifts equal the search's lower
bound. It calls a bay impossible only if the search reported that it had tried everything, or an
obstacle was found, so running out of time can't cause that verdict.

**Only tested.** That the lower bound, the pruning and the obstacles are right is argued in comments,
and tested against the Go search on small made-up bays, also with time running out at many points.
On bays of up to 14 containers, with only a height limit, the search is also compared with a plain
one. The Go rules, reading the bay, and the words and drawings of the output are tested too. One
test replays the printed sheets of large bays from their text alone.
