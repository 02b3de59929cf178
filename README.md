# Fewest Crane Moves

Plans how to dig containers out of a yard bay for their trucks with the fewest extra lifts, and
prints a sheet for the crane driver with a drawing of the bay after each lift. Trucks come in a
fixed order, or in time slots, where the plan chooses. The crane's rules are in the yard's Go
module, which the planner asks about each lift.

## Running it
You need Stet, Go 1.23 or later, and a C compiler. Keep the folder main.foreign beside the program.

    stet build
    tmp/main examples/bay.txt
    tmp/main --time 1m < examples/bay.txt

A bay looks like this. `reach`, `capacity` and `margin` may be left out, and then don't apply.

    height 3      # the most containers in a stack
    reach 2       # the most stacks that a lift may go sideways
    capacity 35   # the heaviest container that the crane lifts, in tonnes
    margin 10     # how much a container may outweigh any beneath it

    # One line for each stack, left to right, with NAME:TONNES from the ground up.
    stack A:24 D:26 E:18.5
    stack F:30 B:12
    stack C:20
    stack G:4

    pickup A B C D   # in the order that the trucks are due

A bay with no `pickup` or `slot` line is refused. If no truck is due, write `pickup` with no names.

**A bay has no end marker.** A file that's cut off among its trucks is planned as a shorter order,
with no warning. So check that the sheet loads the last truck.

A `#` starts a comment. But if a line's first `#` comes after a word and has a digit right after it,
as in `pickup B #1 A #2`, the bay is refused. To make that a comment, put a space after the `#`.

The sheet for this bay has seven lifts, of which this is the first:

    Lift 1 of 7: move B (12 t) from stack 2 to stack 3
      3 | [E   ]   .      .      .
      2 | [D #4] (    ) >B #2<   .
      1 | [A #1] [F   ] [C #3] [G   ]
        +----------------------------
            1      2      3      4

An extra lift is one that doesn't load a truck. The first line of the output is the verdict:

| Verdict | Meaning | Exit code |
|-|-|-|
| Shortest plan | Every plan with fewer extra lifts has been ruled out. | 0 |
| Best plan found in time | The plan is legal, but a shorter one may exist. It says how short at best. | 0 |
| Impossible | No plan serves every truck. | 1 |
| Out of time | There's no plan yet, but the bay may have one. | 4 |

No sheet has an extra lift that could just be left out, with its container staying put until a later
lift takes it from there. That's checked on a sheet of any length, even as time runs out.

Bad input exits with 2, and lost output with 3. The search stops after 10 seconds, or `--time`.
Bays of 6 to 10 stacks often get a shortest plan within a second. Wider ones, and those with tight
limits on reach or weight, tend to get the best plan found. A bay that the old planner solves within
a second gets as few lifts in the default time. And a bay of up to 20 stacks, whose trucks'
containers all stand within five neighboring stacks, gets a plan that's no longer than those five
alone get in a quarter of a second. A search can use a few hundred MB in the default time, and
a long one 1 to 2 GB.

## Which empty stack
A lift that sets a container down in an empty stack goes to the nearest one, counted in stacks from
where it's lifted. Of two that are equally near, it takes the lower number. A stack that earlier
lifts have cleared counts too. The plan may still set a container on top of another, near or far.

The one exception needs a `reach` line. Taking the nearest stack can put a later lift out of reach,
and it's never worth an extra lift, under either verdict. So the planner looks for another plan
that's as short and keeps to the nearest stacks. If it finds none, the container goes to the nearest
empty stack that it finds to cost no lift.

In a bay of up to 8 stacks and 14 containers, it tries every shortest plan. So a "Shortest plan"
passes the nearest stack only if they all do, or if `--time` runs out. With more stacks or more
containers, or for a "Best plan found in time", the search is brief, and can miss a nearer stack.
It then has about as many steps as it took to find the plan, and at least 5,000.

## Time slots
The gate may call the trucks of one slot in any order, so the plan chooses it.

    height 2
    stack A:20 B:18
    stack F:14 C:10
    stack D:24 E:12

    slot 08:00 A B C
    pickup D
    slot 08:30 F E

All of a line's trucks are served before any of the next line's, and a pickup line keeps its order.
A slot may have any number of names, or none. Its time is only a label. It's HH:MM, from 00:00 to
47:59, so a night shift goes on with 24:30, and it has to be later than the slot before.

Trucks are numbered as their containers are written, and keep their numbers whenever they're called.
If any slot has a truck, a list for the gate comes between the verdict and the sheet:

    Call the trucks in this order
      truck 2 for B, slot 08:00
      truck 1 for A, slot 08:00
      truck 3 for C, slot 08:00
      truck 4 for D
      truck 6 for E, slot 08:30
      truck 5 for F, slot 08:30

Each verdict speaks of every order that the slots allow. Slots tend to make the search quicker: six
stacks, five high, with 24 trucks in slots of four or eight, usually take well under a second.

## How it works
- yard/ is the older Go module, with the crane's rules and a breadth-first search. The program
  calls only the rules, and the tests call the search.
- src/position.stet gives each truck a turn, which a slot's trucks share. So one search covers every
  order, and loads whichever container is on top when its turn has come.
- src/deepening.stet rules out short plans by iterative deepening. It prunes by the lower bounds in
  src/bound.stet, and by remembering positions.
- src/beam.stet runs beside it, in rounds, to find good plans early, and src/obstacle.stet spots bays that
  are plainly impossible.
- src/flood.stet runs in those rounds too, and visits each position once. In a tight bay it finds the best
  plan, or that there's none. Only deepening shows that a plan is the shortest.
- src/memo.stet remembers Go's rulings, so that Go is seldom asked about the same lift twice.
- src/planner.stet runs the rounds, and gives the verdict. In a wider bay it also searches each run
  of five stacks that holds all the trucks' containers, as if that were the bay, for its plans.
- src/nearest.stet sends the lifts of each plan that's found to the nearest empty stacks. Two empty
  stacks trade places for the rest of the plan, and if reach forbids that, beams plan it again. If
  a small bay's shortest plan still passes a stack, a depth-first search tries all the others.
- src/needless.stet strikes off the lifts of each plan that could be left out.
- src/plan.stet replays every plan from the starting bay before it's printed.
- src/puzzle.stet, src/solutions.stet and src/proofs/ are only for the proofs, and aren't compiled.

## How far to trust it
A *plan* here is any list of lifts in which each takes the top container of a stack, each keeps the
crane's rules, and the containers that leave are exactly those that the trucks came for, in any
order that the slots allow. That's `is_plan`, in src/plan.stet.

**Proved,** for every bay, even if the time or the search's memory runs out:
- A bay that's accepted has a pickup or slot line, and is read whole. Its stacks and trucks have
  just the names that are written on the stack, pickup and slot lines, before any `#`, in the order
  written. Trucks share a turn just when they're on one slot line, and they have that line's time.
- A plan serves every truck once. All of a line's trucks go before the next line's, and a pickup
  line keeps its order. The verdicts cover every order that keeps these rules.
- A plan that's called shortest is for the bay that was read, and no plan has fewer extra lifts.
- A bay gets the verdict "Impossible", or exit code 1, only if it has no plan.
- No plan has fewer extra lifts than the figure after "none has fewer than" or "at least".
- The verdict's count of extra lifts is the number of the plan's lifts that don't load a truck.
- Empty stacks are ranked nearest first, and the lower number wins a tie. Choosing among them never
  lengthens a plan that the search has found. That a lift goes to the nearest is only tested.
- The replay accepts every plan and nothing else, and Go was asked about each lift and allowed it.
  A remembered answer is the one that Go gave for that very lift.
- The sheet is made from the plan that the verdict speaks of. It has a drawing of the starting bay,
  and of the bay after each lift, with each container's name and truck number in its place.
- Each instruction names the container that's lifted, the stack that it's taken from, and the stack
  or truck that it goes to. That truck is the container's own.
- A list for the gate is made just when a slot has a truck. It has each truck's number, container
  and slot, in the order that the sheet loads them.

**Where the proofs stop.**
- They can't read Go, so they go by the crane's rules as src/crane.stet states them again. To change
  a rule, change both, and `stet prove` then says whether the searches are still right.
- They take the weights and the crane's limits as they were read.
- They cover how the verdict, the instructions, the rows of each drawing and the gate's list are
  made. That all of these are then printed, whole and in order, is only tested.
- They say nothing of a run that panics, or of how long it takes to find an answer.

**Checked on every run.** A plan is printed only if it passes the replay. Each time Go is asked, it
has to agree with src/crane.stet on whether the lift is allowed, and whether the container is too
heavy. If either check fails, the program panics and gives no verdict.

**Only tested.**
- That Go agrees with src/crane.stet on the lifts that a run doesn't ask about. A test tries both
  sides of every limit.
- That the searches find an answer when they have time. They're compared with the old Go planner on
  bays of up to 8 containers, also when time or memory is short. The built program is compared with
  a plain search on about 100 bays of 18 to 22, with every kind of limit, and with containers that
  stay. A tight bay of up to 500 layouts has to get the old planner's count, or be called
  impossible, within five times its work. Several dozen tight bays of 12 containers that can move
  have to get its count within about ten times its time.
- That a wide bay does as well as five of its stacks. About sixty tight bays of 6 to 20 stacks get
  forty times as long as the five alone.
- That they find one with slots. The old planner is run on every allowed order of up to 6 trucks,
  and the plain search on several dozen bays of 18 to 22 containers. Forty bays of 24 trucks, in
  slots of four or eight, have to get a shortest plan in the default time.
- That no extra lift could be left out, and that striking lifts off makes a plan shorter. Each lift
  is left out in turn, in plans that wander at random, in those of searches that are cut short, and
  in the sheets for large bays.
- That a truck is loaded as soon as it can be, with the lowest number first.
- That lifts go to the nearest empty stack. With no `reach`, every one has to, under both verdicts,
  with or without slots. With `reach`, 1,200 small bays may pass a stack only to save a lift, and
  large ones only if trading the two stacks would put a later lift out of reach. Another 1,000,
  of up to 8 stacks and 14 containers, may pass one only if a plain search finds no way round it.
- That the search stops on time, with or without `--time`, and with a slot of 60,000 trucks, and
  only says that time ran out when it has.
- Reading weights and limits, that a good bay is accepted, and that a bad or early slot time, or a
  `#` and a digit after a word, are refused. Generated bays are written out and read back, also with
  lines missing.
- The other exit codes, including 3 on a full disk, and the reason that's given for an impossible
  bay.
- The rest of the sheet, such as the weight in each instruction, the stack numbers under a drawing,
  and the marks on what has just moved. Tests read whole sheets back from their text, for generated
  plans with awkward names, and for large bays.
