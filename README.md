# Fewest Crane Moves

Trucks are coming to a container yard, and the containers that they want are buried under others.
This program plans how to dig them out of one bay with the fewest *extra lifts*, which are the lifts
that don't load a truck. A yard planner describes the stacks and the trucks, and gets a sheet for
the crane driver, with a drawing of the bay after each lift. The crane's rules are in the yard's
older Go module, which the program asks about each lift.

## Planning a bay
You need Stet, Go 1.23 or later, and a C compiler. The file examples/bay.txt describes this bay:

    height 3      # the most containers in a stack
    reach 2       # the most stacks that a lift may go sideways
    capacity 35   # the heaviest container that the crane lifts, in tonnes
    margin 10     # how much a container may outweigh any beneath it

    # One line for each stack, left to right, with NAME:TONNES from the ground up.
    stack A:24 D:26 E:18.5
    stack F:30 B:12
    stack C:20
    stack G:4

    pickup A B C D   # in the order that the trucks are due

Build the program, and give it the file:

    stet build
    tmp/main examples/bay.txt

It prints its verdict, and then the sheet. This one has seven lifts, and begins like this:

    Shortest plan: 3 extra lifts. No plan has fewer.

    [A #2] is container A, for truck 2.  >A #2< has just been set down.  (  ) is where it was.

    Starting bay
      3 | [E   ]   .      .      .
      2 | [D #4] [B #2]   .      .
      1 | [A #1] [F   ] [C #3] [G   ]
        +----------------------------
            1      2      3      4

    Lift 1 of 7: move B (12 t) from stack 2 to stack 3
      3 | [E   ]   .      .      .
      2 | [D #4] (    ) >B #2<   .
      1 | [A #1] [F   ] [C #3] [G   ]
        +----------------------------
            1      2      3      4

With no file, or with `-`, the program reads standard input. It searches for up to 10 seconds,
unless you give it another time, as in `tmp/main --time 1m < examples/bay.txt`. If you move the
program, keep the folder main.foreign beside it.

## The verdicts
The first line of the output is one of four verdicts.

| Verdict | Meaning | Exit code |
|-|-|-|
| Shortest plan | Every plan with fewer extra lifts has been ruled out. | 0 |
| Best plan found in time | The plan is legal, but a shorter one may exist. It says how short at best. | 0 |
| Impossible | No plan serves every truck. | 1 |
| Out of time | There's no plan yet, but the bay may have one. | 4 |

The program exits with 2 if its input is bad, and with 3 if its output was lost.

## Writing a bay
The `reach`, `capacity` and `margin` lines may be left out, and then those limits don't apply. A bay
with no `pickup` or `slot` line is refused. If no truck is due, write `pickup` with no names.

**A bay has no end marker.** A file that's cut off among its trucks is planned as a shorter order,
with no warning. So check that the sheet loads the last truck.

A `#` starts a comment. But if a line's first `#` comes after a word and has a digit right after it,
as in `pickup B #1 A #2`, the bay is refused. To make that a comment, put a space after the `#`.

### Time slots
A `slot` line books several trucks for one time. The gate may call them in any order, so the plan
chooses it.

    height 2
    stack A:20 B:18
    stack F:14 C:10
    stack D:24 E:12

    slot 08:00 A B C
    pickup D
    slot 08:30 F E

All of a line's trucks are served before any of the next line's, and a pickup line keeps its order.
A slot may have any number of names, or none. Its time is only a label. It's HH:MM, from 00:00 to
47:59, so a night shift goes on with 24:30, and it has to be later than the slot before.

Trucks are numbered as their containers are written, and keep their numbers whenever they're called.
If any slot has a truck, a list for the gate comes between the verdict and the sheet:

    Shortest plan: 1 extra lift. No plan has fewer.

    Call the trucks in this order
      truck 2 for B, slot 08:00
      truck 1 for A, slot 08:00
      truck 3 for C, slot 08:00
      truck 4 for D
      truck 6 for E, slot 08:30
      truck 5 for F, slot 08:30

Each verdict speaks of every order that the slots allow.

## What to expect of a sheet
A truck is loaded as soon as it may be served and its container is on top, ahead of any extra lift.
Whenever several could be, the lowest number is next.

No sheet has an extra lift that could just be left out, with its container staying put until a later
lift takes it from there. That's checked on a sheet of any length, even as time runs out.

### Which empty stack
A lift that sets a container down in an empty stack goes to the nearest one, counted in stacks from
where it's lifted. Of two that are equally near, it takes the lower number. A stack that earlier
lifts have cleared counts too. The plan may still set a container on top of another, near or far.

The one exception needs a `reach` line. Taking the nearest stack can put a later lift out of reach,
and it's never worth an extra lift, under either verdict. So the planner looks for another plan
that's as short and keeps to the nearest stacks. If it finds none, the container goes to the nearest
empty stack that it finds to cost no lift.

In a bay of up to 8 stacks and 14 containers, it tries every shortest plan that keeps no truck
waiting. So a "Shortest plan" passes the nearest stack only if they all do, or if `--time` runs out.
With more stacks or more containers, or for a "Best plan found in time", the search is brief, and
can miss a nearer stack. It then has about as many steps as it took to find the plan, and at least
5,000.

## Time and memory
Bays of 6 to 10 stacks often get a shortest plan within a second. Wider ones, and those with tight
limits on reach or weight, tend to get the best plan found. Slots tend to make the search quicker:
six stacks, five high, with 24 trucks in slots of four or eight, usually take well under a second.

A bay that the yard's old planner solves within a second gets as few lifts in the default time. And
a bay of up to 20 stacks, whose trucks' containers all stand within five neighboring stacks, gets a
plan that's no longer than those five alone get in a quarter of a second.

A search can use a few hundred MB in the default time, and a long one can use 1 to 2 GB.

## How far to trust it
A *plan* here is any list of lifts in which each takes the top container of a stack, each keeps the
crane's rules, and the containers that leave are exactly those that the trucks came for, in any
order that the slots allow. That's `is_plan`, in src/plan.stet.

### What is proved
The compiler proves these for every bay, even if the time or the search's memory runs out.
- A bay that's accepted has a pickup or slot line, and is read whole. Its stacks and trucks have
  just the names that are written on the stack, pickup and slot lines, before any `#`, in the order
  written. Trucks share a place in the order just when they're on one slot line, and they have that
  line's time.
- A plan serves every truck once. All of a line's trucks go before the next line's, and a pickup
  line keeps its order. The verdicts cover every order that keeps these rules.
- A plan that's called shortest is for the bay that was read, and no plan has fewer extra lifts.
- A bay gets the verdict "Impossible", or exit code 1, only if it has no plan.
- No plan has fewer extra lifts than the figure after "none has fewer than" or "at least".
- The verdict's count of extra lifts is the number of the plan's lifts that don't load a truck.
- Empty stacks are ranked nearest first, and the lower number wins a tie. Choosing among them never
  lengthens a plan that the search has found. That a lift goes to the nearest is only tested.
- The replay accepts every plan and nothing else, and Go was asked about each lift and allowed it.
  A remembered answer is the one that Go gave for that very lift.
- The sheet is made from the plan that the verdict speaks of. It has a drawing of the starting bay,
  and of the bay after each lift, with each container's name and truck number in its place.
- Each instruction names the container that's lifted, the stack that it's taken from, and the stack
  or truck that it goes to. That truck is the container's own.
- A list for the gate is made just when a slot has a truck. It has each truck's number, container
  and slot, in the order that the sheet loads them.

### Where the proofs stop
- The proofs can't read Go, so they go by the crane's rules as src/crane.stet states them again. To
  change a rule, change both, and `stet prove` then says whether the searches are still right.
- They take the weights and the crane's limits as they were read.
- They cover how the verdict, the instructions, the rows of each drawing and the gate's list are
  made. That all of these are then printed, whole and in order, is only tested.
- They say nothing of a run that panics, or of how long it takes to find an answer.

### What is checked on every run
A plan is printed only if it passes a replay from the starting bay. Each time Go is asked, it has to
agree with src/crane.stet on whether the lift is allowed, and whether the container is too heavy. If
either check fails, the program panics and gives no verdict.

### What is only tested
These hold in the tests, but a bay that no test has tried could break them.
- Go agrees with src/crane.stet on the lifts that a run doesn't ask about.
- The searches find an answer when they have time, with or without slots. They're compared with the
  old planner on small bays, and with a plain search on bays of up to 22 containers.
- A tight bay does as well as the old planner, and a wide bay as well as five of its stacks.
- No extra lift could be left out, and striking lifts off makes a plan shorter.
- Each truck is loaded as soon as it can be, with the lowest number first.
- Lifts go to the nearest empty stack. With `reach`, a small bay passes it only to save a lift, and
  a large one only if trading the two stacks would put a later lift out of reach.
- The search stops on time, even in a huge bay, and says that time ran out only when it has.
- Weights and limits are read rightly, and a good bay is accepted. A bad or early slot time is
  refused, and so is a `#` and a digit after a word.
- The exit codes other than 1 are right, and so is the reason that's given for an impossible bay.
- The rest of the sheet is right, such as the weight in each instruction, the stack numbers under a
  drawing, and the marks on what has just moved.

## Working on the code
`stet prove` proves the claims, and `stet test --scripts` runs all the tests.

- src/main.stet is the command. src/bay.stet reads a bay, and src/sheet.stet writes the sheet.
- yard/ is the older Go module, with the crane's rules and the old planner, which searches breadth
  first. The program calls only the rules, and the tests call the old planner. src/memo.stet
  remembers Go's rulings, so that Go is seldom asked about the same lift twice.
- src/planner.stet plans a bay, unless src/obstacle.stet spots that it's plainly impossible.
  src/outcome.stet says what each of the planner's answers means.
- src/position.stet is the bay as the searches see it. Each truck has a *turn*, which a slot's
  trucks share, so one search covers every order.
- src/search.stet runs three searches in *rounds*. They share the work by *steps*, which
  src/steps.stet counts, and not by time.
  - src/deepening.stet rules out short plans by iterative deepening, and is the only one that shows
    a plan to be the shortest. It prunes by the lower bounds in src/bound.stet, and by remembering
    positions.
  - src/beam.stet finds good plans early.
  - src/flood.stet visits each position once. In a tight bay it finds the best plan, or that there's
    none.
- In a wider bay, src/window.stet also searches each run of five stacks that holds all the trucks'
  containers, as if that were the bay.
- src/polish.stet improves each plan that's found, and has src/plan.stet replay it.
  - src/needless.stet strikes off the lifts that could be left out.
  - src/nearest.stet sends lifts to the nearest empty stacks. Two empty stacks trade places for the
    rest of the plan, and if reach forbids that, beams plan it again. If a small bay's shortest plan
    still passes a stack, a depth-first search tries all the others.
- src/puzzle.stet, src/solutions.stet and src/proofs/ are only for the proofs, and aren't compiled.
- A module's tests are beside it, and src/cases/ has the command's whole answers, by topic. The
  scripts in test/ run the built program, with the helpers in test/support/.
