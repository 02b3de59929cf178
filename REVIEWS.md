# Reviews

## 2027-01-07, at 5155786
One bug, a small one. I saw no illegal plan, wrong count, false verdict or panic.

**Tried.** 26,500 made-up bays of 3 to 16 stacks, with and without reach, margin, capacity and
slots. Each sheet was replayed from its text, with its drawings and the gate's list. The 26,000 of
up to 22 containers also went to a separate search, as far as that could finish. Times and counts
against the build from before the ticket, on bays of up to 810 stacks: most are the same, some wide
ones with `reach` take up to a second longer, and `--time` held. Odd weights, limits, names, slot
times, line endings and `--time` values. The same bay twice, a link, a folder, a full disk, and a
sheet piped back in.

### Bug 1: a small bay's sheet passes the nearest empty stack, though that saves no lift

    height 4
    reach 2
    margin 0
    stack A:28 B:27 C:11
    stack
    stack
    stack D:10 E:29 F:24
    stack G:27 H:28 I:13
    pickup G A B I D F

- **What it did.** "Shortest plan: 8 extra lifts", beginning "move F (24 t) from stack 4 to stack
  2", past the empty stack 3. It answers in 0.03 s, and `--time 1h` changes nothing.
- **The right answer.** A plan of 8 extra lifts that passes no empty stack, such as F 4→3, E 4→2,
  C 1→2, D 4→2, F 3→4, I 5→4, H 5→3, B 1→3.
- **Why.** The ticket asks for the nearest on every sheet. README.md excuses a miss only where the
  nearest costs a lift, "in a large bay, or as time runs out", and this is five stacks and nine
  containers. NOTES.md does say that the search has only a share of the steps, but also that a plan
  which keeps to the nearest is taken ahead of any other that's as short.

Here the very same lifts would do, in another order:

    height 3
    reach 2
    margin 0
    stack A:27
    stack
    stack B:15
    stack C:16 D:20 E:9
    stack F:16
    stack G:8 H:25
    stack I:24 J:27
    pickup I C B

The sheet has B 3→1, E 4→2, D 4→3, F 5→3, J 7→5, so E passes stack 3, which B has just cleared. With
the first two lifts swapped, none is passed.

It's rare, and I saw it only with `reach`. Of 20,000 bays of 4 to 8 stacks and up to 14 containers,
130 got a "Shortest plan" that passes a stack, and 34 of those didn't have to.

### Known gaps, for the owner to decide
README.md or NOTES.md names each of these, so I don't count them as bugs.

1. **A small, tight bay can get a far longer plan than the old planner gives, or none.** The old
   planner finds 57 extra lifts for this one in about a second. In the default time the new one gave
   a "Best plan found in time" of 87 or 177, from run to run, and on a busy machine "Out of time".
   With `--time 120s` it showed 57 to be shortest after 71 s. Is the verdict's warning enough?

       height 5
       reach 1
       margin 0
       stack A:23 B:26 C:25 D:11 E:11
       stack F:30 G:30 H:28 I:13
       stack J:25 K:29 L:10
       stack
       pickup F I K J H D C A G B L E

2. **A small impossible bay can stay "Out of time".** The old planner calls this one impossible in
   33 s. After 120 s the new one still says that it may have a plan, and to search for longer.

       height 4
       reach 2
       margin 5
       stack A:17 B:12 C:15 D:14
       stack
       stack E:24 F:26 G:28 H:13
       stack I:21 J:16 K:14 L:19
       pickup E G F D J C

3. **A file that's cut off in its pickup line loses trucks without a word.** End examples/bay.txt at
   `pickup A B`, and it gets a "Shortest plan" that never serves C or D. Should a bay have an end
   marker?
