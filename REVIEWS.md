# Reviews

## 2027-01-07, at 5155786
One bug, a small one. I saw no illegal plan, wrong count, false verdict or panic.

**Tried.** 26,500 made-up bays of 3 to 16 stacks, with and without reach, margin, capacity and
slots. Each sheet was replayed from its text, with its drawings and the gate's list. The 26,000 of
up to 22 containers also went to a separate search, as far as that could finish. Times and counts
against the build from before the ticket, on bays of up to 810 stacks: most are the same, some wide
ones with `reach` take up to a second longer, and `--time` held. Odd weights, limits, names, slot
times, line endings and `--time` values. The same bay twice, a link, a folder, a full disk, and a
sheet piped back in.

### Bug 1: a small bay's sheet passes the nearest empty stack, though that saves no lift

    height 4
    reach 2
    margin 0
    stack A:28 B:27 C:11
    stack
    stack
    stack D:10 E:29 F:24
    stack G:27 H:28 I:13
    pickup G A B I D F

- **What it did.** "Shortest plan: 8 extra lifts", beginning "move F (24 t) from stack 4 to stack
  2", past the empty stack 3. It answers in 0.03 s, and `--time 1h` changes nothing.
- **The right answer.** A plan of 8 extra lifts that passes no empty stack, such as F 4→3, E 4→2,
  C 1→2, D 4→2, F 3→4, I 5→4, H 5→3, B 1→3.
- **Why.** The ticket asks for the nearest on every sheet. README.md excuses a miss only where the
  nearest costs a lift, "in a large bay, or as time runs out", and this is five stacks and nine
  containers. NOTES.md does say that the search has only a share of the steps, but also that a plan
  which keeps to the nearest is taken ahead of any other that's as short.

Here the very same lifts would do, in another order:

    height 3
    reach 2
    margin 0
    stack A:27
    stack
    stack B:15
    stack C:16 D:20 E:9
    stack F:16
    stack G:8 H:25
    stack I:24 J:27
    pickup I C B

The sheet has B 3→1, E 4→2, D 4→3, F 5→3, J 7→5, so E passes stack 3, which B has just cleared. With
the first two lifts swapped, none is passed.

It's rare, and I saw it only with `reach`. Of 20,000 bays of 4 to 8 stacks and up to 14 containers,
130 got a "Shortest plan" that passes a stack, and 34 of those didn't have to.

### Known gaps, for the owner to decide
README.md or NOTES.md names each of these, so I don't count them as bugs.

1. **A small, tight bay can get a far longer plan than the old planner gives, or none.** The old
   planner finds 57 extra lifts for this one in about a second. In the default time the new one gave
   a "Best plan found in time" of 87 or 177, from run to run, and on a busy machine "Out of time".
   With `--time 120s` it showed 57 to be shortest after 71 s. Is the verdict's warning enough?

       height 5
       reach 1
       margin 0
       stack A:23 B:26 C:25 D:11 E:11
       stack F:30 G:30 H:28 I:13
       stack J:25 K:29 L:10
       stack
       pickup F I K J H D C A G B L E

2. **A small impossible bay can stay "Out of time".** The old planner calls this one impossible in
   33 s. After 120 s the new one still says that it may have a plan, and to search for longer.

       height 4
       reach 2
       margin 5
       stack A:17 B:12 C:15 D:14
       stack
       stack E:24 F:26 G:28 H:13
       stack I:21 J:16 K:14 L:19
       pickup E G F D J C

3. **A file that's cut off in its pickup line loses trucks without a word.** End examples/bay.txt at
   `pickup A B`, and it gets a "Shortest plan" that never serves C or D. Should a bay have an end
   marker?

## 2027-01-07, at 084868a
One bug, of speed. I saw no illegal plan, wrong count, false verdict or panic.

**Tried.** Fuller bays than the last review searched, and bays with only a truck or two. 260 bays of
6 to 20 stacks and up to about 90 containers in the default time, and 1,200 of 8 to 14 stacks with
one or two trucks in 2 s. Their plans that weren't called shortest were replayed by a separate
checker, and a greedy digger never beat one. About 1,150 more with one truck, to look for long
plans. Searches of up to five minutes, of which those that I measured stayed under 250 MB. The
program run through a link, from the PATH, without main.foreign, on one core, with few file
descriptors and with each standard stream closed. Input from a FIFO, `-` and /dev/stdin, odd file
names, two files, UTF-16, Latin-1 and lone carriage returns.

### Bug 1: one truck and six extra lifts, but no plan in five minutes

    height 5
    reach 2
    margin 0
    stack CA:21 CB:26 CC:21
    stack CD:14 CE:8
    stack CF:14 CG:20 CH:8
    stack CI:28 CJ:13 CK:21 CL:23
    stack CM:21 CN:24 CO:19
    stack CP:9 CQ:13 CR:30 CS:10
    stack CT:17 CU:29 CV:15
    stack CW:16 CX:30 CY:15 CZ:8
    stack AA:21 AB:26 AC:21
    stack AD:14 AE:8
    stack AF:14 AG:20 AH:8
    stack AI:28 AJ:13 AK:21 AL:23
    stack AM:21 AN:24 AO:19
    stack AP:9 AQ:13 AR:30 AS:10
    stack AT:17 AU:29 AV:15
    stack AW:16 AX:30 AY:15 AZ:8
    stack BA:11 BB:30 BC:19 BD:9
    stack BE:21 BF:9
    stack BG:17 BH:29
    stack BI:30 BJ:22
    pickup BI

- **What it did.** With `--time 5m`, "Out of time: no plan was found", and exit code 4.
- **The right answer.** A plan within seconds, even if it isn't called shortest. This one has 6
  extra lifts: BF 18→17, BE 18→20, BH 19→18, BE 20→18, BG 19→18, BJ 20→19, and load BI.
- **Why.** It's minutes of work where seconds would do. Only one container covers BI, and the
  program itself finds that plan in 0.01 s if it's given just the last four stacks. README.md says
  that wide or tight bays "tend to get the best plan found". NOTES.md excuses no plan where the
  plans "are all very long", and this one is short.

Stacks that the plan never touches decide whether the driver gets a sheet:

| Stacks kept | In the default time | With a longer `--time` |
|-|-|-|
| The last 4 | Shortest, 6, in 0.01 s | |
| The last 12 | Out of time | Shortest, 6, after 15 to 19 s |
| The last 16 | Out of time | Shortest, 6, after 99 s |
| All 20 | Out of time | Out of time after 300 s |

The bay of 12 stacks was drawn at random, and the wider ones repeat its first stacks. At least six
other random bays were "Out of time" by default, though four to six of their stacks, or a longer
search, gave a plan of 7 to 10 extra lifts.

### Known gaps, for the owner to decide
The verdict warns that a shorter plan may exist, so I don't count this as a bug.

1. **A "Best plan found in time" can be many times too long, with lifts that do nothing.** The last
   review saw long plans in a small bay whose shortest is long too. This bay's shortest has 9 extra
   lifts, which takes 26 s, or 0.13 s with stacks 3 to 7 alone. The default time gave 126, and 13 of
   those can be struck off the sheet, leaving the rest legal. Another bay of one truck got 175 where
   6 would do, and another's sheet could lose 28 of its 55. Should a driver be handed such a sheet?

       height 5
       reach 2
       margin 2
       stack AA:16 AB:13 AC:8
       stack AD:18 AE:8 AF:20 AG:15
       stack AH:17 AI:10 AJ:18 AK:16
       stack AL:15 AM:28
       stack AN:15 AO:25 AP:13 AQ:8
       stack AR:21 AS:8 AT:8
       stack AU:30 AV:30 AW:23 AX:11
       stack AY:24 AZ:30 BA:8 BB:9
       stack BC:17 BD:8 BE:11 BF:15
       stack BG:16 BH:10 BI:11
       stack BJ:18 BK:29 BL:8 BM:18
       pickup AH
