# Notes

## Rules that must always hold
1. **Plans are legal.** Every plan replays from the starting bay: each lift takes a container from
   the top of a stack, and the crane's rules, in Go, allow it.
2. **Trucks are served fairly.** Each truck gets the container that it came for, and no other leaves
   the bay. No truck is served before every truck of an earlier line, and a pickup line keeps its
   order. Only a slot's trucks may go in any order.
3. **Verdicts are true,** in every order that the slots allow. A plan's count of extra lifts is
   right, and it's called shortest only when every plan with fewer has been ruled out. No plan beats
   a figure for "none has fewer than" or "at least". A bay is called impossible only when it has no
   plan, and the reason that's given holds in every order. Running out of time is never reported so.
4. **The old planner does no better.** Wherever both finish, the new one counts the least extra
   lifts that the old one gives over all the allowed orders. A bay that the old one solves within a
   second gets as few in the default time, under either verdict.
5. **Five of a bay's stacks do no better.** If a bay has up to 20 stacks, and five neighboring ones
   hold all its trucks' containers and alone get a plan within a quarter of a second, the bay gets
   one that's no longer, in the default time and under either verdict.
6. **No lift is needless.** No sheet has an extra lift whose container could stay put, with any
   later lift taking it from there, and every other lift still allowed, to the same stack or truck.
   If a later lift only brings the container back, both go.
7. **Lifts go to the nearest empty stack** from which the plan can be finished in as few lifts, and
   of two that are equally near, to the lower number. A plan that passes no empty stack is taken
   ahead of any other that's as short.
   - The choice never adds a lift, loses a plan or outlasts `--time`.
   - In a bay of up to 8 stacks and 14 containers, a "Shortest plan" passes the nearest only if
     every shortest plan does, or if `--time` runs out. Only the search for this may hold up a plan.
   - Otherwise, where reach gets in the way, the search has only a share of the steps. A lift that
     it hasn't brought nearer stays, even on a "Shortest plan" sheet.
   - Only plans that load each truck as soon as they can count. No truck is kept waiting so that its
     stack isn't empty.
8. **The sheet agrees with itself.** Each drawing shows the bay as it is after that lift, and each
   instruction names the stacks that its drawing shows. The gate's list has every truck, in the
   order that the sheet loads them. A truck has one number, in all three.
9. **A bay is read whole.** If it's accepted, every container on a stack line and every name on a
   pickup or slot line, outside a comment, is in the bay that's planned, in the order written.
10. **The crane's rules are the yard's,** in yard/crane.go, and src/crane.stet allows the same
    lifts. Taking a container out of the bay never has a lift refused that was allowed. The searches
    load each truck as soon as they can, so rule 3 depends on this.

## Other rules
### The input
- Names are case-sensitive, in visible ASCII without `:` or `#`. Weights have up to three decimals.
- A starting stack may break the weight margin, but one above the height limit is refused.
- A `stack` line with no containers is an empty stack. Several `pickup` lines are joined in order.
- A slot with no names still counts: the bay needs no pickup line, and the next slot has to be
  later.
- A bay with neither a pickup nor a slot line is told "there's no pickup line", and only if it has
  no other mistake.
- A slot line's time is checked before its names.
- A `#` and a digit after a word are reported ahead of that line's other mistakes. Only ASCII white
  space parts words, so a no-break space before the `#` counts as a word.

### The plan
- The crane may move any top container, even one that isn't covering the one due next.
- A container that's in no pickup or slot line stays in the bay, and may end up in any stack.
- A truck pulls up beside the stack that it's loaded from, so reach doesn't apply to it.
- A lift clears any stack in between, however high.
- A container in a slot is named as having no room only if it would have none as the slot's last
  truck. If every order lacks room, but not for one such container, the bay is still called
  impossible at once, with "no sequence of allowed lifts serves every truck".

### Time
- A search that finishes gives the same plan each time. One that runs out of time may not.
- `--time` limits the search, and not reading the bay, striking needless lifts off a plan or
  printing the sheet. Nor does it interrupt a run of trucks that need no digging, which takes
  seconds if there are tens of thousands of both trucks and stacks. A slot's run is quicker, and
  takes a second or two for each hundred thousand.
- In a tight bay, the shortest plan may be found minutes before it's shown to be the shortest. Until
  then it's the best plan found.
- An impossible bay with many positions and no plain obstacle is reported as out of time. Several
  hundred thousand can be too many for the default time. Past a million or two, no `--time` may do.
- A tight bay that's beyond the old planner, and whose plans are all very long, may get no plan in
  the default time either.
