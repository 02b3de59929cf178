# Notes

## Open question
- Rule 16 counts only plans that load each truck as soon as they can. Keeping a truck waiting would
  keep its stack from being empty, so that a lift could go past it. Would the yard count that as
  keeping to the nearest? It's taken to be no better than passing the stack.

## Rules that must always hold
1. Every plan replays from the starting bay: each lift takes a container from the top of a stack,
   and the crane's rules, in Go, allow it.
2. Each truck gets the container that it came for, and no other leaves the bay. No truck is served
   before every truck of an earlier line, and a pickup line keeps its order. Only a slot's trucks
   may go in any order.
3. A plan is called shortest only when every plan with fewer extra lifts has been ruled out, in
   every order that the slots allow.
4. A bay is called impossible only when it has no plan in any of those orders, and the reason that's
   given holds for all of them. Running out of time is never reported so.
5. Wherever the new search and the old Go planner both finish, the new one counts the least extra
   lifts that the old one gives over all the allowed orders.
6. Each drawing on the sheet shows the bay as it is after that lift, and each instruction names the
   stacks that its drawing shows.
7. Taking a container out of the bay never makes Go refuse a lift that it would have allowed. The
   search loads each truck as soon as it can, so rules 3 and 4 depend on this.
8. A plan's count of extra lifts is right, and no plan has fewer than a figure that's given for
"none has fewer than" or "at least", in any allowed order.
9. The rules in yard/crane.go and in src/crane.stet allow the same lifts.
10. A bay that's accepted is read whole: every container on a stack line and every name on a pickup
    or slot line, outside a comment, is in the bay that's planned, in the order written.
11. The gate's list has every truck, in the order that the sheet loads them. A truck has the same
    number on the list, in the instructions and in the drawings.
12. Choosing among empty stacks never adds a lift or loses a plan. `--time` holds, and plans come
    as fast with it as without, but for the search that rule 16 needs.
13. A bay that the old planner solves within a second gets as few lifts in the default time, under
    either verdict.
14. No sheet has an extra lift that could be left out: one whose container could stay put, with any
    later lift taking it from there, and every other lift still allowed, to the same stack or truck.
15. If a bay has up to 20 stacks, and five neighboring ones hold all its trucks' containers and
    alone get a plan within a quarter of a second, the bay gets one that's no longer, in the default
    time and under either verdict.
16. In a bay of up to 8 stacks and 14 containers, a "Shortest plan" passes the nearest empty stack
    only if every shortest plan does, or if `--time` runs out.

## Other rules
- A lift into an empty stack goes to the nearest one from which the plan can be finished in as few
  lifts, and of two that are equally near, to the lower number. A plan in which every such lift goes
  to the very nearest is taken ahead of any other that's as short.
- Outside rule 16, where reach gets in the way, that search has only a share of the steps, and stops
  at `--time`. A lift that it hasn't brought nearer stays, even on a "Shortest plan" sheet.
- A lift counts as one that could be left out also when a later lift only brings its container back.
  Both go.
- The rules for stack height, reach and weight in yard/crane.go are the yard's.
- The crane may move any top container, even one that isn't covering the one due next.
- The flood's plan is called shortest only once deepening has shown that it is, which can take
  minutes. Until then it's the best plan found.
- A container that's in no pickup or slot line stays in the bay, and may end up in any stack.
- A truck pulls up beside the stack that it's loaded from, so reach doesn't apply to it.
- Reach counts stacks sideways. A lift clears any stack in between, however high.
- A starting stack may break the weight margin, but one above the height limit is refused.
- A `stack` line with no containers is an empty stack. Several `pickup` lines are joined in order.
- A truck is loaded as soon as its turn allows and its container is on top, ahead of any extra lift.
  Whenever several could be, the lowest number is next.
- A slot with no names still counts: the bay needs no pickup line, and the next slot has to be
  later.
- A bay with neither a pickup nor a slot line is told "there's no pickup line", and only if it has
  no other mistake.
- A slot line's time is checked before its names.
- A `#` and a digit after a word are reported ahead of that line's other mistakes. Only ASCII white
  space parts words, so a no-break space before the `#` counts as a word.
- Names are case-sensitive, in visible ASCII without `:` or `#`. Weights have up to three decimals.
- A search that finishes gives the same plan each time. One that runs out of time may not.
- `--time` limits the search, and not reading the bay, striking needless lifts off a plan or
  printing the sheet. Nor does it interrupt a run of trucks that need no digging, which takes
  seconds if there are tens of thousands of both trucks and stacks. A slot's run is quicker, and
  takes a second or two for each hundred thousand.
- A container in a slot is named as having no room only if it would have none as the slot's last
  truck. If every order lacks room, but not for one such container, the bay is still called
  impossible at once, with "no sequence of allowed lifts serves every truck".
- An impossible bay with many positions and no plain obstacle is reported as out of time. Several
  hundred thousand can be too many for the default time. Past a million or two, no `--time` may do.
- A tight bay that's beyond the old planner, and whose plans are all very long, may get no plan in
  the default time either.
