// The crane driver's sheet: each lift in words, and a drawing of the bay after it. If the plan has
// slots, a list for the gate comes first. Stacks, tiers and trucks are numbered from 1 here.
import ./bay { Bay, Container }
import ./plan { Move, Plan, Stacks, loaded, stacks_after }

const legend =
  "[A #2] is container A, for truck 2.  >A #2< has just been set down.  (  ) is where it was."

// What all of a plan's drawings share, so that they line up down the sheet.
type Layout { labels: Map<Text, Text>, label_width: Size, tiers: Size }

spec fn bay_after(plan: Plan, lifts: Int) -> [List<Container>] {
  require 0 <= lifts <= plan.moves.size

  stacks_after(plan.bay.stacks, plan.moves[..lifts])
}

spec fn always_fits(plan: Plan, lifts: Int, tiers: Int) -> Bool {
  require lifts <= plan.moves.size

  every done in 0..=lifts, stack in bay_after(plan, done) { stack.size <= tiers }
}

// A container's label is its name, with the number of its truck if it has one.
spec fn labels_fit(labels: Map<Text, Text>, pickups: [Text]) -> Bool {
  (every at, name in pickups {
    labels.get(name) is some(label) and label == name + " #" + signed_decimal(at + 1)
  }) and every name, label in labels { pickups.has(name) or label == name }
}

// The height limit may be far above anything that the plan builds, so it doesn't set the tiers.
fn tallest_stack(plan: Plan) -> Size {
  claim always_fits(plan, plan.moves.size, result)

  var heights = plan.bay.stacks.map(stack => stack.size)
  var tallest = heights.max() else 0
  for at, move in plan.moves {
    invariant heights == bay_after(plan, at).map(stack => stack.size)

    heights[move.from] -= 1
    to = move.to else continue
    heights[to] += 1
    tallest = max(tallest, heights[to])
  }

  tallest
}

fn Layout.new(plan: Plan) -> Layout {
  claim labels_fit(result.labels, plan.bay.pickups)
    and always_fits(plan, plan.moves.size, result.tiers)

  var labels = Map<Text, Text>(), label_width = "{plan.bay.stacks.size}".size
  for stack in plan.bay.stacks {
    for container in stack { labels[container.name] = container.name }
  }

  for at, name in plan.bay.pickups {
    invariant labels_fit(labels, plan.bay.pickups[..at])

    labels[name] = "{name} #{at + 1}"
  }

  for _, label in labels { label_width = max(label_width, label.size) }
  Layout { labels, label_width, tiers: tallest_stack(plan) }
}

fn Layout.framed(self, left: Str, label: Str, right: Str) -> Text {
  // A label is never cut short or left out.
  claim result.starts_with(" " + left + label) and result.ends_with(right)

  " {left}{label.pad_end(@label_width)}{right}"
}

fn Layout.centered(self, mark: Str) -> Text {
  @framed(" ", " ".repeat((@label_width - mark.size) / 2) + mark, " ")
}

fn Layout.cell(self, stacks: Stacks, at: Size, tier: Size, last_move: Move?) -> Text {
  // A place shows the label of the container that's in it, and an empty one shows no label.
  claim at < stacks.size
    and if stacks[at].get(tier) is some(container) {
      @labels.get(container.name) is some(label)
        and (result == @framed("[", label, "]") or result == @framed(">", label, "<"))
    } else {
      result == @framed("(", "", ")") or result == @centered(".")
    }

  stack = stacks[at]
  container = stack.get(tier) else {
    was_here = last_move?.from == at and tier == stack.size
    return if was_here { @framed("(", "", ")") } else { @centered(".") }
  }

  label = @labels.get(container.name) else panic("every container has a label")
  has_landed = last_move is some(move) and move.to == at and tier == stack.size - 1
  if has_landed { @framed(">", label, "<") } else { @framed("[", label, "]") }
}

fn Layout.row(self, stacks: Stacks, tier: Size, last_move: Move?) -> Text {
  claim result
    == range_list(0, stacks.size).flat_map(at => @cell(stacks, at, tier, last_move).bytes)

  var row = ""
  for at in 0..stacks.size { row.add(@cell(stacks, at, tier, last_move)) }
  row
}

fn Layout.draw(self, stacks: Stacks, last_move: Move?) -> Text {
  // It has a row for each tier, from the top down.
  claim Layout.row.calls.size == @tiers
  claim before Layout.row(_, drawn, tier, _) {
    drawn == stacks and tier == @tiers - 1 - Layout.row.calls.size
  }

  indent = " ".repeat(2 + "{@tiers}".size)
  var drawing = ""
  for tier in reverse 0..@tiers {
    cells = @row(stacks, tier, last_move)
    drawing.add("{"{tier + 1}".pad_start(indent.size)} |{cells.trim_end()}\n")
  }

  numbers = List.filled_by(stacks.size, at => @centered("{at + 1}")).join("")
  drawing + "{indent} +{"-".repeat(numbers.size)}\n{indent}  {numbers.trim_end()}\n"
}

// `truck` is the next to be served, if any is left.
fn instruction(move: Move, container: Container, truck: Size?) -> Text {
  // The driver is told which container to take from where, and where it goes, in that order.
  spec source = " from stack " + signed_decimal(move.from + 1)
  claim if move.to is some(to) {
    result.starts_with("move " + container.name + " (")
      and result.ends_with(source + " to stack " + signed_decimal(to + 1))
  } else {
    result.starts_with("load " + container.name + " (")
      and truck is some(number)
      and result.ends_with(source + " onto truck " + signed_decimal(number + 1))
  }

  what = "{container.name} ({bay.tonnes_text(container.weight)}) from stack {move.from + 1}"
  if move.to is some(to) {
    "move {what} to stack {to + 1}"
  } else {
    number = truck else panic("a plan has a truck for each load")
    "load {what} onto truck {number + 1}"
  }
}

fn call_for(bay: Bay, truck: Size) -> Text {
  spec call = "  truck " + signed_decimal(truck + 1) + " for "
  claim truck < bay.pickups.size
    and result
      == call
        + bay.pickups[truck]
        + if bay.bookings[truck].slot is some(time) { ", slot " + time + "\n" } else { "\n" }

  slot = if bay.bookings[truck].slot is some(time) { ", slot {time}" } else { "" }
  "  truck {truck + 1} for {bay.pickups[truck]}{slot}\n"
}

fn gate_list(plan: Plan) -> Text {
  // It has a line for each truck, in the order that they're loaded.
  claim result
    == "Call the trucks in this order\n"
      + plan.order.flat_map(truck => call_for(plan.bay, truck).bytes)

  var list = "Call the trucks in this order\n"
  for truck in plan.order { list.add(call_for(plan.bay, truck)) }
  list
}

// Passes the sheet on a piece at a time, since a large bay's is too long to hold.
pub fn write<E>(checked: Plan, add: fn(Str) fails E) {
  // There's a drawing of the starting bay, and then one of the bay after each lift, with every
  // container in view.
  claim if succeeds { Layout.draw.calls.size == checked.moves.size + 1 }
  claim before Layout.draw(layout, drawn, last_move) {
    lifts = Layout.draw.calls.size
    lifts <= checked.moves.size
      and instruction.calls.size == lifts
      and drawn == bay_after(checked, lifts)
      and last_move == checked.moves.get(lifts - 1)
      and labels_fit(layout.labels, checked.bay.pickups)
      and every stack in drawn { stack.size <= layout.tiers }
  }

  // Each instruction names its move and the container that it lifts. If that's loaded, it goes on
  // its own truck, which is the next that the gate calls.
  claim before instruction(move, container, truck) {
    lifts = instruction.calls.size
    checked.moves.get(lifts) == move
      and bay_after(checked, lifts).get(move.from)?.last() == container
      and truck == checked.order.get(loaded(checked.bay.stacks, checked.moves[..lifts]).size)
      and if move.to is none {
        truck is some(number) and checked.bay.pickups.get(number) == container.name
      }
  }

  claim before plan.apply(current, move) { plan.is_possible(current, move) }

  // The gate gets this plan's list, just if a slot has a truck.
  claim before gate_list(listed) { listed == checked }
  claim if succeeds {
    gate_list.calls.size == Int(checked.bay.bookings.any(booking => booking.slot is not none))
  }

  if checked.bay.bookings.any(booking => booking.slot is not none) { add("{gate_list(checked)}\n") }

  layout = Layout.new(checked)
  var stacks = copy checked.bay.stacks, served = 0
  add("{legend}\n\nStarting bay\n{layout.draw(stacks, none)}")

  for at, move in checked.moves {
    invariant stacks == bay_after(checked, at)
    invariant served == loaded(checked.bay.stacks, checked.moves[..at]).size
    invariant Layout.draw.calls.size == at + 1 and instruction.calls.size == at

    container = plan.apply(edit stacks, move)
    truck = checked.order.get(served)
    add("\nLift {at + 1} of {checked.moves.size}: {instruction(move, container, truck)}\n")
    add(layout.draw(stacks, move))
    if move.to is none { served += 1 }
  }
}
