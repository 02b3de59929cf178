// The crane driver's sheet: each lift in words, and a drawing of the bay after it. Stacks, tiers
// and trucks are numbered from 1 here.
import ./bay { Container }
import ./plan { Move, Plan, Stacks }

const legend =
  "[A #2] is container A, for truck 2.  >A #2< has just been set down.  (  ) is where it was."

// What all of a plan's drawings share, so that they line up down the sheet.
type Layout { labels: Map<Text, Text>, label_width: Size, tiers: Size }

// The height limit may be far above anything that the plan builds, so it doesn't set the tiers.
fn tallest_stack(plan: Plan) -> Size {
  var heights = plan.bay.stacks.map(stack => stack.size)
  var tallest = heights.max() else 0
  for move in plan.moves {
    heights[move.from] -= 1
    to = move.to else continue
    heights[to] += 1
    tallest = max(tallest, heights[to])
  }

  tallest
}

fn Layout.new(plan: Plan) -> Layout {
  var labels = Map<Text, Text>(), label_width = "{plan.bay.stacks.size}".size
  for stack in plan.bay.stacks {
    for container in stack { labels[container.name] = container.name }
  }

  for at, name in plan.bay.pickups { labels[name] = "{name} #{at + 1}" }
  for _, label in labels { label_width = max(label_width, label.size) }
  Layout { labels, label_width, tiers: tallest_stack(plan) }
}

fn Layout.framed(self, left: Str, label: Str, right: Str) -> Text {
  " {left}{label.pad_end(@label_width)}{right}"
}

fn Layout.centered(self, mark: Str) -> Text {
  @framed(" ", " ".repeat((@label_width - mark.size) / 2) + mark, " ")
}

fn Layout.cell(self, stacks: Stacks, at: Size, tier: Size, last_move: Move?) -> Text {
  stack = stacks[at]
  container = stack.get(tier) else {
    was_here = last_move?.from == at and tier == stack.size
    return if was_here { @framed("(", "", ")") } else { @centered(".") }
  }

  label = @labels.get(container.name) else panic("every container has a label")
  has_landed = last_move is some(move) and move.to == at and tier == stack.size - 1
  if has_landed { @framed(">", label, "<") } else { @framed("[", label, "]") }
}

fn Layout.draw(self, stacks: Stacks, last_move: Move?) -> Text {
  indent = " ".repeat(2 + "{@tiers}".size)
  var drawing = ""
  for tier in reverse 0..@tiers {
    cells = List.filled_by(stacks.size, at => @cell(stacks, at, tier, last_move)).join("")
    drawing.add("{"{tier + 1}".pad_start(indent.size)} |{cells.trim_end()}\n")
  }

  numbers = List.filled_by(stacks.size, at => @centered("{at + 1}")).join("")
  drawing + "{indent} +{"-".repeat(numbers.size)}\n{indent}  {numbers.trim_end()}\n"
}

fn instruction(move: Move, container: Container, truck: Int) -> Text {
  what = "{container.name} ({bay.tonnes_text(container.weight)}) from stack {move.from + 1}"
  if move.to is some(to) {
    "move {what} to stack {to + 1}"
  } else {
    "load {what} onto truck {truck}"
  }
}

// Passes the sheet on a piece at a time, since a large bay's is too long to hold.
pub fn write<E>(checked: Plan, add: fn(Str) fails E) {
  layout = Layout.new(checked)
  var stacks = copy checked.bay.stacks, truck = 1
  add("{legend}\n\nStarting bay\n{layout.draw(stacks, none)}")

  for at, move in checked.moves {
    invariant stacks == plan.stacks_after(checked.bay.stacks, checked.moves[..at])

    container = plan.apply(edit stacks, move)
    add("\nLift {at + 1} of {checked.moves.size}: {instruction(move, container, truck)}\n")
    add(layout.draw(stacks, move))
    if move.to is none { truck += 1 }
  }
}
