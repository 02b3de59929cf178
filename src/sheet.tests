import random

fn sheet_for(text: Str, moves: [Move]) -> Text {
  var sheet = ""
  write(Plan.replay(bay.parse(text), moves), piece => sheet.add(piece))
  sheet
}

test "each lift is followed by the bay as it then is" {
  moves = [Move { from: 0, to: 1 }, Move { from: 0, to: none }, Move { from: 1, to: none }]
  expect sheet_for("height 9\nstack A:24 B:8.5\nstack X:30 Y:30\npickup A B", moves) == """
    {legend}

    Starting bay
      3 |   .      .
      2 | [B #2] [Y   ]
      1 | [A #1] [X   ]
        +--------------
            1      2

    Lift 1 of 3: move B (8.5 t) from stack 1 to stack 2
      3 |   .    >B #2<
      2 | (    ) [Y   ]
      1 | [A #1] [X   ]
        +--------------
            1      2

    Lift 2 of 3: load A (24 t) from stack 1 onto truck 1
      3 |   .    [B #2]
      2 |   .    [Y   ]
      1 | (    ) [X   ]
        +--------------
            1      2

    Lift 3 of 3: load B (8.5 t) from stack 2 onto truck 2
      3 |   .    (    )
      2 |   .    [Y   ]
      1 |   .    [X   ]
        +--------------
            1      2

    """
}

test "the gate's list comes first, and trucks keep their numbers whenever they're called" {
  text = "height 4\nstack D:1 C:1 A:1 B:1\nslot 08:00 A B\npickup C\nslot 08:15\nslot 08:30 D"
  sheet = sheet_for(text, List.filled(4, Move { from: 0, to: none }))
  expect sheet.starts_with("""
    Call the trucks in this order
      truck 2 for B, slot 08:00
      truck 1 for A, slot 08:00
      truck 3 for C
      truck 4 for D, slot 08:30

    {legend}
    """)

  expect sheet.contains("Lift 1 of 4: load B (1 t) from stack 1 onto truck 2\n")
}

test "there's no list for the gate if no slot has a truck" {
  moves = [Move { from: 0, to: none }]
  text = "height 1\nstack A:1\npickup A"
  expect sheet_for("{text}\nslot 08:00", moves) == sheet_for(text, moves)
}

test "an empty bay is just the ground" {
  expect sheet_for("height 1\nstack\nstack\npickup", [])
    .ends_with("bay\n    +--------\n       1   2\n")
}

test "two-digit tiers and stacks keep their columns" {
  tall = List.filled_by(10, at => "{at}:1").join(" ")
  lines = sheet_for("height 10\n{"stack\n".repeat(9)}stack {tall}\npickup", [])
    .lines()
    .map(line => "{line}")
  expect lines[3] == "  10 |  .    .    .    .    .    .    .    .    .   [9 ]"
  expect lines[12] == "   1 |  .    .    .    .    .    .    .    .    .   [0 ]"
  expect lines[14] == "        1    2    3    4    5    6    7    8    9    10"
}

// Most of these look like parts of a drawing.
const odd_names: List<Text> = [
  "[", "]", ">", "<", "(", ")", ".", "|", "+-", "1", "[A]", ">A<", "A", "MSCU1234565",
]

// Any legal lifts make a plan, so these wander about before they dig. They can stack to any height.
fn wandering_plan(seed: Int) -> Plan {
  var rng = random.new(seed), names = copy odd_names, moves = List<Move>()
  var stacks = List.filled(rng.between(2, 11), List<Text>())
  for name in names { stacks[rng.below(min(stacks.size, 4))].push(name) }
  rng.shuffle(edit names)
  names.truncate(rng.between(0, names.size))
  lines = stacks.map(stack => "stack {stack.map(name => "{name}:1").join(" ")}").join("\n")

  for name in names {
    loop {
      due_at = stacks.find_where(stack => stack.has(name)) else panic("it's in the bay")
      from = if rng.chance(0.3) { rng.below(stacks.size) } else { due_at }
      lifted = stacks[from].pop() else continue
      to = (from + rng.between(1, stacks.size - 1)) % stacks.size
      moves.push(Move { from, to: if lifted == name { none } else { to } })
      if lifted == name { break }
      stacks[to].push(lifted)
    }
  }

  // The names are cut into lines, and a slot's are written in any order.
  var due = "pickup"
  for hour in 10..40 {
    rest = names.split_off(rng.between(0, names.size))
    is_slot = seed % 3 != 0 and rng.chance(0.7)
    if is_slot { rng.shuffle(edit names) }
    due.add("\n{if is_slot { "slot {hour}:00" } else { "pickup" }} {names.join(" ")}")
    names = rest
  }

  Plan.replay(bay.parse("height 99\n{lines}\n{due}\npickup {names.join(" ")}"), moves)
}

// Reads a drawing as a driver would, by its columns. Each stack is its marks from the ground up,
// without their padding, as far as the first empty place.
fn read_drawing(lines: [Str], width: Size) -> List<List<Text>> {
  ground = lines[lines.size - 2]
  left = (ground.find('+') else panic("a drawing has a ground line")) + 1
  column = (ground.size - left) / width
  rows = lines[..lines.size - 2].reversed()
  for tier, row in rows { expect row[..left].trim() == "{tier + 1} |" }

  List.filled_by(width, at => {
    start = left + at * column
    expect lines[lines.size - 1].pad_end(ground.size)[start..start + column].trim() == "{at + 1}"
    var marks = rows.map(row => row.pad_end(ground.size)[start..start + column].replace(" ", ""))
    while marks.last() == "." { _ = marks.pop() }
    marks
  })
}

test "any plan's drawings read back as the bay after each lift" (seed: Int) {
  wandering = wandering_plan(seed)
  pickups = wandering.bay.pickups
  var sheet = "", calls: List<Text> = ["Call the trucks in this order"]
  write(wandering, piece => sheet.add(piece))
  (head, some(drawings)) = sheet.cut_text("{legend}\n\n") else panic("a sheet has the legend")
  parts = drawings.split_text("\n\n").map(part => part.lines())
  expect parts.size == wandering.moves.size + 1

  var stacks = wandering.bay.stacks.map(stack => stack.map(container => container.name))
  for lifts, part in parts {
    var heading = "Starting bay", landed_on: Size? = none
    move = wandering.moves.get(lifts - 1)
    if move is some(Move { from, to }) {
      name = stacks[from].pop() else panic("the plan replays")
      if to is some(at) { stacks[at].push(name) }
      what = "{name} (1 t) from stack {from + 1}"
      words = if to is some(at) {
        "move {what} to stack {at + 1}"
      } else {
        truck = pickups.find(name) else panic("only what's wanted is loaded")
        slot = wandering.bay.bookings[truck].slot.map(time => ", slot {time}") else ""
        calls.push("  truck {truck + 1} for {name}{slot}")
        "load {what} onto truck {truck + 1}"
      }

      heading = "Lift {lifts} of {wandering.moves.size}: {words}"
      landed_on = to
    }

    expect part[0] == heading
    for at, marks in read_drawing(part[1..], stacks.size) {
      var expected = List<Text>()
      for tier, name in stacks[at] {
        label = if pickups.find(name) is some(due) { "{name}#{due + 1}" } else { "{name}" }
        has_landed = landed_on == at and tier == stacks[at].size - 1
        expected.push(if has_landed { ">{label}<" } else { "[{label}]" })
      }

      if move?.from == at { expected.push("()") }
      expect marks == expected
    }
  }

  has_slots = calls.any(call => call.contains(", slot "))
  expect head == if has_slots { "{calls.join("\n")}\n\n" } else { "" }
}
