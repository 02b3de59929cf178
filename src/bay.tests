test "a bay is read with its limits, stacks and pickups" {
  bay = parse("""
    # Lines may come in any order.
    pickup B
    height 3
    reach 2
    capacity 35
    margin 0.5

    stack A:24 B:12.345  # from the ground up
    stack
    pickup A
    """)

  expect bay.crane == Crane { height: 3, reach: 2, capacity: 35_000, margin: 500 }
  expect bay.stacks
    == [[Container { name: "A", weight: 24_000 }, Container { name: "B", weight: 12_345 }], []]
  expect bay.pickups == ["B", "A"]
}

test "a file from Windows is read, and only the height is required" {
  expect parse("\u{feff}height 1\r\nstack\tA:1\r\n").crane == Crane { height: 1 }
}

fn mistake_in(text: Str) -> Text {
  _ = parse(text) catch mistake { return "{mistake.line else 0}: {mistake.message}" }
  "none"
}

test "a bad limit is refused" {
  expect mistake_in("stack") == "0: there's no height line"
  expect mistake_in("height 2\nheight 2") == "2: height is given twice"
  expect mistake_in("height " + each("", "0", "-1", "2.5", "2 3", "99999999999999999999"))
    == "1: height takes a whole number from 1"
  expect mistake_in("margin " + each("", "-1", "1.0005", "heavy", "99999999999999999"))
    == "1: margin takes a weight in tonnes"
  expect mistake_in("\nwidth 2")
    == "2: expected height, reach, capacity, margin, stack or pickup, but found width"
}

test "a bad stack is refused" {
  expect mistake_in("height 2") == "0: there's no stack line"
  expect mistake_in("stack A") == "1: A needs a weight in tonnes, as in A:24.5"
  expect mistake_in("stack A:-2") == "1: A's weight isn't in tonnes, with up to 3 decimals"
  expect mistake_in("stack :2") == "1: :2 needs a name of ASCII letters, digits or punctuation"
  expect mistake_in("stack É:2") == "1: É:2 needs a name of ASCII letters, digits or punctuation"
  expect mistake_in("stack A:1\nstack A:2") == "2: two containers are named A"
  expect mistake_in("stack A:1 B:1\nheight 1") == "1: this stack is 2 high, and the limit is 1"
}

test "a bad pickup is refused" {
  expect mistake_in("height 2\nstack A:1\npickup a") == "3: a isn't in any stack"
  expect mistake_in("height 2\nstack A:1\npickup A\npickup A") == "4: A is picked up twice"
}

test "a weight reads back as it's shown" (weight: Kilograms) {
  expect parse_tonnes(tonnes_text(weight).trim_suffix(" t")) == weight
}

test "a damaged file is read or refused, and never panics" (position: u8, damage: Char) {
  text = "height 2\nreach 1\nmargin 2.5\nstack A:1 B:2.5\nstack\npickup A B # two"
  at = Int(position) % text.size
  _ = mistake_in("{text[..at]}{damage}{text[at + 1..]}")
}
