import random

test "a bay is read with its limits, stacks and pickups" {
  bay = parse("""
    # Lines may come in any order.
    pickup B
    height 3
    reach 2
    capacity 35
    margin 0.5

    stack A:24 B:12.345  # from the ground up
    stack
    pickup A
    """)

  expect bay.crane == Crane { height: 3, reach: 2, capacity: 35_000, margin: 500 }
  expect bay.stacks
    == [[Container { name: "A", weight: 24_000 }, Container { name: "B", weight: 12_345 }], []]
  expect bay.pickups == ["B", "A"]
}

test "a file from Windows is read, and the height is the only limit that's required" {
  expect parse("\u{feff}height 1\r\nstack\tA:1\r\npickup\r\n").crane == Crane { height: 1 }
}

fn mistake_in(text: Str) -> Text {
  _ = parse(text) catch mistake { return "{mistake.line else 0}: {mistake.message}" }
  "none"
}

test "a bad limit is refused" {
  expect mistake_in("stack") == "0: there's no height line"
  expect mistake_in("height 2\nheight 2") == "2: height is given twice"
  expect mistake_in("height " + each("", "0", "-1", "2.5", "2 3", "99999999999999999999"))
    == "1: height takes a whole number from 1"
  expect mistake_in("margin " + each("", "-1", "1.0005", "heavy", "99999999999999999"))
    == "1: margin takes a weight in tonnes"
  expect mistake_in("\nwidth 2")
    == "2: expected height, reach, capacity, margin, stack, pickup or slot, but found width"
}

test "a bad stack is refused" {
  expect mistake_in("height 2") == "0: there's no stack line"
  expect mistake_in("stack A") == "1: A needs a weight in tonnes, as in A:24.5"
  expect mistake_in("stack A:-2") == "1: A's weight isn't in tonnes, with up to 3 decimals"
  expect mistake_in("stack :2") == "1: :2 needs a name of ASCII letters, digits or punctuation"
  expect mistake_in("stack É:2") == "1: É:2 needs a name of ASCII letters, digits or punctuation"
  expect mistake_in("stack A:1\nstack A:2") == "2: two containers are named A"
  expect mistake_in("stack A:1 B:1\nheight 1") == "1: this stack is 2 high, and the limit is 1"
}

test "a bad pickup is refused" {
  expect mistake_in("height 2\nstack A:1\npickup a") == "3: a isn't in any stack"
  expect mistake_in("height 2\nstack A:1\npickup A\npickup A") == "4: A is picked up twice"
}

test "a slot's trucks share a turn, and a pickup line's have one each" {
  bay = parse("""
    height 6
    stack A:1 B:1 C:1 D:1 E:1 F:1
    slot 00:00 A B  # the night shift
    pickup C D
    slot 24:30
    slot 47:59 F E
    """)

  expect bay.pickups == ["A", "B", "C", "D", "F", "E"]
  expect bay.bookings.map(booking => booking.turn) == [0, 0, 2, 3, 4, 4]
  expect bay.bookings.map(booking => booking.slot else "-")
    == ["00:00", "00:00", "-", "-", "47:59", "47:59"]
}

test "a bay with a slot line needs no pickup line" {
  expect parse("height 1\nstack A:1\nslot 08:00").pickups == []
}

const bad_time = "slot takes a time first, as in slot 08:30 A B"

test "a slot's time is HH:MM, from 00:00 to 47:59" {
  for hours in 0..100 {
    for minutes in [0, 9, 59, 60, 99] {
      expect mistake_in("height 1\nstack\nslot {hours.zero_pad(2)}:{minutes.zero_pad(2)}")
        == if hours < 48 and minutes < 60 { "none" } else { "3: {bad_time}" }
    }
  }

  for time in ["", "A", "A 08:00", "8:00", "08:0", "008:00", "08:000", "0800", "08.00", "+8:00"] {
    expect mistake_in("slot {time}") == "1: {bad_time}"
  }

  expect mistake_in("slot " + each("-1:00", "08:+1", "08:00A", "08: 00", "٨:00", "# 08:00"))
    == "1: {bad_time}"
}

test "a slot has to be later than the one before, even if that has no trucks" {
  time = each("00:00", "08:59", "09:30")
  expect mistake_in("slot 09:30\npickup\nslot {time}")
    == "3: slot {time} isn't later than slot 09:30"
  expect mistake_in("slot 08:00\nslot 10:00\nslot 09:00")
    == "3: slot 09:00 isn't later than slot 10:00"
}

test "a slot's names are checked as a pickup line's are, after its time" {
  stacks = "height 2\nstack A:1 B:1"
  expect mistake_in("{stacks}\nslot 08:00 A a") == "3: a isn't in any stack"
  expect mistake_in("{stacks}\nslot 08:00 A B A") == "3: A is picked up twice"
  expect mistake_in("{stacks}\n{each("pickup", "slot 08:00")} A\n{each("pickup", "slot 08:01")} A")
    == "4: A is picked up twice"
  expect mistake_in("{stacks}\nslot 8:00 A A") == "3: {bad_time}"
  expect mistake_in("{stacks}\nslot 08:00 A\nslot 08:00 A")
    == "4: slot 08:00 isn't later than slot 08:00"
}

const numbered_comment = "a comment can't start with # and a digit; put a space after the #"

test "a # and a digit are refused ahead of the line's other mistakes, but not an earlier line's" {
  line = each(
    "height ",
    "height 2",
    "width 2 ",
    "stack A",
    "stack ",
    "pickup ",
    "slot ",
    "slot 08:00 A ",
    "\u{a0}",
  )
  expect mistake_in("{line}#{each(0..10)}\nstack A") == "1: {numbered_comment}"
  expect mistake_in("stack A\n{line}#1") == "1: A needs a weight in tonnes, as in A:24.5"
}

test "a weight reads back as it's shown" (weight: Kilograms) {
  expect parse_tonnes(tonnes_text(weight).trim_suffix(" t")) == weight
}

test "a damaged file is read or refused, and never panics" (position: u8, damage: Char) {
  text = "height 2\nreach 1\nmargin 2.5\nstack A:1 B:2.5\nstack\nstack C:1\npickup A B # two\nslot 08:00 C"
  at = Int(position) % text.size
  _ = mistake_in("{text[..at]}{damage}{text[at + 1..]}")
}

// A bay, and the words of each line that's written for it.
data Written {
  stacks: List<List<Container>> = [],
  pickups: List<Text> = [],
  bookings: List<Booking> = [],
  lines: List<List<Text>> = [],
}

// Slot and pickup lines are of one kind, since their order matters.
fn kind_of(words: [Text]) -> Text? {
  if words.first() == "slot" { "pickup" } else { words.first() }
}

// Puts the line somewhere after the last one of its kind, so that the kinds are mixed.
fn Written.add_line(edit self, edit rng: random.Rng, take words: List<Text>) {
  last = @lines.find_last_where(line => kind_of(line) == kind_of(words)) else -1
  @lines.insert(rng.between(last + 1, @lines.size), words)
}

fn written_bay(edit rng: random.Rng) -> Written {
  var written = Written {}, names = List<Text>()
  for line in ["height 3", "reach 2", "capacity 30", "margin 0.5", "", ""] {
    written.add_line(edit rng, line.words().map(word => "{word}"))
  }

  for at in 0..rng.between(1, 4) {
    stack = List.filled_by(rng.below(4), tier => Container { name: "{at}{tier}", weight: 1000 })
    written.add_line(edit rng, ["stack"] + stack.map(container => "{container.name}:1"))
    names.append(stack.map(container => container.name))
    written.stacks.push(stack)
  }

  rng.shuffle(edit names)
  for hour in 0..rng.between(1, 4) {
    due = names.split_off(rng.between(0, names.size))
    first = written.pickups.size
    if rng.chance(0.5) {
      written.add_line(edit rng, ["pickup"] + due)
      for at in 0..due.size {
        written.bookings.push(Booking { turn: first + at, slot: none })
      }
    } else {
      written.add_line(edit rng, ["slot", "2{hour}:30"] + due)
      written.bookings.grow_by(due.size, Booking { turn: first, slot: "2{hour}:30" })
    }

    written.pickups.append(due)
  }

  written
}

fn one_of(edit rng: random.Rng, choices: [Str]) -> Text { choices[rng.below(choices.size)] }

test "every word that's written is read, or a number among them is refused" (seed: Int) {
  var rng = random.new(seed), text = one_of(edit rng, ["", "\u{feff}"]), numbered_line: Int? = none
  written = written_bay(edit rng)
  for index, words in written.lines {
    text.add(one_of(edit rng, ["", " ", "\t\u{c}"]))
    for word in words {
      text.add(word)
      if rng.chance(0.03) {
        text.add("{one_of(edit rng, ["", " ", "\t"])}#{rng.below(12)}")
        numbered_line = numbered_line else index + 1
      }

      text.add(one_of(edit rng, [" ", "\t", "  "]))
    }

    if words.is_empty() {
      text.add(one_of(edit rng, ["", "#{rng.below(12)} pickup X"]))
    }

    text.add(one_of(edit rng, ["", "#", "# 1", "#\t1", "##1", "#/", "#:", "#٣", "#pickup X #1"]))
    text.add(one_of(edit rng, ["\n", "\r\n"]))
  }

  if numbered_line is some(line) {
    expect mistake_in(text) == "{line}: {numbered_comment}"
  } else {
    bay = parse(text)
    expect bay.stacks == written.stacks and bay.pickups == written.pickups
    expect bay.bookings == written.bookings
    expect bay.crane == Crane { height: 3, reach: 2, capacity: 30_000, margin: 500 }
  }
}

test "a file that has lost lines is read only if it still has each kind that it needs" (seed: Int) {
  var rng = random.new(seed)
  whole = written_bay(edit rng).lines
  lines = whole[..rng.between(0, whole.size)].filter(_ => rng.chance(0.9))
  due = lines.filter(line => kind_of(line) == "pickup").flat_map(line => {
    copy line[if line[0] == "slot" { 2 } else { 1 }..]
  })

  text = lines.map(line => line.join(" ")).join("\n")

  missing = ["height", "stack", "pickup"].first_where(kind => {
    not lines.any(line => kind_of(line) == kind)
  })

  if missing is some(kind) {
    expect mistake_in(text) == "0: there's no {kind} line"
  } else if due.all(name => lines.any(line => line.has("{name}:1"))) {
    expect parse(text).pickups == due
  } else {
    expect mistake_in(text).ends_with(" isn't in any stack")
  }
}

// Seven stacks, each with one container, from A to G.
fn windows_for(pickups: Str, width: Size) -> List<Text> {
  stacks = "A B C D E F G".words().map(name => "stack {name}:1").join("\n")
  parse("height 1\n{stacks}\npickup {pickups}").windows(width).map(((first, window)) => {
    "{first}{window.stacks.map(stack => stack[0].name).join("")}"
  })
}

test windows_for {
  "D", 3   => ["1BCD", "2CDE", "3DEF"]
  "A", 3   => ["0ABC"]
  "G F", 3 => ["4EFG"]
  "E C", 3 => ["2CDE"]
  "B E", 3 => []
  "", 3    => []
  "D", 6   => ["0ABCDEF", "1BCDEFG"]
  "D", 7   => []
}

test "a window is the bay that its stacks would be alone" {
  (limits, due) = ("height 2\nreach 1\nmargin 3", "slot 08:00 C A\npickup B")
  kept = "stack A:1 B:2\nstack C:3 X:4"
  expect parse("{limits}\nstack Y:5\n{kept}\nstack\n{due}").windows(2)
    == [(1, parse("{limits}\n{kept}\n{due}"))]
}
