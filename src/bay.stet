// A bay as the yard planner describes it: the crane, the stacks and the trucks.
import ./crane { Crane, Kilograms }

type Tonnes = Decimal(3)  // Its units are kilograms.

pub data Container { name: Text, weight: Kilograms }

// When a truck may come. Its `turn` is the number of trucks that have to be served before it, so
// the trucks of a time slot share one. A truck on a pickup line has a turn to itself, and no
// `slot`.
pub data Booking { turn: Size, slot: Text? }

// Only `parse` and `windows` make one, so each pickup names a container that's in the bay. Trucks
// are numbered from 0, as their containers are written.
pub type Bay {
  pub readonly crane: Crane,
  pub readonly stacks: List<List<Container>>,  // each from the ground up
  pub readonly pickups: List<Text>,            // each truck's container
  pub readonly bookings: List<Booking>,        // and when it may come
}
  claim @bookings.size == @pickups.size and are_in_turns(@bookings)
  claim has_unique_names(@stacks)
  claim every stack in @stacks { stack.size <= @crane.height }

  // No container is picked up twice.
  claim every later in 0..@pickups.size {
    every earlier in 0..later { @pickups[earlier] != @pickups[later] }
  }

pub spec fn has_unique_names(stacks: [List<Container>]) -> Bool {
  every at in 0..stacks.size, tier in 0..stacks[at].size, other in 0..stacks.size, other_tier in 0..stacks[other].size {
    if stacks[at][tier].name == stacks[other][other_tier].name {
      at == other and tier == other_tier
    }
  }
}

// A truck's turn. A container that stays in the bay is counted as due after them all.
pub spec fn Bay.turn_of(self, truck: Int) -> Int {
  if 0 <= truck < @bookings.size { @bookings[truck].turn } else { @bookings.size }
}

// The trucks of a turn are numbered one after another, and the turn has the first one's number.
pub spec fn are_in_turns(bookings: [Booking]) -> Bool {
  every truck, booking in bookings {
    booking.turn <= truck
      and every earlier in booking.turn..truck { bookings[earlier].turn == booking.turn }
  }
}

// Each truck's number, by the name of its container.
pub fn Bay.trucks_by_name(self) -> Map<Text, Size> {
  claim every truck, name in @pickups { result.get(name) == truck }
  claim every name, truck in result { truck < @pickups.size and @pickups[truck] == name }

  var trucks = Map<Text, Size>()
  for truck, name in @pickups {
    invariant every earlier in 0..truck { trucks.get(@pickups[earlier]) == earlier }
    invariant every known, earlier in trucks { earlier < truck and @pickups[earlier] == known }

    trucks[name] = truck
  }

  trucks
}

// Each run of this many stacks that holds all the trucks' containers, as a bay of its own, with the
// place of its first stack. There's none if no truck is due, or if it would be the whole bay.
pub fn Bay.windows(self, width: Size) -> List<(Size, Bay)> {
  var windows = List<(Size, Bay)>()
  if @stacks.size <= width { return windows }

  due = Set.of(@pickups)
  left = @stacks.find_where(stack => stack.any(one => due.has(one.name))) else return windows
  right = @stacks.find_last_where(stack => stack.any(one => due.has(one.name))) else return windows
  for first in max(right + 1 - width, 0)..=min(left, @stacks.size - width) {
    windows.push((first, Bay { ..self, stacks: @stacks[first..first + width] }))
  }

  windows
}

pub data Mistake { line: Int?, message: Text }

// What the lines so far have said. Stacks and pickups keep the number of their line.
type Draft {
  limits: Map<Text, Int> = Map(),
  names: Set<Text> = Set(),
  stacks: List<List<Container>> = [],
  stack_lines: List<Int> = [],
  pickups: Map<Text, Int> = Map(),
  bookings: List<Booking> = [],
  has_pickup_line: Bool = false,
  last_slot: Text? = none,
}
  claim has_unique_names(@stacks)
  claim @bookings.size == @pickups.size and are_in_turns(@bookings)
  claim every stack in @stacks, container in stack { @names.has(container.name) }

pub fn tonnes_text(weight: Kilograms) -> Text {
  "{Tonnes.units(weight).text().without_trailing_zeros()} t"
}

fn parse_tonnes(text: Str) -> Kilograms? { Kilograms.of((try Tonnes.read(text)).units) }

fn parse_count(text: Str) -> Int? {
  count = try text.to_int()
  if count >= 1 { count } else { none }
}

// HH:MM, which goes on past midnight for a night shift. Such times sort as their text does.
fn is_time(word: Str) -> Bool {
  word.bytes is ['0'..='4', '0'..='9', ':', '0'..='5', '0'..='9'] and word < "48"
}

fn parse_container(word: Str, line: Int) -> Container {
  (name, some(tonnes)) = word.cut(':')
    else fail Mistake { line, message: "{word} needs a weight in tonnes, as in {word}:24.5" }

  // Plain ASCII keeps the drawing's columns straight.
  if name.is_empty() or not name.bytes.all(byte => byte is '!'..='~') {
    fail Mistake { line, message: "{word} needs a name of ASCII letters, digits or punctuation" }
  }

  weight = parse_tonnes(tonnes)
    else fail Mistake { line, message: "{name}'s weight isn't in tonnes, with up to 3 decimals" }
  Container { name, weight }
}

fn Draft.set_limit(edit self, name: Str, value: Int?, expected: Str, line: Int) {
  if @limits.has(name) { fail Mistake { line, message: "{name} is given twice" } }
  @limits[name] = value else fail Mistake { line, message: "{name} takes {expected}" }
}

fn Draft.add_stack(edit self, words: [Str], line: Int) {
  claim if succeeds {
    @stacks.last() is some(added)
      and @stacks == old @stacks + [added]
      and is_written_as(added, words)
  }

  var stack = List<Container>()
  for word in words {
    invariant every container in stack { @names.has(container.name) }
    invariant has_unique_names(@stacks + [stack])

    container = parse_container(word, line)
    if @names.has(container.name) {
      fail Mistake { line, message: "two containers are named {container.name}" }
    }

    @names.add(container.name)
    stack.push(container)
  }

  @stacks.push(stack)
  @stack_lines.push(line)
}

fn Draft.add_trucks(edit self, names: [Str], slot: Text?, line: Int) {
  claim if succeeds { @pickups.keys() == (old @pickups).keys() + names }
  claim if succeeds {
    (old @bookings).is_prefix_of(@bookings)
      and share_a_line(@bookings, old @bookings.size, slot?.bytes)
  }

  first = @bookings.size
  for name in names {
    if @pickups.has(name) { fail Mistake { line, message: "{name} is picked up twice" } }
    @pickups[name] = line
    @bookings.push(Booking { turn: if slot is none { @bookings.size } else { first }, slot })
  }
}

fn Draft.add_pickups(edit self, names: [Str], line: Int) {
  @has_pickup_line = true
  @add_trucks(names, none, line)
}

fn Draft.add_slot(edit self, words: [Str], line: Int) {
  if words.is_empty() or not is_time(words[0]) {
    fail Mistake { line, message: "slot takes a time first, as in slot 08:30 A B" }
  }

  time: Text = words[0]
  if @last_slot is some(last) and time <= last {
    fail Mistake { line, message: "slot {time} isn't later than slot {last}" }
  }

  @last_slot = time
  @add_trucks(words[1..], time, line)
}

fn Draft.add_line(edit self, words: [Str], line: Int) {
  keyword = words.first() else return
  rest = words[1..]
  value = rest.join(" ")
  match keyword {
    "height" | "reach" => @set_limit(keyword, parse_count(value), "a whole number from 1", line)
    "capacity" | "margin" => @set_limit(keyword, parse_tonnes(value), "a weight in tonnes", line)
    "stack" => @add_stack(rest, line)
    "pickup" => @add_pickups(rest, line)
    "slot" => @add_slot(rest, line)
    else => fail Mistake {
      line,
      message: "expected height, reach, capacity, margin, stack, pickup or slot, but found {keyword}",
    }
  }
}

fn Draft.finish(self) -> Bay {
  claim if succeeds { @has_pickup_line or @last_slot is not none }
  claim if succeeds {
    result.stacks == @stacks and result.pickups == @pickups.keys() and result.bookings == @bookings
  }

  height = @limits.get("height") else fail Mistake { line: none, message: "there's no height line" }
  if @stacks.is_empty() {
    fail Mistake { line: none, message: "there's no stack line" }
  }

  for at, stack in @stacks {
    if stack.size > height {
      line = @stack_lines[at]
      fail Mistake { line, message: "this stack is {stack.size} high, and the limit is {height}" }
    }
  }

  for name, line in @pickups {
    if not @names.has(name) { fail Mistake { line, message: "{name} isn't in any stack" } }
  }

  if not @has_pickup_line and @last_slot is none {
    fail Mistake { line: none, message: "there's no pickup line" }
  }

  crane = Crane {
    height,
    reach: @limits.get("reach"),
    capacity: @limits.get("capacity"),
    margin: @limits.get("margin"),
  }

  Bay { crane, stacks: @stacks, pickups: @pickups.keys(), bookings: @bookings }
}

// The drawings write `B #1` for a truck, so after a word, that's more likely a slip than a comment.
fn words_before_comment(text: Str, line: Int) -> List<Str> {
  (before, comment) = text.cut('#')
  words = before.words().list()
  if not words.is_empty() and comment?.get(0) is some('0'..='9') {
    message = "a comment can't start with # and a digit; put a space after the #"
    fail Mistake { line, message }
  }

  words
}

spec fn words_in(line: Str) -> List<List<u8>> { line.bytes.cut('#').0.word_list() }

// For each line that begins with the keyword, the other words before any `#`.
spec fn listed(lines: [Str], keyword: [u8]) -> List<List<List<u8>>> {
  line = lines.last() else return []
  earlier = listed(lines[..lines.size - 1], keyword)
  words = words_in(line)
  if words.size > 0 and words[0] == keyword { earlier + [words[1..]] } else { earlier }
}

spec fn is_written_as(stack: [Container], words: [List<u8>]) -> Bool {
  stack.size == words.size
    and every tier in 0..stack.size { stack[tier].name.bytes == words[tier].cut(':').0 }
}

spec fn are_written_in(stacks: [List<Container>], lines: [Str]) -> Bool {
  written = listed(lines, "stack")
  stacks.size == written.size
    and every at in 0..stacks.size { is_written_as(stacks[at], written[at]) }
}

spec fn time_on(line: Str) -> [u8]? {
  words = words_in(line)
  if words.size > 1 and words[0] == "slot" { words[1] } else { none }
}

spec fn pickups_on(line: Str) -> [List<u8>] {
  words = words_in(line)
  if words.size > 0 and words[0] == "pickup" { return words[1..] }
  if time_on(line) is not none { words[2..] } else { [] }
}

spec fn pickups_in(lines: [Str]) -> List<List<u8>> {
  line = lines.last() else return []
  pickups_in(lines[..lines.size - 1]) + pickups_on(line)
}

// The trucks from `first` on are those of a slot line with this time, or else of a pickup line.
spec fn share_a_line(bookings: [Booking], first: Int, time: [u8]?) -> Bool {
  0 <= first <= bookings.size and every truck in first..bookings.size {
    bookings[truck].slot?.bytes == time
      and bookings[truck].turn == if time is none { truck } else { first }
  }
}

spec fn are_booked_in(bookings: [Booking], lines: [Str]) -> Bool {
  line = lines.last() else return bookings.size == 0
  first = bookings.size - pickups_on(line).size
  share_a_line(bookings, first, time_on(line))
    and are_booked_in(bookings[..first], lines[..lines.size - 1])
}

pub fn parse(text: Str) -> Bay {
  spec written = text.trim_prefix("\u{feff}").lines()

  // A bay is read whole: it has just the containers and the pickups that are written, in order.
  claim if succeeds { are_written_in(result.stacks, written) }
  claim if succeeds { result.pickups == pickups_in(written) }

  // Trucks share a turn only if they're on one slot line, and then they do, and have its time.
  claim if succeeds { are_booked_in(result.bookings, written) }

  // A file that has lost its pickup and slot lines isn't taken to say that no truck is due.
  claim if succeeds {
    listed(written, "pickup").size > 0 or listed(written, "slot").size > 0
  }

  var draft = Draft {}
  lines = text.trim_prefix("\u{feff}").lines()
  for index, line in lines {
    invariant are_written_in(draft.stacks, lines[..index])
    invariant draft.pickups.keys() == pickups_in(lines[..index])
    invariant are_booked_in(draft.bookings, lines[..index])
    invariant (draft.last_slot is not none) == (listed(lines[..index], "slot").size > 0)
    invariant draft.has_pickup_line == (listed(lines[..index], "pickup").size > 0)

    draft.add_line(words_before_comment(line, index + 1), index + 1)
  }

  prove lines[..lines.size] == lines
  prove are_written_in(draft.stacks, lines)
  prove draft.pickups.keys() == pickups_in(lines)
  prove are_booked_in(draft.bookings, lines)
  prove draft.has_pickup_line == (listed(lines, "pickup").size > 0)
  prove (draft.last_slot is not none) == (listed(lines, "slot").size > 0)
  draft.finish()
}
