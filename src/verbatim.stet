// Finds records in a row that spell out a longer message byte for byte, apart from line endings.
//
// That's exact enough to replace a saved record on, and it doesn't matter whether the records say
// that they were split off. But it can't see past a change of language, as pieces.stet does.
import time { Date }
import ./exports { Message }

// The records from `start` up to `end` have, between them, just the header and text of `whole`.
pub data Spelling { start: Size, end: Size, whole: read Message }

// The messages to look for, which hold pasted lines, in a tree of their lines. Node 0 is its root.
//
// It's best to look by line first. In the very export that was saved, that tells apart messages
// that are alike. In any other, only the text can find them.
pub type Wanted {
  is_by_line: Bool,            // Each is only looked for at its own line number.
  headers: Set<Text> = Set(),  // These rule most records out without a look at their lines.
  children: Map<(Size, Text), Size> = Map(),
  left: Map<Key, List<read Message>> = Map(),
}

data Key { node: Size, date: Date?, line: Int? }

// Returns an export's messages, with records in place of each one that they spell out, or none if
// they spell out none.
pub fn swapped_in(messages: [Message], records: [Message], is_by_line: Bool) -> List<Message>? {
  var wanted = Wanted.of(messages, is_by_line)
  spellings = wanted.take_spellings(records, _ => true)
  if spellings.is_empty() { return none }

  ranges = Map.of(spellings, one => (one.whole.line, (one.start, one.end)))
  var swapped = List<Message>()
  for message in messages {
    match ranges.get(message.line) {
      some((start, end)) => swapped.extend(records[start..end])
      none => swapped.push(message)
    }
  }

  swapped
}

pub fn Wanted.of(messages: [Message], is_by_line: Bool = false) -> Wanted {
  var wanted = Wanted { is_by_line }
  for message in messages {
    if message.pasted_lines.is_empty() { continue }
    wanted.headers.add(header_of(message))
    var node: Size = 0
    for line in lines_of(message) {
      new_node = wanted.children.size + 1
      node = wanted.children.get_or_insert((node, line), new_node)
    }

    wanted.left.get_or_insert(wanted.key(node, message), []).push(message)
  }

  wanted
}

// Returns where these records spell out a wanted message, each of which is only found once.
pub fn Wanted.take_spellings(
  edit self,
  records: [Message],
  may_join_on: fn(Message) -> Bool,
) -> List<Spelling> {
  claim every one in result { may_all_join_on(records, one.start, one.end, may_join_on) }

  var spellings = List<Spelling>(), start: Size = 0
  while start < records.size {
    (end, key) = @longest_from(records, start, may_join_on) else {
      start += 1
      continue
    }

    whole = @left[key].pop() else panic("a spelling ends where a message is left")
    spellings.push(Spelling { start, end, whole })
    start = end
  }

  spellings
}

// Returns where the longest spelling by two or more records ends, and the key of its message.
fn Wanted.longest_from(
  self,
  records: [Message],
  start: Size,
  may_join_on: fn(Message) -> Bool,
) -> (Size, Key)? {
  claim if result is some((end, _)) { may_all_join_on(records, start, end, may_join_on) }

  if not @headers.has(header_of(records[start])) { return none }
  var longest: (Size, Key)? = none, node = try @below(0, records[start])
  for at in start + 1..records.size {
    if not may_join_on(records[at]) { break }
    node = @below(node, records[at]) else break
    key = @key(node, records[start])
    if @left.get(key) is some(wholes) and not wholes.is_empty() { longest = (at + 1, key) }
  }

  longest
}

fn Wanted.key(self, node: Size, first: Message) -> Key {
  Key { node, date: first.date, line: if @is_by_line { first.line } else { none } }
}

fn Wanted.below(self, node: Size, record: Message) -> Size? {
  var reached = node
  for line in lines_of(record) { reached = try @children.get((reached, line)) }
  reached
}

// These leave out line endings and any byte-order mark, which depend on the file.
fn header_of(message: Message) -> Str { message.header.trim_prefix("\u{feff}") }

fn lines_of(message: Message) -> List<Text> {
  ending = if message.ending.is_empty() { "\n" } else { message.ending }
  "{message.header}{message.text}{ending}".lines().map(line => "{line}")
}

pub spec fn may_all_join_on(
  records: [Message],
  start: Int,
  end: Int,
  may_join_on: fn(Message) -> Bool,
) -> Bool {
  every at in start + 1..end { records.get(at) is some(record) and may_join_on(record) }
}
