// Compares an export with saved records that have the same text, but are split in other places.
import time { Date }
import ./conversations { Identity }
import ./exports { Export, Message, as_written }
import ./segments { Segment }
import ./pieces { check_stands_for, in_pieces, stands_for }

part proofs/corrections

// The records from `start` up to `end` have, between them, just the header and text of `whole`.
data Run { start: Size, end: Size, whole: read Message }

// Messages that hold pasted lines, in a tree of their lines. Node 0 is its root.
//
// It's best to look by line first. In the very export that was saved, that tells apart messages
// that are alike. In any other, only the text can find them.
type Wholes {
  is_by_line: Bool,            // Each is only looked for at its own line number.
  headers: Set<Text> = Set(),  // These rule most records out without a look at their lines.
  children: Map<(Size, Text), Size> = Map(),
  left: Map<Key, List<read Message>> = Map(),
}

data Key { node: Size, date: Date?, line: Int? }

// This named line is part of a saved record.
pub data SavedAsPasted { line: Int }

// Returns the records to save in place of `saved`, and how many of those they'd lose. `messages`
// are merged from `group`. Splitting loses nothing, so it's enough if those exports have every
// saved record once some of their named lines are joined on again.
pub fn replacing(saved: [Message], messages: [Message], group: [Export]) -> (List<Message>, Size) {
  claim conversations.are_records_for(result.0, messages)
  claim if result.1 == 0 {
    conversations.includes(result.0, saved) or were_split_further(group, saved)
  } else {
    conversations.lacks_some(messages, saved)
  }

  (records, lost) = conversations.replacing(saved, messages)
  if lost == 0 or group.all(export => export.named_lines.is_empty()) { return (records, lost) }

  in_place = replacing_wholes(saved, messages, group, Wholes.of(saved, is_by_line: true))
  if in_place.1 == 0 { return in_place }
  replacing_wholes(saved, messages, group, Wholes.of(conversations.missing_from(messages, saved)))
}

// True if lines were named, and the exports have every saved record with fewer of them split off.
pub spec fn were_split_further(group: [Export], saved: [Message]) -> Bool {
  (any export in group { export.named_lines.size > 0 }) and have_all_unsplit(group, saved)
}

spec fn have_all_unsplit(group: [Export], saved: [Message]) -> Bool {
  any unsplit: List<Export> {
    are_unsplit(unsplit, group) and conversations.have_all(unsplit, saved)
  }
}

spec fn are_unsplit(unsplit: [Export], group: [Export]) -> Bool {
  unsplit.size == group.size and every at, export in group {
    is_unsplit(unsplit[at].messages, export.messages, export.named_lines)
  }
}

// True if the messages have the same bytes as the pieces, and the same headers but for named ones.
spec fn is_unsplit(messages: [Message], pieces: [Message], named: [Int]) -> Bool {
  messages.flat_map(message => as_written(message)) == pieces.flat_map(piece => as_written(piece))
    and (every message in messages {
      any piece in pieces { begin_alike(message, piece) }
    })
    and every piece in pieces {
      named.has(piece.line) or any message in messages { begin_alike(message, piece) }
    }
}

spec fn begin_alike(message: Message, piece: Message) -> Bool {
  (message.line, message.header, message.date, message.time, message.kind, message.sender)
    == (piece.line, piece.header, piece.date, piece.time, piece.kind, piece.sender)
}

fn replacing_wholes(
  saved: [Message],
  messages: [Message],
  group: [Export],
  take wholes: Wholes,
) -> (List<Message>, Size) {
  claim conversations.are_records_for(result.0, messages)
  claim if result.1 == 0 { have_all_unsplit(group, saved) }

  var unsplit = List<Export>(), shortened = List<Message>()
  for at, export in group {
    invariant are_unsplit(unsplit, group[..at])

    runs = wholes.take_named_runs(export)
    unsplit.push(Export { ..export, messages: rejoined(export, runs) })
    for run in runs {
      shortened.push(Message {
        ..export.messages[run.start],
        matched_second: run.whole.matched_second,
      })
    }
  }

  (_, lost) = conversations.replacing(saved, conversations.merge("", unsplit).messages)
  (records, _) = conversations.replacing(saved + shortened, messages)  // For their seconds.
  (records, lost)
}

// Returns the export to add to these records. Adding never changes one, so it can't correct one. It
// would only put the pieces beside it, and their text would be there twice.
pub fn ready_to_add(take export: Export, saved: [Message]) -> Export fails SavedAsPasted {
  // With no saved records it's left as it is, and with no named lines it's never refused.
  claim if saved.size == 0 { succeeds and result == old export }
  claim if (old export).named_lines.size == 0 { succeeds }

  // No text is lost by leaving out a message that's saved in pieces.
  claim if succeeds { stands_for(result, old export) }

  if saved.is_empty() { return export }
  known = as_saved(export, saved, is_by_line: true) else as_saved(export, saved, is_by_line: false)
  if known is some(messages) and segments.are_all_in(export.messages, messages) {
    return Export { ..export, messages }
  }

  // If its own messages are all saved, leaving them as they are is sure to change nothing.
  ready = Export { ..export, messages: in_pieces(export.messages, saved) }
  if ready.messages != export.messages and is_all_in(saved, export) { return export }
  check_stands_for(ready, export)
  if export.named_lines.is_empty() { return ready }

  // A record that's one of the export's own messages only has a line like the named one.
  others = conversations.missing_from(ready.messages, saved)
  line = named_line_inside(others, export) else return ready
  if is_all_in(saved, ready) { return ready }
  fail SavedAsPasted { line }
}

fn is_all_in(saved: [Message], export: Export) -> Bool {
  conversations.missing_from(saved, export.messages).is_empty()
}

// Returns the first named line that one of these records has as text, after the same words as in
// the export. The record may be in another language, or stop sooner or later than that message.
fn named_line_inside(records: [Message], export: Export) -> Int? {
  var holders = Map<Identity, List<List<Segment>>>()
  for record in records {
    if record.pasted_lines.is_empty() { continue }
    held = segments.of(record)
    if held.first() is some(first) { holders.get_or_insert(first.key, []).push(held) }
  }

  if holders.is_empty() { return none }
  named = Set.of(export.named_lines)
  var own = List<Segment>(), lines = List<Int?>()
  for message in export.messages {
    lines.push(if named.has(message.line) { message.line } else { none })
    own.append(segments.of(message))
    lines.grow_to(own.size, none)
  }

  for at, first in own {
    for held in holders.get(first.key) else continue {
      count = segments.shared_headers(held, own[at..])
      if count > 1 and lines[at + 1..at + count].filter_map(line => line).first() is some(line) {
        return line
      }
    }
  }

  none
}

// If all of an export is saved, but with more lines split off, this returns its messages with those
// saved records in place of the ones that they came from. Adding them changes nothing. Unlike
// `in_pieces`, this finds pieces that nothing marks, such as one that another export had as a
// header.
fn as_saved(export: Export, saved: [Message], is_by_line: Bool) -> List<Message>? {
  var wholes = Wholes.of(export.messages, is_by_line)
  runs = wholes.take_runs(saved, _ => true)
  if runs.is_empty() { return none }

  pieces = Map.of(runs, run => (run.whole.line, (run.start, run.end)))
  var messages = List<Message>()
  for message in export.messages {
    match pieces.get(message.line) {
      some((start, end)) => messages.extend(saved[start..end])
      none => messages.push(message)
    }
  }

  if conversations.missing_from(saved, messages).is_empty() { messages } else { none }
}

// Returns the export's records with each run made into one.
fn rejoined(export: Export, runs: [Run]) -> List<Message> {
  proved require are_named(runs, export)
  claim is_unsplit(result, export.messages, export.named_lines)

  var is_joined_on = List.filled(export.messages.size, false)
  for run in runs {
    invariant every at, is_joined in is_joined_on {
      if is_joined { is_named_at(export, at) }
    }

    for at in run.start + 1..run.end {
      invariant every done, is_joined in is_joined_on {
        if is_joined { is_named_at(export, done) }
      }

      is_joined_on[at] = true
    }
  }

  var messages = List<Message>()
  for at, piece in export.messages {
    invariant is_unsplit(messages, export.messages[..at], export.named_lines)

    if is_joined_on[at] {
      last = messages.pop() else panic("a run begins with a record that isn't joined on")
      messages.push(joined(last, piece))
    } else {
      messages.push(piece)
    }
  }

  messages
}

fn joined(take message: Message, piece: Message) -> Message {
  claim as_written(result) == as_written(old message) + as_written(piece)
  claim begin_alike(result, old message)

  message.text.add("{message.ending}{piece.header}{piece.text}")
  message.ending = piece.ending
  message.pasted_lines.push(piece.line)
  message.pasted_lines.extend(piece.pasted_lines)
  message
}

fn Wholes.of(messages: [Message], is_by_line: Bool = false) -> Wholes {
  var wholes = Wholes { is_by_line }
  for message in messages {
    if message.pasted_lines.is_empty() { continue }
    wholes.headers.add(header_of(message))
    var node: Size = 0
    for line in lines_of(message) {
      new_node = wholes.children.size + 1
      node = wholes.children.get_or_insert((node, line), new_node)
    }

    wholes.left.get_or_insert(wholes.key(node, message), []).push(message)
  }

  wholes
}

fn Wholes.take_named_runs(edit self, export: Export) -> List<Run> {
  claim are_named(result, export)

  named = Set.of(export.named_lines)
  @take_runs(export.messages, piece => named.has(piece.line))
}

// Returns the runs of these records that are one of the wholes, each of which is only found once.
fn Wholes.take_runs(edit self, pieces: [Message], may_join_on: fn(Message) -> Bool) -> List<Run> {
  claim every run in result { may_all_join_on(pieces, run.start, run.end, may_join_on) }

  var runs = List<Run>(), start: Size = 0
  while start < pieces.size {
    (end, key) = @longest_run(pieces, start, may_join_on) else {
      start += 1
      continue
    }

    whole = @left[key].pop() else panic("a run ends where a whole is left")
    runs.push(Run { start, end, whole })
    start = end
  }

  runs
}

// Returns where the longest run of two or more records ends, and the key of its whole.
fn Wholes.longest_run(
  self,
  pieces: [Message],
  start: Size,
  may_join_on: fn(Message) -> Bool,
) -> (Size, Key)? {
  claim if result is some((end, _)) { may_all_join_on(pieces, start, end, may_join_on) }

  if not @headers.has(header_of(pieces[start])) { return none }
  var longest: (Size, Key)? = none, node = try @below(0, pieces[start])
  for at in start + 1..pieces.size {
    if not may_join_on(pieces[at]) { break }
    node = @below(node, pieces[at]) else break
    key = @key(node, pieces[start])
    if @left.get(key) is some(wholes) and not wholes.is_empty() { longest = (at + 1, key) }
  }

  longest
}

fn Wholes.key(self, node: Size, first: Message) -> Key {
  Key { node, date: first.date, line: if @is_by_line { first.line } else { none } }
}

fn Wholes.below(self, node: Size, piece: Message) -> Size? {
  var reached = node
  for line in lines_of(piece) { reached = try @children.get((reached, line)) }
  reached
}

// These leave out line endings and any byte-order mark, which depend on the file.
fn header_of(message: Message) -> Str { message.header.trim_prefix("\u{feff}") }

fn lines_of(message: Message) -> List<Text> {
  ending = if message.ending.is_empty() { "\n" } else { message.ending }
  "{message.header}{message.text}{ending}".lines().map(line => "{line}")
}
