// Compares an export with saved records that have the same text, but are split in other places.
import ./conversations { Identity }
import ./exports { Export, Message, as_written }
import ./segments { Segment }
import ./pieces { check_stands_for, in_pieces, stands_for }
import ./verbatim { Spelling, Wanted }

part proofs/corrections

// This named line is part of a saved record.
pub data SavedAsPasted { line: Int }

// Returns the records to save in place of `saved`, and how many of those they'd lose. `messages`
// are merged from `group`. Splitting loses nothing, so it's enough if those exports have every
// saved record once some of their named lines are joined on again.
pub fn replacing(saved: [Message], messages: [Message], group: [Export]) -> (List<Message>, Size) {
  claim conversations.are_records_for(result.0, messages)
  claim if result.1 == 0 {
    conversations.includes(result.0, saved) or were_split_further(group, saved)
  } else {
    conversations.lacks_some(messages, saved)
  }

  (records, lost) = conversations.replacing(saved, messages)
  if lost == 0 or group.all(export => export.named_lines.is_empty()) { return (records, lost) }

  in_place = replacing_rejoined(saved, messages, group, Wanted.of(saved, is_by_line: true))
  if in_place.1 == 0 { return in_place }
  replacing_rejoined(saved, messages, group, Wanted.of(conversations.missing_from(messages, saved)))
}

// True if lines were named, and the exports have every saved record with fewer of them split off.
pub spec fn were_split_further(group: [Export], saved: [Message]) -> Bool {
  (any export in group { export.named_lines.size > 0 }) and have_all_unsplit(group, saved)
}

spec fn have_all_unsplit(group: [Export], saved: [Message]) -> Bool {
  any unsplit: List<Export> {
    are_unsplit(unsplit, group) and conversations.have_all(unsplit, saved)
  }
}

spec fn are_unsplit(unsplit: [Export], group: [Export]) -> Bool {
  unsplit.size == group.size and every at, export in group {
    is_unsplit(unsplit[at].messages, export.messages, export.named_lines)
  }
}

// True if the messages have the same bytes as the pieces, and the same headers but for named ones.
spec fn is_unsplit(messages: [Message], pieces: [Message], named: [Int]) -> Bool {
  messages.flat_map(message => as_written(message)) == pieces.flat_map(piece => as_written(piece))
    and (every message in messages {
      any piece in pieces { begin_alike(message, piece) }
    })
    and every piece in pieces {
      named.has(piece.line) or any message in messages { begin_alike(message, piece) }
    }
}

spec fn begin_alike(message: Message, piece: Message) -> Bool {
  (message.line, message.header, message.date, message.time, message.kind, message.sender)
    == (piece.line, piece.header, piece.date, piece.time, piece.kind, piece.sender)
}

// Does as `replacing` does, once the pieces that spell out a wanted record are joined on again.
fn replacing_rejoined(
  saved: [Message],
  messages: [Message],
  group: [Export],
  take wanted: Wanted,
) -> (List<Message>, Size) {
  claim conversations.are_records_for(result.0, messages)
  claim if result.1 == 0 { have_all_unsplit(group, saved) }

  var unsplit = List<Export>(), shortened = List<Message>()
  for at, export in group {
    invariant are_unsplit(unsplit, group[..at])

    spellings = take_named_spellings(edit wanted, export)
    unsplit.push(Export { ..export, messages: rejoined(export, spellings) })
    for spelling in spellings {
      shortened.push(Message {
        ..export.messages[spelling.start],
        matched_second: spelling.whole.matched_second,
      })
    }
  }

  (_, lost) = conversations.replacing(saved, conversations.merge("", unsplit).messages)
  (records, _) = conversations.replacing(saved + shortened, messages)  // For their seconds.
  (records, lost)
}

// Returns the export to add to these records. Adding never changes one, so it can't correct one. It
// would only put the pieces beside it, and their text would be there twice.
pub fn ready_to_add(take export: Export, saved: [Message]) -> Export fails SavedAsPasted {
  // With no saved records it's left as it is, and with no named lines it's never refused.
  claim if saved.size == 0 { succeeds and result == old export }
  claim if (old export).named_lines.size == 0 { succeeds }

  // No text is lost by leaving out a message that's saved in pieces.
  claim if succeeds { stands_for(result, old export) }

  if saved.is_empty() { return export }
  known = as_saved(export, saved, is_by_line: true) else as_saved(export, saved, is_by_line: false)
  if known is some(messages) and segments.are_all_in(export.messages, messages) {
    return Export { ..export, messages }
  }

  // If its own messages are all saved, leaving them as they are is sure to change nothing.
  ready = Export { ..export, messages: in_pieces(export.messages, saved) }
  if ready.messages != export.messages and is_all_in(saved, export) { return export }
  check_stands_for(ready, export)
  if export.named_lines.is_empty() { return ready }

  // A record that's one of the export's own messages only has a line like the named one.
  others = conversations.missing_from(ready.messages, saved)
  line = named_line_inside(others, export) else return ready
  if is_all_in(saved, ready) { return ready }
  fail SavedAsPasted { line }
}

fn is_all_in(saved: [Message], export: Export) -> Bool {
  conversations.missing_from(saved, export.messages).is_empty()
}

// Returns the first named line that one of these records has as text, after the same words as in
// the export. The record may be in another language, or stop sooner or later than that message.
fn named_line_inside(records: [Message], export: Export) -> Int? {
  var holders = Map<Identity, List<List<Segment>>>()
  for record in records {
    if record.pasted_lines.is_empty() { continue }
    held = segments.of(record)
    if held.first() is some(first) { holders.get_or_insert(first.key, []).push(held) }
  }

  if holders.is_empty() { return none }
  named = Set.of(export.named_lines)
  var own = List<Segment>(), lines = List<Int?>()
  for message in export.messages {
    lines.push(if named.has(message.line) { message.line } else { none })
    own.append(segments.of(message))
    lines.grow_to(own.size, none)
  }

  for at, first in own {
    for held in holders.get(first.key) else continue {
      count = segments.shared_headers(held, own[at..])
      if count > 1 and lines[at + 1..at + count].filter_map(line => line).first() is some(line) {
        return line
      }
    }
  }

  none
}

// If all of an export is saved, but with more lines split off, this returns its messages with those
// saved records in place of the ones that they came from. Adding them changes nothing. Unlike
// `in_pieces`, this finds pieces that nothing marks, such as one that another export had as a
// header.
fn as_saved(export: Export, saved: [Message], is_by_line: Bool) -> List<Message>? {
  messages = try verbatim.swapped_in(export.messages, saved, is_by_line)
  if conversations.missing_from(saved, messages).is_empty() { messages } else { none }
}

// Returns where the export spells out a wanted record, in pieces that were all split off by name.
fn take_named_spellings(edit wanted: Wanted, export: Export) -> List<Spelling> {
  claim are_named(result, export)

  named = Set.of(export.named_lines)
  wanted.take_spellings(export.messages, piece => named.has(piece.line))
}

// Returns the export's records, with those of each spelling made into one.
fn rejoined(export: Export, spellings: [Spelling]) -> List<Message> {
  proved require are_named(spellings, export)
  claim is_unsplit(result, export.messages, export.named_lines)

  var is_joined_on = List.filled(export.messages.size, false)
  for spelling in spellings {
    invariant every at, is_joined in is_joined_on {
      if is_joined { is_named_at(export, at) }
    }

    for at in spelling.start + 1..spelling.end {
      invariant every done, is_joined in is_joined_on {
        if is_joined { is_named_at(export, done) }
      }

      is_joined_on[at] = true
    }
  }

  var messages = List<Message>()
  for at, piece in export.messages {
    invariant is_unsplit(messages, export.messages[..at], export.named_lines)

    if is_joined_on[at] {
      last = messages.pop() else panic("a spelling begins with a record that isn't joined on")
      messages.push(joined(last, piece))
    } else {
      messages.push(piece)
    }
  }

  messages
}

fn joined(take message: Message, piece: Message) -> Message {
  claim as_written(result) == as_written(old message) + as_written(piece)
  claim begin_alike(result, old message)

  message.text.add("{message.ending}{piece.header}{piece.text}")
  message.ending = piece.ending
  message.pasted_lines.push(piece.line)
  message.pasted_lines.extend(piece.pasted_lines)
  message
}
