// Lets a rerun with more lines named correct a saved conversation. Its records then differ from the
// saved ones, but only in where they're split.
import ./conversations
import ./exports { Export, Message, as_written }
import ./merge_rule
import ./shared_splits
import ./verbatim { Spelling, Wanted }

part proofs/corrections

// The exports of a run that used `--split`. No other run can correct anything.
pub type Correction { pub readonly group: List<Export> }
  claim any export in @group { export.named_lines.size > 0 }

// Returns none if no line was named. Merging uses the exports up, so this keeps a copy.
pub fn of(group: [Export]) -> Correction? {
  claim if result is some(correction) { correction.group == group }

  if group.all(export => export.named_lines.is_empty()) { none } else { Correction { group } }
}

// Returns the records to save in place of `saved`, and how many of those they'd lose. Splitting
// loses nothing, so for a correction it's enough if the exports that `messages` were merged from
// have every saved record, once some of their named lines are joined on again.
pub fn replacing(
  saved: [Message],
  messages: [Message],
  correction: Correction?,
) -> (List<Message>, Size) {
  claim merge_rule.are_records_for(result.0, messages)
  claim if result.1 == 0 {
    merge_rule.includes(result.0, saved) or splits_further(correction, saved)
  } else {
    merge_rule.lacks_some(messages, saved)
  }

  (records, lost) = conversations.replacing(saved, messages)
  if lost == 0 { return (records, lost) }
  some(Correction { group }) = correction else return (records, lost)

  in_place = replacing_rejoined(saved, messages, group, Wanted.of(saved, is_by_line: true))
  if in_place.1 == 0 { return in_place }
  replacing_rejoined(saved, messages, group, Wanted.of(conversations.missing_from(messages, saved)))
}

// True if lines were named, and the exports have every saved record with fewer of them split off.
pub spec fn splits_further(correction: Correction?, saved: [Message]) -> Bool {
  correction is some(Correction { group })
    and (any export in group { export.named_lines.size > 0 })
    and have_all_unsplit(group, saved)
}

// True if the messages have all of the exports that a correction is judged by.
pub spec fn is_saved_in(correction: Correction?, messages: [Message]) -> Bool {
  if correction is some(Correction { group }) {
    every export in group { shared_splits.has_all(messages, export) }
  }
}

spec fn have_all_unsplit(group: [Export], saved: [Message]) -> Bool {
  any unsplit: List<Export> {
    are_unsplit(unsplit, group) and merge_rule.have_all(unsplit, saved)
  }
}

spec fn are_unsplit(unsplit: [Export], group: [Export]) -> Bool {
  unsplit.size == group.size and every at, export in group {
    is_unsplit(unsplit[at].messages, export.messages, export.named_lines)
  }
}

// True if the messages have the same bytes as the pieces, and the same headers but for named ones.
spec fn is_unsplit(messages: [Message], pieces: [Message], named: [Int]) -> Bool {
  messages.flat_map(message => as_written(message)) == pieces.flat_map(piece => as_written(piece))
    and (every message in messages {
      any piece in pieces { begin_alike(message, piece) }
    })
    and every piece in pieces {
      named.has(piece.line) or any message in messages { begin_alike(message, piece) }
    }
}

spec fn begin_alike(message: Message, piece: Message) -> Bool {
  (message.line, message.header, message.date, message.time, message.kind, message.sender)
    == (piece.line, piece.header, piece.date, piece.time, piece.kind, piece.sender)
}

// Does as `replacing` does, once the pieces that spell out a wanted record are joined on again.
fn replacing_rejoined(
  saved: [Message],
  messages: [Message],
  group: [Export],
  take wanted: Wanted,
) -> (List<Message>, Size) {
  claim merge_rule.are_records_for(result.0, messages)
  claim if result.1 == 0 { have_all_unsplit(group, saved) }

  var unsplit = List<Export>(), shortened = List<Message>()
  for at, export in group {
    invariant are_unsplit(unsplit, group[..at])

    spellings = take_named_spellings(edit wanted, export)
    unsplit.push(Export { ..export, messages: rejoined(export, spellings) })
    for spelling in spellings {
      shortened.push(Message {
        ..export.messages[spelling.start],
        matched_second: spelling.whole.matched_second,
      })
    }
  }

  (_, lost) = conversations.replacing(saved, conversations.merge("", unsplit).messages)
  (records, _) = conversations.replacing(saved + shortened, messages)  // For their seconds.
  (records, lost)
}

// Returns where the export spells out a wanted record, in pieces that were all split off by name.
fn take_named_spellings(edit wanted: Wanted, export: Export) -> List<Spelling> {
  claim are_named(result, export)

  named = Set.of(export.named_lines)
  wanted.take_spellings(export.messages, piece => named.has(piece.line))
}

// Returns the export's records, with those of each spelling made into one.
fn rejoined(export: Export, spellings: [Spelling]) -> List<Message> {
  proved require are_named(spellings, export)
  claim is_unsplit(result, export.messages, export.named_lines)

  var is_joined_on = List.filled(export.messages.size, false)
  for spelling in spellings {
    invariant every at, is_joined in is_joined_on {
      if is_joined { is_named_at(export, at) }
    }

    for at in spelling.start + 1..spelling.end {
      invariant every done, is_joined in is_joined_on {
        if is_joined { is_named_at(export, done) }
      }

      is_joined_on[at] = true
    }
  }

  var messages = List<Message>()
  for at, piece in export.messages {
    invariant is_unsplit(messages, export.messages[..at], export.named_lines)

    if is_joined_on[at] {
      last = messages.pop() else panic("a spelling begins with a record that isn't joined on")
      messages.push(joined(last, piece))
    } else {
      messages.push(piece)
    }
  }

  messages
}

fn joined(take message: Message, piece: Message) -> Message {
  claim as_written(result) == as_written(old message) + as_written(piece)
  claim begin_alike(result, old message)

  message.text.add("{message.ending}{piece.header}{piece.text}")
  message.ending = piece.ending
  message.pasted_lines.push(piece.line)
  message.pasted_lines.extend(piece.pasted_lines)
  message
}
