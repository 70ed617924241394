// Gets an export ready to be added to saved records that may have its text, but split elsewhere.
// Adding never changes a saved record, so the export has to take the saved splits, or be refused.
import ./conversations
import ./exports { Export, Message }
import ./identities { Identity }
import ./pieces { check_stands_for, stands_for }
import ./segments { Segment }
import ./verbatim

// This named line is inside a saved record.
pub data SavedAsPasted { line: Int }

pub fn ready_to_add(take export: Export, saved: [Message]) -> Export fails SavedAsPasted {
  // With no saved records it's left as it is, and with no named lines it's never refused.
  claim if saved.size == 0 { succeeds and result == old export }
  claim if (old export).named_lines.size == 0 { succeeds and result.named_lines.size == 0 }

  // No text is lost by leaving out a message that's saved in pieces.
  claim if succeeds { stands_for(result, old export) }

  if saved.is_empty() { return export }

  // Adding an export again changes nothing, even with fewer lines named.
  if as_already_saved(export, saved) is some(messages) { return Export { ..export, messages } }

  // A message that's saved in pieces isn't saved again whole.
  ready = with_saved_pieces(export, saved)

  // Nor is one that's saved whole saved again in pieces.
  if line_saved_as_pasted(export, ready, saved) is some(line) { fail SavedAsPasted { line } }
  ready
}

// If all of an export is saved, but with more lines split off, this returns those saved records.
// They needn't say that they're pieces, and won't if another export had one as a header.
fn as_already_saved(export: Export, saved: [Message]) -> List<Message>? {
  claim if result is some(messages) { segments.are_all_in(export.messages, messages) }

  for is_by_line in [true, false] {
    messages = verbatim.swapped_in(export.messages, saved, is_by_line) else continue
    if not are_all_saved(messages, saved) { continue }

    // A spelling ignores line endings, so it can lack the CR of an export that's cut off there.
    return if segments.are_all_in(export.messages, messages) { messages } else { none }
  }

  none
}

// Returns the export with saved pieces in place of their messages, in whichever language.
fn with_saved_pieces(export: Export, saved: [Message]) -> Export {
  claim stands_for(result, export)

  ready = Export { ..export, messages: pieces.swapped_in(export.messages, saved) }

  // If its own messages are all saved, leaving them as they are is sure to change nothing.
  if ready.messages != export.messages and are_all_saved(export.messages, saved) { return export }
  check_stands_for(ready, export)
  ready
}

// Returns the first named line that adding would save a second time. `ready` is what would be added
// for the export, and it's only refused if some of that is new.
fn line_saved_as_pasted(export: Export, ready: Export, saved: [Message]) -> Int? {
  if export.named_lines.is_empty() { return none }

  // A record that's one of the export's own messages only has a line like the named one.
  others = conversations.missing_from(ready.messages, saved)
  line = try named_line_inside(others, export)
  if are_all_saved(ready.messages, saved) { none } else { line }
}

// Returns the first named line that one of these records has as text, after the same words as in
// the export. The record may be in another language, or stop sooner or later than that message.
fn named_line_inside(records: [Message], export: Export) -> Int? {
  var holders = Map<Identity, List<List<Segment>>>()
  for record in records {
    if record.pasted_lines.is_empty() { continue }
    held = segments.of(record)
    if held.first() is some(first) { holders.get_or_insert(first.key, []).push(held) }
  }

  if holders.is_empty() { return none }
  named = Set.of(export.named_lines)
  var own = List<Segment>(), lines = List<Int?>()
  for message in export.messages {
    lines.push(if named.has(message.line) { message.line } else { none })
    own.append(segments.of(message))
    lines.grow_to(own.size, none)
  }

  for at, first in own {
    for held in holders.get(first.key) else continue {
      count = segments.shared_headers(held, own[at..])
      if count > 1 and lines[at + 1..at + count].filter_map(line => line).first() is some(line) {
        return line
      }
    }
  }

  none
}

fn are_all_saved(messages: [Message], saved: [Message]) -> Bool {
  conversations.missing_from(saved, messages).is_empty()
}
