// Puts the exports of one chat together. A chat that was saved twice before it was cleared has
// messages in both exports, perhaps in different languages, and those are kept once.
import ./arrivals
import ./exports { Export, Message }
import ./merge_rule {
  Said, are_places_in, are_records_for, copies, copies_at, has_just_enough, has_no_extra, includes,
  is_record_for, keeps, lacks_some,
}
import ./overlaps {
  Entry, Comparison, adds_up, are_counted_alike, compare, covers, entries_of, has_message, is_union,
  records_of, tally, tally_at,
}

part proofs/conversations

pub data Conversation { title: Text, messages: List<Message> }

// Which copies of a message to take for the known ones, if more of them come in.
type Pairing =
  | from_first      // An export that starts earlier has the first "waaw" of a minute.
  | lined_up_first  // Saved records may lack the first, and have the second.

pub fn merge(title: Str, take group: List<Export>) -> Conversation {
  // No export loses a message, however often it was said.
  claim every export in old group { includes(result.messages, export.messages) }

  // An overlap is kept once.
  claim every said: Said { has_no_extra(result.messages, old group, said) }

  // Each record is one of an export's.
  claim every record in result.messages {
    any export in old group {
      any message in export.messages { is_record_for(record, message) }
    }
  }

  group.sort_by(export => arrivals.start_and_end(export.messages))

  var entries = List<Entry>()
  for done, export in group {
    invariant every earlier in group[..done] { holds(entries, earlier.messages) }
    invariant every said: Said { is_no_more_than(entries, group, said) }
    invariant every entry in entries {
      any source in group { source.messages.has(entry.message) }
    }

    entries = combined(entries, export.messages, :from_first)
  }

  Conversation { title, messages: records_of(entries) }
}

// Returns the saved records, with the messages that they lack in their places.
pub fn adding(saved: [Message], messages: [Message]) -> List<Message> {
  // No saved record is removed, reworded or reordered.
  claim keeps(result, saved)

  // No message is lost, and an overlap is kept once.
  claim includes(result, saved) and includes(result, messages)
  claim every said: Said { has_just_enough(result, saved, messages, said) }

  // Nothing is made up.
  claim every record in result {
    (any kept in saved { is_record_for(record, kept) })
      or any message in messages { is_record_for(record, message) }
  }

  // So once the messages are there, adding them again changes nothing.
  claim if includes(saved, messages) { result == saved }

  records_of(combined(entries_of(saved), messages, :lined_up_first))
}

// Returns the earlier entries, with the messages that they lack in their places.
fn combined(take earlier: List<Entry>, messages: [Message], pairing: Pairing) -> List<Entry> {
  claim keeps_messages(result, old earlier)
  claim if covers(old earlier, entries_of(messages)) { result == old earlier }
  claim every said: Said { is_union(result, old earlier, entries_of(messages), said) }
  claim every entry in result {
    has_message(old earlier, entry) or has_message(entries_of(messages), entry)
  }

  Comparison { known, twins, new, positions } = match pairing {
    :from_first => overlaps.paired_from_first(earlier, entries_of(messages))
    :lined_up_first => overlaps.paired_lined_up_first(earlier, entries_of(messages))
  }

  slots = arrivals.slots_among(known.size, at => known[at].message, messages, twins)
  interleaved(known, new, positions.map(at => slots[at]))
}

// Puts each new entry just before the known one at its slot. The slots never go back.
fn interleaved(take known: List<Entry>, take new: List<Entry>, slots: [Size]) -> List<Entry> {
  claim has_in_order(result, old known) and result.size == (old known).size + (old new).size
  claim has_both(result, old known, old new)
  claim if (old new).size == 0 { result == old known }

  var whole = List<Entry>(), next: Size = 0
  spec var places = List<Int>()
  for at, entry in take known {
    invariant next <= new.size and whole.size == at + next
    invariant has_both(whole, (old known)[..at], new[..next])
    invariant if new.size == 0 { whole == (old known)[..at] }

    while next < new.size and slots[next] <= at {
      invariant next <= new.size and whole.size == at + next
      invariant are_at(places, whole, (old known)[..at])
      invariant has_both(whole, (old known)[..at], new[..next])

      whole.push(new[next])
      next += 1
    }

    spec places = places + [whole.size]
    whole.push(entry)
  }

  whole + new[next..]
}

// Returns the records to save in place of `saved`, and how many of those they'd lose. They keep the
// seconds of the ones that they stand for, or a later run could take them for other messages.
pub fn replacing(saved: [Message], messages: [Message]) -> (List<Message>, Size) {
  claim are_records_for(result.0, messages)
  claim if result.1 == 0 { includes(result.0, saved) } else { lacks_some(messages, saved) }

  (new, earlier) = (entries_of(messages), entries_of(saved))
  spec given = (new, earlier)
  (known, incoming, missing) = compare(new, earlier)
  spec lost = missing.map(at => incoming[at])
  prove if missing.size > 0 { lacks_some(messages, saved) } by {
    shows_a_lack(messages, saved, given.0, given.1, known, lost, lost[0].identity.said())
  }

  (records_of(known), missing.size)
}

// Returns those of `others` that no message here stands for.
pub fn missing_from(messages: [Message], others: [Message]) -> List<Message> {
  (_, _, missing) = compare(entries_of(messages), entries_of(others))
  missing.map(at => others[at])
}
