// States what it means for records to have all of some messages, and no more. It's only for the
// claims on merging, adding and saving, and shares none of the code that compares messages.
import time { Date }
import ./contents { Kind }
import ./exports { Export, Message }
import ./wordings { Phrase }

// An identity without its second. The claims mustn't take identities.stet's word for that.
pub spec data Said {
  date: Date?,
  minute: Int?,
  kind: Kind,
  sender: Text?,
  phrase: Phrase?,
  file_name: List<u8>,
  words: List<u8>,
  is_edited: Bool,
}

pub spec fn said_in(message: Message) -> Said {
  wording = wordings.read(message.kind, message.text)
  text = wording.text.bytes
  caption = text[min(text.find_or_end('\n') + 1, text.size)..]
  Said {
    date: message.date,
    minute: if message.time is some(clock) { some(60 * clock.hour + clock.minute) } else { none },
    kind: wording.kind,
    sender: message.sender,
    phrase: wording.phrase,
    file_name: wording.file_name.bytes,
    words: (if wording.kind == :media { caption } else { text }).replace("\r\n", "\n"),
    is_edited: wording.is_edited,
  }
}

pub spec fn copies(messages: [Message], said: Said) -> Int {
  messages.count(message => said_in(message) == said)
}

pub spec fn copies_at(messages: [Message], said: Said, second: Int?) -> Int {
  messages.count(message => said_in(message) == said and message.second() == second)
}

// True if `whole` has each of these messages at least as many times, and at each second that's
// known for it.
pub spec fn includes(whole: [Message], messages: [Message]) -> Bool {
  (every said: Said { copies(messages, said) <= copies(whole, said) }) and every said: Said {
    every second: Int {
      copies_at(messages, said, second) <= copies_at(whole, said, second)
    }
  }
}

// True if `messages` has too few of some message to stand for the saved ones: fewer than were
// saved, or fewer than the seconds of the two lists tell apart.
pub spec fn lacks_some(messages: [Message], saved: [Message]) -> Bool {
  any said: Said {
    copies(messages, said) < copies(saved, said)
      or copies(messages, said) < range_list(0, 60).sum(second => {
        max(copies_at(messages, said, second), copies_at(saved, said, second))
      })
  }
}

// True if no second has more copies than in some export. There are only more in all than in any one
// export if each of them has its second.
pub spec fn has_no_extra(messages: [Message], group: [Export], said: Said) -> Bool {
  (every second: Int {
    copies_at(messages, said, second) == 0 or any export in group {
      copies_at(export.messages, said, second) == copies_at(messages, said, second)
    }
  })
    and (copies_at(messages, said, none) == 0
      or any export in group { copies(export.messages, said) == copies(messages, said) })
}

// True if these exports have all the saved records, when their overlaps count once.
pub spec fn have_all(group: [Export], saved: [Message]) -> Bool {
  any merged: List<Message> {
    (every said: Said { has_no_extra(merged, group, said) }) and any records: List<Message> {
      are_records_for(records, merged) and includes(records, saved)
    }
  }
}

// True if the record is this message, unchanged but for a second that it may have been given.
pub spec fn is_record_for(record: Message, message: Message) -> Bool {
  record == Message { ..message, matched_second: record.matched_second }
}

// True if there's a record for each of these messages, in order, and no second has been dropped.
pub spec fn are_records_for(records: [Message], messages: [Message]) -> Bool {
  records.size == messages.size
    and (every at, message in messages { is_record_for(records[at], message) })
    and includes(records, messages)
}

// True if the saved records are all among these, in the same order.
pub spec fn keeps(records: [Message], saved: [Message]) -> Bool {
  any places: List<Int> {
    are_places_in(places, records.size, saved.size)
      and every at, record in saved { is_kept_as(record, records[places[at]]) }
  }
}

pub spec fn are_places_in(places: [Int], size: Int, count: Int) -> Bool {
  places.size == count
    and (every place in places { 0 <= place < size })
    and every at in 1..count { places[at - 1] < places[at] }
}

// True if the record hasn't changed, unless it had no second and has been given one.
pub spec fn is_kept_as(saved: Message, record: Message) -> Bool {
  record == saved
    or is_record_for(record, saved) and saved.second() is none and record.second() is not none
}

// True if there are just as many copies of this message as it takes to hold those of both lists.
pub spec fn has_just_enough(
  records: [Message],
  saved: [Message],
  new: [Message],
  said: Said,
) -> Bool {
  (every second: Int {
    copies_at(records, said, second)
      == max(copies_at(saved, said, second), copies_at(new, said, second))
  })
    and (copies_at(records, said, none) == 0
      or copies(records, said) == max(copies(saved, said), copies(new, said)))
}
