// Reads an export that's being added to a saved conversation. A saved record with the very same
// header and text as one of its messages shows how that date was read before.
import time { Date }
import ./exports { Export, Message }
import ./readings { Undecided }
import ./stamps { Order }

// Saved records, and their dates by header and text.
pub type SavedDates { pub readonly records: [Message], dates: Map<(Text, Text), List<Date>> }
  claim are_dates_of(@dates, @records)

// The message at this line would get `date`, but it's saved on another.
pub data Contradiction { line: Int, date: Date, saved_date: Date }

pub fn of(records: [Message]) -> SavedDates {
  var dates = Map<(Text, Text), List<Date>>()
  for at, record in records {
    invariant are_dates_of(dates, records[..at])

    date = record.date else continue
    _ = dates.get_or_insert((record.header, record.text), []).push_unique(date)
  }

  SavedDates { records, dates }
}

// Returns the export, and whether it took the saved records to tell its date order.
pub fn SavedDates.read(self, name: Str, text: Str, given: Order?) -> (Export, Bool)
    fails Undecided | Contradiction {
  // No message is ever put on two dates.
  claim if succeeds { not is_on_two_dates(result.0, @records) }

  // An export that can be read without the records is read just the same, or refused for that.
  claim if exports.read(name, text, given) returns export {
    if is_on_two_dates(export, @records) {
      fails Contradiction
    } else {
      succeeds and result.0 == export and not result.1
    }
  }

  // Any other only gets an order in which one of its messages was saved.
  claim if succeeds and not result.1 { result.0 == exports.read(name, text, given) }
  claim if succeeds and result.1 {
    given is none
      and has_saved_message(result.0, @records)
      and result.0 == exports.read(name, text, result.0.reading.order)
  }

  export = exports.read(name, text, given) catch why {
    :ambiguous([one, other]) = why else fail why
    shown =
      @shown_reading(exports.read(name, text, one.order), exports.read(name, text, other.order))
    return (shown else fail why, true)
  }

  @check(export)
  (export, false)
}

pub fn SavedDates.check(self, export: Export) fails Contradiction {
  claim fails == is_on_two_dates(export, @records)

  if @contradiction_in(export) is some(contradiction) { fail contradiction }
}

// Takes an export in both the orders that it fits, and returns the only one that the records show.
fn SavedDates.shown_reading(self, take one: Export, take other: Export) -> Export? {
  shows_one = @shows(one, other)
  if shows_one == @shows(other, one) { return none }
  shown = if shows_one { one } else { other }
  if @contradiction_in(shown) is none { shown } else { none }
}

// True if a message is saved with its date in `export`, and has another in `other`. A line that's
// only a header in one of them shows nothing, since it may be an old message that was pasted.
fn SavedDates.shows(self, export: Export, other: Export) -> Bool {
  claim if result { has_saved_message(export, @records) }

  other_dates = Map.of(other.messages, message => (message.line, message.date))
  export.messages.any(message => {
    other_dates.get(message.line) is some(other_date)
      and other_date != message.date
      and @dates_of(message).any(date => date == message.date)
  })
}

fn SavedDates.contradiction_in(self, export: Export) -> Contradiction? {
  claim (result is not none) == is_on_two_dates(export, @records)

  for message in export.messages {
    date = message.date else continue
    saved_date = @dates_of(message).first_where(other => other != date) else continue
    return Contradiction { line: message.line, date, saved_date }
  }

  none
}

fn SavedDates.dates_of(self, message: Message) -> [Date] {
  if @dates.get((message.header, message.text)) is some(dates) { dates } else { [] }
}

spec fn is_very_same(record: Message, message: Message) -> Bool {
  record.header == message.header
    and record.text == message.text
    and record.date is not none
    and message.date is not none
}

pub spec fn is_on_two_dates(export: Export, records: [Message]) -> Bool {
  any message in export.messages {
    any record in records {
      is_very_same(record, message) and record.date != message.date
    }
  }
}

spec fn has_saved_message(export: Export, records: [Message]) -> Bool {
  any message in export.messages {
    any record in records {
      is_very_same(record, message) and record.date == message.date
    }
  }
}

spec fn are_dates_of(dates: Map<(Text, Text), List<Date>>, records: [Message]) -> Bool {
  every key: (Text, Text) {
    every date: Date {
      (dates.get(key) else []).has(date)
        == any record in records { (record.header, record.text) == key and record.date == date }
    }
  }
}
