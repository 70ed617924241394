// Cuts an export into uniform message records.
import json { Json }
import time { Date, MinuteOrSecond, TimeOfDay }
import ./candidates { Candidate, LineNumber, without_ending }
import ./contents { Kind }
import ./header_rule
import ./readings { Header, Reading, Undecided }
import ./stamps { Order }

pub data Message {
  date: Date?,  // Only a preamble has no date and time.
  time: TimeOfDay?,
  kind: Kind,
  sender: Text?,
  text: Text,
  export: Text,
  line: Int,
  pasted_lines: List<Int> = [],  // The lines in its text that look like headers.
  header: Text,                  // What the export has before the text.
  ending: Text,                  // The line ending that it has after the text.

  // The second that another export gave it, if its own header has none. The field is doubly
  // optional so that other records leave it out, where they'd otherwise have a null.
  matched_second: MinuteOrSecond?? = none,

  // True if `--split` parted it from the record before it. Other records leave this out too.
  split_off: Bool?? = none,
}

// Later runs read saved records back, to check that none would be lost.
pub Message is Json {
  writes_null = true
  is_saved = true
}

// Returns the second at which it was sent, or none if no export has given that. `time` can't tell,
// since it has 00 for a header without seconds.
pub fn Message.second(self) -> MinuteOrSecond? {
  if @matched_second is some(second) { return second }
  stamp = try stamps.read(@header)
  if stamp.style.has_seconds { stamp.time.second } else { none }
}

pub fn Message.is_split_off(self) -> Bool { @split_off is some(some(true)) }

pub data Export {
  name: Text,
  reading: Reading,
  messages: List<Message>,
  named_lines: List<Int> = [],  // The headers that the user said are real messages.
}

// Reads an export in the order that's given, or else in the one that its times decide.
pub fn read(name: Str, text: Str, given: Order? = none) -> Export fails Undecided {
  // Every byte of the export is in one of its records, in the same order.
  claim if succeeds {
    result.messages.flat_map(message => as_written(message)) == text.bytes
  }

  claim if succeeds { result.named_lines.size == 0 }

  // Every record's date is that of its header, in the one order of the whole export.
  claim if succeeds {
    every message in result.messages {
      message.date is none or any header in result.reading.headers {
        message.line == header.line and message.date == header.stamp.date(result.reading.order)
      }
    }
  }

  // There's one record for each header, and its sender is the one that this header names.
  claim if succeeds {
    are_records_of(result.reading.headers, text, result.messages)
  }

  // The headers keep the rule. Their order is the one that was given, or else the one that's
  // decided.
  claim if succeeds { result.reading.keeps_rule(candidates_in(text)) }
  claim if succeeds and given is some(order) { result.reading.order == order }
  claim if succeeds and given is none { result.reading == readings.decide(candidates_in(text)) }
  claim if given is none and readings.decide(candidates_in(text)) returns _ {
    succeeds or unknown_clock_in(text) is not none
  }

  // With nothing pasted in the order that's given, it's split at every header.
  claim if given is some(order) and candidates_in(text) returns lines {
    if lines.size > 0
        and header_rule.has_no_paste(lines, order)
        and unknown_clock_in(text) is none {
      succeeds and result.reading.has_every_line(lines, order)
    }
  }

  // No line with a date and a time is left in a preamble, where it could be a real header.
  claim if succeeds {
    every at, line in text.split_inclusive('\n') {
      if at + 1 < result.reading.headers[0].line { not stamps.begins_with_time(line) }
    }
  }

  claim if unknown_clock_in(text) is some(line) { fails Undecided.unknown_clock(at) and at == line }

  if unknown_clock_in(text) is some(line) { fail Undecided.unknown_clock(line) }
  found = candidates_in(text)
  reading = match given {
    some(order) if not found.is_empty() =>
      readings.in_order(found, order) else fail Undecided.impossible(order, found[0].line)
    else => readings.decide(found)
  }

  prove reading.headers[0].line == found[0].line
  prove every at, line in text.split_inclusive('\n') {
    if at + 1 < found[0].line { not has_stamp(line) }
  }

  Export { name, messages: cut_into_records(name, text, reading.headers, found), reading }
}

pub fn candidates_in(text: Str) -> List<Candidate> { candidates.find(text.split_inclusive('\n')) }

// Returns the first line that begins with a date and a time, if its stamp can't be read.
fn unknown_clock_in(text: Str) -> LineNumber? {
  // An export is only refused for a line like that, with no other such line or stamp before it.
  claim if result is some(first) {
    first <= text.split_inclusive('\n').size and every at, line in text.split_inclusive('\n') {
      if at + 1 <= first {
        not has_stamp(line) and stamps.begins_with_time(line) == (at + 1 == first)
      }
    }
  }

  lines = text.split_inclusive('\n')
  first = try lines.find_where(line => has_stamp(line) or stamps.begins_with_time(line))
  if has_stamp(lines[first]) { none } else { first + 1 }
}

fn has_stamp(line: Str) -> Bool { stamps.read(without_ending(line)) is not none }

pub spec fn as_written(message: Message) -> List<u8> {
  message.header.bytes + message.text.bytes + message.ending.bytes
}

spec fn is_dated_by(headers: [Header], message: Message) -> Bool {
  message.date is none
    or any header in headers { message.line == header.line and message.date == header.date }
}

// True if there's a record for each header, after at most a preamble, which names nobody.
pub spec fn are_records_of(headers: [Header], text: [u8], messages: [Message]) -> Bool {
  extra = messages.size - headers.size
  (extra == 0 or extra == 1 and messages[0].kind == :preamble and messages[0].sender is none)
    and every at, header in headers { is_record_of(header, text, messages[at + extra]) }
}

spec fn is_record_of(header: Header, text: [u8], message: Message) -> Bool {
  appears_at(text, message.header, header.offset)
    and message.line == header.line
    and message.date == header.date
    and message.time == header.stamp.time
    and message.kind != :preamble
    and has_its_sender(message, header.stamp.size)
}

// True if the sender is the name between the stamp and the text, or none if there's nothing there.
spec fn has_its_sender(message: Message, stamp_size: Int) -> Bool {
  first_line = as_written(message).line_list().first() else []
  0 <= stamp_size <= message.header.size <= first_line.size
    and contents.is_label_of(first_line[stamp_size..], message.header.bytes[stamp_size..])
    and match message.sender {
      some(name) => contents.spells_name(message.header.bytes[stamp_size..], name)
      none => message.header.size == stamp_size
    }
}

// Returns a record for each header. `forced_lines` has those that are only headers because the user
// said so.
pub fn cut_into_records(
  name: Str,
  text: Str,
  headers: [Header],
  found: [Candidate],
  forced_lines: Set<LineNumber> = Set(),
) -> List<Message> {
  claim result.flat_map(message => as_written(message)) == text.bytes
  claim every message in result { is_dated_by(headers, message) }
  claim are_records_of(headers, text, result)

  var messages = List<Message>(), start = start_of(headers, 0, text)
  if start > 0 { messages.push(preamble(name, text[..start])) }

  for at, header in headers {
    invariant messages.flat_map(message => as_written(message)) == text.bytes[..start]
    invariant at == headers.size or start == headers[at].offset

    end = start_of(headers, at + 1, text)
    pasted_lines = lines_between(found, start, end)
    messages.push(
      message_at(name, text[start..end], header, pasted_lines, forced_lines.has(header.line))
    )
    start = end
  }

  messages
}

// Returns where a header begins, or the end of the text after the last one.
fn start_of(headers: [Header], at: Size, text: Str) -> Size {
  if at < headers.size { headers[at].offset } else { text.size }
}

// Returns the numbers of the candidate lines that begin strictly between two offsets.
fn lines_between(found: [Candidate], start: Size, end: Size) -> List<Int> {
  first = found.partition_point(line => line.offset <= start)
  last = found.partition_point(line => line.offset < end)
  found[first..last].map(line => line.line)
}

// Takes all of the export from this header up to the next.
fn message_at(
  export: Str,
  written: Str,
  header: Header,
  pasted_lines: [Int],
  is_split_off: Bool,
) -> Message {
  claim as_written(result) == written.bytes
  claim result.ending == "" or result.ending == "\n" or result.ending == "\r\n"
  claim result.date == header.date and result.time == header.stamp.time
  claim result.line == header.line
  claim result.kind != :preamble and has_its_sender(result, header.stamp.size)

  body = without_ending(written)
  first_line = without_ending(written[..min(written.bytes.find_or_end('\n') + 1, written.size)])
  content = contents.read(first_line, header.stamp)
  header_size = header.stamp.size + content.label.size

  Message {
    date: header.date,
    time: header.stamp.time,
    kind: content.kind,
    sender: contents.sender(content.label),
    text: body[header_size..],
    export,
    line: header.line,
    pasted_lines,
    header: body[..header_size],
    ending: written[body.size..],
    split_off: if is_split_off { some(some(true)) } else { none },
  }
}

fn preamble(export: Str, written: Str) -> Message {
  claim as_written(result) == written.bytes and result.date is none
  claim result.kind == :preamble and result.sender is none

  text = without_ending(written)
  Message {
    date: none,
    time: none,
    kind: :preamble,
    sender: none,
    text,
    export,
    line: 1,
    header: "",
    ending: written[text.size..],
  }
}
