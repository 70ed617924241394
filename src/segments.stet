// Cuts a record into segments: one from its header, and one from each line in its text that looks
// like a header. A segment can be compared as a message is, whichever language its header is in.
// Splitting a message changes its records, but leaves it with the same segments.
import time { Date, MinuteOrSecond }
import ./candidates { Candidate }
import ./exports { Message, candidates_in }
import ./identities { Identity, likeness }
import ./readings { Header, header_at }
import ./stamps { Order }

pub data Segment {
  key: Identity,      // It's the same in any date order.
  dates: List<Date>,  // A record doesn't say which order its pasted lines are in.
  second: MinuteOrSecond?,
}

pub fn of(record: Message) -> List<Segment> {
  text = written(record)
  lines = candidates_in(text)
  cut = exports.cut_into_records("", text, lines.map(line => header_in_no_order(line)), lines)

  // A preamble has no header, and nor may a record that was damaged by hand.
  if cut.size > lines.size {
    return cut.map(one => Segment { key: likeness(one), dates: [], second: none })
  }

  List.filled_by(cut.size, at => Segment {
    key: likeness(cut[at]),
    dates: dates_of(lines[at], lines[0], record.date),
    second: if at == 0 { record.second() } else { cut[at].second() },
  })
}

// True if the records have each segment of these messages, at least as many times.
pub fn are_all_in(messages: [Message], records: [Message]) -> Bool {
  var spare = Map<Identity, Int>()
  for record in records {
    for one in of(record) { spare.increment(one.key) }
  }

  for message in messages {
    for one in of(message) { spare.get_or_insert(one.key, 0) -= 1 }
  }

  spare.all((_, count) => count >= 0)
}

// Returns how many segments the two lists begin with that are alike.
pub fn common_length(own: [Segment], others: [Segment]) -> Size {
  var count: Size = 0
  while count < min(own.size, others.size) and own[count].is_like(others[count]) { count += 1 }
  count
}

// The same, with one more if the next two only differ in that one of them stops sooner.
pub fn shared_headers(own: [Segment], others: [Segment]) -> Size {
  count = common_length(own, others)
  next = own.get(count) else return count
  other = others.get(count) else return count
  count + Int(next.is_start_of(other) or other.is_start_of(next))
}

fn Segment.is_like(self, other: Segment) -> Bool { @key == other.key and @may_be_sent_with(other) }

fn Segment.is_start_of(self, other: Segment) -> Bool {
  @key == Identity { ..other.key, text: @key.text, is_edited: @key.is_edited }
    and (@key.text.is_empty() or other.key.text.starts_with("{@key.text}\n"))
    and @may_be_sent_with(other)
}

fn Segment.may_be_sent_with(self, other: Segment) -> Bool {
  @dates.any(date => other.dates.has(date))
    and (@second is none or other.second is none or @second == other.second)
}

// Returns the message in pieces, with one from each of the segments at these positions. A position
// only counts if the export's order gives its segment the date that comes with it.
pub fn split_at(message: Message, dates: Map<Int, Date?>, order: Order) -> List<Message> {
  if dates.is_empty() { return [message] }
  text = written(message)
  lines = candidates_in(text)
  var named = List<Header>()
  for at, line in lines {
    date = line.stamp.date(order) else continue
    if dates.get(at) == some(some(date)) { named.push(header_at(line, date)) }
  }

  headers = [header_in_no_order(lines[0])] + named
  var split = exports.cut_into_records(
    message.export,
    text,
    headers,
    lines,
    Set.of(named.map(header => header.line)),
  )
  for edit piece in split {
    piece.line += message.line - 1
    for edit line in piece.pasted_lines { line += message.line - 1 }
  }

  first = split.remove(0)
  [Message { ..message, text: first.text, ending: first.ending, pasted_lines: first.pasted_lines }]
    + split
}

fn written(record: Message) -> Text { record.header + record.text + record.ending }

// Returns the dates that a line may have, given the header and the date of the record that it's in.
fn dates_of(line: Candidate, header: Candidate, date: Date?) -> List<Date> {
  orders = Order.all.filter(order => header.stamp.date(order) == date)
  own = orders.filter_map(order => line.stamp.date(order))
  if line.stamp.style == header.stamp.style and not own.is_empty() { own } else { all_dates(line) }
}

fn all_dates(line: Candidate) -> List<Date> {
  Order.all.filter_map(order => line.stamp.date(order))
}

// Takes the smaller of the line's day and month for its month.
fn header_in_no_order(line: Candidate) -> Header {
  date = all_dates(line).first() else panic("every stamp has a date in some order")
  (month, day) = (min(date.month, date.day), max(date.month, date.day))
  header_at(line, Date.of(date.year, month, day) else panic("every month has twelve days"))
}
