// Finds a message among records that have it in pieces, in whichever language. A late message's
// header is in the phone's language even while it's in another's text, so they're compared by
// segments.
import time { Date, MinuteOrSecond }
import ./arrivals
import ./conversations { Identity, likeness }
import ./exports { Export, Message }
import ./segments { Segment }

// Records in which to look for pieces. Each can only stand for one message.
type Stock {
  records: [Message],
  is_split_off: List<Bool>,
  // They're left out for a record that's no piece, and has just one.
  segments: List<List<Segment>>,
  starts: Map<Start, List<Size>>,  // Where the other records are, last first.
  wholes: Map<Identity, Int>,      // How many of those that aren't pieces are left.
  is_taken: List<Bool>,
}

data Start { first_segment: Identity, is_piece: Bool }

// A record that has the segments from `start` up to `end`, among those that are looked for.
data Match { record: Size, start: Size, end: Size, second: MinuteOrSecond? }

// The records that have all of the message at `at`, whose first segment is at `start`. They only
// fit it if neither of its ends is inside one, unless that's where its export stops.
data Found { at: Size, start: Size, matches: List<Match>, fits: Bool }

// Returns the exports of one run, each split wherever another splits the same message.
pub fn split_alike(take group: List<Export>) -> List<Export> {
  claim all_stand_for(result, old group)
  claim if every export in old group { export.named_lines.size == 0 } { result == old group }

  redone(group, (export, source) => with_splits_of(export, source))
}

// Returns those exports, with the same records for pieces that only differ by their language.
pub fn worded_alike(take group: List<Export>) -> List<Export> {
  claim all_stand_for(result, old group)
  claim if every export in old group { export.named_lines.size == 0 } { result == old group }

  redone(group, (export, source) => Export {
    ..export,
    messages: swapped_in(export.messages, source),
  })
}

// Changes each export in turn, by each other one that has named lines and overlaps it.
fn redone(take group: List<Export>, change: fn(Export, [Message]) -> Export) -> List<Export> {
  named = List.filled_by(group.size, at => at).filter(at => not group[at].named_lines.is_empty())
  if named.is_empty() { return group }

  days = group.map(export => Set.of(export.messages.map(message => message.date)))
  for at in 0..group.size {
    sources = named.filter(other => other != at and days[other].has_any(days[at]))
    if sources.is_empty() { continue }
    var export = copy group[at]
    for other in sources { export = change(export, group[other].messages) }
    check_stands_for(export, group[at])
    group[at] = export
  }

  group
}

// True if the conversation has the export's messages, or pieces with all of their segments.
pub spec fn has_all(conversation: [Message], export: Export) -> Bool {
  opaque
  any split: Export {
    stands_for(split, export) and any worded: Export {
      stands_for(worded, split) and conversations.includes(conversation, worded.messages)
    }
  }
}

spec fn all_stand_for(group: [Export], originals: [Export]) -> Bool {
  group.size == originals.size and every at, export in group { stands_for(export, originals[at]) }
}

pub spec fn stands_for(export: Export, original: Export) -> Bool {
  export.messages == original.messages or segments.are_all_in(original.messages, export.messages)
}

// The search isn't proved, so this stops the run before a slip in it could lose any text.
pub fn check_stands_for(export: Export, original: Export) {
  claim stands_for(export, original)

  if export.messages == original.messages { return }
  if not segments.are_all_in(original.messages, export.messages) {
    panic("pieces have every segment of the message that they stand for")
  }
}

fn with_splits_of(export: Export, records: [Message]) -> Export {
  var messages = List<Message>(), named_lines = copy export.named_lines, next: Size = 0
  var stock = Stock.of(records)
  for found in stock.take_for(export.messages) {
    dates = Map.of(found.matches[1..], one => (one.start - found.start, records[one.record].date))
    split = segments.split_at(export.messages[found.at], dates, export.reading.order)
    named_lines.extend(split[1..].map(piece => piece.line))
    messages.extend(export.messages[next..found.at])
    messages.append(split)
    next = found.at + 1
  }

  Export {
    name: export.name,
    reading: export.reading,
    messages: messages + export.messages[next..],
    named_lines,
  }
}

// Returns the messages, with pieces from `records` in place of any that's all there. It isn't just
// left out, so that merging still counts how many times each piece was said.
pub fn swapped_in(messages: [Message], records: [Message]) -> List<Message> {
  var stock = Stock.of(records), result = List<Message>(), next: Size = 0
  for found in stock.take_for(messages) {
    if not found.fits { continue }
    if likeness(records[found.matches[0].record]) == likeness(messages[found.at]) { continue }

    result.extend(messages[next..found.at])
    result.extend(found.matches.map(one => with_second(records[one.record], one.second)))
    next = found.at + 1
  }

  result + messages[next..]
}

fn with_second(record: Message, second: MinuteOrSecond?) -> Message {
  if second is none or record.second() is not none { return record }
  Message { ..record, matched_second: some(second) }
}

fn Stock.of(records: [Message]) -> Stock {
  var stock = Stock {
    records,
    is_split_off: arrivals.were_split_off(records),
    segments: List.filled(records.size, []),
    starts: Map(),
    wholes: Map(),
    is_taken: List.filled(records.size, false),
  }

  for at, record in reverse records {
    is_piece = stock.is_split_off[at] or stock.is_split_off.get(at + 1) == true
    if record.pasted_lines.is_empty() and not is_piece { continue }
    if not is_piece { stock.wholes.increment(likeness(record)) }
    stock.segments[at] = segments.of(record)
    first = stock.segments[at].first() else continue
    stock.starts.get_or_insert(Start { first_segment: first.key, is_piece }, []).push(at)
  }

  stock
}

// Returns the messages that are all there, in order. Each is looked for along with those that were
// split off it, since the records may be split in other places.
fn Stock.take_for(edit self, messages: [Message]) -> List<Found> {
  var found = List<Found>(), first: Size = 0
  is_split_off = arrivals.were_split_off(messages)
  for end in 1..=messages.size {
    if is_split_off.get(end) == true { continue }
    if end > first + 1
        or not messages[first].pasted_lines.is_empty() and not @take_whole(messages[first]) {
      found.append(@take_for_chain(messages[first..end], first))
    }

    first = end
  }

  found
}

// True if a record is left that's just like this message, which then needs no pieces.
fn Stock.take_whole(edit self, message: Message) -> Bool {
  edit left = @wholes.get(likeness(message)) else return false
  left -= 1
  left >= 0
}

// Takes a message and those that were split off it, and the position of the first.
fn Stock.take_for_chain(edit self, chain: [Message], position: Size) -> List<Found> {
  own_segments = chain.map(message => segments.of(message))
  wanted = own_segments.flat_map(own => own)
  var found = List<Found>(), run = List<Match>(), end: Size = 0
  for at, own in own_segments {
    start = end
    end += own.size
    if own.is_empty() { continue }

    // One segment alone is too little to go by, as any photo of that minute would do.
    if start >= reach_of(run) and (at == 0 or own.size > 1) {
      run = @longest_run(wanted, start, is_piece: true)

      // Where neither side was split, they're left to be merged as they would be without `--split`.
      if run.is_empty() and chain.size > 1 { run = @longest_run(wanted, start, is_piece: false) }
    }

    if end > reach_of(run) { continue }

    matches =
      run[run.partition_point(one => one.end <= start)..run.partition_point(one => one.start < end)]
    for one in matches { @is_taken[one.record] = true }
    fits = matches[0].start == start and min(reach_of(matches), wanted.size) == end
    found.push(Found { at: position + at, start, matches, fits })
  }

  found
}

// Returns the first records that have all the segments from `start` on, or else those with the
// most.
fn Stock.longest_run(edit self, wanted: [Segment], start: Size, is_piece: Bool) -> List<Match> {
  key = Start { first_segment: wanted[start].key, is_piece }
  if edit @starts.get(key) is some(firsts) {
    while firsts.last() is some(first) and @is_taken[first] { _ = firsts.pop() }
  }

  var longest = List<Match>()
  firsts = @starts.get(key) else return longest
  for _, first in reverse firsts {
    run = @run_from(first, wanted, start)
    if reach_of(run) > reach_of(longest) { longest = run }
    if reach_of(longest) >= wanted.size { break }
  }

  longest
}

// Matches a record and those that were split off it. It passes over any of those that differs,
// since a message that was edited or deleted later is saved in both forms.
fn Stock.run_from(self, first: Size, wanted: [Segment], start: Size) -> List<Match> {
  var run = List<Match>(), next = start
  for record in first..@records.size {
    if next >= wanted.size or record > first and not @is_split_off[record] { break }
    size = @segments[record].size
    count = segments.common_length(@segments[record], wanted[next..])
    if not @is_taken[record] and count > 0 and (count == size or next + count == wanted.size) {
      run.push(Match { record, start: next, end: next + size, second: wanted[next].second })
      next += size
    } else if record == first {
      break
    }
  }

  run
}

fn reach_of(run: [Match]) -> Size { run.last()?.end else 0 }
