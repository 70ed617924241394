// Finds a message among records that have it in pieces, in whichever language.
//
// When `--split` parts a message, each record that it becomes is a *piece*. A *chain* is a record
// and the pieces that were split off it. A late message's header is in the phone's language even
// while it's in another's text, so chains are compared by their segments (see segments.stet).
import time { Date, MinuteOrSecond }
import ./arrivals
import ./exports { Export, Message }
import ./identities { Identity, likeness }
import ./segments { Segment }

// The records in which to look. Each can only stand for one message.
type Pool {
  records: [Message],
  is_split_off: List<Bool>,
  segments: List<List<Segment>>,   // Empty for a record that's no piece, and has just one.
  starts: Map<Start, List<Size>>,  // Where the other records are, last first.
  wholes: Map<Identity, Int>,      // How many of those that aren't pieces are left.
  is_taken: List<Bool>,
}

data Start { first_segment: Identity, is_piece: Bool }

// A record that has the segments from `start` up to `end`, among those that are looked for.
data Match { record: Size, start: Size, end: Size, second: MinuteOrSecond? }

// The records that have all of the message at `at`, whose first segment is at `start`. They only
// fit it if neither of its ends is inside one, unless that's where its export stops.
data Found { at: Size, start: Size, matches: List<Match>, fits: Bool }

// Returns the messages, with pieces from `records` in place of any that's all there. It isn't just
// left out, so that merging still counts how many times each piece was said.
pub fn swapped_in(messages: [Message], records: [Message]) -> List<Message> {
  var pool = Pool.of(records), result = List<Message>(), next: Size = 0
  for found in pool.take_for(messages) {
    if not found.fits { continue }
    if likeness(records[found.matches[0].record]) == likeness(messages[found.at]) { continue }

    result.extend(messages[next..found.at])
    result.extend(found.matches.map(one => with_second(records[one.record], one.second)))
    next = found.at + 1
  }

  result + messages[next..]
}

// Returns the export, split wherever `records` has one of its messages in pieces. It keeps its own
// words.
pub fn split_like(export: Export, records: [Message]) -> Export {
  var messages = List<Message>(), named_lines = copy export.named_lines, next: Size = 0
  var pool = Pool.of(records)
  for found in pool.take_for(export.messages) {
    dates = Map.of(found.matches[1..], one => (one.start - found.start, records[one.record].date))
    split = segments.split_at(export.messages[found.at], dates, export.reading.order)
    named_lines.extend(split[1..].map(piece => piece.line))
    messages.extend(export.messages[next..found.at])
    messages.append(split)
    next = found.at + 1
  }

  Export {
    name: export.name,
    reading: export.reading,
    messages: messages + export.messages[next..],
    named_lines,
  }
}

// True if it has the same messages as the original, or records with all of their segments.
pub spec fn stands_for(export: Export, original: Export) -> Bool {
  export.messages == original.messages or segments.are_all_in(original.messages, export.messages)
}

// The search isn't proved, so this stops the run before a slip in it could lose any text.
pub fn check_stands_for(export: Export, original: Export) {
  claim stands_for(export, original)

  if export.messages == original.messages { return }
  if not segments.are_all_in(original.messages, export.messages) {
    panic("pieces have every segment of the message that they stand for")
  }
}

fn with_second(record: Message, second: MinuteOrSecond?) -> Message {
  if second is none or record.second() is not none { return record }
  Message { ..record, matched_second: some(second) }
}

fn Pool.of(records: [Message]) -> Pool {
  var pool = Pool {
    records,
    is_split_off: arrivals.were_split_off(records),
    segments: List.filled(records.size, []),
    starts: Map(),
    wholes: Map(),
    is_taken: List.filled(records.size, false),
  }

  for at, record in reverse records {
    is_piece = pool.is_split_off[at] or pool.is_split_off.get(at + 1) == true
    if record.pasted_lines.is_empty() and not is_piece { continue }
    if not is_piece { pool.wholes.increment(likeness(record)) }
    pool.segments[at] = segments.of(record)
    first = pool.segments[at].first() else continue
    pool.starts.get_or_insert(Start { first_segment: first.key, is_piece }, []).push(at)
  }

  pool
}

// Returns the messages that are all there, in order. Each is looked for along with the rest of its
// chain, since the records may be split in other places.
fn Pool.take_for(edit self, messages: [Message]) -> List<Found> {
  var found = List<Found>(), first: Size = 0
  is_split_off = arrivals.were_split_off(messages)
  for end in 1..=messages.size {
    if is_split_off.get(end) == true { continue }
    if end > first + 1
        or not messages[first].pasted_lines.is_empty() and not @take_whole(messages[first]) {
      found.append(@take_for_chain(messages[first..end], first))
    }

    first = end
  }

  found
}

// True if a record is left that's just like this message, which then needs no pieces.
fn Pool.take_whole(edit self, message: Message) -> Bool {
  edit left = @wholes.get(likeness(message)) else return false
  left -= 1
  left >= 0
}

// Takes one of the chains that are looked for, and the position of its first message.
fn Pool.take_for_chain(edit self, chain: [Message], position: Size) -> List<Found> {
  own_segments = chain.map(message => segments.of(message))
  wanted = own_segments.flat_map(own => own)
  var found = List<Found>(), matched = List<Match>(), end: Size = 0
  for at, own in own_segments {
    start = end
    end += own.size
    if own.is_empty() { continue }

    // One segment alone is too little to go by, as any photo of that minute would do.
    if start >= reach_of(matched) and (at == 0 or own.size > 1) {
      matched = @longest_match(wanted, start, is_piece: true)

      // Where neither side was split, they're left to be merged as they would be without `--split`.
      if matched.is_empty() and chain.size > 1 {
        matched = @longest_match(wanted, start, is_piece: false)
      }
    }

    if end > reach_of(matched) { continue }

    matches = overlapping(matched, start, end)
    for one in matches { @is_taken[one.record] = true }
    fits = matches[0].start == start and min(reach_of(matches), wanted.size) == end
    found.push(Found { at: position + at, start, matches, fits })
  }

  found
}

// Returns the first records that have all the segments from `start` on, or else those with the
// most.
fn Pool.longest_match(edit self, wanted: [Segment], start: Size, is_piece: Bool) -> List<Match> {
  key = Start { first_segment: wanted[start].key, is_piece }
  if edit @starts.get(key) is some(firsts) {
    while firsts.last() is some(first) and @is_taken[first] { _ = firsts.pop() }
  }

  var longest = List<Match>()
  firsts = @starts.get(key) else return longest
  for _, first in reverse firsts {
    matched = @match_chain(first, wanted, start)
    if reach_of(matched) > reach_of(longest) { longest = matched }
    if reach_of(longest) >= wanted.size { break }
  }

  longest
}

// Matches the chain that begins at this record. It passes over any later piece that differs, since
// a message that was edited or deleted later is saved in both forms.
fn Pool.match_chain(self, first: Size, wanted: [Segment], start: Size) -> List<Match> {
  var matched = List<Match>(), next = start
  for record in first..@records.size {
    if next >= wanted.size or record > first and not @is_split_off[record] { break }
    size = @segments[record].size
    count = segments.common_length(@segments[record], wanted[next..])
    if not @is_taken[record] and count > 0 and (count == size or next + count == wanted.size) {
      matched.push(Match { record, start: next, end: next + size, second: wanted[next].second })
      next += size
    } else if record == first {
      break
    }
  }

  matched
}

// Returns the matches that have any of the segments from `start` up to `end`.
fn overlapping(matches: [Match], start: Size, end: Size) -> [Match] {
  first = matches.partition_point(one => one.end <= start)
  matches[first..matches.partition_point(one => one.start < end)]
}

fn reach_of(matches: [Match]) -> Size { matches.last()?.end else 0 }
