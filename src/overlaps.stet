// Counts the copies of each message in two lists, to tell which they share and which one lacks.
import time { MinuteOrSecond }
import ./exports { Message }
import ./identities { Identity }
import ./merge_rule { Said, copies, copies_at, is_kept_as, is_record_for, said_in }

part proofs/overlaps

// A message that's being compared with others. Its identity may gain a second from one of them.
pub type Entry { pub readonly message: read Message, pub readonly identity: Identity }
  claim @identity.said() == said_in(@message)
  claim @identity.second == @message.second() or @message.second() is none

// What some incoming entries have in common with the known ones.
pub data Comparison {
  known: List<Entry>,  // These have any seconds that the incoming ones gave them.
  twins: List<Size?>,  // For each incoming one, the position of the known one that stands for it.
  new: List<Entry>,  // The incoming ones that have no twin, in order.
  positions: List<Size>,  // Where those were among the incoming ones.
}

// The seconds of some messages, last first, under the identities that they would have without them.
type Seconds = Map<Identity, List<MinuteOrSecond>>

// Pairs off the copies of each message in the order that they come in.
pub fn paired_from_first(take earlier: List<Entry>, take later: List<Entry>) -> Comparison {
  claim result.is_of(old earlier, old later)

  (known, incoming, missing) = compare(earlier, later)
  twins = twins_in(known, incoming)
  Comparison { known, twins, new: missing.map(at => incoming[at]), positions: missing }
}

// Does the same with the later entries that line up moved to the front, and then moves them back.
pub fn paired_lined_up_first(take earlier: List<Entry>, take later: List<Entry>) -> Comparison {
  claim result.is_of(old earlier, old later)

  ranks: List<Size> = lined_up_with(earlier, later).map(is_lined_up => Int(not is_lined_up))
  origins = List.filled_by(later.size, at => at).sorted_by(at => ranks[at])
  ranked = paired_from_first(earlier, sorted_by_place(later, ranks))

  var twins = List<Size?>.filled(origins.size, none)
  for at, twin in ranked.twins { twins[origins[at]] = twin }
  positions: List<Size> = ranked.positions.map(at => origins[at])
  new = sorted_by_place(take ranked.new, positions)
  Comparison { known: take ranked.known, twins, new, positions: positions.sorted() }
}

// Returns, for each incoming message, whether a known one is like it and in the same sequence.
fn lined_up_with(known: [Entry], incoming: [Entry]) -> List<Bool> {
  var copies = Map<Identity, List<Size>>()
  for at, entry in reverse incoming { copies.get_or_insert(entry.identity.untimed(), []).push(at) }

  var shared = List<Identity>(), spare = Map<Identity, Int>()
  for entry in known {
    key = entry.identity.untimed()
    positions = copies.get(key) else continue
    spare.get_or_insert(key, positions.size) -= 1
    shared.push(key)
  }

  var is_lined_up = List.filled(incoming.size, false), next = 0
  for key in shared {
    // If more copies are known, there's no telling which of them should line up.
    if spare[key] < 0 { continue }
    edit positions = copies[key]
    while positions.last() is some(passed) and passed < next { _ = positions.pop() }
    at = positions.pop() else continue
    is_lined_up[at] = true
    next = at + 1
  }

  is_lined_up
}

// Returns both lists with the seconds that they take from each other, and the positions of the
// incoming messages that `known` then lacks.
pub fn compare(
  take known: List<Entry>,
  take incoming: List<Entry>,
) -> (List<Entry>, List<Entry>, List<Size>) {
  claim have_same_messages(result.0, old known) and have_same_messages(result.1, old incoming)
  claim every at in result.2 { at < result.1.size }
  claim every said: Said { has_taken_seconds(result.0, old known, old incoming, said) }
  claim every said: Said {
    is_union(result.2.map(at => result.1[at]) + result.0, old known, old incoming, said)
  }

  claim if covers(old known, old incoming) { result.0 == old known and result.2.size == 0 }

  timed_known = with_seconds_from(known, incoming)
  timed_incoming = with_seconds_from(incoming, timed_known)
  missing = positions_missing_from(timed_known, timed_incoming)
  spec whole = missing.map(at => timed_incoming[at]) + timed_known
  prove every said: Said { is_union(whole, old known, old incoming, said) } by {
    gives_union(whole, old known, old incoming, timed_known, timed_incoming, said)
  }

  prove if missing.size > 0 { not covers(old known, old incoming) } by {
    gains_nothing(whole, old known, old incoming, whole[0].identity.said())
  }

  (timed_known, timed_incoming, missing)
}

// A message without seconds stands for any one like it in its minute, but only one. So this gives
// it the second of one of `others` that nothing else stands for, while there are any.
fn with_seconds_from(take entries: List<Entry>, others: [Entry]) -> List<Entry> {
  from entries
  claim have_same_messages(result, old entries)
  claim every said: Said { has_taken_seconds(result, old entries, others, said) }
  claim if covers(old entries, others) { result == old entries }

  if entries.all(entry => entry.identity.second is not none) { return entries }
  if others.all(other => other.identity.second is none) { return entries }

  missing = entries_missing_from(entries, others)
  if missing.all(other => other.identity.second is none) { return entries }
  prove every other in missing { other.identity.second is none or not covers(entries, others) } by {
    prove tally_at(missing, other.identity.said(), other.identity.second) > 0
  }

  with_seconds_of_missing(entries, missing)
}

fn entries_missing_from(known: [Entry], incoming: [Entry]) -> List<Entry> {
  claim every said: Said {
    every second: Int? {
      tally_at(result, said, second)
        == max(tally_at(incoming, said, second) - tally_at(known, said, second), 0)
    }
  }

  positions_missing_from(known, incoming).map(at => incoming[at])
}

// Hands the seconds of the missing entries out, each to one like it that has none.
fn with_seconds_of_missing(take entries: List<Entry>, missing: [Entry]) -> List<Entry> {
  from entries
  claim have_same_messages(result, old entries)
  claim every said: Said { has_gained_seconds(result, old entries, missing, said) }

  var spare = seconds_by_identity(missing), timed = List<Entry>()
  for at, entry in take entries {
    invariant have_same_messages(timed, (old entries)[..at]) and are_keys_untimed(spare)
    invariant every said: Said { tally(timed, said) == tally((old entries)[..at], said) }
    invariant are_handed_out(missing, spare, timed, (old entries)[..at])
    invariant every done in timed { number_left(spare, done.identity) == 0 }

    timed.push(with_spare_second(entry, edit spare))
  }

  prove every said: Said { has_gained_seconds(timed, old entries, missing, said) } by {
    none_is_left_over(missing, spare, timed, old entries, said)
  }

  timed
}

fn seconds_by_identity(entries: [Entry]) -> Seconds {
  claim are_keys_untimed(result) and are_seconds_of(result, entries)

  var seconds = Map<Identity, List<MinuteOrSecond>>()
  for at, entry in reverse entries {
    invariant are_keys_untimed(seconds) and are_seconds_of(seconds, entries[at..])

    second = entry.identity.second else continue
    seconds.get_or_insert(entry.identity.untimed(), []).push(second)
  }

  seconds
}

fn with_spare_second(take entry: Entry, edit spare: Seconds) -> Entry {
  proved require are_keys_untimed(spare)
  claim are_keys_untimed(spare) and result.message == old entry.message
  claim has_taken_one(result.identity, old entry.identity, spare, old spare)

  if edit spare.get(entry.identity) is some(seconds) { entry.identity.second = seconds.pop() }
  entry
}

pub fn entries_of(messages: [Message]) -> List<Entry> {
  claim are_counted_alike(result, messages)
  claim result.size == messages.size and every at, entry in result { entry.message == messages[at] }
  claim every entry in result { entry.identity.second == entry.message.second() }

  messages.map(message => Entry { message, identity: identities.of(message) })
}

pub fn records_of(entries: [Entry]) -> List<Message> {
  claim are_counted_alike(entries, result)
  claim result.size == entries.size
    and every at, entry in entries { is_record_for(result[at], entry.message) }
  claim every at, entry in entries { is_kept_as(entry.message, result[at]) }

  entries.map(entry => entry.record())
}

fn Entry.record(self) -> Message {
  claim is_record_for(result, @message) and is_kept_as(@message, result)
  claim said_in(result) == @identity.said() and result.second() == @identity.second

  if @identity.second is none or @identity.second == @message.second() { return @message }
  Message { ..@message, matched_second: some(@identity.second) }
}

// Returns, for each incoming message, the position of the known one that stands for it, if any.
fn twins_in(known: [Entry], incoming: [Entry]) -> List<Size?> {
  var unmatched = Map<Identity, List<Size>>()
  for at, entry in reverse known { unmatched.get_or_insert(entry.identity, []).push(at) }
  incoming.map(entry => {
    if edit unmatched.get(entry.identity) is some(positions) { positions.pop() } else { none }
  })
}

fn sorted_by_place(take entries: List<Entry>, places: [Size]) -> List<Entry> {
  claim every said: Said { tally(result, said) == tally(old entries, said) }
  claim every said: Said {
    every second: Int? {
      tally_at(result, said, second) == tally_at(old entries, said, second)
    }
  }

  claim every entry in result { (old entries).has(entry) }

  var placed = List<(Size, Entry)>()
  for at, entry in take entries {
    invariant placed.map(pair => pair.1) == (old entries)[..at]

    placed.push((places[at], entry))
  }

  placed.sort_by(pair => pair.0)
  placed.map(pair => pair.1)
}

// Returns the positions of the incoming messages that `known` lacks. Each known message stands for
// just one, since "waaw" can be said twice in a minute.
fn positions_missing_from(known: [Entry], incoming: [Entry]) -> List<Size> {
  claim every at in result { at < incoming.size }

  // A message is missing just as many times as `incoming` has more copies of it than `known`.
  claim every said: Said {
    every second: Int? {
      tally_at(result.map(at => incoming[at]), said, second)
        == max(tally_at(incoming, said, second) - tally_at(known, said, second), 0)
    }
  }

  var unmatched = Map<Identity, Int>()
  for at, entry in known {
    invariant every key: Identity {
      (unmatched.get(key) else 0) == tally_at(known[..at], key.said(), key.second)
    }

    unmatched.increment(entry.identity)
  }

  var missing = List<Size>()
  for at, entry in incoming {
    invariant every done in missing { done < at }
    invariant every key: Identity {
      (unmatched.get(key) else 0) == max(
        tally_at(known, key.said(), key.second) - tally_at(incoming[..at], key.said(), key.second),
        0,
      )
    }

    invariant every said: Said {
      every second: Int? {
        tally_at(missing.map(done => incoming[done]), said, second)
          == max(tally_at(incoming[..at], said, second) - tally_at(known, said, second), 0)
      }
    }

    if edit unmatched.get(entry.identity) is some(count) and count > 0 {
      count -= 1
    } else {
      missing.push(at)
    }
  }

  missing
}
