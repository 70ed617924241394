part of overlaps

// These count entries as `copies` and `copies_at` count the records that they'll become.
pub spec fn tally(entries: [Entry], said: Said) -> Int {
  entries.count(entry => entry.identity.said() == said)
}

pub spec fn tally_at(entries: [Entry], said: Said, second: Int?) -> Int {
  entries.count(entry => entry.identity.said() == said and entry.identity.second == second)
}

pub spec fn are_counted_alike(entries: [Entry], messages: [Message]) -> Bool {
  (every said: Said { tally(entries, said) == copies(messages, said) }) and every said: Said {
    every second: Int? {
      tally_at(entries, said, second) == copies_at(messages, said, second)
    }
  }
}

pub spec fn have_same_messages(entries: [Entry], others: [Entry]) -> Bool {
  entries.size == others.size and every at, entry in entries { entry.message == others[at].message }
}

pub spec fn has_message(entries: [Entry], entry: Entry) -> Bool {
  any other in entries { other.message == entry.message }
}

// True if `timed` is `entries` with seconds from `others`, as far as they go for this message.
spec fn has_taken_seconds(timed: [Entry], entries: [Entry], others: [Entry], said: Said) -> Bool {
  tally(timed, said) == tally(entries, said) and every second: Int {
    most = max(tally_at(entries, said, second), tally_at(others, said, second))
    tally_at(entries, said, second) <= tally_at(timed, said, second) <= most
      and (tally_at(timed, said, none) == 0 or tally_at(timed, said, second) == most)
  }
}

// True if `whole` has just as many copies of this message as it takes to hold those of both lists.
pub spec fn is_union(whole: [Entry], known: [Entry], incoming: [Entry], said: Said) -> Bool {
  most = max(tally(known, said), tally(incoming, said))
  tally(whole, said) >= most
    and (tally_at(whole, said, none) == 0
      or tally(whole, said) == tally(incoming, said)
      or tally(whole, said) == tally(known, said) and tally_at(known, said, none) > 0)
    and every second: Int {
      tally_at(whole, said, second)
        == max(tally_at(known, said, second), tally_at(incoming, said, second))
    }
}

// Counts the copies without a second, and those from before this one.
spec fn tally_before(entries: [Entry], said: Said, end: Int) -> Int {
  entries.count(entry => entry.identity.said() == said and (entry.identity.second else -1) < end)
}

// The copies of a message are those without a second, and those at each second.
pub proof fn adds_up(entries: [Entry], said: Said, end: Int) {
  require 0 <= end
  decreases end
  claim tally_before(entries, said, end)
    == tally_at(entries, said, none) + range_list(0, end).sum(s => tally_at(entries, said, s))

  if end > 0 { adds_up(entries, said, end - 1) }
}

proof fn no_more_in_all(entries: [Entry], others: [Entry], said: Said) {
  claim if every second: Int? {
    tally_at(entries, said, second) <= tally_at(others, said, second)
  } {
    tally(entries, said) <= tally(others, said)
  }

  adds_up(entries, said, 60)
  adds_up(others, said, 60)
}

proof fn gives_union(
  whole: [Entry],
  known: [Entry],
  incoming: [Entry],
  timed_known: [Entry],
  timed_incoming: [Entry],
  said: Said,
) {
  require has_taken_seconds(timed_known, known, incoming, said)
  require has_taken_seconds(timed_incoming, incoming, timed_known, said)
  require every second: Int? {
    tally_at(whole, said, second)
      == max(tally_at(timed_known, said, second), tally_at(timed_incoming, said, second))
  }

  claim is_union(whole, known, incoming, said)

  adds_up(known, said, 60)
  adds_up(timed_known, said, 60)
  prove tally_at(timed_known, said, none) <= tally_at(known, said, none)
  no_more_in_all(timed_known, whole, said)
  no_more_in_all(timed_incoming, whole, said)
  no_more_in_all(whole, timed_known, said)
  no_more_in_all(whole, timed_incoming, said)
}

spec fn are_keys_untimed(seconds: Seconds) -> Bool {
  every key, _ in seconds { key.second is none }
}

spec fn number_left(seconds: Seconds, key: Identity) -> Int { (seconds.get(key) else []).size }

spec fn count_in(seconds: Seconds, key: Identity, second: Int) -> Int {
  (seconds.get(key) else []).count(other => other == second)
}

spec fn are_seconds_of(seconds: Seconds, entries: [Entry]) -> Bool {
  every key: Identity {
    every second: Int {
      if key.second is none {
        count_in(seconds, key, second) == tally_at(entries, key.said(), second)
      }
    }
  }
}

// True if each second of `missing` is either still spare, or has gone to one of `entries`.
spec fn are_handed_out(missing: [Entry], spare: Seconds, timed: [Entry], entries: [Entry]) -> Bool {
  (every said: Said {
    every second: Int {
      0 <= gain(timed, entries, said, second) <= tally_at(missing, said, second)
    }
  })
    and every key: Identity {
      every second: Int {
        if key.second is none {
          count_in(spare, key, second) + gain(timed, entries, key.said(), second)
            == tally_at(missing, key.said(), second)
        }
      }
    }
}

// True if `timed` is `entries` with seconds of `missing`, and with all of them if any copy of this
// message is left without one.
spec fn has_gained_seconds(timed: [Entry], entries: [Entry], missing: [Entry], said: Said) -> Bool {
  tally(timed, said) == tally(entries, said) and every second: Int {
    gained = gain(timed, entries, said, second)
    0 <= gained <= tally_at(missing, said, second)
      and (tally_at(timed, said, none) == 0 or gained == tally_at(missing, said, second))
  }
}

// An entry is only left without a second if every spare one for it has been handed out.
proof fn none_is_left_over(
  missing: [Entry],
  spare: Seconds,
  timed: [Entry],
  entries: [Entry],
  said: Said,
) {
  require are_handed_out(missing, spare, timed, entries)
  require every done in timed { number_left(spare, done.identity) == 0 }
  claim tally_at(timed, said, none) == 0 or every second: Int {
    gain(timed, entries, said, second) == tally_at(missing, said, second)
  }
}

spec fn gain(timed: [Entry], entries: [Entry], said: Said, second: Int) -> Int {
  tally_at(timed, said, second) - tally_at(entries, said, second)
}

// True if an identity without a second has taken a spare one, unless none was left for it.
spec fn has_taken_one(timed: Identity, own: Identity, left: Seconds, spare: Seconds) -> Bool {
  timed.said() == own.said()
    and (own.second is none or timed.second == own.second)
    and (timed.second != own.second or number_left(left, timed) == 0)
    and (every key: Identity { number_left(left, key) <= number_left(spare, key) })
    and every key: Identity {
      every second: Int {
        is_taken = key == own and own.second is none and timed.second == second
        count_in(left, key, second) == count_in(spare, key, second) - Int(is_taken)
      }
    }
}

// This is `includes` for entries.
pub spec fn covers(known: [Entry], incoming: [Entry]) -> Bool {
  (every said: Said { tally(incoming, said) <= tally(known, said) }) and every said: Said {
    every second: Int {
      tally_at(incoming, said, second) <= tally_at(known, said, second)
    }
  }
}

proof fn gains_nothing(whole: [Entry], known: [Entry], incoming: [Entry], said: Said) {
  require is_union(whole, known, incoming, said)
  claim if covers(known, incoming) { tally(whole, said) == tally(known, said) }

  adds_up(whole, said, 60)
  adds_up(known, said, 60)
}

// True if it has the earlier entries, and just those of the later ones that they lack.
pub spec fn Comparison.is_of(self, earlier: [Entry], later: [Entry]) -> Bool {
  have_same_messages(@known, earlier)
    and (every entry in @new { has_message(later, entry) })
    and (every said: Said { is_union(@new + @known, earlier, later, said) })
    and if covers(earlier, later) { @known == earlier and @new.size == 0 }
}
