part of conversations

// These two are `includes` and `has_no_extra` for the entries that are merged so far.
spec fn holds(entries: [Entry], messages: [Message]) -> Bool {
  (every said: Said { copies(messages, said) <= tally(entries, said) }) and every said: Said {
    every second: Int {
      copies_at(messages, said, second) <= tally_at(entries, said, second)
    }
  }
}

spec fn is_no_more_than(entries: [Entry], group: [Export], said: Said) -> Bool {
  (every second: Int {
    tally_at(entries, said, second) == 0 or any export in group {
      copies_at(export.messages, said, second) == tally_at(entries, said, second)
    }
  })
    and (tally_at(entries, said, none) == 0
      or any export in group { copies(export.messages, said) == tally(entries, said) })
}

proof fn shows_a_lack(
  messages: [Message],
  saved: [Message],
  new: [Entry],
  earlier: [Entry],
  known: [Entry],
  lost: [Entry],
  said: Said,
) {
  require are_counted_alike(new, messages), are_counted_alike(earlier, saved)
  require is_union(lost + known, new, earlier, said)
  require tally(known, said) == tally(new, said), tally(lost, said) > 0
  claim lacks_some(messages, saved)

  adds_up(lost + known, said, 60)
}

// True if `whole` is made of just the entries of these two lists.
spec fn has_both(whole: [Entry], known: [Entry], new: [Entry]) -> Bool {
  (every said: Said { tally(whole, said) == tally(known, said) + tally(new, said) })
    and (every said: Said {
      every second: Int? {
        tally_at(whole, said, second) == tally_at(known, said, second) + tally_at(new, said, second)
      }
    })
    and every entry in whole { known.has(entry) or new.has(entry) }
}

spec fn has_in_order(whole: [Entry], entries: [Entry]) -> Bool {
  any places: List<Int> { are_at(places, whole, entries) }
}

spec fn are_at(places: [Int], whole: [Entry], entries: [Entry]) -> Bool {
  are_places_in(places, whole.size, entries.size)
    and every at, entry in entries { whole[places[at]] == entry }
}

spec fn keeps_messages(whole: [Entry], entries: [Entry]) -> Bool {
  any places: List<Int> { have_messages_at(places, whole, entries) }
}

spec fn have_messages_at(places: [Int], whole: [Entry], entries: [Entry]) -> Bool {
  are_places_in(places, whole.size, entries.size)
    and every at, entry in entries { whole[places[at]].message == entry.message }
}
