// Puts the exports of one chat together. A chat that was saved twice before it was cleared has
// messages in both exports, perhaps in different languages, and those are kept once.
import time { Date }
import ./contents { Kind }
import ./exports { Export, Message }

pub data Conversation { title: Text, messages: List<Message> }

// What stays the same about a message, however the phone exports it. Some exports have no seconds.
data Identity { date: Date?, minute: Int?, kind: Kind, sender: Text?, text: Text }

// The same for the claims, which mustn't take `identity`'s word for it.
pub spec data Said { date: Date?, minute: Int?, kind: Kind, sender: Text?, words: List<u8> }

pub spec fn said_in(message: Message) -> Said {
  text = message.text.bytes
  caption = text[min(text.find_or_end('\n') + 1, text.size)..]
  Said {
    date: message.date,
    minute: if message.time is some(clock) { some(60 * clock.hour + clock.minute) } else { none },
    kind: message.kind,
    sender: message.sender,
    words: (if message.kind == :media { caption } else { text }).replace("\r\n", "\n"),
  }
}

pub spec fn copies(messages: [Message], said: Said) -> Int {
  messages.count(message => said_in(message) == said)
}

// True if `whole` has each of these messages at least as many times.
pub spec fn includes(whole: [Message], messages: [Message]) -> Bool {
  every said: Said { copies(messages, said) <= copies(whole, said) }
}

spec fn has_no_extra(messages: [Message], group: [Export], said: Said) -> Bool {
  copies(messages, said) == 0
    or any export in group { copies(export.messages, said) == copies(messages, said) }
}

spec fn Identity.said(self) -> Said {
  Said { date: @date, minute: @minute, kind: @kind, sender: @sender, words: @text.bytes }
}

pub fn merge(title: Str, take group: List<Export>) -> Conversation {
  // No export loses a message, however often it was said.
  claim every export in old group { includes(result.messages, export.messages) }

  // An overlap is kept once: a message is there no more often than in one of the exports.
  claim every said: Said { has_no_extra(result.messages, old group, said) }

  // Each record is one of an export's, unchanged.
  claim every message in result.messages {
    any export in old group { export.messages.has(message) }
  }

  group.sort_by(export => start_and_end(export.messages))

  var messages = List<Message>()
  for done, export in group {
    invariant every earlier in group[..done] { includes(messages, earlier.messages) }
    invariant every said: Said { has_no_extra(messages, group, said) }

    // A missing message goes just before the known one at its slot.
    slots = slots_among(messages, export.messages)
    missing = positions_missing_from(messages, export.messages)
    places = missing.map(at => slots[at]) + List.filled_by(messages.size, at => at)
    messages = sorted_by_place(missing.map(at => export.messages[at]) + messages, places)
  }

  Conversation { title, messages }
}

fn start_and_end(messages: [Message]) -> (Int, Moment) {
  times = places_in_time(messages)
  (minute_of(times[0]), times[times.size - 1])
}

// Returns, for each incoming message, how many of the known ones come before it. The messages that
// both have keep it between its neighbors, and only then does its time count.
fn slots_among(known: [Message], incoming: [Message]) -> List<Size> {
  twins = twins_in(known, incoming)
  known_times = places_in_time(known)
  var slots: List<Size> = places_in_time(incoming).map(own => {
    known_times.partition_point(other => minute_of(other) <= minute_of(own))
  })

  var latest = known.size
  for at, twin in reverse twins {
    if twin is some(position) { latest = min(latest, position) }
    slots[at] = min(slots[at], latest)
  }

  var earliest: Size = 0
  for at, twin in twins {
    earliest = max(earliest, if twin is some(position) { position + 1 } else { slots[at] })
    slots[at] = earliest
  }

  slots
}

// Returns, for each incoming message, the position of the known one that stands for it, if any.
fn twins_in(known: [Message], incoming: [Message]) -> List<Size?> {
  var unmatched = Map<Identity, List<Size>>()
  for at, message in reverse known { unmatched.get_or_insert(identity(message), []).push(at) }
  incoming.map(message => {
    if edit unmatched.get(identity(message)) is some(positions) { positions.pop() } else { none }
  })
}

// Some exports have no seconds, so those can't put one export's messages before another's.
fn minute_of(moment: Moment) -> Int { moment.seconds().floor_div(60) }

fn sorted_by_place(messages: [Message], places: [Size]) -> List<Message> {
  claim every said: Said { copies(result, said) == copies(messages, said) }
  claim every message in result { messages.has(message) }

  var positions = List.filled_by(messages.size, at => at)
  positions.sort_by(at => places[at])
  positions.map(at => messages[at])
}

// Returns the positions of the incoming messages that `known` lacks. Each known message stands for
// just one, since "waaw" can be said twice in a minute.
pub fn positions_missing_from(known: [Message], incoming: [Message]) -> List<Size> {
  claim every at in result { at < incoming.size }

  // A message is missing just as many times as `incoming` has more copies of it than `known`.
  claim every said: Said {
    copies(result.map(at => incoming[at]), said)
      == max(copies(incoming, said) - copies(known, said), 0)
  }

  claim result.is_empty() == includes(known, incoming)

  var unmatched = Map<Identity, Int>()
  for at, message in known {
    invariant every key: Identity {
      (unmatched.get(key) else 0) == copies(known[..at], key.said())
    }

    unmatched.increment(identity(message))
  }

  var missing = List<Size>()
  for at, message in incoming {
    invariant every done in missing { done < at }
    invariant every key: Identity {
      (unmatched.get(key) else 0)
        == max(copies(known, key.said()) - copies(incoming[..at], key.said()), 0)
    }

    invariant every said: Said {
      copies(missing.map(done => incoming[done]), said)
        == max(copies(incoming[..at], said) - copies(known, said), 0)
    }

    if edit unmatched.get(identity(message)) is some(count) and count > 0 {
      count -= 1
    } else {
      missing.push(at)
    }
  }

  prove if missing.size > 0 {
    copies(missing.map(done => incoming[done]), said_in(incoming[missing[0]])) > 0
  }

  missing
}

// Returns, for each message, the earliest time from there on. Those never go back, even where
// a message arrived late or has no time.
fn places_in_time(messages: [Message]) -> List<Moment> {
  var places = List<Moment>()
  for _, message in reverse messages {
    later = places.last()
    place = if message.date is some(date) and message.time is some(clock) {
      min(date.at(clock), later else date.at(clock))
    } else {
      later else panic("a preamble comes before a header")
    }

    places.push(place)
  }

  places.reversed()
}

fn identity(message: Message) -> Identity {
  claim result.said() == said_in(message)

  // A media placeholder is in the phone's language, so only the caption after it is compared.
  words = if message.kind == :media { message.text.cut('\n').1 else "" } else { message.text[..] }
  Identity {
    date: message.date,
    minute: message.time.map(clock => clock.hour * 60 + clock.minute),
    kind: message.kind,
    sender: message.sender,
    text: words.replace("\r\n", "\n"),
  }
}
