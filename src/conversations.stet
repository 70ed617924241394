// Puts the exports of one chat together. A chat that was saved twice before it was cleared has
// messages in both exports, perhaps in different languages, and those are kept once.
import time { Date }
import ./contents { Kind }
import ./exports { Export, Message }

pub data Conversation { title: Text, messages: List<Message> }

// What stays the same about a message, however the phone exports it. Some exports have no seconds.
data Identity { date: Date?, minute: Int?, kind: Kind, sender: Text?, text: Text }

pub fn merge(title: Str, take group: List<Export>) -> Conversation {
  group.sort_by(export => export.reading.span().first)

  var messages = List<Message>(), places = List<Moment>()
  for export in group {
    own_places = places_in_time(export.messages)
    for at in positions_missing_from(messages, export.messages) {
      messages.push(export.messages[at])
      places.push(own_places[at])
    }
  }

  positions = List.filled_by(messages.size, at => at).sorted_by(at => places[at])
  Conversation { title, messages: positions.map(at => messages[at]) }
}

// Returns the positions of the incoming messages that `known` lacks. Each known message stands for
// just one, since "waaw" can be said twice in a minute.
pub fn positions_missing_from(known: [Message], incoming: [Message]) -> List<Size> {
  claim every at in result { at < incoming.size }

  // A message is only left out if the same one is already known.
  claim every at, message in incoming {
    result.has(at) or known.any(other => identity(other) == identity(message))
  }

  var unmatched = Map<Identity, Int>()
  for message in known {
    invariant every key, _ in unmatched { known.any(other => identity(other) == key) }

    unmatched.increment(identity(message))
  }

  var missing = List<Size>()
  for at, message in incoming {
    invariant every done in 0..at {
      missing.has(done) or known.any(other => identity(other) == identity(incoming[done]))
    }

    if edit unmatched.get(identity(message)) is some(count) and count > 0 {
      count -= 1
    } else {
      missing.push(at)
    }
  }

  missing
}

// Returns, for each message, the earliest time from there on. Sorting by that keeps an export's own
// order, even where a message arrived late or has no time.
fn places_in_time(messages: [Message]) -> List<Moment> {
  var places = List<Moment>()
  for _, message in reverse messages {
    later = places.last()
    place = if message.date is some(date) and message.time is some(clock) {
      min(date.at(clock), later else date.at(clock))
    } else {
      later else panic("a preamble comes before a header")
    }

    places.push(place)
  }

  places.reversed()
}

fn identity(message: Message) -> Identity {
  // A media placeholder is in the phone's language, so only the caption after it is compared.
  words = if message.kind == :media { message.text.cut('\n').1 else "" } else { message.text[..] }
  Identity {
    date: message.date,
    minute: message.time.map(clock => clock.hour * 60 + clock.minute),
    kind: message.kind,
    sender: message.sender,
    text: words.replace("\r\n", "\n"),
  }
}
