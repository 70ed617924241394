// Places one export's messages among another's, by when they reached the phone. One that was split
// off can be days older than the message that it came after.
import ./exports { Message }
import ./flow { max_lateness_minutes }

const end_of_time = Moment.epoch() + 24h * 366 * 10_000  // A year has at most four digits.

// Returns what to sort exports by, so that the one that starts earlier comes first.
pub fn start_and_end(messages: [Message]) -> (Int, Moment) {
  times = places_in_time(times_of(messages.size, at => messages[at]))
  (minute_of(times[0]), times[times.size - 1])
}

// Returns, for each incoming message, how many of the known ones come before it. The messages that
// both have keep it between its neighbors, and only then does its time count. `twins` has the
// position of the known one that stands for each, if any.
pub fn slots_among(
  known_count: Size,
  known_at: fn(Size) -> read Message,
  incoming: [Message],
  twins: [Size?],
) -> List<Size> {
  known_times = places_in_time(times_of(known_count, known_at))
  times = places_in_time(times_of(incoming.size, at => incoming[at]))
  var slots: List<Size> = times.map(own => {
    known_times.partition_point(other => minute_of(other) <= minute_of(own))
  })

  var latest = known_count
  for at, twin in reverse twins {
    if twin is some(position) { latest = min(latest, position) }
    slots[at] = min(slots[at], latest)
  }

  var earliest: Size = 0
  for at, twin in twins {
    // One that was split off stays with the one before it, so that later runs find them together.
    own = if incoming[at].is_split_off() { earliest } else { slots[at] }
    earliest = max(earliest, if twin is some(position) { position + 1 } else { own })
    slots[at] = earliest
  }

  slots
}

// Returns, for each message, whether it was split off from the one before it.
pub fn were_split_off(messages: [Message]) -> List<Bool> {
  times = times_of(messages.size, at => messages[at])
  List.filled_by(messages.size, at => {
    at > 0 and messages[at].is_split_off() or times[at] != moment_of(messages[at])
  })
}

// Returns, for each message's time, the earliest from there on. Those never go back, even where
// a message arrived late or has no time. Records that have lost lines can even end with a preamble.
fn places_in_time(times: [Moment?]) -> List<Moment> {
  var places = List<Moment>()
  for _, sent in reverse times {
    later = places.last() else end_of_time
    places.push(if sent is some(own) { min(own, later) } else { later })
  }

  places.reversed()
}

// Returns each message's own time, or if it was split off, that of the one before. Records from
// earlier versions don't say that they were. But no other goes back by more than a few minutes from
// the one before it in its export, except after a notice.
fn times_of(count: Size, message_at: fn(Size) -> read Message) -> List<Moment?> {
  var times = List<Moment?>(), is_held_up = false
  for at in 0..count {
    sent = moment_of(message_at(at))
    is_held_up = at > 0
      and (message_at(at).is_split_off()
        or goes_back(times[at - 1], sent)
          and (is_held_up or message_at(at - 1).kind != :notice)
          and comes_straight_after(message_at(at), message_at(at - 1)))
    times.push(if is_held_up { times[at - 1] } else { sent })
  }

  times
}

// Some exports have no seconds, so those can't put one export's messages before another's.
fn minute_of(moment: Moment) -> Int { moment.seconds().floor_div(60) }

fn goes_back(before: Moment?, sent: Moment?) -> Bool {
  (some(from), some(to)) = (before, sent) else return false
  minute_of(from) - minute_of(to) > max_lateness_minutes
}

fn comes_straight_after(message: Message, before: Message) -> Bool {
  message.export == before.export
    and message.line.checked_sub(before.line) == before.text.count("\n") + 1
}

fn moment_of(message: Message) -> Moment? { (try message.date).at(try message.time) }
