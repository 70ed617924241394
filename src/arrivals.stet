// Tells when each of a list's messages reached the phone, which is what places it among another
// export's. One that was split off can be days older than the message that it came after.
import ./exports { Message }
import ./flow { max_lateness_minutes }

// Returns each message's own time, or if it was split off, that of the one before. Records from
// earlier versions don't say that they were. But no other goes back by more than a few minutes from
// the one before it in its export, except after a notice.
pub fn of(count: Size, message_at: fn(Size) -> read Message) -> List<Moment?> {
  var times = List<Moment?>(), is_held_up = false
  for at in 0..count {
    sent = moment_of(message_at(at))
    is_held_up = at > 0
      and (message_at(at).is_split_off()
        or goes_back(times[at - 1], sent)
          and (is_held_up or message_at(at - 1).kind != :notice)
          and comes_straight_after(message_at(at), message_at(at - 1)))
    times.push(if is_held_up { times[at - 1] } else { sent })
  }

  times
}

// Returns, for each message, whether it was split off from the one before it.
pub fn were_split_off(messages: [Message]) -> List<Bool> {
  times = of(messages.size, at => messages[at])
  List.filled_by(messages.size, at => {
    at > 0 and messages[at].is_split_off() or times[at] != moment_of(messages[at])
  })
}

// Some exports have no seconds, so those can't put one export's messages before another's.
pub fn minute_of(moment: Moment) -> Int { moment.seconds().floor_div(60) }

fn goes_back(before: Moment?, sent: Moment?) -> Bool {
  (some(from), some(to)) = (before, sent) else return false
  minute_of(from) - minute_of(to) > max_lateness_minutes
}

fn comes_straight_after(message: Message, before: Message) -> Bool {
  message.export == before.export
    and message.line.checked_sub(before.line) == before.text.count("\n") + 1
}

fn moment_of(message: Message) -> Moment? { (try message.date).at(try message.time) }
