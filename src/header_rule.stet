// States README.md's rule for which lines are headers, for the claims on the search in flow.stet.
// It's only for proofs, and shares none of that search's code or constants.
import ./candidates { Candidate }
import ./flow { Pick }
import ./stamps { Order }

part proofs/header_rule

// True if these headers keep the rule, and so do all the lines that are left as text.
pub spec fn is_kept(lines: [Candidate], headers: [Pick]) -> Bool {
  is_kept_so_far(lines, headers) and may_all_be_text(lines, headers, lines.size, none)
}

// The same, apart from the lines after the last of these headers.
pub spec fn is_kept_so_far(lines: [Candidate], headers: [Pick]) -> Bool {
  headers.size > 0
    and headers[0].candidate == 0
    and (every header in headers { minute_at(lines, header.candidate, header.order) is not none })
    and every count in 1..headers.size {
      next = headers[count]
      may_follow(lines, headers[count - 1], next)
        and may_all_be_text(lines, headers[..count], next.candidate, minute_of(lines, next))
    }
}

// A header is at most five minutes older than the one before it, and isn't an older repeat. The
// exception is after a notice, which holds no pasted text.
pub spec fn may_follow(lines: [Candidate], before: Pick, header: Pick) -> Bool {
  minute = minute_of(lines, header)
  before.candidate < header.candidate < lines.size
    and (is_notice(lines, before) or is_in_time(lines, before, header.candidate, minute))
}

// True if the lines from the last of these headers up to `end` may all be part of its message.
// `resumes` is the minute of the header after them, if there is one.
pub spec fn may_all_be_text(lines: [Candidate], headers: [Pick], end: Int, resumes: Int?) -> Bool {
  holder = headers.last() else return false
  every at in holder.candidate + 1..end { may_be_text(lines, headers, at, resumes) }
}

// A line that follows on is only text if it's a typed future date that the chat goes back from by
// more than five minutes, or if it's late and may be more of a paste. Nobody types or pastes into a
// notice, so the line after one isn't text if this phone could have written it. Neither of
// those goes for a typed list.
pub spec fn may_be_text(lines: [Candidate], headers: [Pick], at: Int, resumes: Int?) -> Bool {
  holder = headers.last() else return false
  if is_in_typed_list(lines, holder, at) { return true }
  if at == holder.candidate + 1 and is_notice(lines, holder) and is_own(lines, holder, at) {
    return false
  }

  if not follows_on(lines, headers, at) { return true }

  minute = minute_at(lines, at, holder.order) else 0
  if minute > minute_of(lines, holder) {
    resumes is some(next) and minute - next > 5
  } else {
    minute < minute_of(lines, holder) and may_be_more_of_paste(lines, holder, at)
  }
}

pub spec fn is_in_typed_list(lines: [Candidate], holder: Pick, at: Int) -> Bool {
  any start in 0..=at {
    any end in at + 1..lines.size { is_typed_list(lines, holder, start, end) }
  }
}

// True if these lines are written unlike the holder, and the export then returns to its way of
// writing, no older than it and more than five minutes before the last of them. That one is only
// read in another order if the holder's leaves some line without a date.
pub spec fn is_typed_list(lines: [Candidate], holder: Pick, start: Int, end: Int) -> Bool {
  start < end
    and (every at in start..end { not is_written_like(lines, holder, at) })
    and any order in Order.all {
      (order == holder.order or any at in start..end { minute_at(lines, at, holder.order) is none })
        and minute_at(lines, end - 1, order) is some(last)
        and returns_before(lines, holder, end, last - 5)
    }
}

pub spec fn returns_before(lines: [Candidate], holder: Pick, end: Int, limit: Int) -> Bool {
  (if minute_at(lines, end, holder.order) is some(minute) { minute < limit })
    and any back in end..lines.size {
      is_written_like(lines, holder, back)
        and minute_at(lines, back, holder.order) is some(minute)
        and minute_of(lines, holder) <= minute < limit
    }
}

pub spec fn is_written_like(lines: [Candidate], holder: Pick, at: Int) -> Bool {
  (some(line), some(other)) = (lines.get(at), lines.get(holder.candidate)) else return false
  (line.stamp.style, line.stamp.has_a, line.stamp.has_h)
    == (other.stamp.style, other.stamp.has_a, other.stamp.has_h)
}

// True if the line is in the export's own style, and in time to come after these headers. A repeat
// that's later than all of them can only be quoting a typed date.
pub spec fn follows_on(lines: [Candidate], headers: [Pick], at: Int) -> Bool {
  holder = headers.last() else return false
  line = lines.get(at) else return false
  minute = minute_at(lines, at, holder.order) else return false
  is_own(lines, holder, at)
    and is_in_time(lines, holder, at, minute)
    and (not line.is_repeat or any header in headers { minute <= minute_of(lines, header) })
}

// True if the line has a date in the holder's order, and its style or that of the export's first
// line.
pub spec fn is_own(lines: [Candidate], holder: Pick, at: Int) -> Bool {
  line = lines.get(at) else return false
  holder_line = lines.get(holder.candidate) else return false
  minute_at(lines, at, holder.order) is not none
    and (line.stamp.style == lines[0].stamp.style or line.stamp.style == holder_line.stamp.style)
}

pub spec fn is_notice(lines: [Candidate], header: Pick) -> Bool {
  lines.get(header.candidate) is some(line) and line.is_notice
}

// A new line may be five minutes older than the header before it, but a repeat not even a second.
pub spec fn is_in_time(lines: [Candidate], before: Pick, at: Int, minute: Int) -> Bool {
  line = lines.get(at) else return false
  before_line = lines.get(before.candidate) else return false
  lateness = minute_of(lines, before) - minute
  if line.is_repeat {
    60 * lateness + before_line.stamp.time.second - line.stamp.time.second <= 0
  } else {
    lateness <= 5
  }
}

// True if the message begins with a pasted header, or if the line runs on from one that was kept as
// text, and that isn't a quotation of this chat.
pub spec fn may_be_more_of_paste(lines: [Candidate], holder: Pick, at: Int) -> Bool {
  if not (holder.candidate < at < lines.size) { return false }
  minute = minute_at(lines, at, holder.order) else return false
  lines[holder.candidate].opens_paste
    or lines[at - 1].stamp.style == lines[at].stamp.style
      and (minute_at(lines, at - 1, holder.order) else minute) <= minute
      and is_pasted_from_elsewhere(lines, holder, at - 1)
}

// True if the line, or an earlier one of its minute in this message, repeats nothing.
pub spec fn is_pasted_from_elsewhere(lines: [Candidate], holder: Pick, at: Int) -> Bool {
  at < lines.size and any first in holder.candidate + 1..=at {
    not lines[first].is_repeat
      and minute_at(lines, first, holder.order) == minute_at(lines, at, holder.order)
  }
}

// Returns the line's time in minutes since 1970, or none if it has no date in this order.
pub spec fn minute_at(lines: [Candidate], at: Int, order: Order) -> Int? {
  opaque
  line = try lines.get(at)
  date = try line.stamp.date(order)
  1440 * date.day_number() + 60 * line.stamp.time.hour + line.stamp.time.minute
}

pub spec fn minute_of(lines: [Candidate], header: Pick) -> Int {
  minute_at(lines, header.candidate, header.order) else 0
}

// True if nothing is pasted: every line is in the first one's style, and in time to come after the
// one before it. Any of them may be late, and any may be sent again.
pub spec fn has_no_paste(lines: [Candidate], order: Order) -> Bool {
  every at, line in lines {
    minute_at(lines, at, order) is some(minute)
      and line.stamp.style == lines[0].stamp.style
      and not line.opens_paste
      and (at == 0 or is_in_time(lines, Pick { candidate: at - 1, order }, at, minute))
      and (not line.is_repeat
        or any earlier in 0..at { minute_at(lines, earlier, order) == minute })
  }
}

// The harm that the rule is there to prevent: with nothing pasted, no line is left as text.
pub proof fn splits_at_every_line(lines: [Candidate], headers: [Pick], order: Order) {
  require is_kept(lines, headers), has_no_paste(lines, order)
  require every header in headers { header.order == order }
  claim headers.size == lines.size and every at, header in headers { header.candidate == at }

  none_is_skipped(lines, headers, order, headers.size)
  if headers.size < lines.size { next_line_follows_on(lines, headers, order, headers.size) }
}
