// Says how surprising each way of taking a line is. It only weighs the ways that the rule allows.
part of flow

// Costs are in points, and this many make something half as likely.
pub const halving = 16

// What it costs to take a line as a header.
const late_delivery = 4 * halving  // It's a few minutes before the last header.
const going_back_after_notice = 14 * halving
const change_of_style = 6 * halving
const change_of_order = 10 * halving

// What it costs to take a line as part of the message before it.
const pasting = 8 * halving
const pasting_a_repeat = 2 * halving
const pasting_into_notice = 32 * halving   // Only for a line in another style or order.
const pasting_another_order = 4 * halving  // Its style suggested this export's order.
const not_being_older = 8 * halving
const typing_an_event = 10 * halving
const another_older_line = 1
const another_newer_line = halving

fn header_cost(line: Candidate, order: Order, minute: Int, last: Step, holder: Candidate) -> Int {
  var cost = silence(minute, last.minute)
  if last.minute - minute > max_lateness_minutes {
    // The notice about encryption comes first, but often has a later date than what follows.
    cost += going_back_after_notice
  } else if minute < last.minute {
    cost += late_delivery
  }

  // A change of language alters the style along with the order, so that's charged once.
  if order != last.header.order { return cost + change_of_order }
  cost + if line.stamp.style != holder.stamp.style { change_of_style } else { 0 }
}

// `was_ahead` says whether the candidate before this one was ahead of the header. This runs for
// every route on every line, and reading an export is 6% slower if it's a call.
inline fn text_cost(inside: Inside, reason: Reason, was_ahead: Bool) -> Int {
  may_be_quoted = inside.line.candidate.is_repeat and reason is :out_of_flow | :in_typed_list
  cost = pasting_cost(inside, may_be_quoted, was_ahead)

  // If a list cost more than as many headers, a long one would pay for misreading the line before
  // it.
  if reason is :in_typed_list { min(cost, silence_before(inside)) } else { cost }
}

// Returns the cost of the likeliest way for the line to have got into the message.
inline fn pasting_cost(inside: Inside, may_be_quoted: Bool, was_ahead: Bool) -> Int {
  var cost = opening_cost(inside)
  if inside.is_more_text { cost = min(cost, continuing_cost(inside, was_ahead)) }
  if not inside.is_first and not inside.is_ahead {
    cost = min(cost, late_in_paste_cost(inside) else cost)
  }

  if may_be_quoted { cost = min(cost, pasting_a_repeat) }
  cost + if inside.is_first and inside.holder.is_notice { pasting_into_notice } else { 0 }
}

// Returns the cost of taking a line as the start of something pasted or typed into the message.
fn opening_cost(inside: Inside) -> Int {
  Inside { line, last, holder, is_ahead, .. } = inside
  order = last.header.order
  distance = silence(line.nearest_minute(order), last.minute)
  is_foreign = line.candidate.stamp.style != holder.stamp.style

  // With another style and no sender, it's most likely an appointment that someone typed.
  if is_foreign and line.candidate.is_notice { return another_older_line + distance }

  // A name that's on no other line may well be an event's, as in "Baptême: chez Maam".
  if is_ahead and not is_foreign and line.candidate.has_lone_name {
    return typing_an_event + distance
  }

  if is_ahead { return pasting + not_being_older + distance }
  if is_foreign or holder.opens_paste { return another_older_line + distance }
  pasting + distance + if line.minutes[Int(order)] is none { pasting_another_order } else { 0 }
}

// Returns the cost of taking a line as more of what the line before it belongs to.
fn continuing_cost(inside: Inside, was_ahead: Bool) -> Int {
  distance = silence_before(inside)
  if not inside.is_ahead { return another_older_line + distance }
  distance + if was_ahead { another_newer_line } else { not_being_older }
}

// Returns the cost of taking a line as a late message of the pasted chat, if it can be one. That's
// no more surprising in a paste than among the headers, so lateness favors neither.
fn late_in_paste_cost(inside: Inside) -> Int? {
  Inside { line, before, last, .. } = inside
  order = last.header.order
  (minute, minute_before) = (line.nearest_minute(order), before.nearest_minute(order))
  if line.candidate.stamp.style != before.candidate.stamp.style { return none }
  if not (0 < minute_before - minute <= max_lateness_minutes) { return none }
  late_delivery + another_older_line + silence(minute, minute_before)
}

// In a chat, a silence of twice the length is about half as likely.
fn silence(minute: Int, other: Int) -> Int { halving * (minute - other).abs().bit_width() }

fn silence_before(inside: Inside) -> Int {
  order = inside.last.header.order
  silence(inside.line.nearest_minute(order), inside.before.nearest_minute(order))
}
