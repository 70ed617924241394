// Separates real headers from lines that only look like them, by the flow of their times.
//
// A line that follows on from the header before it is a header too, whatever that costs. It can
// only be text as more of a paste, or as a typed future date that the chat then goes back from.
//
// Those can't be judged from one line. If the time jumps forward and then back, either the jump was
// a date that someone typed, or what follows it was pasted. So every way of reading the lines that
// keeps the rule gets a cost for how surprising it is, and the cheapest one wins. A typed list that
// typed_lists.stet finds is text, whatever that costs.
import ./candidates { Candidate }
import ./header_rule
import ./stamps { Order }
import ./typed_lists

part proofs/flow

// Costs are in points, and this many make something half as likely.
pub const halving = 16

// What it costs to take a line as a header.
const late_delivery = 4 * halving  // It's a few minutes before the last header.
const going_back_after_notice = 14 * halving
const change_of_style = 6 * halving
const change_of_order = 10 * halving

// What it costs to take a line as part of the message before it.
const pasting = 8 * halving
const pasting_a_repeat = 2 * halving
const pasting_into_notice = 32 * halving   // Only for a line in another style or order.
const pasting_another_order = 4 * halving  // Its style suggested this export's order.
const not_being_older = 8 * halving
const typing_an_event = 10 * halving
const another_older_line = 1
const another_newer_line = halving

pub const max_lateness_minutes = 5
const minutes_per_day = 24 * 60

// How many ways of reading the lines so far are kept in the running.
const beam_width = 32

// A candidate that's picked as a header, by its position, and the order that its date is read in.
pub data Pick { candidate: Size, order: Order }
pub data Flow { headers: List<Pick>, cost: Int }

// A line that's taken as a header.
data Step {
  header: Pick,
  minute: Int,
  latest_minute: Int,              // The latest of any header up to this one.
  previous: Size?,                 // The position in the trail of the header before it.
  headers: ProofOnly<List<Pick>>,  // All of them, up to this one.
}

// A way of reading the lines so far. All those since its last step are part of that message.
data Route {
  last_step: Size,
  cost: Int,
  is_ahead: Bool = false,
  is_quoting: Bool = false,   // The last of those lines quotes something from before the message.
  typed_future: Int? = none,  // The earliest of them that the chat still has to go back from.
  list_end: Size = 0,         // The lines from here up to that one are a typed list.
}

// A candidate's time in each order, worked out once for all the routes.
data Line { candidate: read Candidate, minutes: [Int?; 3] }

// `trail` has every step that any route has taken, so that routes can share their past.
type Search {
  lines: [Candidate],
  orders: [Order],
  trail: List<Step> = [],
  routes: List<Route> = [],
}
  claim every step in @trail { step.is_linked(@trail) }

// Returns the likeliest headers, each with a date in one of `orders`. An export's first candidate
// has no message to be part of, so this returns none if that has no date in any of them.
pub fn follow(lines: [Candidate], orders: [Order]) -> Flow? {
  // Whatever the costs are, the headers keep the rule, and so do the lines that are left as text.
  claim if result is some(flow) { header_rule.is_kept(lines, flow.headers) }
  claim if result is some(flow) {
    every header in flow.headers { orders.has(header.order) }
  }

  claim (result is none) == every order in orders { header_rule.minute_at(lines, 0, order) is none }

  var search = Search { lines, orders }
  first = try lines.first()
  for order in orders {
    invariant identical((search.lines, search.orders), (lines, orders)) and search.is_sound(1)

    minute = first.minute(order) else continue
    header = Pick { candidate: 0, order }
    step = Step {
      header,
      minute,
      latest_minute: minute,
      previous: none,
      headers: proof_only([header]),
    }

    search.routes.push(search.record(step, 0))
  }

  if search.routes.is_empty() { return none }
  for at in 1..lines.size {
    // Every route keeps the rule so far, so it doesn't matter which are dropped or which one wins.
    invariant identical((search.lines, search.orders), (lines, orders)) and search.is_sound(at)

    search.advance(at)
  }

  best = cheapest_complete(search.routes)
  Flow { headers: search.headers_of(best), cost: best.cost }
}

// Extends each route that can take the line as text, and the best one by taking it as a header.
fn Search.advance(edit self, at: Size) {
  proved require 0 < at < @lines.size and @is_sound(at)
  claim identical((@lines, @orders), old (@lines, @orders)) and @is_sound(at + 1)

  line = Line.of(@lines[at])
  before = Line.of(@lines[at - 1])
  prove line.is_at(@lines, at) and before.is_at(@lines, at - 1)

  var routes = List<Route>()
  for route in @routes {
    routes.push(@with_text(route, at, line, before) else continue)
  }

  for order in @orders {
    invariant every route in routes { route.is_sound(@lines, @orders, @trail, at + 1) }

    minute = line.minutes[Int(order)] else continue
    (step, cost) = @next_step(Pick { candidate: at, order }, minute) else continue
    routes.push(@record(step, cost))
  }

  @routes = likeliest(routes)
}

// Returns the step that adds this header to the best route for it, and what they cost together.
fn Search.next_step(self, header: Pick, minute: Int) -> (Step, Int)? {
  proved require @is_sound(header.candidate) and @orders.has(header.order)
  proved require header_rule.minute_at(@lines, header.candidate, header.order) == minute
  claim if result is some((step, _)) {
    step.header == header and step.is_linked(@trail) and step.is_sound(@lines, @orders)
  }

  source = try @best_with_header(header, minute)
  last = @trail[source.last_step]
  step = Step {
    header,
    minute,
    latest_minute: max(minute, last.latest_minute),
    previous: source.last_step,
    headers: proof_only(last.headers + [header]),
  }

  prove source.is_sound(@lines, @orders, @trail, header.candidate)
  (step, source.cost)
}

// Returns the routes that stay in the running, in order of cost.
fn likeliest(take routes: List<Route>) -> List<Route> {
  claim every route in result { (old routes).has(route) }

  // The chat may never go back, so a route that isn't waiting for that has to stay in the running.
  routes.sort_by(route => route.cost)
  complete = cheapest_complete(routes)
  routes.truncate(beam_width)
  if routes.all(route => route.typed_future is not none) { routes.push(complete) }
  routes
}

// Takes routes in order of cost, and returns the first that the export could end on.
fn cheapest_complete(routes: [Route]) -> Route {
  claim routes.has(result) and result.typed_future is none

  routes.first_where(route => route.typed_future is none)
    else panic("a line that has to be a header can be one, and any other can be text")
}

// Adds a step to the trail, and returns the route that ends with it.
fn Search.record(edit self, step: Step, cost: Int) -> Route {
  proved require step.is_linked(@trail)
  claim identical(self, Search { ..old self, trail: @trail })
  claim identical(@trail, old @trail + [step])
  claim result == Route { last_step: old @trail.size, cost, list_end: result.list_end }
  claim result.holds_list(@lines, step.header, step.header.candidate + 1)

  @trail.push(step)
  list_end = typed_lists.end_after(@lines, step.header.candidate, step.header) else 0
  Route { last_step: @trail.size - 1, cost, list_end }
}

fn Search.headers_of(self, route: Route) -> List<Pick> {
  proved require route.last_step < @trail.size
  claim result == @trail[route.last_step].headers

  var headers = List<Pick>(), next: Size? = route.last_step
  while next is some(position) {
    invariant @trail[route.last_step].headers == match next {
      some(rest) =>
        (if rest < @trail.size { @trail[rest].headers } else { [] }) + headers.reversed()
      none => headers.reversed()
    }

    headers.push(@trail[position].header)
    next = @trail[position].previous
  }

  headers.reversed()
}

// Returns the route that's cheapest with this line as its next header, with that cost added.
fn Search.best_with_header(self, header: Pick, minute: Int) -> Route? {
  proved require minute == header_rule.minute_of(@lines, header)
  claim if result is some(best) {
    any route in @routes {
      best == Route { ..route, cost: best.cost } and route.may_go_on_to(@lines, @trail, header)
    }
  }

  line = @lines[header.candidate]
  extended = @routes.filter_map(route => {
    if header.candidate < route.list_end { return none }
    if route.typed_future is some(future) and future - minute <= max_lateness_minutes {
      return none
    }

    last = @trail[route.last_step]
    cost = try header_cost(line, header.order, minute, last, @lines[last.header.candidate])
    some(Route { ..route, cost: route.cost + cost })
  })

  extended.min_by(route => route.cost)
}

// Returns the route with this line added to its last message, or none if it has to be a header.
fn Search.with_text(self, route: Route, at: Size, line: Line, before: Line) -> Route? {
  proved require line.is_at(@lines, at) and before.is_at(@lines, at - 1)
  proved require route.is_sound(@lines, @orders, @trail, at)
  claim if result is some(longer) { longer.is_sound(@lines, @orders, @trail, at + 1) }

  last = @trail[route.last_step]
  holder = @lines[last.header.candidate]
  is_ahead = not line.could_be_older_than(last)
  is_first_inside = last.header.candidate == at - 1
  is_listed = at < route.list_end
  follows_on = not is_listed and @follows_on(line, last)

  // The phone writes notices, so they hold no pasted text.
  if is_first_inside and holder.is_notice and not is_listed and @is_own(line, last) { return none }

  // A quotation of this chat is all repeats, so a new line isn't more of one.
  is_more_text = not is_first_inside
    and line.runs_on_from(before, last)
    and (line.candidate.is_repeat or not route.is_quoting)

  var typed_future = route.typed_future
  if follows_on {
    minute = line.nearest_minute(last.header.order)
    if minute > last.minute {
      typed_future = min(minute, typed_future else minute)
    } else if minute == last.minute or not (is_more_text or holder.opens_paste) {
      return none
    }
  }

  var cost = opening_cost(line, last, holder, is_ahead)
  if is_more_text {
    cost = min(cost, continuing_cost(line, before, last.header.order, route, is_ahead))
  }

  if not is_first_inside and not is_ahead {
    cost = min(cost, late_in_paste_cost(line, before, last.header.order) else cost)
  }

  if line.candidate.is_repeat and not follows_on { cost = min(cost, pasting_a_repeat) }
  if is_first_inside and holder.is_notice { cost += pasting_into_notice }

  // If a list cost more than as many headers, a long one would pay for misreading the line before
  // it.
  if is_listed {
    cost = min(cost, silence_between(line, before, last.header.order))
  }

  // A repeat in the same minute as a pasted line was sent twice in that other chat.
  is_quoting = line.candidate.is_repeat
    and (is_first_inside or route.is_quoting or line.minutes != before.minutes)
  list_end = typed_lists.end_after(@lines, at, last.header) else route.list_end
  Route { ..route, cost: route.cost + cost, is_ahead, is_quoting, typed_future, list_end }
}

// True if the line is in the export's own style, and is either no older than the last header, or
// else a late message that repeats nothing.
fn Search.follows_on(self, line: Line, last: Step) -> Bool {
  minute = line.minutes[Int(last.header.order)] else return false
  holder = @lines[last.header.candidate]
  if not @is_own(line, last) { return false }
  if is_older_repeat(line.candidate, minute, last, holder) { return false }

  // A repeat that's later than every header quotes a typed date, and wasn't sent twice.
  if line.candidate.is_repeat { return minute <= last.latest_minute }
  last.minute - minute <= max_lateness_minutes
}

// True if the line has a date in the last header's order, and is in the export's own style.
fn Search.is_own(self, line: Line, last: Step) -> Bool {
  style = line.candidate.stamp.style
  line.minutes[Int(last.header.order)] is not none
    and (style == @lines[last.header.candidate].stamp.style or style == @lines[0].stamp.style)
}

fn is_older_repeat(line: Candidate, minute: Int, last: Step, holder: Candidate) -> Bool {
  line.is_repeat and (minute, line.stamp.time.second) < (last.minute, holder.stamp.time.second)
}

// Returns the cost of taking a line as the next header, or none if it's too old to be one.
fn header_cost(line: Candidate, order: Order, minute: Int, last: Step, holder: Candidate) -> Int? {
  if is_older_repeat(line, minute, last, holder) and not holder.is_notice { return none }

  var cost = silence(minute, last.minute)
  if minute < last.minute {
    if last.minute - minute <= max_lateness_minutes {
      cost += late_delivery
    } else if holder.is_notice {
      // The notice about encryption comes first, but often has a later date than what follows.
      cost += going_back_after_notice
    } else {
      return none
    }
  }

  // A change of language alters the style along with the order, so that's charged once.
  if order != last.header.order { return cost + change_of_order }
  cost + if line.stamp.style != holder.stamp.style { change_of_style } else { 0 }
}

// Returns the cost of taking a line as the start of something pasted or typed into `holder`.
fn opening_cost(line: Line, last: Step, holder: Candidate, is_ahead: Bool) -> Int {
  order = last.header.order
  distance = silence(line.nearest_minute(order), last.minute)
  is_foreign = line.candidate.stamp.style != holder.stamp.style

  // With another style and no sender, it's most likely an appointment that someone typed.
  if is_foreign and line.candidate.is_notice { return another_older_line + distance }

  // A name that's on no other line may well be an event's, as in "Baptême: chez Maam".
  if is_ahead and not is_foreign and line.candidate.has_lone_name {
    return typing_an_event + distance
  }

  if is_ahead { return pasting + not_being_older + distance }
  if is_foreign or holder.opens_paste { return another_older_line + distance }
  pasting + distance + if line.minutes[Int(order)] is none { pasting_another_order } else { 0 }
}

// Returns the cost of taking a line as more of what the line before it belongs to.
fn continuing_cost(line: Line, before: Line, order: Order, route: Route, is_ahead: Bool) -> Int {
  distance = silence_between(line, before, order)
  if not is_ahead { return another_older_line + distance }
  distance + if route.is_ahead { another_newer_line } else { not_being_older }
}

// Returns the cost of taking a line as a late message of the pasted chat, if it can be one. That's
// no more surprising in a paste than among the headers, so lateness favors neither.
fn late_in_paste_cost(line: Line, before: Line, order: Order) -> Int? {
  (minute, minute_before) = (line.nearest_minute(order), before.nearest_minute(order))
  if line.candidate.stamp.style != before.candidate.stamp.style { return none }
  if not (0 < minute_before - minute <= max_lateness_minutes) { return none }
  late_delivery + another_older_line + silence(minute, minute_before)
}

// In a chat, a silence of twice the length is about half as likely.
fn silence(minute: Int, other: Int) -> Int { halving * (minute - other).abs().bit_width() }

fn silence_between(line: Line, before: Line, order: Order) -> Int {
  silence(line.nearest_minute(order), before.nearest_minute(order))
}

fn Line.of(candidate: Candidate) -> Line {
  minutes = [
    candidate.minute(:day_first),
    candidate.minute(:month_first),
    candidate.minute(:year_first),
  ]
  Line { candidate, minutes }
}

// Returns its time in this order, or else in the order that does give it a date.
fn Line.nearest_minute(self, order: Order) -> Int {
  @minutes[Int(order)]
    else @minutes[0]
    else @minutes[1]
    else @minutes[2]
    else panic("every stamp has a date in some order")
}

// Pasted text may date from when the phone had another language, so any order will do, unless this
// export's order puts the line within the day after the last header, which would be a coincidence.
fn Line.could_be_older_than(self, last: Step) -> Bool {
  if @minutes[Int(last.header.order)] is some(own) and 0 <= own - last.minute <= minutes_per_day {
    return false
  }

  @minutes.any(minute => minute is some(known) and known < last.minute)
}

// A paste has a flow of its own, so a line that breaks it begins another. So does one that has
// caught up with the last header, since that's how the chat resumes.
fn Line.runs_on_from(self, before: Line, last: Step) -> Bool {
  minute = @nearest_minute(last.header.order)
  minute_before = before.nearest_minute(last.header.order)
  @candidate.stamp.style == before.candidate.stamp.style
    and minute >= minute_before
    and not (minute_before < last.minute <= minute)
}
