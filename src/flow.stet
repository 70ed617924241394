// Separates real headers from lines that only look like them, by the flow of their times.
//
// A line that follows on from the header before it is a header too, whatever that costs. It can
// only be text as more of a paste, or as a typed future date that the chat then goes back from.
//
// Those can't be judged from one line. If the time jumps forward and then back, either the jump was
// a date that someone typed, or what follows it was pasted. So every way of reading the lines that
// keeps the rule gets a cost for how surprising it is, from flow_costs.stet, and the cheapest one
// wins. A typed list that typed_lists.stet finds is text, whatever that costs.
import ./candidates { Candidate }
import ./header_rule
import ./stamps { Order }
import ./typed_lists

part flow_costs, proofs/flow

pub const max_lateness_minutes = 5
const minutes_per_day = 24 * 60

// How many ways of reading the lines so far are kept in the running.
const beam_width = 32

// A candidate that's picked as a header, by its position, and the order that its date is read in.
pub data Pick { candidate: Size, order: Order }
pub data Flow { headers: List<Pick>, cost: Int }

// A line that's taken as a header.
data Step {
  header: Pick,
  minute: Int,
  latest_minute: Int,              // The latest of any header up to this one.
  previous: Size?,                 // The position in the trail of the header before it.
  headers: ProofOnly<List<Pick>>,  // All of them, up to this one.
}

// A way of reading the lines so far. All those since its last step are part of that message.
data Route {
  last_step: Size,
  cost: Int,
  is_ahead: Bool = false,
  is_quoting: Bool = false,   // The last of those lines quotes something from before the message.
  typed_future: Int? = none,  // The earliest of them that the chat still has to go back from.
  list_end: Size = 0,         // The lines from here up to that one are a typed list.
}

// A candidate's time in each order, worked out once for all the routes.
data Line { candidate: read Candidate, minutes: [Int?; 3] }

// A line, as it would be inside a route's last message.
data Inside {
  line: read Line,
  before: read Line,       // The candidate before it.
  last: read Step,         // The message's header.
  holder: read Candidate,  // That header's line.
  is_first: Bool,          // No other candidate comes between those two.
  is_ahead: Bool,          // It can't be older than the header.
  is_more_text: Bool,      // It runs on from the candidate before it, which is text too.
}

// Why the rule lets a line be text.
type Reason =
  | in_typed_list
  | out_of_flow                // It doesn't follow on from the header.
  | typed_future(minute: Int)  // It's later than the header, and the chat has to go back from it.
  | late_in_paste              // It's a little older than the header, but may be more of a paste.

// `trail` has every step that any route has taken, so that routes can share their past.
type Search {
  lines: [Candidate],
  orders: [Order],
  trail: List<Step> = [],
  routes: List<Route> = [],
}
  claim every step in @trail { step.is_linked(@trail) }

// Returns the likeliest headers, each with a date in one of `orders`. An export's first candidate
// has no message to be part of, so this returns none if that has no date in any of them.
pub fn follow(lines: [Candidate], orders: [Order]) -> Flow? {
  // Whatever the costs are, the headers keep the rule, and so do the lines that are left as text.
  claim if result is some(flow) { header_rule.is_kept(lines, flow.headers) }
  claim if result is some(flow) {
    every header in flow.headers { orders.has(header.order) }
  }

  claim (result is none) == every order in orders { header_rule.minute_at(lines, 0, order) is none }

  var search = Search { lines, orders }
  first = try lines.first()
  for order in orders {
    invariant identical((search.lines, search.orders), (lines, orders)) and search.is_sound(1)

    minute = first.minute(order) else continue
    header = Pick { candidate: 0, order }
    step = Step {
      header,
      minute,
      latest_minute: minute,
      previous: none,
      headers: proof_only([header]),
    }

    search.routes.push(search.record(step, 0))
  }

  if search.routes.is_empty() { return none }
  for at in 1..lines.size {
    // Every route keeps the rule so far, so it doesn't matter which are dropped or which one wins.
    invariant identical((search.lines, search.orders), (lines, orders)) and search.is_sound(at)

    search.advance(at)
  }

  best = cheapest_complete(search.routes)
  Flow { headers: search.headers_of(best), cost: best.cost }
}

// Extends each route that can take the line as text, and the best one by taking it as a header.
fn Search.advance(edit self, at: Size) {
  proved require 0 < at < @lines.size and @is_sound(at)
  claim identical((@lines, @orders), old (@lines, @orders)) and @is_sound(at + 1)

  line = Line.of(@lines[at])
  before = Line.of(@lines[at - 1])
  prove line.is_at(@lines, at) and before.is_at(@lines, at - 1)

  var routes = List<Route>()
  for route in @routes {
    routes.push(@with_text(route, at, line, before) else continue)
  }

  for order in @orders {
    invariant every route in routes { route.is_sound(@lines, @orders, @trail, at + 1) }

    minute = line.minutes[Int(order)] else continue
    (step, cost) = @next_step(Pick { candidate: at, order }, minute) else continue
    routes.push(@record(step, cost))
  }

  @routes = likeliest(routes)
}

// Returns the step that adds this header to the best route for it, and what they cost together.
fn Search.next_step(self, header: Pick, minute: Int) -> (Step, Int)? {
  proved require @is_sound(header.candidate) and @orders.has(header.order)
  proved require header_rule.minute_at(@lines, header.candidate, header.order) == minute
  claim if result is some((step, _)) {
    step.header == header and step.is_linked(@trail) and step.is_sound(@lines, @orders)
  }

  source = try @best_with_header(header, minute)
  last = @trail[source.last_step]
  step = Step {
    header,
    minute,
    latest_minute: max(minute, last.latest_minute),
    previous: source.last_step,
    headers: proof_only(last.headers + [header]),
  }

  prove source.is_sound(@lines, @orders, @trail, header.candidate)
  (step, source.cost)
}

// Returns the routes that stay in the running, in order of cost.
fn likeliest(take routes: List<Route>) -> List<Route> {
  claim every route in result { (old routes).has(route) }

  // The chat may never go back, so a route that isn't waiting for that has to stay in the running.
  routes.sort_by(route => route.cost)
  complete = cheapest_complete(routes)
  routes.truncate(beam_width)
  if routes.all(route => route.typed_future is not none) { routes.push(complete) }
  routes
}

// Takes routes in order of cost, and returns the first that the export could end on.
fn cheapest_complete(routes: [Route]) -> Route {
  claim routes.has(result) and result.typed_future is none

  routes.first_where(route => route.typed_future is none)
    else panic("a line that has to be a header can be one, and any other can be text")
}

// Adds a step to the trail, and returns the route that ends with it.
fn Search.record(edit self, step: Step, cost: Int) -> Route {
  proved require step.is_linked(@trail)
  claim identical(self, Search { ..old self, trail: @trail })
  claim identical(@trail, old @trail + [step])
  claim result == Route { last_step: old @trail.size, cost, list_end: result.list_end }
  claim result.holds_list(@lines, step.header, step.header.candidate + 1)

  @trail.push(step)
  list_end = typed_lists.end_after(@lines, step.header.candidate, step.header) else 0
  Route { last_step: @trail.size - 1, cost, list_end }
}

fn Search.headers_of(self, route: Route) -> List<Pick> {
  proved require route.last_step < @trail.size
  claim result == @trail[route.last_step].headers

  var headers = List<Pick>(), next: Size? = route.last_step
  while next is some(position) {
    invariant @trail[route.last_step].headers == match next {
      some(rest) =>
        (if rest < @trail.size { @trail[rest].headers } else { [] }) + headers.reversed()
      none => headers.reversed()
    }

    headers.push(@trail[position].header)
    next = @trail[position].previous
  }

  headers.reversed()
}

// Returns the route that's cheapest with this line as its next header, with that cost added.
fn Search.best_with_header(self, header: Pick, minute: Int) -> Route? {
  proved require minute == header_rule.minute_of(@lines, header)
  claim if result is some(best) {
    any route in @routes {
      best == Route { ..route, cost: best.cost } and route.may_go_on_to(@lines, @trail, header)
    }
  }

  line = @lines[header.candidate]
  extended = @routes.filter_map(route => {
    if header.candidate < route.list_end { return none }
    if route.typed_future is some(future) and future - minute <= max_lateness_minutes {
      return none
    }

    last = @trail[route.last_step]
    holder = @lines[last.header.candidate]
    if not may_be_header(line, minute, last, holder) { return none }
    some(Route {
      ..route,
      cost: route.cost + header_cost(line, header.order, minute, last, holder),
    })
  })

  extended.min_by(route => route.cost)
}

// Only a notice, which holds no pasted text, can be followed by a header that's any older.
fn may_be_header(line: Candidate, minute: Int, last: Step, holder: Candidate) -> Bool {
  holder.is_notice
    or last.minute - minute <= max_lateness_minutes
      and not is_older_repeat(line, minute, last, holder)
}

// Returns the route with this line added to its last message, or none if it has to be a header.
fn Search.with_text(self, route: Route, at: Size, line: Line, before: Line) -> Route? {
  proved require line.is_at(@lines, at) and before.is_at(@lines, at - 1)
  proved require route.is_sound(@lines, @orders, @trail, at)
  claim if result is some(longer) { longer.is_sound(@lines, @orders, @trail, at + 1) }

  inside = @inside(route, at, line, before)
  reason = if at < route.list_end { Reason.in_typed_list } else { try @reason_for_text(inside) }
  Route {
    last_step: route.last_step,
    cost: route.cost + text_cost(inside, reason, was_ahead: route.is_ahead),
    is_ahead: inside.is_ahead,
    is_quoting: inside.is_quoting(route),
    typed_future: route.typed_future_after(reason),
    list_end: typed_lists.end_after(@lines, at, inside.last.header) else route.list_end,
  }
}

fn Search.inside(self, route: Route, at: Size, line: Line, before: Line) -> Inside {
  last = @trail[route.last_step]
  is_first = last.header.candidate == at - 1
  Inside {
    line,
    before,
    last,
    holder: @lines[last.header.candidate],
    is_first,
    is_ahead: not line.could_be_older_than(last),

    // A quotation of this chat is all repeats, so a new line isn't more of one.
    is_more_text: not is_first
      and line.runs_on_from(before, last)
      and (line.candidate.is_repeat or not route.is_quoting),
  }
}

// Takes a line that isn't in a typed list, and returns none if it has to be a header.
fn Search.reason_for_text(self, inside: Inside) -> Reason? {
  Inside { line, last, holder, .. } = inside

  // The phone writes notices, so they hold no pasted text.
  if inside.is_first and holder.is_notice and @is_own(line, last) { return none }
  if not @follows_on(line, last) { return :out_of_flow }

  minute = line.nearest_minute(last.header.order)
  if minute > last.minute { return :typed_future(minute) }
  may_be_pasted = inside.is_more_text or holder.opens_paste
  if minute < last.minute and may_be_pasted { :late_in_paste } else { none }
}

// A repeat in the same minute as a pasted line was sent twice in that other chat.
fn Inside.is_quoting(self, route: Route) -> Bool {
  @line.candidate.is_repeat and (@is_first or route.is_quoting or @line.minutes != @before.minutes)
}

fn Route.typed_future_after(self, reason: Reason) -> Int? {
  :typed_future(minute) = reason else return @typed_future
  min(minute, @typed_future else minute)
}

// True if the line is in the export's own style, and is either no older than the last header, or
// else a late message that repeats nothing.
fn Search.follows_on(self, line: Line, last: Step) -> Bool {
  minute = line.minutes[Int(last.header.order)] else return false
  holder = @lines[last.header.candidate]
  if not @is_own(line, last) { return false }
  if is_older_repeat(line.candidate, minute, last, holder) { return false }

  // A repeat that's later than every header quotes a typed date, and wasn't sent twice.
  if line.candidate.is_repeat { return minute <= last.latest_minute }
  last.minute - minute <= max_lateness_minutes
}

// True if the line has a date in the last header's order, and is in the export's own style.
fn Search.is_own(self, line: Line, last: Step) -> Bool {
  style = line.candidate.stamp.style
  line.minutes[Int(last.header.order)] is not none
    and (style == @lines[last.header.candidate].stamp.style or style == @lines[0].stamp.style)
}

fn is_older_repeat(line: Candidate, minute: Int, last: Step, holder: Candidate) -> Bool {
  line.is_repeat and (minute, line.stamp.time.second) < (last.minute, holder.stamp.time.second)
}

fn Line.of(candidate: Candidate) -> Line {
  minutes = [
    candidate.minute(:day_first),
    candidate.minute(:month_first),
    candidate.minute(:year_first),
  ]
  Line { candidate, minutes }
}

// Returns its time in this order, or else in the order that does give it a date.
fn Line.nearest_minute(self, order: Order) -> Int {
  @minutes[Int(order)]
    else @minutes[0]
    else @minutes[1]
    else @minutes[2]
    else panic("every stamp has a date in some order")
}

// Pasted text may date from when the phone had another language, so any order will do, unless this
// export's order puts the line within the day after the last header, which would be a coincidence.
fn Line.could_be_older_than(self, last: Step) -> Bool {
  if @minutes[Int(last.header.order)] is some(own) and 0 <= own - last.minute <= minutes_per_day {
    return false
  }

  @minutes.any(minute => minute is some(known) and known < last.minute)
}

// A paste has a flow of its own, so a line that breaks it begins another. So does one that has
// caught up with the last header, since that's how the chat resumes.
fn Line.runs_on_from(self, before: Line, last: Step) -> Bool {
  minute = @nearest_minute(last.header.order)
  minute_before = before.nearest_minute(last.header.order)
  @candidate.stamp.style == before.candidate.stamp.style
    and minute >= minute_before
    and not (minute_before < last.minute <= minute)
}
