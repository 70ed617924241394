// Chooses one date order for a whole export, or says why none can be chosen.
import time { Date }
import ./candidates { Candidate, LineNumber }
import ./flow
import ./header_rule
import ./stamps { Order, Stamp }

part proofs/readings

pub data Header { line: LineNumber, offset: Size, stamp: Stamp, date: Date, is_evidence: Bool }

// An export's headers, as they are in one date order.
pub type Reading { pub readonly order: Order, pub readonly headers: List<Header>, cost: Int }
  // All the dates of an export are read in one order.
  claim every header in @headers { header.stamp.date(@order) == header.date }

// The dates that an export would run between in one order.
pub data Span { order: Order, first: Date, last: Date }

pub type Undecided =
  | no_headers
  | unknown_clock(line: LineNumber)  // It has a date and a time, and comes before any header.
  | ambiguous(List<Span>)
  | order_changes(line: LineNumber)
  | impossible(Order, line: LineNumber)  // The first header has no date in the order that's given.

// How much cheaper a reading has to be than another, to rule it out: 16 times as likely.
const clear_lead = 4 * flow.halving

pub fn decide(lines: [Candidate]) -> Reading fails Undecided {
  // An order is only chosen if each other one gives the same headers and dates, or explains fewer
  // lines.
  claim if succeeds {
    every order in Order.all {
      if in_order(lines, order) is some(other) {
        other.headers == result.headers or other.support() < result.support()
      }
    }
  }

  claim if succeeds { result.keeps_rule(lines) }

  // If nothing is pasted in the export's true order, no other dates are ever picked. So one that
  // runs forward in two orders, with different dates, is undecidable.
  claim every order in Order.all {
    if succeeds and header_rule.has_no_paste(lines, order) { result.has_every_line(lines, order) }
  }

  // It's decided if the calendar rules out the other orders.
  claim every order in Order.all {
    if header_rule.has_no_paste(lines, order) and only_has_dates_in(lines, order) {
      succeeds and result.order == order
    }
  }

  if lines.is_empty() { fail Undecided.no_headers }
  readings = Order.all.filter_map(order => in_order(lines, order))
  if change_of_order(lines, readings) is some(line) { fail Undecided.order_changes(line) }
  prove every reading in readings { in_order(lines, reading.order) == reading }
  prove every reading in readings {
    every other in readings { wins_if_due(lines, reading, other) }
  } by {
    calendar_decides(lines, reading, other)
  }

  winner(readings) else fail Undecided.ambiguous(readings.map(reading => reading.span()))
}

// Returns none if the export's first header has no date in this order.
pub fn in_order(lines: [Candidate], order: Order) -> Reading? {
  claim if result is some(reading) { reading.order == order }
  claim if result is some(reading) { reading.keeps_rule(lines) }

  // An export with nothing pasted is split at every header.
  claim if lines.size > 0 and header_rule.has_no_paste(lines, order) {
    result is some(reading) and reading.has_every_line(lines, order)
  }

  claim if result is some(reading) { reading.has_due_support(lines) }

  found = try flow.follow(lines, [order])
  proof support_is_bounded(lines, found.headers, order)
  prove if header_rule.has_no_paste(lines, order) {
    found.headers.size == lines.size
      and every at, header in found.headers { header.candidate == at }
  } by {
    header_rule.splits_at_every_line(lines, found.headers, order)
  }

  var headers = List<Header>()
  for at, header in found.headers {
    invariant are_made_from(lines, found.headers[..at], headers)
    invariant headers.count(done => done.is_evidence) == evidence_among(lines, found.headers[..at])

    line = lines[header.candidate]
    date = line.stamp.date(order) else panic("a flow's headers have dates in its order")
    headers.push(header_at(line, date))
  }

  Reading { order, headers, cost: found.cost }
}

// Returns a reading with just these lines as its headers, or none if one has no date in this order.
pub fn Reading.with_headers(self, lines: [Candidate], order: Order) -> Reading? {
  claim (result is not none) == every line in lines { line.stamp.date(order) is not none }
  claim if result is some(reading) {
    reading.order == order and reading.has_every_line(lines, order)
  }

  var headers = List<Header>()
  for line in lines { headers.push(header_at(line, try line.stamp.date(order))) }
  Reading { order, headers, cost: @cost }
}

pub fn header_at(line: Candidate, date: Date) -> Header {
  Header {
    line: line.line,
    offset: line.offset,
    stamp: line.stamp,
    date,
    is_evidence: line.is_evidence(),
  }
}

// True if each other order leaves some line without a date, and not just a repeated or typed one.
pub spec fn only_has_dates_in(lines: [Candidate], order: Order) -> Bool {
  every other in Order.all { other == order or has_no_date_in(lines, other) }
}

pub spec fn has_no_date_in(lines: [Candidate], order: Order) -> Bool {
  any line in lines { line.is_evidence() and line.stamp.date(order) is none }
}

// True if each header in the style of its first has a date in this order.
pub spec fn Reading.has_own_dates_in(self, order: Order) -> Bool {
  every header in @headers {
    header.stamp.style != @headers[0].stamp.style or header.stamp.date(order) is not none
  }
}

// True if its headers are some of these lines, which keep the rule for which lines are headers.
pub spec fn Reading.keeps_rule(self, lines: [Candidate]) -> Bool {
  any found: List<flow.Pick> {
    header_rule.is_kept(lines, found)
      and (every header in found { header.order == @order })
      and are_made_from(lines, found, @headers)
  }
}

// True if every line is a header, with the date that it has in this order.
pub spec fn Reading.has_every_line(self, lines: [Candidate], order: Order) -> Bool {
  @headers.size == lines.size and every at, line in lines {
    @headers[at].is_made_from(line) and line.stamp.date(order) == @headers[at].date
  }
}

spec fn are_made_from(lines: [Candidate], found: [flow.Pick], headers: [Header]) -> Bool {
  found.size == headers.size and every at, header in found {
    lines.get(header.candidate) is some(line) and headers[at].is_made_from(line)
  }
}

pub spec fn Header.is_made_from(self, line: Candidate) -> Bool {
  @line == line.line
    and @offset == line.offset
    and @stamp == line.stamp
    and @is_evidence == line.is_evidence()
}

pub fn Reading.span(self) -> Span {
  dates = @headers.map(header => header.date)
  first = dates.min() else panic("a reading has a header")
  Span { order: @order, first, last: dates.max() else panic("a reading has a header") }
}

// True if the dates are all like 05/05, so that the order makes no difference.
pub fn Reading.fits_either_order(self) -> Bool {
  @order != :year_first and @headers.all(header => header.date.day == header.date.month)
}

fn winner(readings: [Reading]) -> Reading? {
  // A reading wins only if every other one says the same, or explains fewer lines as headers. So
  // shorter silences alone never decide.
  claim if result is some(chosen) {
    readings.has(chosen) and every other in readings {
      other.headers == chosen.headers or other.support() < chosen.support()
    }
  }

  claim if readings.size == 1 { result == readings[0] }

  // There is a winner if the calendar rules out all the others.
  claim if any reading in readings {
    every other in readings { other == reading or reading.wins_by_calendar(other) }
  } {
    result is not none
  }

  readings.first_where(reading => {
    readings.all(other => other.headers == reading.headers or reading.rules_out(other))
  })
}

spec fn Reading.wins_by_calendar(self, other: Reading) -> Bool {
  @support() > other.support() and @has_own_date_outside(other.order)
}

// How many lines it explains as headers, of those that count towards an order.
fn Reading.support(self) -> Int { @headers.count(header => header.is_evidence) }

// More headers aren't enough by themselves, since the wrong order can turn a paste into later
// dates. Either the flow or the calendar has to agree.
fn Reading.rules_out(self, other: Reading) -> Bool {
  @support() > other.support()
    and (@cost + clear_lead <= other.cost or @has_own_date_outside(other.order))
}

fn Reading.has_own_date_outside(self, order: Order) -> Bool {
  @own_header_outside(order) is not none
}

// Returns the first header in the export's own style that has no date in this order.
pub fn Reading.own_header_outside(self, order: Order) -> Header? {
  @headers.first_where(header => {
    header.stamp.style == @headers[0].stamp.style and header.stamp.date(order) is none
  })
}

// Returns the line where the order changes, if that rules out every reading in one order. Such a
// reading would misdate the rest of the file, or take it all for pasted text.
fn change_of_order(lines: [Candidate], readings: [Reading]) -> LineNumber? {
  claim if any reading in readings { reading.support() == evidence_in(lines) } { result is none }

  mixed = try flow.follow(lines, Order.all)
  proof support_is_bounded(lines, mixed.headers, :day_first)
  support = mixed.headers.count(header => lines[header.candidate].is_evidence())
  for other in readings {
    if support <= other.support() or mixed.cost + clear_lead > other.cost { return none }
  }

  changed = try mixed.headers.first_where(header => header.order != mixed.headers[0].order)
  lines[changed.candidate].line
}
