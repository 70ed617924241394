// Gives a record of its own to each line that the user says is a real message. One that arrives
// hours late looks just like a paste, so only they can tell.
import ./candidates { Candidate, LineNumber }
import ./exports { Export, as_written, candidates_in }
import ./readings { Reading, Undecided }
import ./stamps { Order }

// Some lines of an export, by their numbers.
pub data Lines { first: Int, last: Int }

pub type Unsplittable = no_header_in(Lines) | no_date(line: LineNumber, order: Order)

// Reads "7" or "7-26". Returns none if a number is missing, below 1 or backwards.
pub fn parse_lines(text: Str) -> Lines? {
  claim if result is some(lines) { 1 <= lines.first <= lines.last }

  // A number that's too large to hold is past the end of any export, like any other large one.
  (start, end) = text.cut('-')
  first = try start.bytes.parse_size_clamped()
  last = try (end else start).bytes.parse_size_clamped()
  if 1 <= first <= last { Lines { first, last } } else { none }
}

// Takes an export as it was read from `text`, and the order that the user gave for it, if any.
pub fn at_named_lines(export: Export, text: Str, named: [Lines], given: Order?) -> Export
    fails Unsplittable | Undecided {
  // Every byte of the export is still in one of its records, in the same order.
  claim if succeeds {
    result.messages.flat_map(message => as_written(message)) == text.bytes
  }

  // Each header has a record, with its date, time and sender.
  claim if succeeds {
    exports.are_records_of(result.reading.headers, text, result.messages)
  }

  // The headers are those that it had, and the named lines that look like one.
  claim if succeeds {
    every line in candidates_in(text) {
      has_header(result.reading, line)
        == (has_header(export.reading, line) or is_among(named, line.line))
    }
  }

  claim if succeeds {
    every header in result.reading.headers {
      any line in candidates_in(text) { header.is_made_from(line) }
    }
  }

  claim if succeeds {
    every line in result.named_lines { is_among(named, line) }
  }

  // The order stays, unless nothing had told it. Then no date is a guess.
  claim if succeeds { is_in_due_order(result.reading, export.reading, given) }

  // There's nothing to split just if some of the named lines have no header among them.
  claim if candidates_in(text) returns found {
    (fails Unsplittable.no_header_in(_)) == any lines in named {
      every line in found { not is_among([lines], line.line) }
    }
  }

  found = candidates_in(text)
  for lines in named {
    if not found.any(line => lines.has(line.line)) { fail Unsplittable.no_header_in(lines) }
  }

  chosen = header_lines(export.reading, found, named)
  reading = reading_with(export.reading, chosen, given)
  prove every line in found { has_header(reading, line) == is_at_one_of(chosen, line) }
  forced_lines = lines_of(reading).difference(lines_of(export.reading))
  Export {
    name: export.name,
    messages: exports.cut_into_records(export.name, text, reading.headers, found, forced_lines),
    reading,
    named_lines: chosen.map(line => line.line).filter(line => is_named(named, line)),
  }
}

fn header_lines(reading: Reading, found: [Candidate], named: [Lines]) -> List<Candidate> {
  claim every line in result { found.has(line) }
  claim every line in found {
    is_at_one_of(result, line) == (has_header(reading, line) or is_among(named, line.line))
  }

  headers = lines_of(reading)
  found.filter(line => headers.has(line.line) or is_named(named, line.line))
}

fn lines_of(reading: Reading) -> Set<LineNumber> {
  Set.of(reading.headers.map(header => header.line))
}

spec fn is_at_one_of(lines: [Candidate], line: Candidate) -> Bool {
  any other in lines { other.line == line.line }
}

spec fn has_header(reading: Reading, line: Candidate) -> Bool {
  any header in reading.headers { header.line == line.line }
}

spec fn is_among(named: [Lines], line: Int) -> Bool {
  any lines in named { lines.first <= line and line <= lines.last }
}

spec fn is_in_due_order(reading: Reading, before: Reading, given: Order?) -> Bool {
  if given is none and before.fits_either_order() {
    reading.fits_either_order() or is_forced(reading)
  } else {
    reading.order == before.order
  }
}

// True if the calendar rules out swapping its days and months.
spec fn is_forced(reading: Reading) -> Bool {
  swapped: Order = if reading.order == :day_first { :month_first } else { :day_first }
  any header in reading.headers { header.stamp.date(swapped) is none }
}

fn reading_with(reading: Reading, lines: [Candidate], given: Order?) -> Reading
    fails Unsplittable | Undecided {
  claim if succeeds { result.has_every_line(lines, result.order) }
  claim if succeeds { is_in_due_order(result, reading, given) }

  // It isn't refused if its order was told, and every line has a date in that.
  claim if every line in lines { line.stamp.date(reading.order) is not none } {
    succeeds or given is none and reading.fits_either_order()
  }

  own = reading.with_headers(lines, reading.order)

  // Headers such as 05/05 never told the order, and it may matter now.
  if given is none and reading.fits_either_order() {
    other_order: Order = if reading.order == :day_first { :month_first } else { :day_first }
    if reading.with_headers(lines, other_order) is some(other) {
      first = own else return other
      if not first.fits_either_order() { fail Undecided.ambiguous([first.span(), other.span()]) }
    }
  }

  own else {
    undated = lines.first_where(line => line.stamp.date(reading.order) is none)
      else panic("only a line without a date rules out an order")
    fail Unsplittable.no_date(undated.line, reading.order)
  }
}

fn is_named(named: [Lines], line: Int) -> Bool { named.any(lines => lines.has(line)) }

fn Lines.has(self, line: Int) -> Bool { @first <= line <= @last }
