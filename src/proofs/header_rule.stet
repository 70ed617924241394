part of header_rule

proof fn none_is_skipped(lines: [Candidate], headers: [Pick], order: Order, count: Int) {
  require is_kept_so_far(lines, headers), has_no_paste(lines, order), 0 < count <= headers.size
  require every header in headers { header.order == order }
  decreases count
  claim every at in 0..count { headers[at].candidate == at }

  if count > 1 {
    none_is_skipped(lines, headers, order, count - 1)
    next = headers[count - 1]
    if next.candidate > count - 1 {
      stays_ahead(
        lines,
        headers[..count - 1],
        order,
        next.candidate,
        minute_of(lines, next),
        next.candidate - 1,
      )
    }
  }
}

proof fn next_line_follows_on(lines: [Candidate], headers: [Pick], order: Order, at: Int) {
  require has_no_paste(lines, order), 0 < at < lines.size, at == headers.size
  require every position, header in headers {
    header.candidate == position and header.order == order
  }

  claim follows_on(lines, headers, at)

  if lines[at].is_repeat {
    prove every earlier in 0..at {
      minute_at(lines, earlier, order) == minute_of(lines, headers[earlier])
    }
  }
}

// The first line that's left as text has to be a typed future date. The chat then goes back at most
// five minutes at a time, so it never gets far enough below the lines that are left to resume.
proof fn stays_ahead(
  lines: [Candidate],
  headers: [Pick],
  order: Order,
  end: Int,
  resumes: Int,
  at: Int,
) {
  require has_no_paste(lines, order), 0 < headers.size <= at < end <= lines.size
  require every position, header in headers {
    header.candidate == position and header.order == order
  }

  require may_all_be_text(lines, headers, end, resumes)
  decreases at
  claim minute_at(lines, at, order) is some(minute)
    and minute > minute_of(lines, headers[headers.size - 1])
    and minute - resumes > 5

  if at > headers.size { stays_ahead(lines, headers, order, end, resumes, at - 1) }
}
