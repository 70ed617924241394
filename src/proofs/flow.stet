part of flow

// True if the step's `headers` lead up to it, and keep the rule.
spec fn Step.is_sound(self, lines: [Candidate], orders: [Order]) -> Bool {
  opaque
  header_rule.is_kept_so_far(lines, @headers)
    and @headers.last() == @header
    and @header.candidate < lines.size
    and @minute == header_rule.minute_of(lines, @header)
    and every header in @headers {
      orders.has(header.order) and header_rule.minute_of(lines, header) <= @latest_minute
    }
}

// True if the route keeps the rule for the lines before `end`, provided that the chat goes back
// from its `typed_future`.
spec fn Route.is_sound(self, lines: [Candidate], orders: [Order], trail: [Step], end: Int) -> Bool {
  last = trail.get(@last_step) else return false
  last.is_sound(lines, orders) and @holds_text(lines, last, end)
}

spec fn Route.holds_text(self, lines: [Candidate], last: Step, end: Int) -> Bool {
  last.header.candidate < end
    and is_text_until(lines, last.headers, end, @typed_future)
    and @holds_list(lines, last.header, end)
    and (@is_quoting
      or last.header.candidate == end - 1
      or header_rule.is_pasted_from_elsewhere(lines, last.header, end - 1))
}

spec fn Route.holds_list(self, lines: [Candidate], holder: Pick, end: Int) -> Bool {
  every at in end..@list_end { header_rule.is_in_typed_list(lines, holder, at) }
}

spec fn is_text_until(lines: [Candidate], headers: [Pick], end: Int, typed_future: Int?) -> Bool {
  opaque
  resumes = if typed_future is some(future) { some(future - 6) } else { none }
  header_rule.may_all_be_text(lines, headers, end, resumes)
}

spec fn Search.is_sound(self, end: Int) -> Bool {
  every route in @routes { route.is_sound(@lines, @orders, @trail, end) }
}

// True if following `previous` from this step gives its `headers`.
spec fn Step.is_linked(self, trail: [Step]) -> Bool {
  match @previous {
    some(position) => position < trail.size and @headers == trail[position].headers + [@header]
    none => @headers == [@header]
  }
}

spec fn Line.is_at(self, lines: [Candidate], at: Int) -> Bool {
  0 <= at < lines.size
    and @candidate == lines[at]
    and @minutes[0] == header_rule.minute_at(lines, at, :day_first)
    and @minutes[1] == header_rule.minute_at(lines, at, :month_first)
    and @minutes[2] == header_rule.minute_at(lines, at, :year_first)
}

spec fn Route.may_go_on_to(self, lines: [Candidate], trail: [Step], header: Pick) -> Bool {
  last = trail.get(@last_step) else return false
  minute = header_rule.minute_of(lines, header)
  (if @typed_future is some(future) { future - minute > 5 })
    and if last.minute == header_rule.minute_of(lines, last.header)
        and last.header.candidate < header.candidate {
          header_rule.may_follow(lines, last.header, header)
        }
}
