part of readings

// Headers are different lines, so no more of them pass a test than the lines do.
proof fn at_most_the_lines(
  lines: [Candidate],
  found: [flow.Pick],
  count: Int,
  passes: fn(Candidate) -> Bool,
) {
  require header_rule.is_kept_so_far(lines, found), 0 < count <= found.size
  require every header in found { header.candidate < lines.size }
  decreases count
  claim found[..count].count(
    header => header.candidate < lines.size and passes(lines[header.candidate])
  ) <= lines[..found[count - 1].candidate + 1].count(passes)

  if count > 1 { at_most_the_lines(lines, found, count - 1, passes) }
}

proof fn support_is_bounded(lines: [Candidate], found: [flow.Pick], order: Order) {
  require header_rule.is_kept_so_far(lines, found)
  require every header in found { header.candidate < lines.size }
  claim evidence_among(lines, found) <= evidence_in(lines)
  claim if (every header in found { header.order == order }) and has_no_date_in(lines, order) {
    evidence_among(lines, found) < evidence_in(lines)
  }

  at_most_the_lines(lines, found, found.size, line => line.is_evidence())
  if (every header in found { header.order == order }) and has_no_date_in(lines, order) {
    at_most_the_lines(lines, found, found.size, line => is_dated_evidence(line, order))
    count_same(
      found,
      header => header.candidate < lines.size and is_dated_evidence(lines[header.candidate], order),
      header => header.candidate < lines.size and lines[header.candidate].is_evidence(),
    )
    prove lines.count(line => is_dated_evidence(line, order)) < evidence_in(lines)
  }
}

spec fn is_dated_evidence(line: Candidate, order: Order) -> Bool {
  line.is_evidence() and line.stamp.date(order) is not none
}

spec fn evidence_in(lines: [Candidate]) -> Int { lines.count(line => line.is_evidence()) }

spec fn evidence_among(lines: [Candidate], found: [flow.Pick]) -> Int {
  found.count(header => header.candidate < lines.size and lines[header.candidate].is_evidence())
}

// A reading explains all the lines that count towards an order if nothing is pasted, and fewer if
// one of them has no date.
spec fn Reading.has_due_support(self, lines: [Candidate]) -> Bool {
  @support() <= evidence_in(lines) - Int(has_no_date_in(lines, @order))
    and if header_rule.has_no_paste(lines, @order) {
      @support() == evidence_in(lines) and @has_every_line(lines, @order)
    }
}

spec fn wins_if_due(lines: [Candidate], reading: Reading, other: Reading) -> Bool {
  if header_rule.has_no_paste(lines, reading.order) and has_no_date_in(lines, other.order) {
    reading.wins_by_calendar(other)
  }
}

proof fn calendar_decides(lines: [Candidate], reading: Reading, other: Reading) {
  require reading.has_due_support(lines), other.has_due_support(lines)
  claim wins_if_due(lines, reading, other)
}
