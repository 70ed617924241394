// Finds the lists of dates that someone typed into a message, such as a tontine's turns. They can
// flow as well as a chat does. But the phone writes its dates another way, and then goes back.
import ./candidates { Candidate }
import ./flow { Pick, max_lateness_minutes }
import ./header_rule
import ./stamps { Order }

// Returns the position of the first line after a typed list, if one follows the line at `at`.
// `holder` is the header before the list, which may be that line.
pub fn end_after(lines: [Candidate], at: Size, holder: Pick) -> Size? {
  claim if result is some(end) { header_rule.is_typed_list(lines, holder, at + 1, end) }

  // A list begins where the writing changes from the header's. Most lines stop at this first test.
  if are_written_alike(lines[at], try lines.get(at + 1)) { return none }
  header = lines[holder.candidate]
  if not are_written_alike(lines[at], header) { return none }
  length = try lines[at + 1..].find_where(line => are_written_alike(line, header))
  end = at + 1 + length

  // If the export begins and ends that way, it's the phone's. Otherwise a typed date that became a
  // header, and a past one that's typed weeks later, would make a list of the messages between.
  if ends_written_like(lines, end - 1) == 2 { return none }

  since = try header.minute(holder.order)
  order = order_of(lines[at + 1..end], holder.order)
  last = try lines[end - 1].minute(order)
  prove header_rule.minute_at(lines, end - 1, order) == last
  prove order == holder.order
    or any listed in at + 1..end { header_rule.minute_at(lines, listed, holder.order) is none }

  for back in end..lines.size {
    if not are_written_alike(lines[back], header) { break }
    minute = lines[back].minute(holder.order) else continue
    if last - minute <= max_lateness_minutes { break }

    // An older line or a repeat may have been pasted, after a change of style that lasts.
    if minute < since or lines[back].is_repeat { continue }
    prove header_rule.returns_before(lines, holder, end, last - 5)
    return end
  }

  none
}

// Returns, for each line, whether some date order may put it in a typed list. That leaves out lines
// that are written like the first or the last, which may be on either side of a change of style.
pub fn possible_in(lines: [Candidate]) -> List<Bool> {
  claim result.size == lines.size and every at, line in lines {
    if result[at] { line.stamp.writing() != lines[0].stamp.writing() }
  }

  var is_listed = List.filled(lines.size, false)
  for at, line in lines {
    if not are_written_alike(line, lines[0]) { continue }
    for order in Order.all {
      end = end_after(lines, at, Pick { candidate: at, order }) else continue
      for listed in at + 1..end { is_listed[listed] = ends_written_like(lines, listed) == 0 }
    }
  }

  is_listed
}

// Counts how many of the export's first and last lines are written like this one.
fn ends_written_like(lines: [Candidate], at: Size) -> Int {
  Int(are_written_alike(lines[at], lines[0]))
    + Int(are_written_alike(lines[at], lines[lines.size - 1]))
}

// People type dates in their own order, whatever language the phone is in. So the calendar may
// overrule the export's order, for the lines that are written like the last.
fn order_of(list: [Candidate], own: Order) -> Order {
  claim result == own or any line in list { line.stamp.date(own) is none }

  alike = list.filter(line => are_written_alike(line, list[list.size - 1]))
  [own, :day_first, :month_first, :year_first].first_where(order => {
    alike.all(line => line.stamp.date(order) is not none)
  }) else own
}

fn are_written_alike(line: Candidate, other: Candidate) -> Bool {
  line.stamp.writing() == other.stamp.writing()
}
