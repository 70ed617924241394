// Finds the lines of an export that look like headers.
import ./contents
import ./stamps { Order, Stamp }
import ./typed_lists

// Every line's number counts from 1, as in the reports and the records.
pub type LineNumber = Int where it >= 1

pub data Candidate {
  line: LineNumber,
  offset: Size,  // The byte at which that line begins.
  stamp: Stamp,
  is_notice: Bool,
  is_repeat: Bool,              // An earlier line is exactly the same.
  opens_paste: Bool,            // Its text begins with another stamp.
  has_lone_name: Bool = false,  // It names a sender, and no other line names the same.
  may_be_typed: Bool = false,   // In some date order, it's part of a typed list.
}

// Takes an export's lines with their line endings.
pub fn find(lines: [Str]) -> List<Candidate> {
  // They're just the lines that begin with a stamp, in order.
  claim every at, line in lines {
    (stamps.read(without_ending(line)) is not none) == any one in result { one.line == at + 1 }
  }

  claim every at in 1..result.size { result[at - 1].line < result[at].line }
  claim every one in result {
    one.line <= lines.size
      and one.offset == lines[..one.line - 1].sum(line => line.size)
      and stamps.read(without_ending(lines[one.line - 1])) == one.stamp
  }

  // A line is a repeat just if an earlier one is the same.
  claim are_repeats_marked(lines, result)

  // A line that's written just like the first is never taken for part of a typed list.
  claim every one in result {
    if one.may_be_typed { one.stamp.writing() != result[0].stamp.writing() }
  }

  var found = List<Candidate>(), seen = Set<Text>(), end: Size = 0
  var senders = List<Str?>()
  for at, whole_line in lines {
    invariant end == lines[..at].sum(line => line.size)
    invariant every one in found { one.line <= at }
    invariant every done in 0..at {
      (stamps.read(without_ending(lines[done])) is not none)
        == any one in found { one.line == done + 1 }
    }

    invariant every one in found {
      one.offset == lines[..one.line - 1].sum(line => line.size)
        and stamps.read(without_ending(lines[one.line - 1])) == one.stamp
    }

    invariant every text: Text {
      seen.has(text) == any one in found { wording(lines, one) == text }
    }

    invariant are_repeats_marked(lines, found)

    offset = end
    end += whole_line.size
    line = without_ending(whole_line)
    stamp = stamps.read(line) else continue
    content = contents.read(line, stamp)
    visible = line.trim_prefix("\u{feff}")
    found.push(Candidate {
      line: at + 1,
      offset,
      stamp,
      is_notice: content.kind == :notice,
      is_repeat: seen.has(visible),
      opens_paste: stamps.read(content.text) is not none,
    })

    seen.add(visible)
    senders.push(contents.sender(content.label))
  }

  is_lone = are_lone(senders)
  is_typed = typed_lists.possible_in(found)
  List.filled_by(found.size, at => {
    Candidate { ..found[at], has_lone_name: is_lone[at], may_be_typed: is_typed[at] }
  })
}

// Returns, for each line, whether it's the only one with its sender.
fn are_lone(senders: [Str?]) -> List<Bool> {
  var counts = Map<Text, Int>()
  for sender in senders {
    if sender is some(name) { counts.increment(name) }
  }

  senders.map(sender => sender is some(name) and counts.get(name) == 1)
}

spec fn are_repeats_marked(lines: [Str], found: [Candidate]) -> Bool {
  every at, one in found {
    one.is_repeat == any earlier in 0..at { wording(lines, found[earlier]) == wording(lines, one) }
  }
}

// Returns the candidate's line without its ending, or the byte-order mark that begins a file.
spec fn wording(lines: [Str], candidate: Candidate) -> [u8] {
  if candidate.line > lines.size { return [] }
  whole = lines[candidate.line - 1].bytes
  line = whole.strip_suffix("\r\n") else whole.strip_suffix("\n") else whole
  line.strip_prefix("\u{feff}") else line
}

// Removes one LF or CR LF from the end.
pub fn without_ending(text: Str) -> Str {
  claim text == result or text == result + "\n" or text == result + "\r\n"
  claim text.size - result.size == Int(text.ends_with("\n")) + Int(text.ends_with("\r\n"))

  text.strip_suffix("\r\n") else text.trim_suffix("\n")
}

// Returns its time in minutes since 1970, or none if it has no date in this order.
pub fn Candidate.minute(self, order: Order) -> Int? {
  date = try @stamp.date(order)
  (date.day_number() * 24 + @stamp.time.hour) * 60 + @stamp.time.minute
}

// True if it counts towards a date order. A repeat may be a quotation, and the wrong order can make
// a typed list flow on into the chat.
pub fn Candidate.is_evidence(self) -> Bool { not @is_repeat and not @may_be_typed }
