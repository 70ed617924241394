// Finds the lines of an export that look like headers.
import ./contents
import ./stamps { Order, Stamp }

pub data Candidate {
  line: Size,    // Its position among the export's lines.
  offset: Size,  // The byte at which that line begins.
  stamp: Stamp,
  is_notice: Bool,
  is_repeat: Bool,    // An earlier line is exactly the same.
  opens_paste: Bool,  // Its text begins with another stamp.
}

// Takes an export's lines with their line endings.
pub fn find(lines: [Str]) -> List<Candidate> {
  var found = List<Candidate>(), seen = Set<Text>(), end: Size = 0
  for at, whole_line in lines {
    offset = end
    end += whole_line.size
    line = without_ending(whole_line)
    stamp = stamps.read(line) else continue
    content = contents.read(line, stamp)
    visible = line.trim_prefix("\u{feff}")
    found.push(Candidate {
      line: at,
      offset,
      stamp,
      is_notice: content.kind == :notice,
      is_repeat: seen.has(visible),
      opens_paste: stamps.read(content.text) is not none,
    })

    seen.add(visible)
  }

  found
}

// Removes one LF or CR LF from the end.
pub fn without_ending(text: Str) -> Str {
  claim text == result or text == result + "\n" or text == result + "\r\n"
  claim text.size - result.size == Int(text.ends_with("\n")) + Int(text.ends_with("\r\n"))

  text.strip_suffix("\r\n") else text.trim_suffix("\n")
}

// Returns its time in minutes since 1970, or none if it has no date in this order.
pub fn Candidate.minute(self, order: Order) -> Int? {
  date = try @stamp.date(order)
  (date.day_number() * 24 + @stamp.time.hour) * 60 + @stamp.time.minute
}
