// Catches a date order that the user gave by mistake, by reading the export without it.
import ./candidates { LineNumber }
import ./exports
import ./saved_dates { SavedDates }
import ./stamps { Order }

// The header at this line has no date in the order that was given.
pub data WrongOrder { line: LineNumber, given: Order, own: Order }

// Refuses an order that the user gave, if the export can be read without it and then has a header
// that rules it out. That order would make the header text, and misdate the messages around it.
pub fn check(name: Str, text: Str, given: Order, dates: SavedDates) fails WrongOrder {
  claim if exports.read(name, text) returns own { fails == not own.reading.has_own_dates_in(given) }

  // A second reading takes several times as long as this.
  lines = exports.candidates_in(text)
  has_undated_line = lines.any(line => {
    line.stamp.style == lines[0].stamp.style and line.stamp.date(given) is none
  })

  if not has_undated_line { return }

  // When adding, it may take the saved records to read it.
  own = exports.read(name, text) catch _ {
    dates.read(name, text, none).0 catch _ { return }
  }

  header = own.reading.own_header_outside(given) else return
  fail WrongOrder { line: header.line, given, own: own.reading.order }
}
