// What the tests of several modules share. Those that run the whole command have scenes/.
import ./exports { Export, Message }
import ./splits { Lines }

// Reads an export, and splits off the lines with these numbers.
pub fn export_of(text: Str, named: [Int] = []) -> Export {
  lines = named.map(line => Lines { first: line, last: line })
  splits.at_named_lines(exports.read("chat.txt", text), text, lines, none)
}

// Returns the records as an export has them.
pub fn written(records: [Message]) -> Text {
  records.map(record => record.header + record.text + record.ending).join("")
}
