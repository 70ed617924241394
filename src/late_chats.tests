// Makes short chats with late messages, for the tests of correcting and of adding.
import ./conversations
import ./exports { Export, Message }
import ./splits { Lines }

pub const sent = "13/03/2024 18:40 - Maison: waaw\n"
pub const late = "13/03/2024 09:00 - Awa: Je pars\n"
pub const reply = "13/03/2024 18:45 - Maison: Amiin\n"

// An export's text, and the lines to split off.
pub type Given = (Text, List<Int>)

pub fn export_of(given: Given) -> Export {
  named = given.1.map(line => Lines { first: line, last: line })
  splits.at_named_lines(exports.read("chat.txt", given.0), given.0, named, none)
}

pub fn merged(group: [Given]) -> List<Message> {
  conversations.merge("Awa", group.map(given => export_of(given))).messages
}

pub table Row | text: Str {
  waaw        | sent
  amiin       | reply
  awa         | late
  photo       | "13/03/2024 09:05 - Awa: <Médias omis>\n"
  plain       | "demain\n"
}

// The run in which a line is first named.
pub type Naming = first | second | neither

// Returns an export's text, and the lines that are named in each of two runs.
pub fn drawn(rows: [(Row, Naming)]) -> (Text, List<Int>, List<Int>) {
  var text = "{sent}", first = List<Int>(), second = List<Int>()
  for at, (row, naming) in rows {
    text.add(row.text)
    if row == :plain { continue }
    if naming == :first { first.push(at + 2) }
    if naming != :neither { second.push(at + 2) }
  }

  (text, first, second)
}
