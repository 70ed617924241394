// Makes short chats with late messages, for the tests of correcting and of adding.
import ./conversations
import ./exports { Export, Message }
import ./helpers { export_of }

pub const sent = "13/03/2024 18:40 - Maison: waaw\n"
pub const late = "13/03/2024 09:00 - Awa: Je pars\n"
pub const reply = "13/03/2024 18:45 - Maison: Amiin\n"

// An export's text, and the lines to split off.
pub type Given = (Text, List<Int>)

pub fn exports_of(group: [Given]) -> List<Export> {
  group.map(((text, named)) => export_of(text, named))
}

pub fn merged(group: [Given]) -> List<Message> {
  conversations.merge("Awa", exports_of(group)).messages
}

pub table Row | text: Str {
  waaw        | sent
  amiin       | reply
  awa         | late
  photo       | "13/03/2024 09:05 - Awa: <Médias omis>\n"
  plain       | "demain\n"
}

// The run in which a line is first named.
pub type Naming = first | second | neither

// Returns an export's text, and the lines that are named in each of two runs.
pub fn drawn(rows: [(Row, Naming)]) -> (Text, List<Int>, List<Int>) {
  var text = "{sent}", first = List<Int>(), second = List<Int>()
  for at, (row, naming) in rows {
    text.add(row.text)
    if row == :plain { continue }
    if naming == :first { first.push(at + 2) }
    if naming != :neither { second.push(at + 2) }
  }

  (text, first, second)
}
