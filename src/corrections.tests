import ./splits { Lines }

const sent = "13/03/2024 18:40 - Maison: waaw\n"
const late = "13/03/2024 09:00 - Awa: Je pars\n"
const reply = "13/03/2024 18:45 - Maison: Amiin\n"

// An export's text, and the lines to split off.
type Given = (Text, List<Int>)

fn export_of(given: Given) -> Export {
  named = given.1.map(line => Lines { first: line, last: line })
  splits.at_named_lines(exports.read("chat.txt", given.0), given.0, named, none)
}

fn merged(group: [Given]) -> List<Message> {
  conversations.merge("Awa", group.map(given => export_of(given))).messages
}

// Returns the records of a run after an earlier one, or none if it would lose some.
fn rerun(earlier: [Given], group: [Given]) -> List<Message>? {
  (records, lost) = replacing(merged(earlier), merged(group), group.map(given => export_of(given)))
  if lost == 0 { records } else { none }
}

test "a saved record is corrected by an export with other line numbers and endings" {
  longer = "\u{feff}13/03/2024 18:00 - Maison: Salut\n{sent}{late}{reply}".replace("\n", "\r\n")
  saved = each("\u{feff}{sent}{late}", sent + late.trim_end())
  expect rerun([(saved, [])], [(longer, [3])]) == merged([(longer, [3])])
}

test "a saved record isn't replaced by pieces that lack any of its text" {
  saved = each("{sent}{late}demain\n", "{sent}{late}\n", "{sent}{late}{late}", "{sent}ok\n{late}")
  expect rerun([(saved, [])], [(sent + late + reply, [2])]) is none
}

test "one piece doesn't stand for two messages that were said in one minute" {
  saved = each(sent + sent + late, sent + late + sent + late)
  expect rerun([(saved, [])], [(sent + late, [2])]) is none
}

test "a piece may be just like another saved record" {
  text = sent + late + sent + late + late
  expect rerun([(text, [])], [(text, [2, 5])]) == merged([(text, [2, 5])])
}

test "a quotation of the late message stays where it is" {
  text = sent + late + reply + late
  expect rerun([(text, [])], [(text, [2])]) == merged([(text, [2])])
}

test "a late message that overlapping exports have is saved once, when it's named in each" {
  other = each(
    sent + late + reply,
    "3/13/24, 6:40 PM - Maison: waaw\n3/13/24, 9:00 AM - Awa: Je pars\n3/13/24, 6:45 PM - Maison: Amiin\n",
  )
  unsplit: List<Given> = [(sent + late, []), (other, [])]
  half: List<Given> = [(sent + late, [2]), (other, [])]
  both: List<Given> = [(sent + late, [2]), (other, [2])]
  expect rerun(unsplit, half) is not none
  expect rerun(each(unsplit, half), both)?.map(record => record.text)
    == ["waaw", "Je pars", "Amiin"]
}

test "a message that was exported before and after the late one arrived is then saved once" {
  expect rerun([(sent, []), (sent + late, [])], [(sent, []), (sent + late, [2])])?.size == 2
}

test "a corrected record keeps the second that another export gave it" {
  on_iphone = "[13/03/2024 18:40:05] Maison: waaw\n{late}"
  records = try rerun([(sent + late, []), (on_iphone, [])], [(sent + late, [2])])
  expect records.map(record => record.second()) == [some(5), none]
}

table Row | text: Str {
  waaw    | sent
  amiin   | reply
  awa     | late
  photo   | "13/03/2024 09:05 - Awa: <Médias omis>\n"
  plain   | "demain\n"
}

// The run in which a line is first named.
type Naming = first | second | neither

// Returns an export's text, and the lines that are named in each of two runs.
fn drawn(rows: [(Row, Naming)]) -> (Text, List<Int>, List<Int>) {
  var text = "{sent}", first = List<Int>(), second = List<Int>()
  for at, (row, naming) in rows {
    text.add(row.text)
    if row == :plain { continue }
    if naming == :first { first.push(at + 2) }
    if naming != :neither { second.push(at + 2) }
  }

  (text, first, second)
}

test "naming more lines always corrects what's saved" (rows: [(Row, Naming)]) {
  (text, first, second) = drawn(rows)
  expect rerun([(text, first)], [(text, second)]) == merged([(text, second)])
}

test "a correction keeps every saved line, as many times" (saved: [Row], rows: [(Row, Bool)]) {
  var text = "{sent}", named = List<Int>()
  for at, (row, is_named) in rows {
    text.add(row.text)
    if is_named and row != :plain { named.push(at + 2) }
  }

  earlier = sent + saved.map(row => row.text).join("")
  records = rerun([(earlier, [])], [(text, named)]) else return
  kept = records.map(record => record.header + record.text + record.ending).join("")
  for row in Row.all { expect kept.count(row.text) >= earlier.count(row.text) }
}

test "adding an export again with other lines named is refused, or changes nothing" (
  rows: [(Row, Naming)],
) {
  (text, first, second) = drawn(rows)
  (fewer, more) = (export_of((text, first)), export_of((text, second)))
  expect conversations.adding(more.messages, ready_to_add(fewer, more.messages).messages)
    == more.messages

  if more.messages != fewer.messages {
    expect ready_to_add(more, fewer.messages) fails SavedAsPasted { .. }
  }
}

test "an export with something new gets the saved pieces in place of their message" {
  export = export_of((sent + late + reply, []))
  saved = merged([(sent + late, [2])])
  expect ready_to_add(export, saved).messages == saved + export.messages[1..]
}

test "an export that's all saved isn't refused for a piece that's like one of its messages" {
  text = sent + late + reply + sent + late
  saved = merged([(text, [2, 4])])
  expect ready_to_add(export_of((text, [2])), saved).messages == saved
}

test "an export adds nothing again, even if two of its records spell out a third" {
  text = sent + reply + sent + late + sent + reply + sent
  saved = merged([(text, [4, 5, 7])])
  expect ready_to_add(export_of((text, [4, 7])), saved).messages == saved
}

test "an export adds nothing if its pieces were saved from one with other line numbers" {
  saved = merged([("13/03/2024 18:00 - Maison: Salut\n{sent}{late}", [3])])
  expect ready_to_add(export_of((sent + late, [])), saved).messages == saved[1..]
}

test "a named line is refused if the saved record stops or goes on anywhere after it" {
  texts = [sent + late, "{sent}{late}demain\n", "{sent}{late}demain\n{late}"]
  saved = merged([(each(texts), [])])
  expect ready_to_add(export_of((each(texts) + reply, [2])), saved) fails SavedAsPasted { line: 2 }
}

test "a named line isn't refused for a saved quotation of it, or for another line in its place" {
  saved = merged([(each(reply + late, sent + late.replace("pars", "reste")), [])])
  export = export_of((sent + late, [2]))
  expect ready_to_add(export, saved) == export
}

test "an export is added again though a longer copy of its message has since been saved whole" {
  export = export_of((sent + late, [2]))
  saved = conversations.adding(export.messages, export_of((sent + late + late, [])).messages)
  expect saved.size == 3 and ready_to_add(export, saved) == export
}

test "an export whose own messages are all saved isn't given other pieces" {
  export = export_of((sent + late, [2]))
  saved = conversations.adding(export.messages, export_of((sent + late + late, [2])).messages)
  expect saved.size == 3 and ready_to_add(export, saved) == export
}

test "an export that's cut off inside its last line ending is added as it's read" {
  export = export_of(("{sent}{late.trim_end()}\r", []))
  expect ready_to_add(export, merged([(sent + late, [2])])) == export
}

test "an export adds nothing again, though its piece was saved from one that had it as a header" {
  photo = "13/03/2024 18:38 - Awa: <Médias omis>\n"
  saved = conversations.adding(merged([(sent + photo, [])]), merged([(photo + sent + photo, [3])]))
  export = export_of((photo + sent + photo, []))
  expect conversations.adding(saved, ready_to_add(export, saved).messages) == saved
}
