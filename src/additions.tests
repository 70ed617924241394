import ./helpers { export_of }
import ./late_chats { Naming, Row, drawn, late, merged, reply, sent }

test "adding an export again with other lines named is refused, or changes nothing" (
  rows: [(Row, Naming)],
) {
  (text, first, second) = drawn(rows)
  (fewer, more) = (export_of(text, first), export_of(text, second))
  expect conversations.adding(more.messages, ready_to_add(fewer, more.messages).messages)
    == more.messages

  if more.messages != fewer.messages {
    expect ready_to_add(more, fewer.messages) fails SavedAsPasted { .. }
  }
}

test "an export with something new gets the saved pieces in place of their message" {
  export = export_of(sent + late + reply)
  saved = merged([(sent + late, [2])])
  expect ready_to_add(export, saved).messages == saved + export.messages[1..]
}

test "an export that's all saved isn't refused for a piece that's like one of its messages" {
  text = sent + late + reply + sent + late
  saved = merged([(text, [2, 4])])
  expect ready_to_add(export_of(text, [2]), saved).messages == saved
}

test "an export adds nothing again, even if two of its records spell out a third" {
  text = sent + reply + sent + late + sent + reply + sent
  saved = merged([(text, [4, 5, 7])])
  expect ready_to_add(export_of(text, [4, 7]), saved).messages == saved
}

test "an export adds nothing if its pieces were saved from one with other line numbers" {
  saved = merged([("13/03/2024 18:00 - Maison: Salut\n{sent}{late}", [3])])
  expect ready_to_add(export_of(sent + late), saved).messages == saved[1..]
}

test "a named line is refused if the saved record stops or goes on anywhere after it" {
  texts = [sent + late, "{sent}{late}demain\n", "{sent}{late}demain\n{late}"]
  saved = merged([(each(texts), [])])
  expect ready_to_add(export_of(each(texts) + reply, [2]), saved) fails SavedAsPasted { line: 2 }
}

test "a named line isn't refused for a saved quotation of it, or for another line in its place" {
  saved = merged([(each(reply + late, sent + late.replace("pars", "reste")), [])])
  export = export_of(sent + late, [2])
  expect ready_to_add(export, saved) == export
}

test "an export is added again though a longer copy of its message has since been saved whole" {
  export = export_of(sent + late, [2])
  saved = conversations.adding(export.messages, export_of(sent + late + late).messages)
  expect saved.size == 3 and ready_to_add(export, saved) == export
}

test "an export whose own messages are all saved isn't given other pieces" {
  export = export_of(sent + late, [2])
  saved = conversations.adding(export.messages, export_of(sent + late + late, [2]).messages)
  expect saved.size == 3 and ready_to_add(export, saved) == export
}

test "an export that's cut off inside its last line ending is added as it's read" {
  export = export_of("{sent}{late.trim_end()}\r")
  expect ready_to_add(export, merged([(sent + late, [2])])) == export
}

test "an export adds nothing again, though its piece was saved from one that had it as a header" {
  photo = "13/03/2024 18:38 - Awa: <Médias omis>\n"
  saved = conversations.adding(merged([(sent + photo, [])]), merged([(photo + sent + photo, [3])]))
  export = export_of(photo + sent + photo)
  expect conversations.adding(saved, ready_to_add(export, saved).messages) == saved
}
