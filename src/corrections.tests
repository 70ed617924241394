import ./helpers { written }
import ./late_chats { Given, Naming, Row, drawn, exports_of, late, merged, reply, sent }

// Returns the records of a run after an earlier one, or none if it would lose some.
fn rerun(earlier: [Given], group: [Given]) -> List<Message>? {
  correction = of(exports_of(group))
  (records, lost) = replacing(merged(earlier), merged(group), correction)
  if lost == 0 { records } else { none }
}

test "a saved record is corrected by an export with other line numbers and endings" {
  longer = "\u{feff}13/03/2024 18:00 - Maison: Salut\n{sent}{late}{reply}".replace("\n", "\r\n")
  saved = each("\u{feff}{sent}{late}", sent + late.trim_end())
  expect rerun([(saved, [])], [(longer, [3])]) == merged([(longer, [3])])
}

test "a saved record isn't replaced by pieces that lack any of its text" {
  saved = each("{sent}{late}demain\n", "{sent}{late}\n", "{sent}{late}{late}", "{sent}ok\n{late}")
  expect rerun([(saved, [])], [(sent + late + reply, [2])]) is none
}

test "one piece doesn't stand for two messages that were said in one minute" {
  saved = each(sent + sent + late, sent + late + sent + late)
  expect rerun([(saved, [])], [(sent + late, [2])]) is none
}

test "a piece may be just like another saved record" {
  text = sent + late + sent + late + late
  expect rerun([(text, [])], [(text, [2, 5])]) == merged([(text, [2, 5])])
}

test "a quotation of the late message stays where it is" {
  text = sent + late + reply + late
  expect rerun([(text, [])], [(text, [2])]) == merged([(text, [2])])
}

test "a late message that overlapping exports have is saved once, when it's named in each" {
  other = each(
    sent + late + reply,
    "3/13/24, 6:40 PM - Maison: waaw\n3/13/24, 9:00 AM - Awa: Je pars\n3/13/24, 6:45 PM - Maison: Amiin\n",
  )
  unsplit: List<Given> = [(sent + late, []), (other, [])]
  half: List<Given> = [(sent + late, [2]), (other, [])]
  both: List<Given> = [(sent + late, [2]), (other, [2])]
  expect rerun(unsplit, half) is not none
  expect rerun(each(unsplit, half), both)?.map(record => record.text)
    == ["waaw", "Je pars", "Amiin"]
}

test "a message that was exported before and after the late one arrived is then saved once" {
  expect rerun([(sent, []), (sent + late, [])], [(sent, []), (sent + late, [2])])?.size == 2
}

test "a corrected record keeps the second that another export gave it" {
  on_iphone = "[13/03/2024 18:40:05] Maison: waaw\n{late}"
  records = try rerun([(sent + late, []), (on_iphone, [])], [(sent + late, [2])])
  expect records.map(record => record.second()) == [some(5), none]
}

test "naming more lines always corrects what's saved" (rows: [(Row, Naming)]) {
  (text, first, second) = drawn(rows)
  expect rerun([(text, first)], [(text, second)]) == merged([(text, second)])
}

test "a correction keeps every saved line, as many times" (saved: [Row], rows: [(Row, Bool)]) {
  var text = "{sent}", named = List<Int>()
  for at, (row, is_named) in rows {
    text.add(row.text)
    if is_named and row != :plain { named.push(at + 2) }
  }

  earlier = sent + saved.map(row => row.text).join("")
  records = rerun([(earlier, [])], [(text, named)]) else return
  kept = written(records)
  for row in Row.all { expect kept.count(row.text) >= earlier.count(row.text) }
}
