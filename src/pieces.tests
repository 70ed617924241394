import ./conversations
import ./helpers { export_of, written }

const sent = "13/03/2024 18:40 - Maison: Tu es là ?\n"
const late = "12/03/2024 21:15 - Awa: Je pars\n"
const later = "13/03/2024 11:02 - Awa: Bien arrivée\n"

fn after_adding(saved: [Message], text: Str, named: [Int] = []) -> List<Message> {
  conversations.adding(saved, swapped_in(export_of(text, named).messages, saved))
}

// Returns what adding this export puts after the saved records, as it's written.
fn added(saved: [Message], text: Str, named: [Int] = []) -> Text {
  records = after_adding(saved, text, named)
  expect records[..saved.size] == saved
  records[saved.size..].map(record => written([record])).join("|")
}

test "a message is saved whole if the pieces lack any of it" {
  text = each(
    sent + late + later,
    "{sent}{late}demain\n",
    "{sent}Réponds\n{late}",
    sent + late.replace("Awa", "Ibou"),
    sent + late.replace("21:15", "21:16"),
    sent + late.replace("12/03", "03/12"),
    sent.replace("?", "!") + late,
  )
  text_and_reply = "{text}13/03/2024 18:45 - Maison: Waaw\n13/03/2024 18:46 - Maison: Waaw\n"
  expect added(export_of(sent + late, [2]).messages, text_and_reply).starts_with("{text}|")
}

test "a message adds nothing if its export stops before the pieces do" {
  saved = export_of(sent + late + later, each([2, 3], [2, 2], [3, 3])).messages
  expect added(saved, sent + late) == ""
}

test "the part of a message that's in pieces adds nothing, if the rest is split off" {
  expect added(export_of(sent + late, [2]).messages, sent + late + later, [3]) == later
}

test "pieces stand for just one message" {
  saved = export_of(sent + late, [2]).messages
  expect added(saved, sent + late + sent + late) == sent + late
  expect added(saved, sent + late + sent) == sent
}

test "a quotation isn't left out for a piece that was split off another message" {
  look = "13/03/2024 18:40 - Maison: Regarde\n"
  expect added(export_of(look + sent + late, [3]).messages, look + late) == look + late
}

test "a piece isn't left out for a like one that's split off another message" {
  other = "13/03/2024 19:00 - Maison: Réponds\n"
  messages = export_of(other + late, [2]).messages
  expect swapped_in(messages, export_of(sent + late + later, [2]).messages) == messages
}

test "a piece that's in smaller pieces adds nothing, though the message before it was edited" {
  edited = sent.replace("?", "? <Ce message a été modifié>")
  saved = export_of(sent + late + later, [2, 3]).messages
  expect after_adding(saved, edited + late + later, [2]).map(record => record.line) == [1, 1, 2, 3]
}

test "pieces are found behind a whole copy in another language, which alone stands for nothing" {
  english = "3/13/24, 6:40 PM - Maison: Tu es là ?\n3/12/24, 9:15 PM - Awa: Je pars\n"
  expect added(export_of(sent + late + sent + late, [4]).messages, english) == ""
  expect added(export_of(sent + late).messages, english) == english
}

test "records that nobody split off aren't pieces" {
  typed = "20/03/2024 16:00 - Baptême chez Maam\n"
  text = "{sent}{typed}13/03/2024 18:45 - Awa: Noté\n"
  messages = export_of(text).messages
  expect messages.size == 2 and swapped_in(messages, export_of(sent + typed).messages) == messages
}

test "pieces that an earlier version saved are found, though they don't say so" {
  saved =
    export_of(sent + late + later, [2, 3]).messages.map(one => Message { ..one, split_off: none })
  reply = "13/03/2024 18:45 - Maison: Waaw\n"
  expect added(saved, sent + late + later + reply) == reply
}

test "a paste is the same in any language's export, inside a piece or as one" {
  english = "3/13/24, 6:40 PM - Maison: Tu es là ?\n3/12/24, 9:15 PM - Awa: Je pars\n"
  paste = "20/01/2024 08:00 - Ibou: Jërëjëf\n"
  expect added(export_of(sent + late + paste, each([2, 2], [2, 3])).messages, english + paste) == ""
}

test "pieces take the seconds of their message, and don't stand for one from other seconds" {
  on_iphone = "[13/03/2024 18:40:05] Maison: Tu es là ?\n[12/03/2024 21:15:30] Awa: Je pars\n"
  saved = after_adding(export_of(sent + late, [2]).messages, on_iphone)
  expect saved.map(record => record.second()) == [some(5), some(30)]

  other = on_iphone.replace(each(":05]", ":30]"), ":50]")
  expect added(saved, other) == other
}

test "a late message that was deleted later is found in either form" {
  deleted = "12/03/2024 21:15 - Awa: Ce message a été supprimé\n"
  saved =
    after_adding(export_of(sent + late + later, [2, 3]).messages, sent + deleted + later, [2, 3])
  expect saved.size == 4 and added(saved, sent + each(late, deleted) + later) == ""
}

test "records that were damaged by hand stand for nothing" {
  pieces = export_of(sent + late, [2]).messages
  damaged = each(
    Message { ..pieces[1], header: "" },
    Message { ..pieces[1], header: "", text: "", ending: "" },
    Message { ..pieces[1], text: "Je" },
  )
  messages = export_of(sent + late).messages
  expect swapped_in(messages, [pieces[0], damaged]) == messages
}

test "the check refuses records that lack a segment, or have it too few times" {
  whole = export_of(sent + late + late).messages
  expect segments.are_all_in(whole, export_of(sent + late + late, [2]).messages)
  expect not segments.are_all_in(
    whole,
    export_of(each(sent + late, sent + late + later), [2]).messages,
  )
}
