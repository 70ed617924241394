// Shows each conversation as its title and its texts.
fn gathered(files: [(Str, Str)]) -> List<Text> {
  var all = List<Export>()
  for (name, text) in files { all.push(exports.read(name, text)) }
  gather(all).map(chat => "{chat.title.text}: {chat.messages.map(one => one.text).join("|")}")
}

const french = """
  13/03/2024 10:00 - Awa: un
  14/03/2024 13:00 - Awa: <Médias omis>
  14/03/2024 13:01 - Maison: waaw
  """

const english = """
  [3/14/24, 1:00:30 PM] Awa: \u{200e}image omitted
  [3/14/24, 1:01:10 PM] Maison: waaw
  [3/14/24, 1:01:20 PM] Maison: waaw
  [3/15/24, 9:00:00 AM] Awa: trois
  """

test "overlapping exports in two languages become one conversation, whichever is given first" {
  older = ("Discussion WhatsApp avec Awa.txt", french)
  newer = ("WhatsApp Chat - Awa/_chat.txt", english)
  expect gathered([older, newer]) == ["Awa: un|<Médias omis>|waaw|waaw|trois"]
  expect gathered([newer, older]) == ["Awa: un|<Médias omis>|waaw|waaw|trois"]
}

test "files that merely share a name stay apart" {
  expect gathered([("a/chat.txt", french), ("b/chat.txt", french)]).size == 2
  expect gathered([("WhatsApp Chat with Awa.txt", french), ("Awa.txt", french)]).size == 2
}

test "messages that differ in sender, minute, text or caption are all kept" {
  other = each(
    "14/03/2024 13:01 - Ibou: waaw",
    "14/03/2024 13:02 - Maison: waaw",
    "15/03/2024 13:01 - Maison: waaw",
    "14/03/2024 13:01 - Maison: Waaw",
    "14/03/2024 13:00 - Awa: <Media omitted>\nla légende",
  )
  known = exports.read("a", french).messages
  expect positions_missing_from(known, exports.read("b", other).messages) == [0]
}

test "an export's own order is kept, and another's messages fall into place" {
  first = """
    avant
    20/03/2024 10:00 - chiffrés
    13/03/2024 10:05 - Awa: un
    13/03/2024 10:03 - Ibou: en retard
    18/03/2024 10:00 - Awa: trois
    """
  second = "15/03/2024 10:00 - Awa: deux"
  expect gathered([("WhatsApp Chat with A.txt", first), ("WhatsApp Chat with A (1).txt", second)])
    == ["A: avant|chiffrés|un|en retard|deux|trois"]
}
