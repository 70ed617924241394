import ./splits { Lines }

fn merged(texts: [Str]) -> Text {
  var group = List<Export>()
  for text in texts { group.push(exports.read("chat.txt", text)) }
  merge("Awa", group).messages.map(message => message.text).join("|")
}

const french = """
  13/03/2024 10:00 - Awa: un
  14/03/2024 13:00 - Awa: <Médias omis>
  14/03/2024 13:01 - Maison: waaw
  """

const english = """
  [3/14/24, 1:00:30 PM] Awa: \u{200e}image omitted
  [3/14/24, 1:01:10 PM] Maison: waaw
  [3/14/24, 1:01:20 PM] Maison: waaw
  [3/15/24, 9:00:00 AM] Awa: trois
  """

test "overlapping exports in two languages become one conversation, whichever is given first" {
  expect merged([french, english]) == "un|<Médias omis>|waaw|waaw|trois"
  expect merged([english, french]) == "un|<Médias omis>|waaw|waaw|trois"
}

test "an export's own order is kept, and another's messages fall into place" {
  first = """
    avant
    20/03/2024 10:00 - chiffrés
    13/03/2024 10:05 - Awa: un
    13/03/2024 10:03 - Ibou: en retard
    18/03/2024 10:00 - Awa: trois
    """
  second = "15/03/2024 10:00 - Awa: deux"
  expect merged([first, second]) == "avant|chiffrés|un|en retard|deux|trois"
}

test "a reply stays after its question, though only one export has seconds" {
  first = "[13/03/2024 09:00:00] Awa: Salut\n[14/03/2024 10:00:30] Awa: Tu viens ?"
  second = "14/03/2024 10:00 - Awa: Tu viens ?\n14/03/2024 10:00 - Ibou: Waaw"
  expect merged([first, second]) == "Salut|Tu viens ?|Waaw"
}

test "two exports that start on one day are put in order, whichever is given first" {
  start = each("", "14/01/2016 09:00 - créé\n")
  first = "{start}13/03/2024 09:00 - Awa: un\n13/03/2024 10:00 - Awa: deux"
  second = "{start}13/03/2024 10:00 - Ibou: trois\n13/03/2024 11:00 - Awa: quatre"
  expect merged([first, second]).ends_with("un|deux|trois|quatre")
  expect merged([second, first]).ends_with("un|deux|trois|quatre")
}

test "messages from different seconds are both kept, in order, whichever export is given first" {
  first = "[13/03/2024 10:00:05] Awa: waaw\n[13/03/2024 10:00:20] Ibou: Tu viens ?"
  second = "[13/03/2024 10:00:20] Ibou: Tu viens ?\n[13/03/2024 10:00:50] Awa: waaw"
  expect merged([first, second]) == "waaw|Tu viens ?|waaw"
  expect merged([second, first]) == "waaw|Tu viens ?|waaw"
}

test "a deleted, edited or attached message is kept once, in the words of one language" {
  in_french = """
    13/03/2024 09:00 - Awa: Ce message a été supprimé
    13/03/2024 09:00 - Awa: Ce message a été supprimé
    13/03/2024 09:01 - Awa: Je viens <Ce message a été modifié>
    13/03/2024 09:02 - Maison: Vous avez supprimé ce message
    13/03/2024 09:03 - Awa: IMG-20240313-WA0001.jpg (fichier joint)
    Le baptême
    13/03/2024 09:04 - Awa: IMG-20240313-WA0002.jpg (fichier joint)
    """
  in_english = """
    3/13/24, 9:00 AM - Awa: This message was deleted
    3/13/24, 9:00 AM - Awa: This message was deleted
    3/13/24, 9:01 AM - Awa: Je viens <This message was edited>
    3/13/24, 9:02 AM - Maison: You deleted this message
    3/13/24, 9:03 AM - Awa: IMG-20240313-WA0001.jpg (file attached)
    Le baptême
    3/13/24, 9:04 AM - Awa: IMG-20240313-WA0003.jpg (file attached)
    """
  expect merged([in_french, in_english])
    == "{merged([in_french])}|IMG-20240313-WA0003.jpg (file attached)"
}

test "an iPhone's deleted message and GIF are kept once, and its two photos stay two" {
  in_french = """
    [13/03/2024 09:00:10] Awa: \u{200e}Ce message a été supprimé.
    \u{200e}[13/03/2024 09:01:20] Awa: \u{200e}GIF retiré
    \u{200e}[13/03/2024 09:02:05] Awa: \u{200e}image absente
    """
  in_english = """
    [3/13/24, 9:00:10 AM] Awa: \u{200e}This message was deleted.
    \u{200e}[3/13/24, 9:01:20 AM] Awa: \u{200e}GIF omitted
    \u{200e}[3/13/24, 9:02:40 AM] Awa: \u{200e}image omitted
    """
  expect merged([in_french, in_english]) == "{merged([in_french])}|\u{200e}image omitted"
}

test "an iPhone's attachment is the same with any kind of space before its colon" {
  space = each("", " ", "\u{a0}", "\u{202f}", "\u{2009}")
  (start, words) = ("[13/03/2024 09:00:10] Awa: ", each("pièce jointe", "attached"))
  text = "\u{200e}<{words}{space}: 1.jpg>"
  expect merged(["{start}{text}", "\u{200e}{start}\u{200e}<attached: 1.jpg>"]) == text
}

fn messages_of(text: Str) -> List<Message> { exports.read("chat.txt", text).messages }

fn added(saved: Str, export: Str) -> Text {
  adding(messages_of(saved), messages_of(export)).map(message => message.text).join("|")
}

test "where both have a message the saved record stays, even if the export starts earlier" {
  expect added(french, english) == "un|<Médias omis>|waaw|waaw|trois"
  expect added(english, french) == "un|\u{200e}image omitted|waaw|waaw|trois"
  expect adding(messages_of(english), messages_of(french))[1..] == messages_of(english)
}

test "a saved record only changes by gaining a second" {
  saved = messages_of(french)
  expect adding(saved, messages_of(english))[..3] == [
    saved[0],
    Message { ..saved[1], matched_second: some(some(30)) },
    Message { ..saved[2], matched_second: some(some(10)) },
  ]
}

test "a message that has since been edited or deleted stays, beside its new form" {
  new_form = each("Ce message a été supprimé", "Je viens demain <Ce message a été modifié>")
  reply = "\n13/03/2024 10:00 - Ibou: Waaw"
  expect added(
    "13/03/2024 10:00 - Awa: Je viens{reply}",
    "13/03/2024 10:00 - Awa: {new_form}{reply}",
  ) == "Je viens|{new_form}|Waaw"
}

test "saved records come first in their minute, unless the export shows otherwise" {
  saved = "13/03/2024 10:00 - Awa: gardé"
  older = "13/03/2024 09:00 - Ibou: un\n13/03/2024 10:00 - Ibou: deux"
  expect added(saved, older) == "un|gardé|deux"
  expect added(saved, "{older}\n{saved}") == "un|deux|gardé"
}

test "records that were cut off after a preamble can be added to" {
  whole = messages_of("avant\n{french}")
  expect adding(whole[..1], whole) == whole
}

test "a message that's said twice in a minute is added where the saved records lack it" {
  (waaw, question) = ("13/03/2024 10:00 - Awa: waaw\n", "13/03/2024 10:00 - Ibou: Tu viens ?\n")
  expect added(question + waaw, waaw + question + waaw) == "waaw|Tu viens ?|waaw"
  expect added(waaw + question, waaw + question + waaw) == "waaw|Tu viens ?|waaw"
  expect added(waaw + question + waaw, question + waaw + question)
    == "waaw|Tu viens ?|waaw|Tu viens ?"
}

table Word | text: Str {
  waaw     | "waaw"
  deedeet  | "déedéet"
  photo    | "<Médias omis>"
}

// What was said in two minutes, and whether each message was still on the phone when it was saved.
type Burst = List<(Word, Bool)> where it.size <= 12

fn line_in_burst(at: Int, word: Word, has_seconds: Bool) -> Text {
  (minute, second) = (at / 6, at % 6 * 10)
  if has_seconds {
    return "[13/03/2024 10:0{minute}:{second.zero_pad(2)}] Awa: {word.text}\n"
  }

  "13/03/2024 10:0{minute} - Awa: {word.text}\n"
}

test "an export with every saved message keeps its order, whichever ones were saved" (
  burst: Burst,
  saved_has_seconds: Bool,
  has_seconds: Bool,
) {
  var saved = "13/03/2024 09:00 - Awa: Salaam\n", whole = copy saved
  for at, (word, was_saved) in burst {
    if was_saved { saved.add(line_in_burst(at, word, saved_has_seconds)) }
    whole.add(line_in_burst(at, word, has_seconds))
  }

  expect added(saved, whole) == merged([whole])
}

test "late messages that were split off don't pull their export in among earlier ones" {
  earlier = exports.read("a.txt", "13/03/2024 10:00 - Maison: un\n13/03/2024 12:00 - Maison: deux")
  text = """
    13/03/2024 17:00 - Maison: trois
    13/03/2024 09:00 - Awa: quatre
    à demain
    13/03/2024 09:30 - cinq
    13/03/2024 11:00 - Awa: six
    13/03/2024 17:02 - Maison: sept
    """
  later =
    splits.at_named_lines(exports.read("b.txt", text), text, [Lines { first: 1, last: 6 }], none)
  expect later.messages.size == 5

  whole = earlier.messages + later.messages
  expect merge("Awa", [later, earlier]).messages == whole
  expect adding(earlier.messages, later.messages) == whole
  expect adding(later.messages, earlier.messages) == whole
}

test "pieces stay together, though their first is saved from another export" {
  (first, other) = ("13/03/2024 18:40 - Maison: un\n", "13/03/2024 18:40 - Ibou: trois\n")
  text = "{first}12/03/2024 21:15 - Awa: deux\n"
  pieces =
    splits.at_named_lines(exports.read("b.txt", text), text, [Lines { first: 2, last: 2 }], none)
  saved = adding(messages_of(first + other), pieces.messages)
  expect adding(saved, messages_of("13/03/2024 08:00 - Maison: zéro")).map(one => one.text)
    == ["zéro", "un", "deux", "trois"]
}
