const android = "12/03/2024, 14:05 - "
const iphone = "[12/03/2024 14:05:09] "

fn shown(line: Str) -> Text {
  content = read(line, stamps.read(line) else panic("the test's line has a stamp"))
  "{content.kind.name}|{sender(content.label) else "nobody"}|{content.text}"
}

test "a message has a sender, and its text may have more colons" {
  expect shown("{android}Ndèye: Rappel: 15:00 🙏🏿") == "message|Ndèye|Rappel: 15:00 🙏🏿"
  expect shown("{android}Awa\u{a0}:  salut ") == "message|Awa| salut "
  expect shown("{android}Awa:") == "message|Awa|"
  expect shown("{android}Moussa \"Baye\" Diop: waaw") == "message|Moussa \"Baye\" Diop|waaw"
  expect shown("{iphone}\u{202a}+221 77 000 00 00\u{202c}: allô")
    == "message|+221 77 000 00 00|allô"
}

test "an Android notice names nobody, even if it says who acted or quotes a colon" {
  notice = each(
    "Messages and calls are end-to-end encrypted.",
    "Vous avez ajouté Fatou",
    "Awa changed the subject from \"Famille\" to \"Tabaski: 2024\"",
    "Awa a créé le groupe « Tabaski : 2024 »",
  )
  expect shown("{android}{notice}") == "notice|nobody|{notice}"
}

test "an iPhone notice is told by its mark" {
  expect shown("{iphone}Famille: \u{200e}Awa left") == "notice|Famille|\u{200e}Awa left"
  expect shown("\u{200e}{iphone}Awa: \u{200e}<attached: 1.jpg>")
    == "message|Awa|\u{200e}<attached: 1.jpg>"
}

test "a placeholder is media in any language, but typed words aren't" {
  expect shown("{android}Awa: <Médias omis>") == "media|Awa|<Médias omis>"
  expect shown("\u{200e}{iphone}Awa: \u{200e}image omitted") == "media|Awa|\u{200e}image omitted"
  expect shown("{iphone}Awa: image omitted") == "message|Awa|image omitted"
  expect shown("{android}Awa: <3") == "message|Awa|<3"
}

test "a name keeps all that can be seen of it, and loses the padding around it" {
  name = each("Nde\u{300}ye", "👩🏿‍🍳", "Awa:)", "Awa\u{a0}Diop", "~", "عائشة", "Ibou « Baye »")
  (before, after) = (each("", "\u{200e}\u{202a}"), each("", "\u{202f}", "\u{202c} "))
  expect shown("{each(android, iphone)}{before}{name}{after}: Fatou: c'est moi")
    == "message|{name}|Fatou: c'est moi"
}

// A word of a name. Any quotation that it opens, it also closes.
type NameWord = plain(Ending) | marked(Ending, Quotes) | quoted(Ending, Quotes)

table Ending       | text: Str {
  letter           | "Moussa"
  digit            | "5"
  accent           | "Fané"
  combining_accent | "Fane\u{301}"
  arabic           | "عائشة"
  arabic_digit     | "٥"
}

table Quotes | open: Str | close: Str {
  straight   | "\""      | "\""
  curly      | "“"       | "”"
  low        | "„"       | "“"
  french     | "«\u{a0}" | "\u{a0}»"
  angled     | "»"       | "«"
}

fn NameWord.text(self) -> Text {
  match self {
    :plain(word) => "{word.text}"
    :marked(word, quotes) => "{word.text}{quotes.close.trim_prefix("\u{a0}")}"
    :quoted(word, quotes) => "{quotes.open}{word.text}{quotes.close}"
  }
}

test "a name sends messages and appears in notices, whatever quotation marks end its words" (
  first: NameWord,
  others: [NameWord],
  quotes: Quotes,
) {
  name = first.text() + others.map(word => " {word.text()}").join("")
  subject = "{quotes.open}Tabaski: 2024{quotes.close}"
  for stamp in [android, iphone] {
    expect shown("{stamp}{name}: {subject}") == "message|{name}|{subject}"
    expect shown("{stamp}{name}:") == "message|{name}|"
  }

  notice = "{name} a changé le sujet en {subject}"
  expect shown("{android}{notice}") == "notice|nobody|{notice}"
}

test "a lone quotation mark after anything but a letter or digit opens a quotation" {
  name = each("Moussa \"Baye", "\"Moussa", "Awa 🌺\"", "Awa ❤\u{fe0f}\"")
  expect shown("{android}{name}: salut") == "notice|nobody|{name}: salut"
}
