import ./helpers

fn texts(export: Str) -> List<Text> {
  read("chat.txt", export).messages.map(message => message.text)
}

test "a record has the message, and says where it came from" {
  export = read(
    "chat.txt",
    """
      3/19/24, 9:00 AM - Vous avez ajouté Ndèye
      3/20/24, 2:05 PM - Ndèye: Jërëjëf 🙏🏿
      1/14/23, 9:00 AM - Awa: collé

      """,
  )
  expect export.messages.map(message => json.encode(message)) == [
    `{"date":"2024-03-19","time":"09:00:00","kind":"notice","sender":null,`
      + `"text":"Vous avez ajouté Ndèye","export":"chat.txt","line":1,"pasted_lines":[],`
      + `"header":"3/19/24, 9:00 AM - ","ending":"\n"}`,
    `{"date":"2024-03-20","time":"14:05:00","kind":"message","sender":"Ndèye",`
      + `"text":"Jërëjëf 🙏🏿\n1/14/23, 9:00 AM - Awa: collé","export":"chat.txt","line":2,`
      + `"pasted_lines":[3],"header":"3/20/24, 2:05 PM - Ndèye: ","ending":"\n"}`,
  ]
}

test "text keeps its accents, emoji, blank lines and line endings" {
  text = each(
    "e\u{301} é ŋ 👨🏿‍👩🏿‍👧🏿 السلام عليكم",
    "\n\nun\n\n  deux \n\n",
    "un\r\ndeux\ntrois\rquatre\u{2028}cinq\r\n",
    "",
  )
  ending = each("\n", "\r\n")
  expect texts("\u{feff}13/03/24, 10:00 - Awa: {text}{ending}13/03/24, 10:01 - Ibou: fin")
    == [text, "fin"]
}

test "text before the first header is kept, with no date" {
  messages = read("chat.txt", "…la fin d'un message\n13/03/24, 10:00 - Awa: Salut\n").messages
  expect messages.map(message => message.kind) == [:preamble, :message]
  expect messages[0].text == "…la fin d'un message" and messages[0].date is none
}

test "an iPhone's paste stays in its message, even if it begins with a photo" {
  paste =
    "\u{200e}[14/01/2023 09:00:00] Ibou: \u{200e}image omitted\n[14/01/2023 09:01:00] Ibou: vieux"
  expect texts("[13/03/2024 10:00:00] Awa: {paste}\n[13/03/2024 10:05:00] Maam: Waaw")
    == [paste, "Waaw"]
}

test "a name in the text never becomes the sender" {
  messages = read(
    "chat.txt",
    """
      13/03/24, 10:00 - Maison: C'est Awa: j'ai le téléphone
      13/03/24, 10:01 - Vous avez ajouté Ibou
      """,
  ).messages
  expect messages[0].sender == "Maison" and messages[1].sender is none
}

test "the user can give the order" {
  text = "03/04/24, 10:00 - Awa: Salut"
  expect read("chat.txt", text) fails Undecided.ambiguous(_)
  expect read("chat.txt", text, :day_first).messages[0].date == Date.of(2024, 4, 3)
  expect read("chat.txt", text, :month_first).messages[0].date == Date.of(2024, 3, 4)
  expect read("chat.txt", text, :year_first) fails Undecided.impossible(:year_first, 1)
  expect read("chat.txt", "Salut", :day_first) fails Undecided.no_headers
}

test "a damaged export is refused, or read with nothing lost" (cuts: List<(u8, Text)>) {
  var chars = """
    \u{feff}13/03/24, 10:00 - Awa: é\r
    14/01/23, 9:00 PM - Ibou:
    \u{200e}[14/03/24 10:00:01] Awa: \u{200e}image omitted
    ١٥/٣/٢٤، ٢:٠٥ م - « x
    """.char_list()
    .map(c => "{c}")
  for (position, replacement) in cuts { chars[Int(position) % chars.size] = replacement }
  text = chars.join("")
  export = read("chat.txt", text) catch _ { return }
  expect helpers.written(export.messages) == text
}
