import ./contents { Kind }
import ./conversations
import ./exports

fn page_of(title: Str, text: Str) -> Text {
  page(conversations.merge(title, [exports.read("chat.txt", text)])).into_text()
}

test "each day has one heading, and each message its name, time and text" {
  html = page_of(
    "Famille",
    """

      3/13/24, 9:00 AM - Vous avez ajouté Ndèye
      3/13/24, 2:05 PM - Ndèye: Jërëjëf 🙏🏿

        à demain
      3/17/24, 12:01 AM - Ndèye: <Media omitted>
      """,
  )
  expect html.contains("Famille</h1><p>2 messages, 13 March 2024 to 17 March 2024</p>")
  expect html.contains("""
    <main>
    <h2>Wednesday 13 March 2024</h2>
    <article class='notice ink0'><time>09:00</time><p class='text' dir='auto'>Vous avez ajouté Ndèye</p></article>
    <article class='message ink1'><b><bdi>Ndèye</bdi></b> <time>14:05</time><p class='text' dir='auto'>Jërëjëf 🙏🏿

      à demain</p></article>
    <h2>Sunday 17 March 2024</h2>
    <article class='media ink1'><b><bdi>Ndèye</bdi></b> <time>00:01</time><p class='text' dir='auto'>&lt;Media omitted&gt;</p></article>
    </main>
    """)
}

test "markup in a title, a name or a message is shown and never run" {
  html = page_of("<script>", "<script>\n13/03/24, 10:00 - <script>: <script>")
  expect not html.contains("<script>")
  expect html.count("&lt;script&gt;") == 5
  expect html.contains("1 message, 13 March 2024<") and html.contains("Undated text")
}

fn unescaped(markup: Str) -> Text {
  expect not markup.has('<') and not markup.has('\r')  // A browser would read a CR as an LF.
  var text = "{markup}"
  for (name, c) in [("lt", "<"), ("gt", ">"), ("quot", "\""), ("#39", "'"), ("#13", "\r")] {
    text = text.replace("&{name};", c)
  }

  text.replace("&amp;", "&")
}

fn between(markup: Str, start: Str, end: Str) -> Text? {
  unescaped((try markup.cut_text(start).1).cut_text(end).0)
}

// What someone reading the page learns about a message.
data Seen { day: Text?, time: Text?, sender: Text?, text: Text? }

fn seen_on(html: Str) -> List<Seen> {
  var seen = List<Seen>(), day: Text? = none
  for part in html.split_text("</article>") {
    if not part.contains("<article") { continue }
    day = between(part, "<h2>", "</h2>") else day
    seen.push(Seen {
      day,
      time: between(part, "<time>", "</time>"),
      sender: between(part, "<bdi>", "</bdi>"),
      text: between(part, "<p class='text' dir='auto'>", "</p>"),
    })
  }

  seen
}

table Day  | number: Int | heading: Str {
  tabaski  | 17          | "Monday 17 June 2024"
  next_day | 18          | "Tuesday 18 June 2024"
  sunday   | 23          | "Sunday 23 June 2024"
}

table Words | text: Str {
  nothing   | ""
  spaces    | " \u{200e}\n"
  waaw      | "waaw"
  family    | "e\u{301} 👨🏿‍👩🏿‍👧🏿\r\n\n  ŋ\r"
  tags      | "</p></article><h2>&lt; \"l'été\" &"
}

data Sent { day: Day, time: time.TimeOfDay, kind: Kind, sender: Words?, words: Words }

test "every message reads back from the page, under its own day" (first: Sent, rest: [Sent]) {
  var messages = List<Message>(), expected = List<Seen>()
  for sent in [first] + rest {
    (sender, text) = (sent.sender.map(name => "{name.text}"), "{sent.words.text}")
    messages.push(Message {
      date: Date.of(2024, 6, sent.day.number),
      time: sent.time,
      kind: sent.kind,
      sender,
      text,
      export: "chat.txt",
      line: 1,
      header: "",
      ending: "",
    })

    if sent.kind == :preamble and sent.words is :nothing | :spaces { continue }
    clock = "{sent.time}"
    expected.push(Seen { day: "{sent.day.heading}", time: "{clock[..5]}", sender, text })
  }

  html = page(Conversation { title: "<article >", messages }).into_text()
  expect seen_on(html) == expected
  expect entries_on(html) == expected.size and entries_for(messages) == expected.size
}
