import ./conversations
import ./exports

fn page_of(title: Str, text: Str) -> Text {
  page(conversations.merge(title, [exports.read("chat.txt", text)])).into_text()
}

test "each day has one heading, and each message its name, time and text" {
  html = page_of(
    "Famille",
    """

      3/13/24, 9:00 AM - Vous avez ajouté Ndèye
      3/13/24, 2:05 PM - Ndèye: Jërëjëf 🙏🏿

        à demain
      3/17/24, 12:01 AM - Ndèye: <Media omitted>
      """,
  )
  expect html.contains("Famille</h1><p>2 messages, 13 March 2024 to 17 March 2024</p>")
  expect html.contains("""
    <main>
    <h2>Wednesday 13 March 2024</h2>
    <article class='notice ink0'><time>09:00</time><p class='text' dir='auto'>Vous avez ajouté Ndèye</p></article>
    <article class='message ink1'><b><bdi>Ndèye</bdi></b> <time>14:05</time><p class='text' dir='auto'>Jërëjëf 🙏🏿

      à demain</p></article>
    <h2>Sunday 17 March 2024</h2>
    <article class='media ink1'><b><bdi>Ndèye</bdi></b> <time>00:01</time><p class='text' dir='auto'>&lt;Media omitted&gt;</p></article>
    </main>
    """)
}

test "markup in a title, a name or a message is shown and never run" {
  html = page_of("<script>", "<script>\n13/03/24, 10:00 - <script>: <script>")
  expect not html.contains("<script>")
  expect html.count("&lt;script&gt;") == 5
  expect html.contains("1 message, 13 March 2024<") and html.contains("Undated text")
}
