// Exports that overlap, with and without seconds and in either language.
import server/scenarios { write_file }
import ./command {
  check_adds, check_saves, check_would_lose, files_of_awa, records_of_awa, run_with, saved,
  with_tool,
}
import ./samples { in_english, in_french, waaw_at_05, waaw_at_50, waaw_without_seconds }

test "a message isn't replaced by one from another second, and all the exports give both"
    with scenarios {
  with_tool(() => {
    check_saves([waaw_at_05], 1)
    check_would_lose([waaw_at_50])
    check_saves([waaw_without_seconds, waaw_at_50, waaw_at_05], 2)
  })
}

test "an export without seconds doesn't let one second's message replace another's" with scenarios {
  with_tool(() => {
    check_saves([waaw_at_05], 1)
    check_would_lose([waaw_without_seconds, waaw_at_50])
    check_saves([waaw_without_seconds], 1)
    check_would_lose([waaw_at_50])
  })
}

test "a record without seconds is saved with those that another export gave it" with scenarios {
  with_tool(() => {
    check_saves([waaw_without_seconds, waaw_at_05], 1)
    expect saved("o/Awa.jsonl")
      == `{"date":"2024-03-13","time":"10:00:00","kind":"message","sender":"Awa","text":"waaw",`
        + `"export":"0/WhatsApp Chat with Awa.txt","line":1,"pasted_lines":[],`
        + `"header":"13/03/2024 10:00 - Awa: ","ending":"\n","matched_second":5}`
        + "\n"
  })
}

test "a record that an earlier version saved has the seconds of its header" with scenarios {
  with_tool(() => {
    check_saves([waaw_at_05], 1)
    write_file(
      "o/Awa.jsonl",
      `{"date":"2024-03-13","time":"10:00:00","kind":"message","sender":"Awa","text":"waaw",`
        + `"export":"_chat.txt","line":1,"pasted_lines":[],`
        + `"header":"[13/03/2024 10:00:00] Awa: ","ending":"\n"}`
        + "\n",
    )
    check_would_lose([waaw_at_05])
    check_saves([waaw_at_05, "[13/03/2024 10:00:00] Awa: waaw\n"], 2)
  })
}

test "a saved message is known in another language, and saved doubles are left alone"
    with scenarios {
  with_tool(() => {
    french = "13/03/2024 09:00 - Awa: IMG-1.jpg (fichier joint)\r\nLe baptême\r\n"
    english = "3/13/24, 9:00 AM - Awa: IMG-1.jpg (file attached)\nLe baptême\n"
    check_saves([french], 1)
    first = saved("o/Awa.jsonl")
    check_saves([english], 1)

    write_file("o/Awa.jsonl", first + saved("o/Awa.jsonl"))
    check_would_lose([french, english])
  })
}

test "an iPhone's attachment is saved once after a change of language, as it was exported"
    with scenarios {
  with_tool(() => {
    french = """
      [13/03/2024 10:00:00] Awa: Salut\r
      \u{200e}[13/03/2024 10:01:00] Awa: \u{200e}<pièce jointe\u{a0}: 00000012-PHOTO.jpg>\r
      \u{200e}[13/03/2024 10:02:00] Awa: \u{200e}<pièce jointe : 00000013-PHOTO.jpg>\r

      """
    english = """
      [3/13/24, 10:00:00 AM] Awa: Salut\r
      \u{200e}[3/13/24, 10:01:00 AM] Awa: \u{200e}<attached: 00000012-PHOTO.jpg>\r
      \u{200e}[3/13/24, 10:02:00 AM] Awa: \u{200e}<attached: 00000014-PHOTO.jpg>\r

      """
    check_saves([french, english], 4)
    photo = records_of_awa()[1]
    expect photo.kind == :message
    expect photo.text == "\u{200e}<pièce jointe\u{a0}: 00000012-PHOTO.jpg>"
  })
}

// Awa sent the same thing at each of these seconds of one minute.
const seconds_sent: [Int; 4] = [0, 5, 5, 50]

// An export that has some of those messages, with a bit for each.
data Glimpse { messages: SomeSent, has_seconds: Bool }
type SomeSent = Int where 1 <= it <= 15
type Glimpses = List<Glimpse> where 1 <= it.size <= 3
type GlimpseRuns = List<Glimpses> where it.size <= 4

fn seconds_of(messages: Int) -> List<Int> {
  [0, 1, 2, 3].filter(at => ((messages >> at) & 1) == 1).map(at => seconds_sent[at])
}

fn Glimpse.text(self, is_photo: Bool) -> Text {
  (iphone, android) = if is_photo {
    ("\u{200e}image omitted", "<Médias omis>")
  } else {
    ("waaw", "waaw")
  }

  lines = seconds_of(@messages).map(second => {
    if @has_seconds {
      "[3/13/24, 10:00:{second.zero_pad(2)} AM] Awa: {iphone}\n"
    } else {
      "13/03/2024 10:00 - Awa: {android}\n"
    }
  })

  lines.join("")
}

// True if the export could have come from a chat with messages at just these seconds.
fn Glimpse.fits(self, chat: [Int]) -> Bool {
  own = seconds_of(@messages)
  if not @has_seconds { return own.size <= chat.size }
  own.all(second => own.count(other => other == second) <= chat.count(other => other == second))
}

// Tries every chat, and returns the size of the shortest that all these exports could be from.
fn fewest_messages(glimpses: [Glimpse]) -> Int {
  chats = List.filled_by(16, messages => seconds_of(messages))
  chats.filter(chat => glimpses.all(one => one.fits(chat))).map(chat => chat.size).min()
    else panic("they all fit the whole chat")
}

test "every run saves as many messages as its exports show, unless earlier runs showed more" (
  runs: GlimpseRuns,
  is_photo: Bool,
) with scenarios {
  with_tool(() => {
    var accepted = List<Glimpse>()
    for glimpses in runs {
      texts = glimpses.map(one => one.text(is_photo))
      if fewest_messages(accepted + glimpses) > fewest_messages(glimpses) {
        check_would_lose(texts.map(text => text[..]))
      } else {
        check_saves(texts.map(text => text[..]), fewest_messages(glimpses))
        accepted.extend(glimpses)
      }
    }
  })
}

test "exports that are added one at a time give as many messages as one run with all of them" (
  runs: GlimpseRuns,
  is_photo: Bool,
) with scenarios {
  with_tool(() => {
    var so_far = List<Glimpse>()
    for glimpse in runs.flat_map(glimpses => glimpses) {
      expect run_with("--add", in_french, glimpse.text(is_photo)).exit_code == 0
      so_far.push(glimpse)
      count = fewest_messages(so_far)
      expect saved("o/Awa.jsonl").count("\n") == count
      expect saved("o/Awa.html").count("<article ") == count

      before = files_of_awa()
      check_adds(run_with("--add", in_english, glimpse.text(is_photo)), "0 records, making {count}")
      expect files_of_awa() == before
    }
  })
}
