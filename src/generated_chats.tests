// Makes up a family's chat, writes it as each phone would, and compares what's read with what was
// said. Nothing here calls the reader's own code to work out an answer.
import random
import time { Date }
import ./conversations
import ./exports
import ./readings
import ./reports
import ./stamps { Order }

table Phone       | order: Order {
  french          | :day_first
  french_in_words | :day_first
  american        | :month_first
  wolof           | :day_first
  canadian        | :year_first
  french_iphone   | :day_first
  american_iphone | :month_first
}

table Pause   | length: Duration {
  same_minute | 0s
  minutes     | 3m
  hours       | 7h
  day         | 24h
  week        | 170h
  month       | 744h
  year        | 8000h
}

table Person | label: Str {
  awa        | "Awa"
  ndeye      | "Ndèye 🌺"
  number     | "+221 77 000 00 00"
}

table Words | text: Str {
  greeting  | "Nanga def?"
  colon     | "Rappel: 15:00 à Thiès"
  verses    | "un 🙏🏿\n\n  deux\n"
  media     | "<Media omitted>"
}

data Turn { pause: Pause, person: Person, words: Words }
data Said { at: Moment, sender: Text?, text: Text, is_notice: Bool = false }

// Something to paste under a turn: messages from an earlier year, as some phone exported them.
data Paste { phone: Phone, days_before_chat: Age, count: Count }
type Age = Int where 400 <= it <= 2000
type Count = Int where 1 <= it <= 4
type DayOfYear = Int where 0 <= it < 366

fn header(phone: Phone, at: Moment) -> Text {
  date = time.date(at)
  clock = time.time_of_day(at)
  (day, month, minute) = (date.day.zero_pad(2), date.month.zero_pad(2), clock.minute.zero_pad(2))
  (hour, half_hour, is_am) = (clock.hour.zero_pad(2), (clock.hour + 11) % 12 + 1, clock.hour < 12)
  second = clock.second.zero_pad(2)
  short = "{date.month}/{date.day}/{date.year % 100}"
  half = if is_am { "AM" } else { "PM" }
  wolof_half = if is_am { "Sub" } else { "Ngo" }
  french_half = if is_am {
    "du matin"
  } else if clock.hour < 18 {
    "de l’après-midi"
  } else {
    "du soir"
  }

  match phone {
    :french => "{day}/{month}/{date.year} à {hour}:{minute} - "
    :french_in_words => "{day}/{month}/{date.year}, {half_hour}:{minute} {french_half} - "
    :american => "{short}, {half_hour}:{minute}\u{202f}{half} - "
    :wolof => "{day}-{month}-{date.year}, {half_hour}:{minute} {wolof_half} - "
    :canadian => "{date.year}-{month}-{day} {hour} h {minute} - "
    :french_iphone => "[{day}/{month}/{date.year} {hour}:{minute}:{second}] "
    :american_iphone => "[{short}, {half_hour}:{minute}:{second} {half}] "
  }
}

fn start_on(day: DayOfYear) -> Moment {
  (Date.of(2020, 1, 1) else panic("that's a date")).start_of_day() + 24h * day + 9h
}

fn chat(day: DayOfYear, turns: [Turn]) -> List<Said> {
  var said: List<Said> = [Said { at: start_on(day), sender: "Maam", text: "Salaam" }]
  for turn in turns.first_items(40) {  // Two-digit years run out after 2069.
    at = said[said.size - 1].at + turn.pause.length
    said.push(Said { at, sender: turn.person.label, text: turn.words.text })
  }

  said
}

fn exported(phone: Phone, said: [Said]) -> Text {
  said.map(one => "{written(phone, one)}\n").join("")
}

fn written(phone: Phone, one: Said) -> Text {
  label = if one.sender is some(name) { "{name}: " } else { "" }
  "{header(phone, one.at)}{label}{one.text}"
}

fn quotation(phone: Phone, one: Said) -> Text { "\n{written(phone, one).cut('\n').0}" }

// Checks that the chat is read exactly in its true order, and that it's never read in another.
fn check(phone: Phone, said: [Said]) {
  text = exported(phone, said)
  expect heard(exports.read("chat.txt", text, phone.order).messages) == said

  export = exports.read("chat.txt", text) catch readings.Undecided(why) {
    expect why is :ambiguous(_)
    expect said.count(one => time.date(one.at).day > 12) == 0
    return
  }

  expect heard(export.messages) == said
}

fn heard(messages: [exports.Message]) -> List<Said> {
  messages.map(message => Said {
    at: (message.date else panic("it has a date")).at(message.time else panic("it has a time")),
    sender: message.sender,
    text: message.text,
    is_notice: message.kind == :notice,
  })
}

test "a chat with nothing pasted is read exactly" (phone: Phone, day: DayOfYear, turns: [Turn]) {
  check(phone, chat(day, turns))
}

test "messages from earlier years stay pasted, in any phone's style" (
  phone: Phone,
  day: DayOfYear,
  turns: [(Turn, Paste?)],
) {
  var said = chat(day, turns.map(((turn, _)) => turn))
  for at in 1..said.size {
    paste = turns[at - 1].1 else continue
    for i in 0..paste.count {
      sent = start_on(day) - 24h * paste.days_before_chat + 5h * i
      said[at].text.add("\n{header(paste.phone, sent)}Ibou: vieux {at} {i}")
    }
  }

  check(phone, said)
}

// The line of a message or a photo. An iPhone marks a photo's line, and its text.
fn line_of(phone: Phone, at: Moment, is_photo: Bool) -> Text {
  mark = if phone is :french_iphone | :american_iphone { "\u{200e}" } else { "" }
  if not is_photo { return "{header(phone, at)}Ibou: vieux" }
  "{mark}{header(phone, at)}Ibou: {mark}<attached: 1.jpg>"
}

test "what someone sent is never a notice, even if it's all a paste, or begins the file" (
  phone: Phone,
  day: DayOfYear,
  paste: Paste,
  are_photos: [Bool; 5],
  has_byte_order_mark: Bool,
) {
  sent = start_on(day) - 24h * paste.days_before_chat
  pasted = List
    .filled_by(paste.count, i => line_of(paste.phone, sent + 5h * i, are_photos[i + 1]))
    .join("\n")
  text = """
    {if has_byte_order_mark { "\u{feff}" } else { "" }}{line_of(phone, start_on(day), are_photos[0])}
    {header(phone, start_on(day) + 1h)}Awa: {pasted}
    """

  messages = exports.read("chat.txt", text, phone.order).messages
  expect messages.map(message => message.kind) == [:message, :message]
  expect messages[1].text == pasted
}

test "a line quoted from the same chat stays pasted" (
  phone: Phone,
  day: DayOfYear,
  turns: [(Turn, u8?)],
) {
  var said = chat(day, turns.map(((turn, _)) => turn))
  for at in 1..said.size {
    quoted = said[Int(turns[at - 1].1 else continue) % at]
    if quoted.at == said[at].at { continue }  // It isn't older, and may as well be sent again.
    said[at].text.add(quotation(phone, quoted))
  }

  check(phone, said)
}

// How much later a message is dated than the header before it.
table Shift    | minutes: Int {
  same         | 0
  one_later    | 1
  four_later   | 4
  six_later    | 6
  hours_later  | 420
  one_earlier  | -1
  four_earlier | -4
  five_earlier | -5
}

// Adds a message as the export's reader should see it. It gets a record of its own, unless it's
// older than the header before it and repeats an earlier line.
fn deliver(edit said: List<Said>, phone: Phone, shift: Shift, sender: Str, text: Str) {
  last = said.size - 1
  at = said[last].at + 1m * shift.minutes
  is_repeat = said.any(one => {
    one.at == at and one.sender == sender and one.text.cut('\n').0 == text.cut('\n').0
  })

  if shift.minutes < 0 and is_repeat {
    said[last].text.add("\n{header(phone, at)}{sender}: {text}")
  } else {
    said.push(Said { at, sender, text })
  }
}

test "a long busy chat has a record for each message, with or without pastes" (
  phone: Phone,
  day: DayOfYear,
  has_pastes: Bool,
  seed: u64,
) {
  var rng = random.new(seed), said = chat(day, [])
  for at in 0..40 {
    person = Person.all[rng.below(Person.all.size)]
    words = Words.all[rng.below(Words.all.size)]
    deliver(edit said, phone, Shift.all[rng.below(Shift.all.size)], person.label, words.text)
    for _ in 0..rng.below(3) { deliver(edit said, phone, :same, person.label, words.text) }

    last = said.size - 1
    if has_pastes and rng.below(4) == 0 {
      stamp = header(Phone.all[rng.below(Phone.all.size)], start_on(day) - 24h * (400 + at))
      said[last].text.add("\n{stamp}Ibou: vieux")
    }

    quoted = said[max(last - rng.below(6), 0)]
    if has_pastes and rng.below(3) == 0 and quoted.at < said[last].at {
      said[last].text.add(quotation(phone, quoted))
    }
  }

  check(phone, said)
}

test "every short run of photos and late messages has a record for each" {
  set_time_limit(120s)
  var said: List<Said> = [Said { at: start_on(12), sender: "Maison", text: "<Médias omis>" }]
  for at in 0..4 {
    shift = each(Shift.same, :four_later, :four_earlier)
    (sender, text) = each(("Maison", "<Médias omis>"), ("Ndèye", "message {at}"))
    deliver(edit said, :french, shift, sender, text)
  }

  check(:french, said)
}

// The part of a chat that was on the phone when it was saved, between two of its messages' times.
data Saving { phone: Phone, one_end: u8, other_end: u8 }

fn Saving.has(self, said: [Said], one: Said) -> Bool {
  (a, b) = (said[Int(@one_end) % said.size].at, said[Int(@other_end) % said.size].at)
  min(a, b) <= one.at <= max(a, b)
}

test "a chat that was saved several times is put together with each message once, in order" (
  day: DayOfYear,
  turns: [Turn],
  savings: [Saving],
) {
  said = chat(day, turns)
  var group = List<exports.Export>()
  for saving in savings {
    text = exported(saving.phone, said.filter(one => saving.has(said, one)))
    group.push(exports.read("chat.txt", text, saving.phone.order))
  }

  expect heard(conversations.merge("Famille", group).messages)
    == said.filter(one => savings.any(saving => saving.has(said, one)))
}

test "a chat whose exports are added in any order has each message once, in order" (
  day: DayOfYear,
  turns: [Turn],
  savings: [Saving],
) {
  said = chat(day, turns)
  var saved = List<exports.Message>()
  for saving in savings {
    text = exported(saving.phone, said.filter(one => saving.has(said, one)))
    messages = exports.read("chat.txt", text, saving.phone.order).messages
    saved = conversations.adding(saved, messages)
    expect conversations.adding(saved, messages) == saved
  }

  expect heard(saved) == said.filter(one => savings.any(saving => saving.has(said, one)))
}

// An export that has some messages from before the last export, and then new ones on either side
// of an hour's silence.
data Window { phone: Phone, new: Count, overlap: Count }

test "overlapping exports are put together in the chat's order, wherever they're cut" (
  day: DayOfYear,
  windows: [Window; 3],
  seed: u64,
) {
  var rng = random.new(seed), said = List<Said>(), group = List<exports.Export>()
  var at = start_on(day)
  for window in windows {
    start = max(said.size - window.overlap, 0)
    for number in 0..2 * window.new {
      at += if number == window.new { 1h } else { 1s * [0, 0, 10, 25, -60][rng.below(5)] }
      said.push(Said { at, sender: "Awa", text: "message {said.size}" })
    }

    export = exports.read("chat.txt", exported(window.phone, said[start..]), window.phone.order)
    group.push(export)
  }

  rng.shuffle(edit group)
  expect conversations.merge("Famille", group).messages.map(message => message.text)
    == said.map(one => one.text)
}

// The words that a phone writes into a message, in its own language.
table Wording | french: Str                     | english: Str {
  deleted     | "Ce message a été supprimé"     | "This message was deleted"
  you_deleted | "Vous avez supprimé ce message" | "You deleted this message"
  edited      | "<Ce message a été modifié>"    | "<This message was edited>"
  attached    | "(fichier joint)"               | "(file attached)"
  gif         | "GIF retiré"                    | "GIF omitted"
}

fn Phone.is_iphone(self) -> Bool { self is :french_iphone | :american_iphone }

fn Phone.is_french(self) -> Bool {
  self is :french | :french_in_words | :canadian | :french_iphone
}

fn Phone.mark(self) -> Str {
  if @is_iphone() { "\u{200e}" } else { "" }
}

fn Phone.says(self, words: Wording) -> Str {
  if @is_french() { words.french } else { words.english }
}

// Returns the texts of messages that are all different, as this phone writes them. `space` is the
// one that it puts before a colon in French.
fn different_texts(phone: Phone, space: Str) -> List<Text> {
  (mark, stop) = (phone.mark(), if phone.is_iphone() { "." } else { "" })
  attached = phone.says(:attached)
  photo = match phone {
    :french_iphone => "\u{200e}image absente"
    :american_iphone => "\u{200e}image omitted"
    else => if phone.is_french() { "<Médias omis>" } else { "<Media omitted>" }
  }

  var texts: List<Text> = ["Je viens", "Je viens.", "IMG-1.jpg"]
  for first_line in [
    "{mark}IMG-1.jpg {attached}{stop}",
    "{mark}IMG-2.jpg {attached}",
    "Mon CV.pdf {attached}",
    "\u{200e}{phone.says(:gif)}{stop}",
    "{photo}",
  ] {
    texts.extend([first_line, "{first_line}\nLe baptême", "{first_line}\nLa Korité"])
  }

  // An iPhone's attachment ends its message, after any caption.
  opening = if phone.is_french() { "<pièce jointe{space}: " } else { "<attached: " }
  for caption in [
    "",
    "Le baptême ",
    "La Korité ",
    "Le baptême\nde Fatou ",
    "{photo}\nLe baptême ",
  ] {
    texts.extend(["1.jpg", "2.jpg", "CV: <1>.pdf"].map(name => "{caption}{mark}{opening}{name}>"))
  }

  for typed in ["<pièce jointe : 1.jpg>", "<attached: 1.jpg>"] {
    texts.extend(["{typed} hier", "{typed}\nhier", "Il y a {typed}."])
  }

  // Inside a sentence, the words were typed, and no phone translates them.
  for words in Wording.all {
    for typed in [words.french, words.english] {
      texts.extend(["Il y a {typed} ici", "{typed} hier", "IMG-1.jpg {typed} ?"])
      if words != :edited {
        texts.extend(["Regarde {typed}", "Regarde\nIMG-1.jpg {typed}"])
      }
    }
  }

  texts
    + texts.map(text => "{text} {mark}{phone.says(:edited)}{stop}")
    + [Wording.deleted, :you_deleted].map(words => "{mark}{phone.says(words)}{stop}")
}

// Reads an export of one message. An iPhone marks the line of an attachment.
fn export_of(phone: Phone, text: Str) -> exports.Export {
  is_attachment =
    text.starts_with("\u{200e}") and not text.contains("deleted") and not text.contains("supprimé")
  line = "{if is_attachment { phone.mark() } else { "" }}{header(phone, start_on(12))}Awa: {text}\n"
  exports.read("chat.txt", line, phone.order)
}

test "any two phones' exports have a message once if it's the same, and twice if it isn't" {
  phones = [Phone.french, :american, :french_iphone, :american_iphone]
  (phone, other_phone) = (each(phones), each(phones))
  firsts = different_texts(phone, "\u{a0}").map(text => export_of(phone, text))
  seconds = different_texts(other_phone, " ").map(text => export_of(other_phone, text))
  for at, first in firsts {
    for other_at, second in seconds {
      expected = first.messages + if at == other_at { [] } else { second.messages }
      expect conversations.merge("Awa", [first, second]).messages.map(one => (one.kind, one.text))
        == expected.map(one => (one.kind, one.text))
    }
  }
}

// Returns a message for each of some days in a row, in one month.
fn daily(month: Int, first_day: Int, last_day: Int) -> List<Said> {
  List.filled_by(last_day - first_day + 1, days => {
    date = Date.of(2024, month, first_day + days) else panic("that's a date")
    Said { at: date.start_of_day() + 9h, sender: "Maam", text: "Salaam" }
  })
}

type EarlyDay = Int where 1 <= it <= 11
type EarlyMonth = Int where 1 <= it <= 11

test "with no day above 12, a daily chat is decided once it starts on another month" (
  phone: Phone,
  month: EarlyMonth,
  first_day: EarlyDay,
  last_day: EarlyDay,
) {
  one_month = daily(month, first_day, 12)
  if phone.order != :year_first {
    expect exports.read("a", exported(phone, one_month)) fails readings.Undecided.ambiguous(_)
  }

  said = one_month + daily(month + 1, 1, last_day)
  expect heard(exports.read("chat.txt", exported(phone, said)).messages) == said
}

// An Android phone's notice names nobody. An iPhone's has the group's name, and a mark.
fn notice(phone: Phone, at: Moment, text: Str) -> Said {
  if phone is :french_iphone | :american_iphone {
    Said { at, sender: "Famille", text: "\u{200e}{text}", is_notice: true }
  } else {
    Said { at, sender: none, text, is_notice: true }
  }
}

// Returns a chat with no silence of more than seven hours. It has late messages and notices, and no
// two of its lines are the same.
fn busy_chat(phone: Phone, day: DayOfYear, edit rng: random.Rng) -> List<Said> {
  var said = chat(day, [])
  for number in 0..1 + rng.below(30) {
    at = said[said.size - 1].at + 1m * Shift.all[rng.below(Shift.all.size)].minutes
    said.push(
      if rng.below(5) == 0 {
        notice(phone, at, "Awa a créé le groupe « Tabaski : {number} »")
      } else {
        Said { at, sender: Person.all[rng.below(Person.all.size)].label, text: "message {number}" }
      }
    )
  }

  said
}

test "notices get their own records, even if the first is dated after the chat" (
  phone: Phone,
  day: DayOfYear,
  until_export: Pause,
  seed: u64,
) {
  var rng = random.new(seed)
  said = busy_chat(phone, day, edit rng)
  encryption = notice(phone, said[0].at + until_export.length, "Les messages sont chiffrés.")
  check(phone, [encryption] + said)
}

// Adds up to four lines of another chat to the message. They're from one to five days before it.
fn paste_recent(edit holder: Said, phone: Phone, edit rng: random.Rng) {
  var sent = holder.at - 36h - 1m * rng.below(3 * 24 * 60)
  for _ in 0..1 + rng.below(4) {
    holder.text.add("\n{header(phone, sent)}Ibou: de l'autre groupe {rng.below(1_000_000)}")
    sent += 1m * [0, 1, 3, 200][rng.below(4)]
  }
}

test "the last few days of another chat stay pasted in a busy one, in any phone's style" (
  phone: Phone,
  other_phone: Phone,
  day: DayOfYear,
  seed: u64,
) {
  var rng = random.new(seed)
  var said = busy_chat(phone, day, edit rng)
  for edit one in said {
    if not one.is_notice and rng.below(4) == 0 {
      paste_recent(edit one, if rng.below(2) == 0 { phone } else { other_phone }, edit rng)
    }
  }

  check(phone, said)
}

test "a paste stays pasted, however many of its messages had arrived late" (
  phone: Phone,
  other_phone: Phone?,
  month: EarlyMonth,
  seed: u64,
) {
  var rng = random.new(seed)
  var said = busy_chat(phone, late_in_month(month), edit rng)

  // After a pause, the chat goes on. Then someone pastes what another chat said in that pause.
  var sent = said[said.size - 1].at + 24h
  resumed = sent + 72h
  for number in 0..rng.below(5) {
    said.push(Said { at: resumed + 1m * number, sender: "Maam", text: "Salaam {number}" })
  }

  var holder = Said { at: resumed + 5m, sender: "Awa", text: "Regarde" }
  for number in 0..1 + rng.below(40) {
    holder.text.add("\n{header(other_phone else phone, sent)}Ibou: de l'autre groupe {number}")
    sent += 1m * [-5, -4, -1, 0, 1, 6, 30][rng.below(7)]
  }

  said.extend([holder, Said { at: holder.at + 1m * rng.below(7), sender: "Maam", text: "Waaw" }])
  check(phone, said)
}

// The next four tests set a typed future date against a paste, where one is clearly likelier.
// They begin after the 12th, since the extra lines can tip the order of a chat that has no such
// day.
fn late_in_month(month: EarlyMonth) -> DayOfYear { 31 * (month - 1) + 13 }

test "a paste from the chat's last silence stays pasted, if someone replies within minutes" (
  phone: Phone,
  other_phone: Phone,
  month: EarlyMonth,
  seed: u64,
) {
  var rng = random.new(seed), said = chat(late_in_month(month), [])
  for number in 0..1 + rng.below(8) {
    silence = [Pause.week, :month, :year][rng.below(3)].length
    var holder = Said { at: said[said.size - 1].at + silence, sender: "Awa", text: "Regarde" }
    paste_recent(edit holder, if rng.below(2) == 0 { phone } else { other_phone }, edit rng)
    reply = Said { at: holder.at + 1m * rng.below(7), sender: "Maam", text: "Waaw {number}" }
    said.extend([holder, reply])
  }

  check(phone, said)
}

type DaysAhead = Int where 7 <= it <= 400

test "a date that's typed for a week or more after the chat stays text, if someone replies at once" (
  phone: Phone,
  typed_style: Phone?,
  month: EarlyMonth,
  days_ahead: DaysAhead,
  has_colon: Bool,
  seed: u64,
) {
  var rng = random.new(seed)
  var said = busy_chat(phone, late_in_month(month), edit rng)
  stamp = header(typed_style else phone, said[said.size - 1].at + 24h * days_ahead)
  event = if has_colon { "Baptême: chez Maam" } else { "baptême" }

  after = 1 + rng.below(said.size)
  at = said[after - 1].at
  said.insert(after, Said { at, sender: "Awa", text: "Programme\n{stamp}{event}" })
  said.insert(after + 1, Said { at: at + 1m * rng.below(7), sender: "Maam", text: "Noté" })
  delay = said[after + 1].at - at
  for edit later in said[after + 2..] { later.at += delay }
  check(phone, said)
}

type DaysToEvent = Int where 1 <= it <= 400

test "an event that's typed for a later day stays text, if someone replies within two hours" (
  phone: Phone,
  month: EarlyMonth,
  days_ahead: DaysToEvent,
  seed: u64,
) {
  var rng = random.new(seed)
  var said = busy_chat(phone, late_in_month(month), edit rng)
  var at = said[said.size - 1].at
  event = at + 24h * days_ahead
  said.push(Said { at, sender: "Awa", text: "Programme\n{header(phone, event)}Baptême: chez Maam" })

  at += 1m * rng.below(120)
  for number in 0..1 + rng.below(10) {
    said.push(Said { at, sender: "Maam", text: "Noté {number}" })
    at += 1m * [-4, 0, 1, 6, 60][rng.below(5)]
  }

  // A message within hours of the event would look like the reply to a paste.
  until_resumed = [Pause.day, :week, :month, :year][rng.below(4)].length
  said.push(Said { at: event + until_resumed, sender: "Awa", text: "C'était beau" })
  check(phone, said)
}

// How someone types the dates of a list: as another phone would, or nearly as this one does.
type Typing = like(Phone) | other_a | other_h

fn typed_stamp(phone: Phone, typing: Typing, at: Moment) -> Text {
  stamp = header(phone, at)
  match typing {
    :like(other) if other != phone => header(other, at)
    :other_h if phone == :canadian => stamp.replace(" h ", ":")
    :other_h => stamp.cut(':').0 + "h" + (stamp.cut(':').1 else panic("it has a time"))
    _ if phone == :french => stamp.replace("à ", "")
    else => stamp.cut(' ').0 + " à " + (stamp.cut(' ').1 else panic("it has a time"))
  }
}

// A list of weekly turns, of which the first few may be over. Any three show their date order.
data Rota { typing: Typing, weeks_past: WeeksPast, weeks_to_come: WeeksToCome, until_reply: Pause }
type WeeksPast = Int where 0 <= it <= 3
type WeeksToCome = Int where 3 <= it <= 60
type Rotas = List<Rota> where 1 <= it.size <= 3

test "a list that's typed unlike the phone's dates stays text, if someone replies before its end" (
  phone: Phone,
  day: DayOfYear,
  rotas: Rotas,
  seed: u64,
) {
  var rng = random.new(seed)
  var said = busy_chat(phone, day, edit rng)
  for number, rota in rotas {
    at = said[said.size - 1].at + Pause.all[rng.below(Pause.all.size - 1)].length
    var holder = Said { at, sender: "Awa", text: "Tours de la tontine {number}" }
    for week in -rota.weeks_past..=rota.weeks_to_come {
      stamp = typed_stamp(phone, rota.typing, at + 168h * week + 6h)
      holder.text.add("\n{stamp}{Person.all[rng.below(Person.all.size)].label}: 10 000 F")
    }

    // The reply is six minutes before the last turn at the latest.
    delay = min(rota.until_reply.length, 168h * rota.weeks_to_come + 6h - 6m)
    said.extend([holder, Said { at: at + delay, sender: "Maam", text: "Waaw {number}" }])
  }

  check(phone, said)
}

test "a paste from the last silence stays with someone who has said more, however slow the reply" (
  phone: Phone,
  month: EarlyMonth,
  until_reply: Pause,
  seed: u64,
) {
  var rng = random.new(seed), said = chat(late_in_month(month), [])
  var holder = Said { at: said[0].at + Pause.week.length, sender: "Awa", text: "Regarde" }
  paste_recent(edit holder, phone, edit rng)
  said.extend([holder, Said { at: holder.at + until_reply.length, sender: "Awa", text: "Waaw" }])
  check(phone, said)
}

// Stamps that begin with a date and a time, but that the command can't read.
const unknown_stamps: List<Text> = [
  "13/03/2024 9:00 da manhã - ",
  "13/03/2024 às 09:00 - ",
  "13.03.24, 9:00 vorm. - ",
  "13.3.2024 klo 9.00 - ",
  "2024/3/13 上午9:00 - ",
  "2024. 3. 13. 오전 9:00 - ",
  "2024-03-13T09:00:00 ",
  "3/13/24, 9:00: ",
  "13/03/2024 - 9 h 00 - ",
  "13/03/2024, 24:05 - ",
  "13/03/2024, 21:00 du soir - ",
  "\u{feff}\u{200e}[13/03/2024, 2:00:05 de la nuit] ",
  "[13/03/2024 pukul 09.00.05] ",
  "\u{200f}١٣\u{200f}/٣\u{200f}/٢٠٢٤، ٩:٠٠ صباحا - ",
]

// Lines that don't begin with both.
const preamble_lines: List<Text> = [
  "Sauvegarde de la famille",
  "",
  "13/03/2024",
  "9:00 du matin",
  "Sauvegarde du 13/03/2024 9:00 - Awa",
  "13/03/2024 - sauvegarde faite à 9:00 - Awa",
  "13/03/2024 rdv 9:00",
  "13/03/2024 1500 francs",
  "77.12.34 10.50",
  "13/03/2024 45.50",
]

test "an export is refused just if it has a dated line before its first header" (
  phone: Phone,
  preamble: [u8],
  unknown: u8?,
  is_order_given: Bool,
) {
  lines = preamble.map(n => preamble_lines[Int(n) % preamble_lines.size] + "\n").join("")
  known = exported(phone, chat(12, []))
  order: Order? = if is_order_given { phone.order } else { none }
  which = unknown else {
    messages = exports.read("chat.txt", lines + known, order).messages
    expect messages.map(message => message.text + message.ending).join("") == "{lines}Salaam\n"
    return
  }

  stamp = unknown_stamps[Int(which) % unknown_stamps.size]
  for pasted in [known[..], ""] {
    text = "{lines}{stamp}Awa: Salaam\n{stamp}Ibou: Regarde\n{pasted}{stamp}Awa: Waaw\n"
    expect refusal_of(text, order).starts_with("line {preamble.size + 1} begins")
  }
}

fn refusal_of(text: Str, order: Order?) -> Text {
  _ = exports.read("chat.txt", text, order) catch why { return reports.undecided(why) }
  "it was read"
}

// A line that needn't have anything to do with the one before it.
data Jumble { phone: Phone, pause: Pause, shift: Shift, is_notice: Bool, opens_paste: Bool }

test "the search always ends on a reading, however jumbled the lines are" (
  phone: Phone,
  day: DayOfYear,
  lines: [(Jumble, Bool)],
) {
  var text = exported(phone, chat(day, []))
  for (line, is_foreign) in lines {
    at = start_on(day) + line.pause.length + 1m * line.shift.minutes
    stamp = header(if is_foreign { line.phone } else { phone }, at)
    sender = if line.is_notice { "" } else { "Awa: " }
    text.add("{stamp}{sender}{if line.opens_paste { stamp[..] } else { "" }}waaw\n")
  }

  messages = exports.read("chat.txt", text, phone.order).messages
  expect messages.size + messages.sum(message => message.pasted_lines.size) == 1 + lines.size

  _ = exports.read("chat.txt", text) catch readings.Undecided(why) {
    expect why is :ambiguous(_) | :order_changes(_)
    return
  }
}
