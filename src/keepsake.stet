// Lays a conversation out as one page that opens in any browser, with nothing to fetch.
//
// Every message is on the same side of the page. A "my side" would be a guess about who was holding
// the phone.
import markup
import time { Date }
import ./conversations { Conversation }
import ./exports { Message }
import ./stamps

const style: Html = embed "style.html"
const ink_count = 6  // style.html has this many colors for names.

const weekdays: [Str; 7] = [
  "Monday", "Tuesday", "Wednesday", "Thursday", "Friday", "Saturday", "Sunday",
]

pub fn page(conversation: Conversation) -> Html {
  // The page has each message's entry, in order.
  claim result.text().contains(markup_of(entries(conversation.messages)))

  title = conversation.title
  top: Html = """
    <!doctype html>
    <html lang="en">
    <meta charset="utf-8">
    <meta name="viewport" content="width=device-width, initial-scale=1">
    <title>{title}</title>
    {style}
    <header><h1 dir="auto">{title}</h1><p>{summary(conversation.messages)}</p></header>
    """

  bottom: Html = """
    <footer><p>Names are as the phone saved them. They don’t tell who was holding it.</p></footer>
    </html>

    """

  framed(top, entries(conversation.messages), bottom)
}

// Counts the entries on a saved page. A tag in a message is escaped, so it isn't counted.
pub fn entries_on(markup: [u8]) -> Int { markup.utf8_lossy().count("<article ") }

// Counts the entries that a page of these messages has.
pub fn entries_for(messages: [Message]) -> Int { messages.count(message => has_entry(message)) }

fn has_entry(message: Message) -> Bool {
  not (message.kind == :preamble and is_invisible(message.text))
}

fn framed(top: Html, parts: [Html], bottom: Html) -> Html {
  claim result.text().contains(markup_of(parts))

  whole: Html = "{top}\n<main>\n{parts}</main>\n{bottom}"
  prove whole.text() == top.text() + "\n<main>\n" + markup_of(parts) + "</main>\n" + bottom.text()
  whole
}

spec fn markup_of(parts: [Html]) -> List<u8> { parts.flat_map(part => part.text().bytes) }

// True if the markup has the message's whole text, and its sender's name if it has one.
spec fn shows(markup: [u8], message: Message) -> Bool {
  markup.contains("<p class='text' dir='auto'>" + message.text.bytes.html_escaped() + "</p>")
    and if message.sender is some(sender) {
      markup.contains("<b><bdi>" + sender.bytes.html_escaped() + "</bdi></b>")
    }
}

spec fn is_blank_preamble(message: Message) -> Bool {
  message.kind == :preamble and every c in message.text.chars { stamps.has_no_ink(Int(c)) }
}

// Returns an entry for each message. The first of a day begins with that day's heading.
fn entries(messages: [Message]) -> List<Html> {
  claim result.size == messages.size
  claim every at, message in messages {
    shows(result[at].text(), message) or is_blank_preamble(message)
  }

  var found = List<Html>(), inks = Map<Text, Int>(), day: Date? = none
  for message in messages {
    if not has_entry(message) {
      found.push("")
      continue
    }

    var heading: Html = ""
    if message.date is some(date) and date != day {
      heading = "<h2>{weekdays[date.weekday() - 1]} {in_words(date)}</h2>\n"
      day = date
    }

    next_ink = inks.size % ink_count
    found.push(entry(heading, message, inks.get_or_insert(message.sender else "", next_ink)))
  }

  found
}

fn entry(heading: Html, message: Message, ink: Int) -> Html {
  claim shows(result.text(), message)

  name: Html = if message.sender is some(sender) { "<b><bdi>{sender}</bdi></b> " } else { "" }
  when: Html = if message.time is some(clock) {
    "<time>{clock.hour.zero_pad(2)}:{clock.minute.zero_pad(2)}</time>"
  } else {
    "<i>Undated text from the start of an export</i>"
  }

  text: Html = "<p class='text' dir='auto'>{message.text}</p>"
  "{heading}<article class='{message.kind.name} ink{ink}'>{name}{when}{text}</article>\n"
}

fn summary(messages: [Message]) -> Text {
  count = messages.count(message => message.kind is :message | :media)
  dates = messages.filter_map(message => message.date)
  first = dates.min() else panic("a conversation has a header")
  last = dates.max() else panic("a conversation has a header")
  span = if first == last { in_words(first) } else { "{in_words(first)} to {in_words(last)}" }
  "{count.with_noun("message", "messages")}, {span}"
}

// With the month spelled out, nobody has to wonder about the order again.
fn in_words(date: Date) -> Text { "{date.day} {time.month_names[date.month - 1]} {date.year}" }

fn is_invisible(text: Str) -> Bool {
  claim if result {
    every c in text.chars { stamps.has_no_ink(Int(c)) }
  }

  text.chars.all(c => c.is_space() or stamps.is_padding(c))
}
