// Lays a conversation out as one page that opens in any browser, with nothing to fetch.
//
// Every message is on the same side of the page. A "my side" would be a guess about who was holding
// the phone.
import markup
import time { Date }
import ./conversations { Conversation }
import ./exports { Message }
import ./stamps

const style: Html = embed "style.html"
const ink_count = 6  // style.html has this many colors for names.

const weekdays: [Str; 7] = [
  "Monday", "Tuesday", "Wednesday", "Thursday", "Friday", "Saturday", "Sunday",
]

pub fn page(conversation: Conversation) -> Html {
  var entries = List<Html>(), inks = Map<Text, Int>(), day: Date? = none
  for message in conversation.messages {
    if message.kind == :preamble and is_invisible(message.text) { continue }
    if message.date is some(date) and date != day {
      entries.push("<h2>{weekdays[date.weekday() - 1]} {in_words(date)}</h2>\n")
      day = date
    }

    next_ink = inks.size % ink_count
    entries.push(entry(message, inks.get_or_insert(message.sender else "", next_ink)))
  }

  title = conversation.title
  """
    <!doctype html>
    <html lang="en">
    <meta charset="utf-8">
    <meta name="viewport" content="width=device-width, initial-scale=1">
    <title>{title}</title>
    {style}
    <header><h1 dir="auto">{title}</h1><p>{summary(conversation.messages)}</p></header>
    <main>
    {entries}</main>
    <footer><p>Names are as the phone saved them. They don’t tell who was holding it.</p></footer>
    </html>

    """
}

fn entry(message: Message, ink: Int) -> Html {
  name: Html = if message.sender is some(sender) { "<b><bdi>{sender}</bdi></b> " } else { "" }
  when: Html = if message.time is some(clock) {
    "<time>{clock.hour.zero_pad(2)}:{clock.minute.zero_pad(2)}</time>"
  } else {
    "<i>Undated text from the start of an export</i>"
  }

  text: Html = "<p class='text' dir='auto'>{message.text}</p>"
  "<article class='{message.kind.name} ink{ink}'>{name}{when}{text}</article>\n"
}

fn summary(messages: [Message]) -> Text {
  count = messages.count(message => message.kind is :message | :media)
  dates = messages.filter_map(message => message.date)
  first = dates.min() else panic("a conversation has a header")
  last = dates.max() else panic("a conversation has a header")
  span = if first == last { in_words(first) } else { "{in_words(first)} to {in_words(last)}" }
  "{count.with_noun("message", "messages")}, {span}"
}

// With the month spelled out, nobody has to wonder about the order again.
fn in_words(date: Date) -> Text { "{date.day} {time.month_names[date.month - 1]} {date.year}" }

fn is_invisible(text: Str) -> Bool { text.chars.all(c => c.is_space() or stamps.is_padding(c)) }
