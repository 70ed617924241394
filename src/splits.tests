import json
import time { Date }
import ./helpers { export_of, written }

const awa = """
  13/03/2024 18:40 - Maison: Tu es là ?
  12/03/2024 21:15 - Awa: Je pars à Thiès
  demain matin
  13/03/2024 11:02 - Awa: Bien arrivée
  13/03/2024 18:45 - Maison: Waaw
  13/03/2024 19:00 - Awa: Regarde
  20/01/2024 08:00 - Ibou: Jërëjëf 🙏🏿
  13/03/2024 19:05 - Maison: Amiin

  """

fn split_at(text: Str, first: Int, last: Int, given: Order? = none) -> Export {
  at_named_lines(exports.read("chat.txt", text, given), text, [Lines { first, last }], given)
}

test "a named line begins a record where it stands, with the text up to the next" {
  messages = split_at(awa, 2, 5).messages
  expect messages.map(message => message.line) == [1, 2, 4, 5, 6, 8]
  expect messages.flat_map(message => message.pasted_lines) == [7]
  expect messages[0].text == "Tu es là ?"
  expect messages[1].sender == "Awa" and messages[1].text == "Je pars à Thiès\ndemain matin"
  expect messages[1].date == Date.of(2024, 3, 12) and messages[1].time?.hour == 21
}

test "the lines that aren't named stay pasted, in the record that they now follow" {
  expect split_at(awa, 2, 2).messages[1].pasted_lines == [4]
  expect split_at(awa, 4, 4).messages[0].pasted_lines == [2]
}

test "a record that's split off has the usual kind" {
  text = """
    20/04/2024 17:00 - Maison: Enfin du réseau
    20/04/2024 09:30 - Awa: <Médias omis>
    20/04/2024 09:40 - Awa a ajouté Ibou
    """
  expect split_at(text, 2, 3).messages.map(message => message.kind) == [:message, :media, :notice]
}

test "a header stays one, and there's nothing to split in plain text or past the end" {
  expect split_at(awa, 5, 6).messages == exports.read("chat.txt", awa).messages
  line = each(3, 9)
  expect split_at(awa, line, line) fails Unsplittable.no_header_in(_)
}

test "a line with no date in the export's order is never read in another" {
  text = "{awa}1/20/24, 8:00 AM - Ibou: collé\n"
  expect split_at(text, each(2, 9), 9) fails Unsplittable.no_date(9, :day_first)
}

test "no date is guessed for a line of an export that's in either order" {
  start = "05/05/2024 18:00 - Maison: Enfin\n"
  expect split_at("{start}05/05/2024 09:00 - Awa: x", 2, 2).reading.fits_either_order()

  unclear = "{start}04/05/2024 09:00 - Awa: x"
  expect split_at(unclear, 2, 2) fails Undecided.ambiguous(_)
  expect split_at(unclear, 2, 2, :day_first).messages[1].date == Date.of(2024, 5, 4)
  expect split_at(unclear, 2, 2, :month_first).messages[1].date == Date.of(2024, 4, 5)

  (date, order) = each(("30/04", Order.day_first), ("04/30", :month_first))
  clear = split_at("{start}{date}/2024 09:00 - Awa: x", 2, 2)
  expect clear.reading.order == order and clear.messages[1].date == Date.of(2024, 4, 30)

  expect split_at("{start}04/30/2024 09:00 - Awa: x", 2, 2, :day_first) fails Unsplittable.no_date(
    2,
    :day_first,
  )
}

table Row | text: Str {
  sent    | "13/03/2024 18:40 - Maison: waaw"
  later   | "13/03/2024 18:45 - Maison: Amiin 🙏🏿"
  late    | "13/03/2024 09:00 - Awa: <Médias omis>"
  old     | "[20/01/2024 08:00:05] Ibou:"
  plain   | "à demain"
  blank   | ""
}

// A line of an export, after its first.
data Drawn { row: Row, is_named: Bool, ends_in_cr_lf: Bool }

fn text_of(drawn: [Drawn]) -> Text {
  lines = drawn.map(one => "{one.row.text}{if one.ends_in_cr_lf { "\r\n" } else { "\n" }}")
  "\u{feff}{Row.sent.text}\n{lines.join("")}"
}

fn numbers_in(drawn: [Drawn]) -> List<Int> {
  List.filled_by(drawn.size, at => at + 2).filter(number => {
    drawn[number - 2].is_named and drawn[number - 2].row is not :plain | :blank
  })
}

test "just the named lines are split off, and all the text stays" (drawn: [Drawn]) {
  (text, numbers) = (text_of(drawn), numbers_in(drawn))
  (before, after) = (exports.read("chat.txt", text).messages, export_of(text, numbers).messages)
  expect written(after) == text
  expect after.map(message => message.line)
    == Set.of(before.map(message => message.line) + numbers).keys().sorted()
  expect after.flat_map(message => message.pasted_lines)
    == before.flat_map(message => message.pasted_lines).filter(line => not numbers.has(line))
}

test "a record says that it was split off, unless it was a header anyway" {
  records = split_at(awa, 4, 5).messages.map(message => json.encode(message))
  expect records.map(record => record.contains("split_off")) == [false, true, false, false, false]
  expect records[1].ends_with(`"ending":"\n","split_off":true}`)
}
