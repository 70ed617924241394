// Makes an export with one message on each date.
fn export_on(dates: Str) -> List<Candidate> {
  var lines = List<Text>()
  for date in dates.words() { lines.push("{date}, 10:00 - Awa: message {lines.size}") }
  candidates.find(lines.map(line => line[..]))
}

fn decided(dates: Str) -> Text {
  reading = decide(export_on(dates))
  "{reading.order.label}: {reading.headers.map(header => "{header.date}").join(" ")}"
}

test "a date that the calendar lacks decides the dates before it too" {
  expect decided("11/03/24 12/03/24 13/03/24") == "day first: 2024-03-11 2024-03-12 2024-03-13"
  expect decided("3/11/24 3/12/24 3/13/24") == "month first: 2024-03-11 2024-03-12 2024-03-13"
  expect decided("12/01/24 30/11/24") == "day first: 2024-01-12 2024-11-30"
  expect decided("13/03/24") == "day first: 2024-03-13"
  expect decided("2024-03-04 2024-03-05") == "year first: 2024-03-04 2024-03-05"
}

test "the calendar decides a quiet chat, though the other order has shorter silences" {
  monthly = List.filled_by(12, i => "01/{i + 1}/24").join(" ")
  expect decided("{monthly} 13/12/24").starts_with("day first: 2024-01-01 2024-02-01")
}

test "with no day above 12, the order in which time runs forward wins" {
  expect decided("11/01/24 12/01/24 01/02/24") == "day first: 2024-01-11 2024-01-12 2024-02-01"
  expect decided("01/11/24 01/12/24 02/01/24") == "month first: 2024-01-11 2024-01-12 2024-02-01"
}

test "a pasted date in the other order doesn't decide the export" {
  expect decided("03/04/24 25/12/23 03/05/24 04/01/24")
    == "month first: 2024-03-04 2024-03-05 2024-04-01"
  expect decided("03/04/24 25/12/23") fails Undecided.ambiguous(_)
}

test "an export that runs forward in both orders is undecidable" {
  expect decided(
    each("03/04/24", "01/03/24 02/03/24 03/03/24 04/03/24 05/03/24 06/03/24")
  ) fails Undecided.ambiguous(_)
}

test "the wrong order doesn't win by turning a paste into a later date" {
  expect decided("02/03/24 03/03/24 04/02/24") fails Undecided.ambiguous(_)
}

test "a quoted line is no evidence for the wrong order" {
  lines = [
    "01/01/20, 09:00 - Maam: un",
    "08/01/20, 11:00 - Awa: deux",
    "15/01/20, 13:00 - Ibou: tu as dit",
    "08/01/20, 11:00 - Awa: deux",
  ]
  expect decide(candidates.find(lines)).order == :day_first
}

test "a typed list is no evidence for an order in which it would be messages" {
  lines = [
    "05/03/2024 10:00 - Awa: Tours",
    "06/04/2024 à 16h00 - Awa: 10 000 F",
    "06/05/2024 à 16h00 - Ibou: 10 000 F",
    "06/06/2024 à 16h00 - Maam: 10 000 F",
    "09/03/2024 12:30 - Maam: Waaw",
    "20/03/2024 08:00 - Ibou: Jërëjëf",
  ]
  expect decide(candidates.find(lines)).headers.map(header => header.date.day) == [5, 9, 20]
  expect decide(candidates.find(lines[..5])) fails Undecided.ambiguous(_)
}

test "a list that's typed in another order than the phone's isn't a change of order" {
  stamp = each("2024-03-13 10:00", "3/13/24, 10:00 AM")
  turns = each(["3/29/24", "4/1/24"], ["29/03/2024", "01/04/2024"])
  text = """
    {stamp} - Awa: Tours
    {turns[0]} 16h00 - Awa: 10 000 F
    {turns[1]} 16h00 - Ibou: 10 000 F
    {stamp} - Ibou: Waaw
    """
  expect decide(candidates.find(text.lines())).headers.map(header => header.line) == [1, 4]
}

test "there's nothing to decide if both orders give the same dates" {
  expect decided("05/05/24 06/06/24") == "day first: 2024-05-05 2024-06-06"
  expect decide(export_on("05/05/24 06/06/24")).fits_either_order()
  expect not decide(export_on("05/05/24 13/06/24")).fits_either_order()
}

test "a file whose order changes partway is reported" {
  expect decided("13/01/24 01/14/24") fails Undecided.order_changes(2)
  expect decided("13/01/24 2024-01-14") fails Undecided.order_changes(2)
  expect decided(
    "27/02/24 28/02/24 03/10/24 03/11/24 03/12/24 03/13/24 03/14/24"
  ) fails Undecided.order_changes(3)
}

test "one future date in the other order is only text" {
  expect decided("13/01/24 12/25/24 14/01/24") == "day first: 2024-01-13 2024-01-14"
}

expect decided("") fails Undecided.no_headers
