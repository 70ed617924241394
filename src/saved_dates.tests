// Says how an export is read, once each of these texts has been saved in its order.
fn outcome(saved: [(Str, Order)], text: Str, given: Order? = none) -> Text {
  var records = List<Message>()
  for (earlier, order) in saved {
    records.extend(exports.read("saved.txt", earlier, order).messages)
  }

  (export, is_as_saved) = of(records).read("chat.txt", text, given) catch e {
    return match e {
      Undecided(_) => "undecidable"
      Contradiction(found) => "line {found.line}: {found.date}, saved as {found.saved_date}"
    }
  }

  "{export.reading.order.label}{if is_as_saved { " (as saved)" } else { "" }}"
}

const salut = "02/04/2024 10:00 - Awa: Salut\n"
const waaw = "05/04/2024 09:00 - Ibou: Waaw\n"

test "an export that fits two orders takes the one that a saved message was read in" {
  order = each(Order.day_first, :month_first)
  expect outcome([], salut + waaw) == "undecidable"
  expect outcome([(each(salut, waaw), order)], salut + waaw) == "{order.label} (as saved)"
}

test "it stays undecidable if the saved messages point to both orders" {
  expect outcome([(salut, :day_first), (each(salut, waaw), :month_first)], salut + waaw)
    == "undecidable"
}

test "only the very same header and text show anything" {
  other = each(
    "04/02/2024 10:00 - Awa: Salut",
    "2/4/24, 10:00 AM - Awa: Salut",
    "02/04/2024 10:00 - Ibou: Salut",
    "02/04/2024 10:00 - Awa: Salut\nça va ?",
  )
  expect outcome([(other, each(Order.day_first, :month_first))], salut) == "undecidable"
}

test "a date that's the same in both orders shows nothing, and nor does a preamble" {
  start = "avant\n04/04/2024 10:00 - Awa: Salut\n"
  expect outcome([(start, :day_first)], start + waaw) == "undecidable"
  expect outcome([(start, :day_first)], start + waaw, :month_first) == "month first"
}

test "a pasted line shows nothing, whether it's in the export or in a saved record" {
  old_line = "01/02/2023 09:00 - Maam: vieux\n"
  for (saved, text) in [(old_line[..], "{salut}{old_line}"), ("{salut}{old_line}", "{old_line}")] {
    expect outcome([(saved, :day_first)], text) == "undecidable"
    expect outcome([(saved, :day_first)], text, :month_first) == "month first"
  }
}

// Day first, the last line is older than the others. Month first, it's later.
const holder = "02/03/24, 10:00 - Awa: un\n03/03/24, 10:00 - Awa: deux\n"
const paste = "04/02/24, 10:00 - Maam: vieux\n"

test "a line that's pasted in one of the orders shows nothing" {
  expect outcome([(paste, each(Order.day_first, :month_first))], holder + paste) == "undecidable"
  expect outcome([(holder, :day_first), (paste, :month_first)], holder + paste)
    == "day first (as saved)"
}

test "an order that's shown isn't used if it would put a message on two dates" {
  expect outcome([(holder, :month_first)], holder + paste) == "month first (as saved)"
  expect outcome([(holder, :month_first), (paste, :day_first)], holder + paste) == "undecidable"
}

test "a saved message that contradicts the order that's given or decided refuses the export" {
  refusal = "line 1: 2024-04-02, saved as 2024-02-04"
  decidable = "{salut}13/04/2024 10:00 - Awa: Korité\n"
  expect outcome([(salut, :month_first)], decidable) == refusal
  expect outcome([(salut, :month_first)], salut, :day_first) == refusal
  expect outcome([(salut, :day_first), (salut, :month_first)], decidable) == refusal
  expect outcome([(salut, :day_first)], decidable) == "day first"
  expect outcome([(salut, :day_first)], salut, :day_first) == "day first"
}

test "an export whose order changes partway stays undecidable" {
  changing = "{salut}13/04/2024 10:00 - Awa: un\n04/14/2024 10:00 - Awa: deux\n"
  expect outcome([(salut, :day_first)], changing) == "undecidable"
}
