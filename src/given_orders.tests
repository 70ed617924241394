import ./readings

const salut = "02/04/2024 10:00 - Awa: Salut\n"
const waaw = "05/04/2024 09:00 - Ibou: Waaw\n"

test "a given order is obeyed unless a header in the export's own style rules it out" {
  text = each(
    "{salut}{waaw}",
    "{salut}13/04/2024 10:00 - Awa: un\n04/14/2024 10:00 - Awa: deux\n",
    "{salut}{waaw}25/12/2023 10:00 - Maam: collé\n01/05/2024 10:00 - Awa: un\n",
    "{salut}{waaw}13/4/24, 9:00 AM - Awa: un\n",
  )
  expect check("chat.txt", text, :month_first, saved_dates.of([])) succeeds
}

test "the refusal gives the first header that rules the order out, and not a pasted line" {
  text = "avant\n{salut}25/12/2023 10:00 - Maam: collé\n13/04/2024 10:00 - Awa: un\n14/04/2024 10:00 - Awa: deux"
  expect check("chat.txt", text, :month_first, saved_dates.of([])) fails WrongOrder {
    line: 4,
    given: :month_first,
    own: :day_first,
  }
}

test "an order is refused too if it takes the saved records to read the export without it" {
  text = "{salut}03/01/2024 10:00 - Maam: collé\n13/04/2024 10:00 - Awa: Korité\n"
  saved = exports.read("saved.txt", text, :day_first).messages[..1]
  expect saved_dates.of([]).read("chat.txt", text, none) fails readings.Undecided
  expect check("chat.txt", text, :month_first, saved_dates.of(saved)) fails WrongOrder {
    line: 3,
    ..,
  }
}
