const french = """
  13/03/2024 10:00 - Awa: un
  14/03/2024 13:00 - Awa: <Médias omis>
  14/03/2024 13:01 - Maison: waaw
  """

test "messages that differ in sender, minute, text or caption are all kept" {
  other = each(
    "14/03/2024 13:01 - Ibou: waaw",
    "14/03/2024 13:02 - Maison: waaw",
    "15/03/2024 13:01 - Maison: waaw",
    "14/03/2024 13:01 - Maison: Waaw",
    "14/03/2024 13:00 - Awa: <Media omitted>\nla légende",
  )
  known = exports.read("a", french).messages
  expect positions_missing_from(entries_of(known), entries_of(exports.read("b", other).messages))
    == [0]
}

// The first message, and others that differ from it in just one thing.
const variations: List<Text> = [
  "13/03/2024 10:00 - Awa: waaw",
  "14/03/2024 10:00 - Awa: waaw",
  "13/03/2024 11:00 - Awa: waaw",
  "13/03/2024 10:00 - Ibou: waaw",
  "13/03/2024 10:00 - Awa: waaw\n",
  "13/03/2024 10:00 - Awa: <Médias omis>\nwaaw",
]

test "each known message stands for just one that's the same" (known: [u8], incoming: [u8]) {
  var messages = List<Message>()
  for line in variations {
    messages.push(exports.read("chat.txt", "{line}\n").messages[0])
  }

  known_ones = known.map(n => Int(n) % messages.size)
  incoming_ones = incoming.map(n => Int(n) % messages.size)

  // It's the later copies that are missing.
  expected = List.filled_by(incoming.size, at => at).filter(at => {
    which = incoming_ones[at]
    incoming_ones[..at].count(n => n == which) >= known_ones.count(n => n == which)
  })

  expect positions_missing_from(
    entries_of(known_ones.map(n => messages[n])),
    entries_of(incoming_ones.map(n => messages[n])),
  ) == expected
}
