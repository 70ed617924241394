// Takes an export in which each line is marked "H " if it's a real header, or else ". ", and checks
// that just those lines are found.
fn check(marked: Str, order: Order = :day_first) {
  lines = marked.lines()
  found = candidates.find(lines.map(line => line[2..]))
  flow = follow(found, [order]) else panic("the first line has a date")
  expect flow.headers.map(header => lines[found[header.candidate].line - 1])
    == lines.filter(line => line.starts_with("H "))
}

test "older messages stay in the message that they were pasted into" {
  check("""
    H 20/03/2024, 10:00 - Awa: Salut
    H 20/03/2024, 10:05 - Moussa: Regarde
    . 14/01/2023, 09:00 - Fatou: un
    . 14/01/2023, 09:01 - Awa: deux
    . 14/01/2023, 09:02 - Fatou: trois
    H 20/03/2024, 10:05 - Awa: Waaw
    H 21/03/2024, 08:00 - Fatou: Et ça
    . 20/03/2024, 10:00 - Awa: Salut
    """)
}

test "a message between two quotations isn't taken for more of the first" {
  check(
    """
      H 5/24/20, 10:00 - Awa: un
      H 5/25/20, 10:00 - Ibou: deux
      . 5/24/20, 10:00 - Awa: un
      H 6/1/20, 12:00 - Fatou: the 6th of January in the other order
      . 5/25/20, 10:00 - Ibou: deux
      """,
    :month_first,
  )
}

test "a paste from another chat can fall in this chat's last silence" {
  check("""
    H 14/03/2024, 10:00 - Awa: Salut
    H 20/03/2024, 10:05 - Moussa: Du groupe
    . 16/03/2024, 09:00 - Fatou: un
    . 16/03/2024, 09:01 - Ibou: deux
    . 17/03/2024, 09:02 - Fatou: trois
    """)
}

test "late messages in a paste don't pull it out of its message" {
  check("""
    H 13/03/2024, 09:00 - Maam: Salaam
    H 19/03/2024, 09:00 - Ibou: Nanga def ?
    H 20/03/2024, 10:00 - Awa: Regarde
    . 18/03/2024, 09:02 - Ibou: un
    . 18/03/2024, 09:01 - Fatou: deux
    . 18/03/2024, 09:04 - Ibou: trois
    . 18/03/2024, 09:03 - Fatou: quatre
    H 20/03/2024, 10:01 - Maam: Waaw
    """)
}

test "a paste from before the language was changed isn't read as a later date" {
  check("""
    H 20/03/2024 10:00 - Awa: Regarde
    . 2/11/24, 9:00 AM - Fatou: the 11th of February, and not the 2nd of November
    . 2/13/24, 9:00 AM - Fatou: no such month
    H 20/12/2024 10:00 - Awa: Encore
    . 1/12/24, 9:00 PM - Fatou: older in either order
    """)
}

test "dates in the future don't swallow the messages after them" {
  check("""
    H 20/03/2024, 10:00 - Awa: Programme
    . 16/06/2024, 09:00 - Tabaski: chez Maam
    . 23/08/2024, 09:00 - Magal: Touba
    H 20/03/2024, 10:30 - Moussa: Noté
    H 20/03/2024, 10:31 - Fatou: Et aussi
    . 25/03/2024 16:00 - baptême
    """)
}

test "a date that's typed for tomorrow doesn't swallow the rest of today" {
  check("""
    H 13/03/2024, 10:00 - Awa: Programme
    . 14/03/2024, 15:00 - Baptême: chez Maam
    H 13/03/2024, 10:45 - Ibou: Noté
    H 13/03/2024, 10:46 - Maam: Amiin
    H 13/03/2024, 18:46 - Awa: Merci
    H 15/03/2024, 10:00 - Awa: C'était beau
    """)
}

test "a list stays text if the chat returns no older than its header, and six minutes before its end" {
  (time, marks) = each(("10:00", ".H"), ("15:54", ".H"), ("15:55", "HH"), ("09:59", "H."))
  clock = each("à 16:00", "16h00")
  check("""
    H 13/03/2024 10:00 - Awa: Tours
    {marks[..1]} 13/03/2024 {clock.replace("16", "15")} - Awa: 10 000 F
    {marks[..1]} 13/03/2024 {clock} - Ibou: 10 000 F
    {marks[1..]} 13/03/2024 {time} - Ibou: Waaw
    """)
}

test "a list may be typed in several ways, and have a paste or a late message beside it" {
  check("""
    H 13/03/2024 10:00 - Awa: Tours
    . 14/01/2023 09:00 - Ibou: vieux
    . 23/03/2024 à 16h00 - Awa: 10 000 F
    . 30/03/24 16:00 - Ibou: 10 000 F
    . 06/04/2024 16h00 - Maam: 10 000 F
    {each(". 14/01/2023 09:01", "H 13/03/2024 09:58")} - Ibou: avant
    H 13/03/2024 12:30 - Maam: Waaw
    """)
}

test "a list stays text after a notice, or after a change of style" {
  check("""
    H 12/03/2024 10:00 - Awa: Salut
    H 13/03/24, 10:00 AM - Awa{each(" changed the group description", ": Tours")}
    . 23/03/2024 16:00 - Awa: 10 000 F
    . 30/03/2024 16:00 - Ibou: 10 000 F
    H 13/03/24, 12:30 PM - Ibou: Waaw
    """)
}

test "a list of a thousand lines stays text, even after a date that's typed as the phone writes" {
  var marked = """
    H 13/03/2024 10:00 - Awa: Programme
    . 20/03/2024 15:00 - Baptême: chez Maam
    H 13/03/2024 10:05 - Awa: Tours

    """
  for i in 0..1000 {
    marked.add(". 23/03/2024 à {i / 60}h{(i % 60).zero_pad(2)} - Awa: {i}\n")
  }

  check("{marked}H 13/03/2024 10:30 - Awa: Merci\n")
}

test "a change of style lasts, though the last message before it is quoted" {
  check("""
    H 13/03/2024 10:00 - Awa: Je viens
    H 20/03/2024 à 16:00 - Ibou: Où es-tu ?
    H 21/03/2024 à 09:00 - Ibou: Tu as dit
    . 13/03/2024 10:00 - Awa: Je viens
    H 21/03/2024 à 09:05 - Awa: Pardon
    """)
}

test "a typed date that becomes a header doesn't make a list of the messages after it" {
  check("""
    H 13/03/2024 10:00 - Awa: Notez bien
    H 13/03/2024 à 16h00 - Maam: réunion
    H 14/03/2024 08:00 - Ibou: Waaw
    H 20/04/2024 09:00 - Awa: Déjà payé
    . 23/03/2024 à 16h00 - Ibou: 10 000 F
    H 20/04/2024 09:05 - Ibou: Jërëjëf
    """)
}

test "a message can arrive a few minutes late, but a repeat or the rest of a paste is pasted" {
  check("""
    H [20/03/2024 10:04:00] Awa: un
    H [20/03/2024 10:05:00] Moussa: deux
    H [20/03/2024 10:02:00] Fatou: envoyé sans réseau
    H [20/03/2024 10:06:00] Awa: tu as dit
    . [20/03/2024 10:05:00] Moussa: deux
    H [20/03/2024 10:09:00] Awa: [20/03/2024 10:07:00] Ibou: copié
    . [20/03/2024 10:08:00] Ibou: aussi
    H [20/03/2024 10:20:00] Awa: plus vieux
    . [20/03/2024 10:14:00] Ibou: six minutes
    """)
}

test "late messages are kept apart even if they come in a row, or the next reply is at once" {
  check("""
    H 20/03/2024, 10:09 - Awa: un
    H 20/03/2024, 10:04 - Fatou: en retard
    H 20/03/2024, 10:09 - Awa: deux
    H 20/03/2024, 10:07 - Ibou: en retard
    H 20/03/2024, 10:06 - Fatou: plus encore
    H 20/03/2024, 10:30 - Awa: trois
    """)
}

test "the same line can be sent several times in a minute" {
  check("H 20/03/2024, 10:00 - Awa: <Media omitted>\n".repeat(4))
}

test "each late message is measured from the header before it" {
  check("""
    H 20/03/2024, 10:00 - Awa: <Media omitted>
    H 20/03/2024, 10:00 - Awa: <Media omitted>
    H 20/03/2024, 10:09 - Ibou: un
    H 20/03/2024, 10:04 - Fatou: en retard
    H 20/03/2024, 10:00 - Maam: plus encore
    H 20/03/2024, 10:09 - Ibou: un
    H 20/03/2024, 10:09 - Awa: tu as dit
    . 20/03/2024, 10:00 - Maam: plus encore
    """)
}

test "a late message isn't more of a quotation, but a paste can run into the last five minutes" {
  check("""
    H 20/03/2024, 10:05 - Moussa: Je viens
    H 20/03/2024, 10:06 - Awa: tu as dit
    . 20/03/2024, 10:05 - Moussa: Je viens
    H 20/03/2024, 10:05 - Fatou: en retard
    H 20/03/2024, 10:20 - Awa: du groupe
    . 20/03/2024, 10:12 - Ibou: <Media omitted>
    . 20/03/2024, 10:12 - Ibou: <Media omitted>
    . 20/03/2024, 10:17 - Maam: Amiin
    H 20/03/2024, 10:21 - Moussa: Waaw
    """)
}

test "a late message isn't more of a quotation that comes after an old paste" {
  check("""
    H 20/03/2024, 10:05 - Moussa: Je viens
    H 20/03/2024, 10:09 - Awa: Regarde
    . 14/01/2023, 09:00 - Ibou: vieux
    . 20/03/2024, 10:05 - Moussa: Je viens
    H 20/03/2024, 10:06 - Fatou: en retard
    H 20/03/2024, 10:12 - Moussa: Waaw
    """)
}

test "a repeat is text just if it's older than the header before it, to the second" {
  times = ["10:04:59", "10:05:00", "10:05:10", "10:05:40", "10:06:00"]
  (sent, replied) = (each(times), each(times))
  check("""
    H [20/03/2024 {sent}] Moussa: Je viens
    H [20/03/2024 {replied}] Awa: tu as dit
    {if sent < replied { "." } else { "H" }} [20/03/2024 {sent}] Moussa: Je viens
    H [20/03/2024 10:08:00] Moussa: Waaw
    """)
}

test "a typed future date stays text among photos, and when it's quoted" {
  check("""
    H 13/03/2024, 10:00 - Awa: <Media omitted>
    H 13/03/2024, 10:00 - Awa: <Media omitted>
    . 20/03/2024, 15:00 - Baptême: chez Maam
    H 13/03/2024, 10:00 - Awa: <Media omitted>
    H 13/03/2024, 10:05 - Ibou: Noté
    H 13/03/2024, 10:02 - Fatou: tu as dit
    . 13/03/2024, 10:00 - Awa: <Media omitted>
    . 20/03/2024, 15:00 - Baptême: chez Maam
    """)
}

test "a notice holds no pasted text, so time may go back after it" {
  check("""
    H 20/03/2024, 10:00 - Messages and calls are end-to-end encrypted.
    H 14/01/2016, 09:00 - Awa created group "Famille"
    H 19/03/2024, 09:00 - Awa: Salut
    . 13/01/2020, 10:00 - Messages and calls are end-to-end encrypted.
    . 13/01/2020, 10:00 - Ibou: collé
    """)
}

test "the chat may go back years after a notice, and then resume in that notice's minute" {
  check("""
    H 20/03/2024, 10:00 - Messages and calls are end-to-end encrypted.
    H 14/01/2016, 09:00 - Awa: Salut
    H 20/03/2024, 10:00 - Ibou: Waaw
    """)
}

test "a notice doesn't swallow the next message, however much is pasted into that" {
  var marked = """
    H {each("20/03/2024, 09:00", "25/03/2024, 09:00")} - Messages and calls are end-to-end encrypted.
    H 20/03/2024, 10:00 - Awa: Tout notre ancien chat

    """
  for i in 0..1400 {
    marked.add(". 14/01/2023, {i / 60}:{(i % 60).zero_pad(2)} - Fatou: {i}\n")
  }

  check("{marked}H 20/03/2024, 10:01 - Moussa: Merci\n")
}

test "a notice holds no repeat" {
  check("""
    H 20/03/2024, 10:00 - Awa: <Media omitted>
    H 20/03/2024, 10:02 - Awa added Ibou
    H 20/03/2024, 10:00 - Awa: <Media omitted>
    """)
}

test "the clock style may change while time runs on" {
  check("""
    H 03/04/2024, 10:00 - Awa: un
    H 3/4/24, 10:05 AM - Moussa: deux
    H 03/04/2024, 10:09 - Awa: trois
    H 20/4/24, 1:05 PM - Moussa: quatre
    H 21/4/24, 1:05 PM - Awa: cinq
    H 21/04/2024, 13:03 - Fatou: en retard
    """)
}

test "a thousand pasted lines don't outvote the chat" {
  var marked = "H 13/03/2024, 10:00 - Awa: Salut\nH 20/03/2024, 10:00 - Awa: Tout notre chat\n"
  for i in 0..1000 {
    marked.add(". 14/01/2023, {i / 60}:{(i % 60).zero_pad(2)} - Fatou: {i}\n")
  }

  check("{marked}H 20/03/2024, 10:01 - Moussa: Merci\n")
}

test "a reading survives even if it gets dearer than all those that wait for the chat to go back" {
  var marked = ""
  for i in 0..beam_width + 8 { marked.add("H 13/03/2024, 10:{i.zero_pad(2)} - Awa: {i}\n") }
  marked.add("H 13/03/2030, 10:00 - Awa: Vous vous souvenez ?\n")
  for i in reverse 0..20 { marked.add(". 13/03/2024, 09:{i.zero_pad(2)} - Ibou: {i}\n") }
  check(marked)
}

test "a route that the export could end on is kept, though it's outside the beam" {
  waiting = List.filled_by(beam_width + 1, cost => Route { last_step: 0, cost, typed_future: 9 })
  complete = Route { last_step: 1, cost: 1000 }
  expect likeliest([complete] + waiting) == waiting[..beam_width] + [complete]
}

test "there's no flow in an order that the first line has no date in" {
  expect follow(candidates.find(["13/03/2024, 10:00 - Awa: Salut"]), [:month_first]) is none
  expect follow([], [:day_first]) is none
}
