// Which lines of an export get a record, and what its report says.
import server/scenarios { CommandResult, read_file, run_command, write_file }
import ./command { with_tool }

// Runs the command on one export, and checks its report.
fn check_report(export: Str, summary: Str, records: Int) {
  with_tool(() => {
    write_file("chat.txt", "{export}\n")
    expect run_command("--out o chat.txt") == CommandResult {
      stdout: "chat.txt: {summary}\nsaved {records} records in o/chat.jsonl, and o/chat.html\n",
    }
  })
}

test "two photos and a late message get a record each" with scenarios {
  check_report(
    """
      13/03/2024 14:53 - Maison: <Médias omis>
      13/03/2024 14:53 - Maison: <Médias omis>
      13/03/2024 14:57 - Ndèye: Belles photos
      13/03/2024 14:54 - Maam: Amiin
      """,
    "day first, 2024-03-13 to 2024-03-13, 4 records",
    4,
  )
}

test "a word that's said twice in a minute doesn't swallow the next message" with scenarios {
  check_report(
    """
      3/13/24, 5:00 AM - Ndèye: Amiin
      3/13/24, 5:00 AM - Ibou: Bonne fête 🎉
      3/13/24, 5:00 AM - Ndèye: Amiin
      3/13/24, 5:04 AM - Ibou: On part
      à la mosquée
      3/13/24, 5:01 AM - Maam: Attendez-moi
      3/14/24, 9:00 AM - Ibou: Jërëjëf
      """,
    "month first, 2024-03-13 to 2024-03-14, 6 records",
    6,
  )
}

test "a photo that's sent again after a late message gets its record" with scenarios {
  check_report(
    """
      13/03/2024 à 07:28 - Maison: <Médias omis>
      13/03/2024 à 07:23 - Maam: Nanga def ?
      13/03/2024 à 07:28 - Maison: <Médias omis>
      13/03/2024 à 08:34 - Ndèye: Waaw
      """,
    "day first, 2024-03-13 to 2024-03-13, 4 records",
    4,
  )
}

test "a paste elsewhere doesn't cost the photos their records" with scenarios {
  check_report(
    """
      13/03/2024 09:00 - Ibou: Vous vous souvenez ?
      28/06/2023 09:40 - Maam: Déwénati mes enfants
      14/03/2024 14:53 - Maison: <Médias omis>
      14/03/2024 14:53 - Maison: <Médias omis>
      14/03/2024 14:55 - Ndèye: Belles photos
      14/03/2024 14:54 - Maam: Amiin
      14/03/2024 14:56 - Ibou: Waaw
      """,
    "day first, 2024-03-13 to 2024-03-14, 6 records; kept as pasted text: line 2",
    6,
  )
}

test "a repeat that's older than the header before it stays text" with scenarios {
  check_report(
    """
      13/03/2024 10:05 - Moussa: Je viens à midi
      13/03/2024 10:06 - Awa: Tu as dit
      13/03/2024 10:05 - Moussa: Je viens à midi
      13/03/2024 10:08 - Moussa: Waaw
      """,
    "day first, 2024-03-13 to 2024-03-13, 3 records; kept as pasted text: line 3",
    3,
  )
}

test "a typed future date stays text" with scenarios {
  check_report(
    """
      13/03/2024 10:00 - Awa: Programme
      20/03/2024 15:00 - Baptême: chez Maam
      13/03/2024 10:05 - Ibou: Noté
      13/03/2024 10:06 - Ndèye: Waaw
      """,
    "day first, 2024-03-13 to 2024-03-13, 3 records; kept as pasted text: line 2",
    3,
  )
}

test "a typed list stays in its message, whoever it names" with scenarios {
  check_report(
    """
      13/03/2024 10:00 - Awa: Tours de la tontine
      23/03/2024 à 16h00 - Awa: 10 000 F
      30/03/2024 à 16h00 - Ibou: 10 000 F
      06/04/2024 à 16h00 - Maam: 10 000 F
      13/03/2024 12:30 - Maison: Waaw
      20/03/2024 08:00 - Ibou: Jërëjëf
      """,
    "day first, 2024-03-13 to 2024-03-20, 3 records; kept as pasted text: lines 2, 3, 4",
    3,
  )
}

test "a change to another way of writing the time still works, if it lasts" with scenarios {
  check_report(
    """
      13/03/2024 10:00 - Awa: Salut
      13/03/2024 10:05 - Maison: Waaw
      20/03/2024 à 16h00 - Awa: Tu viens ?
      21/03/2024 à 09h00 - Maison: Demain
      """,
    "day first, 2024-03-13 to 2024-03-21, 4 records",
    4,
  )
}

test "an export with French words for the half of the day keeps its paste" with scenarios {
  check_report(
    """
      13/03/2024, 12:30 du matin - Awa: Salaam
      13/03/2024, 9:05 du matin - Ibou: Regarde
      28/06/2023 09:40 - Maam: Déwénati
      13/03/2024, 12:10 de l’après-midi - Awa: Waaw
      13/03/2024, 3:10 de l'après-midi - Ibou: Jërëjëf
      13/03/2024, 8:00 du soir - Awa: À demain
      """,
    "day first, 2024-03-13 to 2024-03-13, 5 records; kept as pasted text: line 3",
    5,
  )
}

test "an export in an unknown clock is reported, and not saved under a pasted line" with scenarios {
  with_tool(() => {
    write_file(
      "chat.txt",
      """
        Sauvegarde de la famille
        13/03/2024 9:00 da manhã - Awa: Salaam
        13/03/2024 9:05 da manhã - Ibou: Regarde
        28/06/2023 09:40 - Maam: Déwénati
        14/03/2024 3:10 da tarde - Awa: Waaw
        """,
    )
    result = run_command("--out o {each("", "--day-first ")}chat.txt")
    expect result.exit_code == 1 and result.stdout == ""
    expect result.stderr.starts_with("chatkeep: chat.txt: line 2 begins with a date and a time")
    expect read_file("o/chat.jsonl") is none and read_file("o/chat.html") is none
  })
}

test "a contact with a quotation mark in his name has messages, which keep their pastes"
    with scenarios {
  check_report(
    """
      13/03/2024 09:00 - Moussa 5": salut
      13/03/2024 09:01 - Awa a changé le sujet en "Tabaski: 2024"
      13/03/2024 09:02 - Moussa 5": Regarde
      28/06/2023 09:40 - Maam: Déwénati
      13/03/2024 09:03 - Awa: Waaw
      """,
    "day first, 2024-03-13 to 2024-03-13, 4 records; kept as pasted text: line 4",
    4,
  )
}

test "the report says when the order makes no difference, and lists only the first pastes"
    with scenarios {
  pastes = "\n01/01/2020 09:00 - Ibou: collé".repeat(10)
  check_report(
    "05/05/2024 10:00 - Awa: un{pastes}\n06/06/2024 10:00 - Awa: deux",
    "either order, 2024-05-05 to 2024-06-06, 2 records; "
      + "kept as pasted text: lines 2, 3, 4, 5, 6, 7, 8, 9 and 2 more",
    2,
  )
}
