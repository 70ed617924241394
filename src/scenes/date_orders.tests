// Date orders that are undecidable, given, or shown by the saved records.
import server/scenarios { CommandResult, check_concurrent, read_file, run_command, write_file }
import ./command { check_adds, files_of_awa, run_with, saved, with_tool }
import ./samples { april, in_english, in_french, short, waaw_at_05 }

const english_march = """
  3/11/24, 9:00 AM - Maison: Good morning
  3/12/24, 9:00 AM - Awa: Nanga def
  3/13/24, 9:00 AM - Ibou: Maangi fi

  """

test "an export may be year first, or the same in either order" with scenarios {
  with_tool(() => {
    write_file("a.txt", "2024-03-05 10 h 00 - Awa: Salut\n2024-04-02 09 h 30 - Maison: Waaw\n")
    text = "Sauvegarde de la famille\n05/05/2024 10:00 - Awa: un\n06/06/2024 10:00 - Ibou: deux\n"
    expect run_with("a.txt", "b.txt", text) == CommandResult {
      stdout: "a.txt: year first, 2024-03-05 to 2024-04-02, 2 records\n"
        + "saved 2 records in o/a.jsonl, and o/a.html\n"
        + "b.txt: either order, 2024-05-05 to 2024-06-06, 3 records\n"
        + "saved 3 records in o/b.jsonl, and o/b.html\n",
    }
  })
}

test "an export whose order changes with the phone's language isn't saved" with scenarios {
  with_tool(() => {
    text = """
      13/03/2024 10:00 - Awa: Salut
      14/03/2024 10:00 - Maison: Waaw
      3/15/24, 10:00 AM - Awa: Hello
      3/16/24, 10:00 AM - Maison: Yes
      3/17/24, 10:00 AM - Awa: Amiin

      """
    result = run_with("", "a.txt", text)
    expect result.exit_code == 1 and result.stdout == ""
    expect result.stderr.contains("change at line 3")
    expect read_file("o/a.jsonl") is none and read_file("o/a.html") is none
  })
}

test "an undecidable export is reported and not saved, until the user gives its order"
    with scenarios {
  with_tool(() => {
    result = run_command("--out o short.txt awa.txt")
    expect result.exit_code == 1
    expect result.stderr
      == "chatkeep: short.txt: the date order is undecidable: day first gives 2024-04-03 to "
        + "2024-04-03, and month first gives 2024-03-04 to 2024-03-04. If you know which is "
        + "right, give the file with --day-first or --month-first\n"
    expect read_file("o/short.jsonl") is none and read_file("o/short.html") is none
    expect read_file("o/awa.html") is not none

    expect run_command("--out o short.txt awa.txt --month-first ./short.txt").exit_code == 0
    expect saved("o/short.jsonl").starts_with(`{"date":"2024-03-04"`)
  })
}

test "an order that one of the export's own headers has no date in is refused" with scenarios {
  with_tool(() => {
    write_file(
      "a.txt",
      """
        05/03/2024 10:00 - Awa: Salut
        05/03/2024 10:05 - Maison: Waaw
        05/03/2024 10:10 - Awa: Regarde
        10/01/2024 08:00 - Ibou: Jërëjëf

        """,
    )
    expect run_with("--day-first a.txt --day-first", "b.txt", english_march) == CommandResult {
      exit_code: 1,
      stdout: "a.txt: day first, 2024-03-05 to 2024-03-05, 3 records; kept as pasted text: line 4\n"
        + "saved 3 records in o/a.jsonl, and o/a.html\n",
      stderr: "chatkeep: b.txt: line 3 is in another date order, and has no date with the day first. "
        + "Without that option, the export is read month first\n",
    }

    expect read_file("o/b.jsonl") is none and read_file("o/b.html") is none
  })
}

test "an export isn't added in an order that one of its own headers has no date in" with scenarios {
  with_tool(() => {
    expect run_with("", in_french, april).exit_code == 0
    before = files_of_awa()
    result = run_with("{each("--add", "--add-to Awa")} --day-first", in_english, english_march)
    expect result.exit_code == 1 and result.stdout == "" and files_of_awa() == before
    expect result.stderr.contains("line 3 is in another date order")
  })
}

test "only what was saved before the run shows a date order, and only when adding" with scenarios {
  with_tool(() => {
    expect run_with("", in_french, waaw_at_05).exit_code == 0
    write_file(in_french, short + april)
    result = run_with("--add '{in_french}'", in_english, short)
    expect result.exit_code == 1 and result.stderr.contains("undecidable")
    expect result.stdout.ends_with("added 2 records, making 3 in o/Awa.jsonl, and o/Awa.html\n")

    expect run_with("", in_english, short).stderr.contains("undecidable")
    expect run_with("--add", "Awa.txt", short).stderr.contains("undecidable")
    check_adds(run_with(each("--add", "--add-to Awa"), in_english, short), "0 records, making 3")
  })
}

test "a refused export doesn't hold up the next chat" with scenarios {
  with_tool(() => {
    expect run_with("--day-first", in_french, short).exit_code == 0
    before = files_of_awa()
    result = run_with(
      "--add '{in_french}' --month-first '{in_french}'",
      "WhatsApp Chat with Ibou.txt",
      april,
    )
    expect result.exit_code == 1 and files_of_awa() == before
    expect result.stderr
      == "chatkeep: {in_french}: not added, since line 1 would be on 2024-03-04, and it's saved on "
        + "2024-04-03, in another date order. If the saved date is the wrong one, the conversation "
        + "has to be redone\n"
    expect saved("o/Ibou.jsonl").contains("Waaw")
  })
}

test "splitting never adds a saved message on another date" with scenarios {
  with_tool(() => {
    expect run_with("--month-first", in_french, short).exit_code == 0
    before = files_of_awa()
    result = run_with("--add --split '{in_french}:2'", in_french, april + short)
    expect result.exit_code == 1 and result.stderr.contains("another date order")
    expect files_of_awa() == before
  })
}

test "two runs at once don't put one message on two dates" with scenarios {
  with_tool(() => {
    if each(false, true) { expect run_with("", in_french, april).exit_code == 0 }
    write_file(in_french, short)
    check_concurrent(
      "--out o --add --day-first '{in_french}'",
      "--out o --add --month-first '{in_french}'",
    )
  })
}
