// A message is saved either whole or in pieces, however its exports were split.
import server/scenarios { CommandResult, remove_file, run_command, write_file }
import ./command { check_adds, files_of_awa, records_of_awa, run_with, saved, with_tool }
import ./samples {
  april, in_english, in_french, late_april, late_in_english, late_in_french, late_march,
  waaw_without_seconds,
}

test "adding doesn't split a saved record, nor put its pieces beside it" with scenarios {
  with_tool(() => {
    expect run_with("--add", in_french, late_march).exit_code == 0
    before = files_of_awa()
    (text, line) = each((late_march, 2), (waaw_without_seconds + late_march + april, 3))
    adding = each("--add", "--add-to Awa")
    expect run_with("{adding} --split '{in_french}:{line}'", in_french, text) == CommandResult {
      exit_code: 1,
      stderr: "chatkeep: {in_french}: not added, since line {line} is saved as pasted text, and "
        + "adding never changes a saved record. To correct it, give all of the chat's exports and "
        + "this --split, without --add or --add-to\n",
    }

    expect files_of_awa() == before
  })
}

test "an export that overlaps the saved records is added with its new lines split off"
    with scenarios {
  with_tool(() => {
    expect run_with("--add --split '{in_french}:2-4'", in_french, late_march).exit_code == 0
    options = "--add --split '{in_french}:1-6' --split '{in_french}:10'"
    check_adds(run_with(options, in_french, late_march + late_april), "3 records, making 9")
    before = files_of_awa()
    check_adds(run_with(options, in_french, late_march + late_april), "0 records, making 9")
    expect files_of_awa() == before
  })
}

test "an export that was saved with --split adds nothing without it" with scenarios {
  with_tool(() => {
    expect run_with("--add --split '{in_french}:2-4'", in_french, late_march).exit_code == 0
    expect run_with("--add", in_english, april).exit_code == 0
    before = files_of_awa()
    expect run_with(each("--add", "--add-to Awa"), in_french, late_march) == CommandResult {
      stdout: "{in_french}: day first, 2024-03-13 to 2024-03-13, 4 records; kept as pasted text: "
        + "lines 2, 4, 7\nadded 0 records, making 7 in o/Awa.jsonl, and o/Awa.html\n",
    }

    expect files_of_awa() == before
  })
}

test "next month's export doesn't undo a --split, even in another language" with scenarios {
  with_tool(() => {
    expect run_with("--add --split '{in_french}:2-3'", in_french, late_in_french).exit_code == 0
    before = saved("o/Awa.jsonl")

    next = "avril/{in_english}"
    text = "{late_in_english}4/20/24, 10:00 AM - Awa: Je rentre demain\n"
    expect run_with("--add", next, text) == CommandResult {
      stdout: "{next}: month first, 2024-03-13 to 2024-04-20, 3 records; kept as pasted text: "
        + "lines 2, 3\nadded 1 record, making 5 in o/Awa.jsonl, and o/Awa.html\n",
    }

    expect saved("o/Awa.jsonl").starts_with(before)
      and records_of_awa()[4].text == "Je rentre demain"
  })
}

test "next month's export doesn't undo a --split that an earlier version saved" with scenarios {
  with_tool(() => {
    expect run_with("--split '{in_french}:2-3'", in_french, late_in_french).exit_code == 0
    write_file("o/Awa.jsonl", saved("o/Awa.jsonl").replace(`,"split_off":true`, ""))
    remove_file("o/Awa.html")
    expect not records_of_awa().any(record => record.is_split_off())

    text = "{late_in_english}4/20/24, 10:00 AM - Awa: Je rentre demain\n"
    expect run_with("--add", in_english, text) == CommandResult {
      stdout: "{in_english}: month first, 2024-03-13 to 2024-04-20, 3 records; kept as pasted "
        + "text: lines 2, 3\nadded 1 record, making 5 in o/Awa.jsonl, and o/Awa.html\n",
    }
  })
}

test "a message with late ones inside is saved in each language, until a rerun names them"
    with scenarios {
  with_tool(() => {
    write_file(in_french, late_in_french)
    unsplit = "2024-03-13 to 2024-03-13, 2 records; kept as pasted text: lines 2, 3\n"
    files = "in o/Awa.jsonl, and o/Awa.html\n"
    expect run_with("'{in_french}'", in_english, late_in_english) == CommandResult {
      stdout: "{in_french}: day first, {unsplit}{in_english}: month first, {unsplit}"
        + "saved 3 records {files}",
    }

    expect run_command("--out o '{in_french}' '{in_english}' --split '{in_french}:2-3'")
      == CommandResult {
        stdout: "{in_french}: day first, 2024-03-12 to 2024-03-13, 4 records\n"
          + "{in_english}: month first, {unsplit}saved 4 records {files}",
      }
  })
}

test "naming a line in one of two overlapping exports is enough" with scenarios {
  with_tool(() => {
    write_file(in_french, late_in_french)
    longer = "Discussion WhatsApp avec Awa (1).txt"
    text = "{late_in_french}20/04/2024 10:00 - Awa: Je rentre demain\n"
    expect run_with("--split '{longer}:2-3' '{in_french}'", longer, text) == CommandResult {
      stdout: "{in_french}: day first, 2024-03-13 to 2024-03-13, 2 records; kept as pasted text: "
        + "lines 2, 3\n{longer}: day first, 2024-03-12 to 2024-04-20, 5 records\n"
        + "saved 5 records in o/Awa.jsonl, and o/Awa.html\n",
    }

    expect records_of_awa().map(record => record.text)
      == ["Tu es là ?", "Je pars à Thiès", "Bien arrivée", "Waaw", "Je rentre demain"]
  })
}

test "a line that's inside a saved record is refused, whatever was split and in any language"
    with scenarios {
  with_tool(() => {
    (options, text) = each(
      ("--split '{in_french}:3'", late_in_french),
      ("", late_in_french),
      ("", late_in_french.cut_text("13/03/2024 11:02").0),
    )
    expect run_with("--add {options}", in_french, text).exit_code == 0
    before = files_of_awa()

    again = each(late_in_french, late_in_english)
    result = run_with("--add --split '{in_french}:{each("2", "2-3")}'", in_french, again)
    expect result.exit_code == 1 and result.stdout == "" and files_of_awa() == before
    expect result.stderr.contains("not added, since line 2 is saved as pasted text")
  })
}
