// These tests run the whole command. Those for each of its jobs are in scenes/.
import server/scenarios { CommandResult, read_file, run_command, write_file }
import ./scenes/command { saved, with_tool }
import ./scenes/samples { april, march, short }

test "an export becomes records and a keepsake" with scenarios {
  with_tool(() => {
    expect run_command("--out o awa.txt") == CommandResult {
      stdout: "awa.txt: day first, 2024-03-13 to 2024-03-13, 1 record; kept as pasted text: line 2\n"
        + "saved 1 record in o/awa.jsonl, and o/awa.html\n",
    }

    expect saved("o/awa.jsonl")
      == `{"date":"2024-03-13","time":"10:00:00","kind":"message","sender":"Awa",`
        + `"text":"Jërëjëf 🙏🏿\n01/02/2023 09:00 - Ibou: collé","export":"awa.txt","line":1,`
        + `"pasted_lines":[2],"header":"13/03/2024 10:00 - Awa: ","ending":"\n"}`
        + "\n"
    expect saved("o/awa.html").contains(">Jërëjëf 🙏🏿\n01/02/2023 09:00 - Ibou: collé</p>")
  })
}

test "files that the phone didn't name are saved apart, even on a disk that ignores case"
    with scenarios {
  with_tool(() => {
    pasted = List.filled_by(10, at => "28/06/2023 09:4{at} - Maam: Déwénati {at + 1}\n").join("")
    write_file(
      "mars/chat.txt",
      "13/03/2024 10:00 - Awa: Jërëjëf 🙏🏿\n{pasted}13/03/2024 10:05 - Maison: Amiin\n",
    )
    write_file("avril/Chat.txt", april)
    expect run_command("--out o mars/chat.txt avril/Chat.txt") == CommandResult {
      stdout: "mars/chat.txt: day first, 2024-03-13 to 2024-03-13, 2 records; "
        + "kept as pasted text: lines 2, 3, 4, 5, 6, 7, 8, 9 and 2 more\n"
        + "saved 2 records in o/chat.jsonl, and o/chat.html\n"
        + "avril/Chat.txt: day first, 2024-04-14 to 2024-04-14, 1 record\n"
        + "saved 1 record in o/Chat-2.jsonl, and o/Chat-2.html\n",
    }
  })
}

test "a file that's missing doesn't hold up the next" with scenarios {
  with_tool(() => {
    write_file("a.txt", "13/03/2024 10:00 - Awa: Jërëjëf 🙏🏿\n")
    expect run_command("--out o gone.txt a.txt") == CommandResult {
      exit_code: 2,
      stdout: "a.txt: day first, 2024-03-13 to 2024-03-13, 1 record\n"
        + "saved 1 record in o/a.jsonl, and o/a.html\n",
      stderr: "chatkeep: gone.txt: no such file or folder\n",
    }

    expect read_file("o/gone.jsonl") is none and read_file("o/gone.html") is none
  })
}

test "a conversation's other exports are saved, even if one is undecidable" with scenarios {
  with_tool(() => {
    write_file("a/WhatsApp Chat with Awa.txt", short)
    write_file("b/WhatsApp Chat with Awa.txt", april)
    both = "--out o 'a/WhatsApp Chat with Awa.txt' 'b/WhatsApp Chat with Awa.txt'"
    expect run_command(both).exit_code == 1
    expect saved("o/Awa.jsonl").contains("Waaw") and not saved("o/Awa.jsonl").contains("Salut")

    expect run_command("{both} --day-first 'a/WhatsApp Chat with Awa.txt'").exit_code == 0
    expect saved("o/Awa.jsonl").starts_with(`{"date":"2024-04-03"`)
    expect saved("o/Awa.jsonl").contains("Waaw")
  })
}

test "each way that a run can go wrong has its message and exit code" with scenarios {
  with_tool(() => {
    write_file("mixed.txt", march + "03/14/2024 10:00 - Awa: x\n")
    write_file("list.txt", "riz\n")
    write_file("latin.txt", concat([april, [0xe9]]))
    write_file("a.zip", concat(["PK\u{3}\u{4}", [0xff]]))
    (arguments, code, message) = each(
      ("mixed.txt", 1, "mixed.txt: the date order is undecidable: it seems to change at line 3."),
      ("list.txt", 1, "list.txt: no line begins with a date and time"),
      ("latin.txt", 1, "latin.txt: line 2 isn't UTF-8 text"),
      ("a.zip", 1, "a.zip: this is a zip file."),
      ("--month-first awa.txt", 1, "awa.txt: its first header has no date with the month first"),
      ("--year-first awa.txt", 1, "awa.txt: its first header has no date with the year first"),
      ("gone.txt list.txt", 2, "gone.txt: no such file or folder"),
      ("--day-first awa.txt --month-first awa.txt", 2, "awa.txt: it's given two date orders"),
      ("", 2, "give at least one export"),
    )
    result = run_command("--out o {arguments}")
    expect result.exit_code == code and result.stdout == ""
    expect result.stderr.starts_with("chatkeep: {message}")
  })
}
