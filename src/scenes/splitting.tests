// What `--split` accepts, and how a rerun with it corrects a saved conversation.
import server/scenarios {
  CommandResult, check_concurrent, read_file, run_command, start_command, write_file,
}
import /src/helpers { written }
import ./command { files_of_awa, records_of_awa, run_with, saved, with_tool }
import ./samples { april, in_english, in_french, late_april, late_march }

const b_unsplit =
  "b.txt: day first, 2024-04-20 to 2024-04-20, 2 records; kept as pasted text: line 2\n"
    + "saved 2 records in o/b.jsonl, and o/b.html\n"

test "each --split is for one export, whose name may have a colon" with scenarios {
  with_tool(() => {
    name = "Tabaski: 2024/a.txt"
    write_file(name, """
      [3/22/24, 6:00:10 PM] Maison: Back online
      [3/22/24, 8:05:00 AM] Ibou: Who has the sheep?
      [3/22/24, 9:10:30 AM] Moussa: Tonton has
      [3/22/24, 1:00:00 PM] Ibou: Good
      [3/22/24, 6:01:00 PM] Maison: Amiin

      """)
    expect run_with("--split '{name}:2' --split '{name}:4' '{name}'", "b.txt", late_april)
      == CommandResult {
        stdout: "{name}: month first, 2024-03-22 to 2024-03-22, 4 records; "
          + "kept as pasted text: line 3\nsaved 4 records in o/a.jsonl, and o/a.html\n{b_unsplit}",
      }
  })
}

test "naming a header changes nothing" with scenarios {
  with_tool(() => {
    expect run_with("--split b.txt:3", "b.txt", late_april) == CommandResult { stdout: b_unsplit }
  })
}

test "a split export may be given twice, or with its order, and a range may run past its end"
    with scenarios {
  with_tool(() => {
    options = each(
      "--split b.txt:2 --day-first",
      "--split b.txt:2 ./b.txt",
      "--split ./b.txt:2 ./b.txt",
      "--split b.txt:2 --split b.txt:1-2",
      "--split b.txt:1-99999999999999999999",
    )
    expect run_with(options, "b.txt", late_april).stdout
      .ends_with(" 3 records\nsaved 3 records in o/b.jsonl, and o/b.html\n")
  })
}

test "an export with nothing to split is left unsaved, and the others are saved" with scenarios {
  with_tool(() => {
    write_file("a.txt", "{late_march}1/20/24, 8:00 AM - Ibou: collé\n")
    lines = each("3", "10-12", "2 --split a.txt:3", "9", "2-9")
    result = run_with("--split a.txt:{lines} a.txt", "b.txt", late_april)
    expect result.exit_code == 1 and result.stdout == b_unsplit
    expect result.stderr.starts_with("chatkeep: a.txt: nothing to split")
    expect read_file("o/a.jsonl") is none and read_file("o/a.html") is none
  })
}

test "nothing is written for a --split with a wrong export or wrong numbers" with scenarios {
  with_tool(() => {
    value = each(
      "awa.txt:2",
      "./b.txt:2",
      ":2",
      "2",
      "b.txt",
      "b.txt:",
      "b.txt:0",
      "b.txt:0-2",
      "b.txt:-2",
      "b.txt:2-",
      "b.txt:3-2",
      "b.txt:1-2-3",
      "b.txt:+2",
      "b.txt:two",
    )
    result = run_with("--split {value}", "b.txt", late_april)
    expect result.exit_code == 2 and result.stdout == ""
    expect run_command("--out elsewhere o").stderr == "chatkeep: o: no such file or folder\n"
  })
}

test "a rerun with --split corrects the saved conversation, and a new month can be split too"
    with scenarios {
  with_tool(() => {
    files = "in o/Awa.jsonl, and o/Awa.html\n"
    expect run_with("", in_french, late_march) == CommandResult {
      stdout: "{in_french}: day first, 2024-03-13 to 2024-03-13, 4 records; "
        + "kept as pasted text: lines 2, 4, 7\nsaved 4 records {files}",
    }

    expect run_with("--split '{in_french}:2'", in_french, late_march) == CommandResult {
      stdout: "{in_french}: day first, 2024-03-12 to 2024-03-13, 5 records; "
        + "kept as pasted text: lines 4, 7\nsaved 5 records {files}",
    }

    expect run_with("--split '{in_french}:2-5'", in_french, late_march) == CommandResult {
      stdout: "{in_french}: day first, 2024-03-12 to 2024-03-13, 6 records; "
        + "kept as pasted text: line 7\nsaved 6 records {files}",
    }

    records = records_of_awa()
    expect records.map(record => record.line) == [1, 2, 4, 5, 6, 8]
    expect records[0].text == "Tu es là ?" and records[1].sender == "Awa"
    expect saved("o/Awa.html").contains(">Je pars à Thiès\ndemain matin</p>")

    next = "avril/{in_french}"
    expect run_with("--add --split '{next}:2'", next, late_april) == CommandResult {
      stdout: "{next}: day first, 2024-04-20 to 2024-04-20, 3 records\n"
        + "added 3 records, making 9 {files}",
    }

    expect records_of_awa()[..6] == records
    expect records_of_awa()[6..].map(record => record.line) == [1, 2, 3]
  })
}

test "a correction isn't undone by a rerun that leaves its line out" with scenarios {
  with_tool(() => {
    expect run_with("--split '{in_french}:2'", in_french, late_march).exit_code == 0
    before = files_of_awa()
    result = run_with(each("", "--split '{in_french}:4'"), in_french, late_march)
    expect result.exit_code == 1 and result.stderr.contains("that these exports lack")
    expect files_of_awa() == before
  })
}

test "a correction never costs another month's messages" with scenarios {
  with_tool(() => {
    expect run_with("", in_french, late_march).exit_code == 0
    expect run_with("--add", in_english, april).exit_code == 0
    before = files_of_awa()
    result = run_command("--out o '{in_french}' --split '{in_french}:2-4'")
    expect result.exit_code == 1 and result.stderr.contains("1 record that these exports lack")
    expect files_of_awa() == before

    expect run_command("--out o '{in_french}' '{in_english}' --split '{in_french}:2-4'").stdout
      .ends_with("saved 7 records in o/Awa.jsonl, and o/Awa.html\n")
  })
}

test "whatever fails during a correction, the text stays and a second run finishes" with scenarios {
  with_tool(() => {
    expect run_with("", in_french, late_march).exit_code == 0
    correction = "--out o '{in_french}' --split '{in_french}:2-5'"
    simulate(() => { _ = start_command(correction).wait_for_exit(1m) })

    expect written(records_of_awa()) == late_march
    expect saved("o/Awa.html").contains("Thiès")
    expect run_command(correction).exit_code == 0
    expect records_of_awa().size == 6 and saved("o/Awa.html").count("<article ") == 6
  })
}

test "a correction and another run at the same time don't lose each other's messages"
    with scenarios {
  with_tool(() => {
    expect run_with("", in_french, late_march).exit_code == 0
    write_file(in_english, april)
    check_concurrent(
      "--out o '{in_french}' --split '{in_french}:2'",
      each("--out o --add '{in_english}'", "--out o '{in_french}' --split '{in_french}:4'"),
    )
  })
}
