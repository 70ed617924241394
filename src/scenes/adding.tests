// Adding exports to a saved conversation, with `--add` and `--add-to`.
import json
import server/scenarios {
  CommandResult, check_concurrent, read_file, remove_file, run_command, start_command, write_file,
}
import /src/exports
import ./command { check_adds, files_of_awa, run_with, saved, with_tool }
import ./samples { april, in_english, in_french, march, short, waaw_at_05 }

test "next month's export is added under the same file name, and only once" with scenarios {
  with_tool(() => {
    expect run_with(each("", "--add"), in_french, march).stdout
      .ends_with("\nsaved 1 record in o/Awa.jsonl, and o/Awa.html\n")
    before = saved("o/Awa.jsonl")

    refusal = run_with("", in_french, april)
    expect refusal.exit_code == 1 and refusal.stderr.contains("that these exports lack")
    expect refusal.stderr.contains("--add or --add-to")

    expect run_with("--add", in_french, april) == CommandResult {
      stdout: "{in_french}: day first, 2024-04-14 to 2024-04-14, 1 record\n"
        + "added 1 record, making 2 in o/Awa.jsonl, and o/Awa.html\n",
    }

    expect saved("o/Awa.jsonl").starts_with(before)
    expect saved("o/Awa.html").contains("Jërëjëf") and saved("o/Awa.html").contains("Waaw")

    after = files_of_awa()
    check_adds(run_with("--add", in_english, april), "0 records, making 2")
    expect files_of_awa() == after
  })
}

test "an export isn't added unless the phone named it after the saved chat" with scenarios {
  with_tool(() => {
    (first, second) = each(
      ("Awa.txt", "Awa.txt"),
      ("Awa.txt", in_french),
      (in_french, "Awa.txt"),
      ("WhatsApp Chat with .Awa.txt", in_french),
    )
    expect run_with("--add", first, march).exit_code == 0
    before = files_of_awa()
    result = run_with("--add", second, april)
    expect result.exit_code == 1 and result == run_with("", second, april)
    expect files_of_awa() == before

    // With every saved message, it replaces them as usual.
    expect run_with("--add", second, march + april).stdout.contains("\nsaved 2 records")
  })
}

test "a chat is added to even if another file of the run takes its name" with scenarios {
  with_tool(() => {
    write_file("Awa.txt", march)
    (first_run, stem) = each(("", "Awa"), ("Awa.txt", "Awa-2"))
    expect run_with(first_run, in_french, april).exit_code == 0
    result = run_with("--add Awa.txt", in_french, "20/05/2024 10:00 - Awa: Tabaski\n")
    expect result.stdout.ends_with("1 record, making 2 in o/{stem}.jsonl, and o/{stem}.html\n")
    expect not saved("o/{stem}.jsonl").contains("Jërëjëf")
  })
}

test "adding makes no folder for an export that can't be saved" with scenarios {
  with_tool(() => {
    result = run_with("--add", in_french, short)
    expect result.exit_code == 1 and result == run_with("", in_french, short)
    expect run_command("--out elsewhere o").stderr == "chatkeep: o: no such file or folder\n"
  })
}

test "adding leaves damaged records alone, and a keepsake that they don't account for"
    with scenarios {
  with_tool(() => {
    expect run_with("", in_french, march + april).exit_code == 0
    records = saved("o/Awa.jsonl")
    (damage, in_the_way) = each(
      (none, "html"),
      (some("{records.cut('\n').0}\n"), "html"),
      (some(""), "jsonl"),
      (some(records + "\{"), "jsonl"),
    )
    if damage is some(text) { write_file("o/Awa.jsonl", text) } else { remove_file("o/Awa.jsonl") }

    before = files_of_awa()
    adding = each("--add", "--add-to Awa")
    result = run_with(adding, in_french, "20/05/2024 10:00 - Awa: Tabaski\n")
    expect files_of_awa() == before
    if damage is none and adding != "--add" {
      expect result.exit_code == 2 and result.stderr.contains("no conversation is saved")
      return
    }

    expect result.exit_code == 1
    expect result.stdout == "{in_french}: day first, 2024-05-20 to 2024-05-20, 1 record\n"
    expect result.stderr.starts_with("chatkeep: o/Awa.{in_the_way}: not replaced, since it may")
  })
}

test "two runs that add at once both keep their messages, even if nothing was saved"
    with scenarios {
  with_tool(() => {
    if each(false, true) { expect run_with("", in_french, waaw_at_05).exit_code == 0 }
    write_file(in_french, march)
    write_file(in_english, april)
    adding = each("--add", "--add-to Awa")
    check_concurrent("--out o {adding} '{in_french}'", "--out o --add '{in_english}'")
  })
}

test "whatever fails while adding, the saved records stay and a second run finishes"
    with scenarios {
  with_tool(() => {
    expect run_with("", in_french, march).exit_code == 0
    before = saved("o/Awa.jsonl")
    write_file(in_english, each("", march) + april)
    simulate(() => {
      _ = start_command("--out o --add '{in_english}'").wait_for_exit(1m)
    })

    expect saved("o/Awa.jsonl").starts_with(before) and saved("o/Awa.html").contains("Jërëjëf")
    expect run_command("--out o --add '{in_english}'").exit_code == 0
    expect saved("o/Awa.jsonl").count("\n") == 2 and saved("o/Awa.html").contains("Waaw")
  })
}

test "exports with any names are added to a named conversation, which isn't remembered"
    with scenarios {
  with_tool(() => {
    expect run_with("", in_french, waaw_at_05).exit_code == 0
    renamed = "WhatsApp Chat with Awa Diop.txt"
    result = run_with("{each("", "--add ")}--add-to Awa awa.txt", renamed, april)
    check_adds(result, "2 records, making 3")
    expect saved("o/Awa.html").contains("<title>Awa</title>")
    expect read_file("o/awa.jsonl") is none and read_file("o/Awa Diop.jsonl") is none

    before = files_of_awa()
    expect run_with("--add", renamed, april).stdout.contains("saved 1 record in o/Awa Diop.jsonl")
    expect files_of_awa() == before
  })
}

test "nothing is written if the named conversation isn't saved" with scenarios {
  with_tool(() => {
    result = run_command("--out o --add-to Awa awa.txt")
    expect result == CommandResult {
      exit_code: 2,
      stderr: "chatkeep: o/Awa.jsonl: no conversation is saved under that name\n",
    }

    expect run_command("--out elsewhere o").stderr == "chatkeep: o: no such file or folder\n"

    expect run_with("", in_french, april).exit_code == 0
    before = files_of_awa()
    name = each("Ibou", "", "..", "../o/Awa", "Awa.jsonl")
    other = run_command("--out o --add-to '{name}' awa.txt")
    expect other.exit_code == 2 and other.stdout == ""
    expect files_of_awa() == before and read_file("o/Ibou.jsonl") is none
  })
}

test "a chat is kept up to date month by month" with scenarios {
  with_tool(() => {
    deleted = "02/04/2024 21:31 - Awa: Ce message a été supprimé\n"
    overlap = "02/04/2024 21:30 - Ndèye: <Médias omis>\n{deleted}"
    files = "in o/Awa.jsonl, and o/Awa.html\n"
    expect run_with("--add", in_french, "13/03/2024 09:00 - Awa: Salaam 🌙\n{overlap}")
      == CommandResult {
        stdout: "{in_french}: day first, 2024-03-13 to 2024-04-02, 3 records\nsaved 3 records {files}",
      }

    english = """
      4/2/24, 9:30 PM - Ndèye: <Media omitted>
      4/2/24, 9:31 PM - Awa: This message was deleted
      4/14/24, 12:20 PM - Awa: Jërëjëf
      à demain

      """
    english_line = "{in_english}: month first, 2024-04-02 to 2024-04-14, 3 records\n"
    expect run_with("--add", in_english, english)
      == CommandResult { stdout: "{english_line}added 1 record, making 4 {files}" }

    // An old export turns up.
    found = "Discussion WhatsApp avec Awa (1).txt"
    february = "20/02/2024 08:00 - Awa: Nanga def ?\n21/02/2024 08:05 - Maison: Maa ngi fi\n"
    expect run_with("--add '{in_english}'", found, february) == CommandResult {
      stdout: "{english_line}{found}: day first, 2024-02-20 to 2024-02-21, 2 records\n"
        + "added 2 records, making 6 {files}",
    }

    expect run_with("--add", in_french, "{overlap}05/04/2024 09:00 - Awa: Waaw\n")
      == CommandResult {
        stdout: "{in_french}: day first (as saved), 2024-04-02 to 2024-04-05, 3 records\n"
          + "added 1 record, making 7 {files}",
      }

    misdated = run_command("--out o --add '{in_english}' --month-first '{in_french}'")
    expect misdated.exit_code == 1 and misdated.stderr.contains("another date order")
    expect misdated.stdout == "{english_line}added 0 records, making 7 {files}"

    swapped = run_with("--add", in_french, deleted.replace("02/04", "04/02"))
    expect swapped.exit_code == 1
      and swapped.stdout == ""
      and swapped.stderr.contains("undecidable")

    renamed = run_with("--add", "Awa.txt", "20/05/2024 10:00 - Awa: Tabaski approche\n")
    renamed_line = "Awa.txt: day first, 2024-05-20 to 2024-05-20, 1 record\n"
    expect renamed.exit_code == 1 and renamed.stderr.contains("--add-to")
    expect renamed.stdout == renamed_line

    diop = "WhatsApp Chat with Awa Diop.txt"
    may = "5/20/24, 10:00 AM - Awa: Tabaski approche\n5/21/24, 7:00 PM - Maison: Waaw\n"
    expect run_with("--add-to Awa Awa.txt", diop, may) == CommandResult {
      stdout: "{renamed_line}{diop}: month first, 2024-05-20 to 2024-05-21, 2 records\n"
        + "added 2 records, making 9 {files}",
    }

    records = saved("o/Awa.jsonl").lines().map(line => json.decode<exports.Message>(line))
    expect records
        .filter_map(record => record.date)
        .map(date => "{date.day}/{date.month}")
        .join(" ")
      == "20/2 21/2 13/3 2/4 2/4 5/4 14/4 20/5 21/5"
    expect records[3].text == "<Médias omis>" and records[4].text == "Ce message a été supprimé"
  })
}
