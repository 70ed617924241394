// A rerun only replaces the saved files if that loses nothing.
import server/scenarios {
  check_concurrent, read_file, remove_file, run_command, start_command, write_file,
}
import ./command { run_with, saved, with_tool }
import ./samples { april, march, short }

test "saved messages are only replaced by exports that still have them" with scenarios {
  with_tool(() => {
    expect run_command("--out o awa.txt").exit_code == 0
    before = (saved("o/awa.jsonl"), saved("o/awa.html"))

    result = run_command("--out o later/awa.txt")
    expect result.exit_code == 1
    expect result.stderr.contains("o/awa.jsonl: not replaced, since it has 1 record that")
    expect (saved("o/awa.jsonl"), saved("o/awa.html")) == before

    write_file("awa.txt", march + april)
    expect run_command("--out o awa.txt").exit_code == 0
    expect saved("o/awa.html").contains("Jërëjëf") and saved("o/awa.html").contains("Waaw")
  })
}

test "a conversation that was saved with a swallowed message is redone once it's moved away"
    with scenarios {
  with_tool(() => {
    write_file("awa.txt", short + april)
    expect run_command("--out o awa.txt").exit_code == 0
    redone = (saved("o/awa.jsonl"), saved("o/awa.html"))

    misread = `{"date":"2024-04-03","time":"10:00:00","kind":"message","sender":"Awa",`
      + `"text":"Salut\n14/04/2024 10:00 - Ibou: Waaw","export":"awa.txt","line":1,`
      + `"pasted_lines":[2],"header":"03/04/2024 10:00 - Awa: ","ending":"\n"}`
      + "\n"
    write_file("o/awa.jsonl", misread)
    result = run_command("--out o awa.txt")
    expect result.exit_code == 1 and result.stderr.contains("1 record that these exports lack")
    expect saved("o/awa.jsonl") == misread

    remove_file("o/awa.jsonl")
    remove_file("o/awa.html")
    expect run_command("--out o awa.txt").exit_code == 0
    expect (saved("o/awa.jsonl"), saved("o/awa.html")) == redone
  })
}

test "someone else's page is left alone, and no records are written beside it" with scenarios {
  with_tool(() => {
    write_file("o/a.html", "<p>Notre album</p>\n")
    result = run_with("", "a.txt", "13/03/2024 10:00 - Awa: Jërëjëf 🙏🏿\n")
    expect result.exit_code == 1 and result.stderr.contains("o/a.html: not replaced")
    expect result.stdout == "a.txt: day first, 2024-03-13 to 2024-03-13, 1 record\n"
    expect saved("o/a.html") == "<p>Notre album</p>\n" and read_file("o/a.jsonl") is none
  })
}

test "a keepsake is safe even if its records were removed or damaged" with scenarios {
  with_tool(() => {
    expect run_command("--out o awa.txt").exit_code == 0
    before = saved("o/awa.html")
    match each(none, some(""), some("\{"), some(saved("o/awa.jsonl") + "\{")) {
      some(damage) => write_file("o/awa.jsonl", damage)
      none => remove_file("o/awa.jsonl")
    }

    expect run_command("--out o later/awa.txt").exit_code == 1
    expect saved("o/awa.html") == before
  })
}

test "a keepsake is safe even if its records have lost their last line" with scenarios {
  with_tool(() => {
    write_file("awa.txt", march + april)
    expect run_command("--out o awa.txt").exit_code == 0
    before = saved("o/awa.html")
    write_file("o/awa.jsonl", "{saved("o/awa.jsonl").cut('\n').0}\n")

    write_file("awa.txt", march)
    result = run_command("--out o awa.txt")
    expect result.exit_code == 1 and result.stderr.contains("o/awa.html: not replaced")
    expect saved("o/awa.html") == before

    // With all of its messages, the records are mended.
    write_file("awa.txt", march + april)
    expect run_command("--out o awa.txt").exit_code == 0
    expect saved("o/awa.jsonl").contains("Waaw") and saved("o/awa.html") == before
  })
}

test "two runs at once don't overwrite each other's messages" with scenarios {
  with_tool(() => check_concurrent("--out o awa.txt", "--out o later/awa.txt"))
}

test "whatever fails during a save, the old messages stay and a second run finishes"
    with scenarios {
  with_tool(() => {
    expect run_command("--out o awa.txt").exit_code == 0
    write_file("awa.txt", march + april)
    simulate(() => { _ = start_command("--out o awa.txt").wait_for_exit(1m) })

    expect saved("o/awa.jsonl").contains("Jërëjëf") and saved("o/awa.html").contains("Jërëjëf")
    expect run_command("--out o awa.txt").exit_code == 0
    expect saved("o/awa.jsonl").contains("Waaw") and saved("o/awa.html").contains("Waaw")
  })
}

// An export that says "waaw" this many times in one minute, and then has a photo or doesn't.
data Sitting { is_french: Bool, waaws: Waaws, has_photo: Bool }
type Waaws = Int where 1 <= it <= 3
type Runs = List<(Sitting, Sitting?)> where it.size <= 4

fn Sitting.text(self) -> Text {
  stamp = if @is_french { "13/03/2024 14:00" } else { "3/13/24, 2:00 PM" }
  photo = if @is_french { "<Médias omis>" } else { "<Media omitted>" }
  "{stamp} - Awa: waaw\n".repeat(@waaws) + "{stamp} - Awa: {photo}\n".repeat(Int(@has_photo))
}

test "a run replaces the files just if it has every saved message, as many times" (runs: Runs)
    with scenarios {
  with_tool(() => {
    var saved_waaws = 0, saved_photos = 0
    for (first, second) in runs {
      sittings: List<Sitting> = if second is some(other) { [first, other] } else { [first] }
      var arguments = "--out o"
      for at, sitting in sittings {
        write_file("{at}/WhatsApp Chat with Awa.txt", sitting.text())
        arguments.add(" '{at}/WhatsApp Chat with Awa.txt'")
      }

      waaws = max(first.waaws, second?.waaws else 0)
      photos = Int(sittings.any(sitting => sitting.has_photo))
      would_lose = waaws < saved_waaws or photos < saved_photos
      expect run_command(arguments).exit_code == if would_lose { 1 } else { 0 }
      if not would_lose { (saved_waaws, saved_photos) = (waaws, photos) }

      (records, page) = (saved("o/Awa.jsonl"), saved("o/Awa.html"))
      expect (records.count(`"text":"waaw"`), page.count(">waaw<")) == (saved_waaws, saved_waaws)
      expect (records.count(`"text":"<M`), page.count(">&lt;M")) == (saved_photos, saved_photos)
    }
  })
}
