// These tests run the whole command. Those for each of its jobs are in scenes/.
import random
import server/scenarios { CommandResult, run_command, write_file }
import ./scenes/command { check_adds, files_of_awa, records_of_awa, run_with, saved, with_tool }
import ./scenes/samples {
  april, in_english, in_french, late_april, late_in_english, late_in_french, late_march, march,
  short, waaw_without_seconds,
}

test "an export becomes records and a keepsake" with scenarios {
  with_tool(() => {
    expect run_command("--out o awa.txt") == CommandResult {
      stdout: "awa.txt: day first, 2024-03-13 to 2024-03-13, 1 record; kept as pasted text: line 2\n"
        + "saved 1 record in o/awa.jsonl, and o/awa.html\n",
    }

    expect saved("o/awa.jsonl")
      == `{"date":"2024-03-13","time":"10:00:00","kind":"message","sender":"Awa",`
        + `"text":"Jërëjëf 🙏🏿\n01/02/2023 09:00 - Ibou: collé","export":"awa.txt","line":1,`
        + `"pasted_lines":[2],"header":"13/03/2024 10:00 - Awa: ","ending":"\n"}`
        + "\n"
    expect saved("o/awa.html").contains(">Jërëjëf 🙏🏿\n01/02/2023 09:00 - Ibou: collé</p>")
  })
}

test "a conversation's other exports are saved, even if one is undecidable" with scenarios {
  with_tool(() => {
    write_file("a/WhatsApp Chat with Awa.txt", short)
    write_file("b/WhatsApp Chat with Awa.txt", april)
    both = "--out o 'a/WhatsApp Chat with Awa.txt' 'b/WhatsApp Chat with Awa.txt'"
    expect run_command(both).exit_code == 1
    expect saved("o/Awa.jsonl").contains("Waaw") and not saved("o/Awa.jsonl").contains("Salut")

    expect run_command("{both} --day-first 'a/WhatsApp Chat with Awa.txt'").exit_code == 0
    expect saved("o/Awa.jsonl").starts_with(`{"date":"2024-04-03"`)
    expect saved("o/Awa.jsonl").contains("Waaw")
  })
}

test "each way that a run can go wrong has its message and exit code" with scenarios {
  with_tool(() => {
    write_file("mixed.txt", march + "03/14/2024 10:00 - Awa: x\n")
    write_file("list.txt", "riz\n")
    write_file("latin.txt", concat([april, [0xe9]]))
    write_file("a.zip", concat(["PK\u{3}\u{4}", [0xff]]))
    (arguments, code, message) = each(
      ("mixed.txt", 1, "mixed.txt: the date order is undecidable: it seems to change at line 3."),
      ("list.txt", 1, "list.txt: no line begins with a date and time"),
      ("latin.txt", 1, "latin.txt: line 2 isn't UTF-8 text"),
      ("a.zip", 1, "a.zip: this is a zip file."),
      ("--month-first awa.txt", 1, "awa.txt: its first header has no date with the month first"),
      ("--year-first awa.txt", 1, "awa.txt: its first header has no date with the year first"),
      ("gone.txt list.txt", 2, "gone.txt: no such file or folder"),
      ("--day-first awa.txt --month-first awa.txt", 2, "awa.txt: it's given two date orders"),
      ("", 2, "give at least one export"),
    )
    result = run_command("--out o {arguments}")
    expect result.exit_code == code and result.stdout == ""
    expect result.stderr.starts_with("chatkeep: {message}")
  })
}

test "adding doesn't split a saved record, nor put its pieces beside it" with scenarios {
  with_tool(() => {
    expect run_with("--add", in_french, late_march).exit_code == 0
    before = files_of_awa()
    (text, line) = each((late_march, 2), (waaw_without_seconds + late_march + april, 3))
    adding = each("--add", "--add-to Awa")
    expect run_with("{adding} --split '{in_french}:{line}'", in_french, text) == CommandResult {
      exit_code: 1,
      stderr: "chatkeep: {in_french}: not added, since line {line} is saved as pasted text, and "
        + "adding never changes a saved record. To correct it, give all of the chat's exports and "
        + "this --split, without --add or --add-to\n",
    }

    expect files_of_awa() == before
  })
}

test "an export that overlaps the saved records is added with its new lines split off"
    with scenarios {
  with_tool(() => {
    expect run_with("--add --split '{in_french}:2-4'", in_french, late_march).exit_code == 0
    options = "--add --split '{in_french}:1-6' --split '{in_french}:10'"
    check_adds(run_with(options, in_french, late_march + late_april), "3 records, making 9")
    before = files_of_awa()
    check_adds(run_with(options, in_french, late_march + late_april), "0 records, making 9")
    expect files_of_awa() == before
  })
}

test "an export that was saved with --split adds nothing without it" with scenarios {
  with_tool(() => {
    expect run_with("--add --split '{in_french}:2-4'", in_french, late_march).exit_code == 0
    expect run_with("--add", in_english, april).exit_code == 0
    before = files_of_awa()
    expect run_with(each("--add", "--add-to Awa"), in_french, late_march) == CommandResult {
      stdout: "{in_french}: day first, 2024-03-13 to 2024-03-13, 4 records; kept as pasted text: "
        + "lines 2, 4, 7\nadded 0 records, making 7 in o/Awa.jsonl, and o/Awa.html\n",
    }

    expect files_of_awa() == before
  })
}

test "next month's export doesn't undo a --split, even in another language" with scenarios {
  with_tool(() => {
    expect run_with("--add --split '{in_french}:2-3'", in_french, late_in_french).exit_code == 0
    before = saved("o/Awa.jsonl")

    next = "avril/{in_english}"
    text = "{late_in_english}4/20/24, 10:00 AM - Awa: Je rentre demain\n"
    expect run_with("--add", next, text) == CommandResult {
      stdout: "{next}: month first, 2024-03-13 to 2024-04-20, 3 records; kept as pasted text: "
        + "lines 2, 3\nadded 1 record, making 5 in o/Awa.jsonl, and o/Awa.html\n",
    }

    expect saved("o/Awa.jsonl").starts_with(before)
      and records_of_awa()[4].text == "Je rentre demain"
  })
}

test "naming a line in one of two overlapping exports is enough" with scenarios {
  with_tool(() => {
    write_file(in_french, late_in_french)
    longer = "Discussion WhatsApp avec Awa (1).txt"
    text = "{late_in_french}20/04/2024 10:00 - Awa: Je rentre demain\n"
    expect run_with("--split '{longer}:2-3' '{in_french}'", longer, text) == CommandResult {
      stdout: "{in_french}: day first, 2024-03-13 to 2024-03-13, 2 records; kept as pasted text: "
        + "lines 2, 3\n{longer}: day first, 2024-03-12 to 2024-04-20, 5 records\n"
        + "saved 5 records in o/Awa.jsonl, and o/Awa.html\n",
    }

    expect records_of_awa().map(record => record.text)
      == ["Tu es là ?", "Je pars à Thiès", "Bien arrivée", "Waaw", "Je rentre demain"]
  })
}

test "a line that's inside a saved record is refused, whatever was split and in any language"
    with scenarios {
  with_tool(() => {
    (options, text) = each(
      ("--split '{in_french}:3'", late_in_french),
      ("", late_in_french),
      ("", late_in_french.cut_text("13/03/2024 11:02").0),
    )
    expect run_with("--add {options}", in_french, text).exit_code == 0
    before = files_of_awa()

    again = each(late_in_french, late_in_english)
    result = run_with("--add --split '{in_french}:{each("2", "2-3")}'", in_french, again)
    expect result.exit_code == 1 and result.stdout == "" and files_of_awa() == before
    expect result.stderr.contains("not added, since line 2 is saved as pasted text")
  })
}

// A chat with three outages, a day apart. Each ends in a message of ours, and then three of Awa's
// that arrived late. Every message has its own tag, such as "#1.2".
const outages = 3
const late_in_outage = 3

type Language = french | english | iphone
type OutageNumber = Int where 0 <= it < outages

// An export of the outages between two, and which of their late messages are named.
data Overlap {
  language: Language,
  ends: [OutageNumber; 2],
  named: [[Bool; late_in_outage]; outages],
}

type Overlaps = List<Overlap> where 1 <= it.size <= 3

fn Overlap.has(self, outage: Int) -> Bool {
  min(@ends[0], @ends[1]) <= outage <= max(@ends[0], @ends[1])
}

// Message 0 is ours. The others have the phone's own words or a second line.
fn message_in(language: Language, outage: Int, number: Int) -> Text {
  (day, hour) = (13 + outage, [11, 7, 9, 8][number])
  stamp = match language {
    :french => "{day}/03/2024 {hour.zero_pad(2)}:40 - "
    :english => "3/{day}/24, {hour}:40 AM - "
    :iphone => "[3/{day}/24, {hour}:40:0{number} AM] "
  }

  (photo, edit_note) = if language == :french {
    ("<Médias omis>", "<Ce message a été modifié>")
  } else {
    ("<Media omitted>", "<This message was edited>")
  }

  tag = "#{outage}.{number}"
  words = ["Maison: {tag}", "Awa: {tag}\ndemain", "Awa: {photo}\n{tag}", "Awa: {tag} {edit_note}"]
  "{stamp}{words[number]}\n"
}

// Writes the export, and returns its arguments.
fn Overlap.write(self, folder: Int) -> Text {
  name = "{folder}/{in_english}"
  var text = "", arguments = "'{name}'"
  for outage in 0..outages {
    if not @has(outage) { continue }
    text.add(message_in(@language, outage, 0))
    for at, is_named in @named[outage] {
      if is_named { arguments.add(" --split '{name}:{text.count("\n") + 1}'") }
      text.add(message_in(@language, outage, at + 1))
    }
  }

  write_file(name, text)
  arguments
}

fn is_named_in(overlaps: [Overlap], outage: Int, at: Int) -> Bool {
  overlaps.any(one => one.has(outage) and one.named[outage][at])
}

// Checks that each message of these exports is saved once and in order, and that it begins a record
// just if it's ours or some export named it. Where none did, an outage is there once per language.
fn check_outages(overlaps: [Overlap]) {
  var expected = List<Text>()
  for outage in 0..outages {
    var tags = "#{outage}.0"
    for at in 0..late_in_outage {
      tags.add("{if is_named_in(overlaps, outage, at) { "|" } else { " " }}#{outage}.{at + 1}")
    }

    languages = Set.of(overlaps.filter(one => one.has(outage)).map(one => one.language))
    for _ in 0..if tags.has('|') { 1 } else { languages.size } { expected.push(tags) }
  }

  saved_tags = records_of_awa().map(record => {
    record.text.words().filter(word => word.starts_with("#")).join(" ")
  })

  expect saved_tags.join("|") == expected.join("|")
}

fn run_on_overlaps(options: Str, overlaps: [Overlap]) -> CommandResult {
  arguments = List.filled_by(overlaps.size, at => overlaps[at].write(at))
  run_command("--out o {options} {arguments.join(" ")}")
}

test "a late message that any export of the run names is saved once, whatever was named before" (
  overlaps: Overlaps,
  seed: u64,
) with scenarios {
  with_tool(() => {
    var rng = random.new(seed), earlier = copy overlaps
    for edit one in earlier {
      for edit named in one.named {
        for edit is_named in named { is_named = is_named and rng.below(2) == 0 }
      }
    }

    for group in [earlier, overlaps, overlaps.reversed()] {
      expect run_on_overlaps("", group).exit_code == 0
      check_outages(group)
    }
  })
}

// True if the export names a line that earlier ones saved inside another message.
fn Overlap.names_saved_text(self, added: [Overlap]) -> Bool {
  List.filled_by(outages, outage => outage).any(outage => {
    @has(outage)
      and added.any(other => other.has(outage))
      and List
        .filled_by(late_in_outage, at => at)
        .any(at => { @named[outage][at] and not is_named_in(added, outage, at) })
  })
}

test "adding never saves a late message twice, and only refuses a line that's saved as text" (
  overlaps: Overlaps,
) with scenarios {
  with_tool(() => {
    var added = List<Overlap>()
    for drawn in overlaps {
      var one = drawn
      if one.names_saved_text(added) {
        before = files_of_awa()
        refusal = run_on_overlaps("--add", [one])
        expect refusal.exit_code == 1 and refusal.stderr.contains("not added")
        expect files_of_awa() == before
      }

      // Where the outage is already saved, it now only names lines that were split off then.
      for outage in 0..outages {
        if not added.any(other => other.has(outage)) { continue }
        for at in 0..late_in_outage {
          one.named[outage][at] = one.named[outage][at] and is_named_in(added, outage, at)
        }
      }

      expect run_on_overlaps("--add", [one]).exit_code == 0
      added.push(one)
      check_outages(added)
    }

    before = files_of_awa()
    for one in added { expect run_on_overlaps("--add", [one]).exit_code == 0 }
    expect files_of_awa() == before
  })
}
