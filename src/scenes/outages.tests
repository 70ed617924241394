// Draws overlapping exports with any of their late messages named, and checks what's saved.
import random
import server/scenarios { CommandResult, run_command, write_file }
import ./command { files_of_awa, records_of_awa, with_tool }
import ./samples { in_english }

// A chat with three outages, a day apart. Each ends in a message of ours, and then three of Awa's
// that arrived late. Every message has its own tag, such as "#1.2".
const outages = 3
const late_in_outage = 3

type Language = french | english | iphone
type OutageNumber = Int where 0 <= it < outages

// An export of the outages between two, and which of their late messages are named.
data Overlap {
  language: Language,
  ends: [OutageNumber; 2],
  named: [[Bool; late_in_outage]; outages],
}

type Overlaps = List<Overlap> where 1 <= it.size <= 3

fn Overlap.has(self, outage: Int) -> Bool {
  min(@ends[0], @ends[1]) <= outage <= max(@ends[0], @ends[1])
}

// Message 0 is ours. The others have the phone's own words or a second line.
fn message_in(language: Language, outage: Int, number: Int) -> Text {
  (day, hour) = (13 + outage, [11, 7, 9, 8][number])
  stamp = match language {
    :french => "{day}/03/2024 {hour.zero_pad(2)}:40 - "
    :english => "3/{day}/24, {hour}:40 AM - "
    :iphone => "[3/{day}/24, {hour}:40:0{number} AM] "
  }

  (photo, edit_note) = if language == :french {
    ("<Médias omis>", "<Ce message a été modifié>")
  } else {
    ("<Media omitted>", "<This message was edited>")
  }

  tag = "#{outage}.{number}"
  words = ["Maison: {tag}", "Awa: {tag}\ndemain", "Awa: {photo}\n{tag}", "Awa: {tag} {edit_note}"]
  "{stamp}{words[number]}\n"
}

// Writes the export, and returns its arguments.
fn Overlap.write(self, folder: Int) -> Text {
  name = "{folder}/{in_english}"
  var text = "", arguments = "'{name}'"
  for outage in 0..outages {
    if not @has(outage) { continue }
    text.add(message_in(@language, outage, 0))
    for at, is_named in @named[outage] {
      if is_named { arguments.add(" --split '{name}:{text.count("\n") + 1}'") }
      text.add(message_in(@language, outage, at + 1))
    }
  }

  write_file(name, text)
  arguments
}

fn is_named_in(overlaps: [Overlap], outage: Int, at: Int) -> Bool {
  overlaps.any(one => one.has(outage) and one.named[outage][at])
}

// Checks that each message of these exports is saved once and in order, and that it begins a record
// just if it's ours or some export named it. Where none did, an outage is there once per language.
fn check_outages(overlaps: [Overlap]) {
  var expected = List<Text>()
  for outage in 0..outages {
    var tags = "#{outage}.0"
    for at in 0..late_in_outage {
      tags.add("{if is_named_in(overlaps, outage, at) { "|" } else { " " }}#{outage}.{at + 1}")
    }

    languages = Set.of(overlaps.filter(one => one.has(outage)).map(one => one.language))
    for _ in 0..if tags.has('|') { 1 } else { languages.size } { expected.push(tags) }
  }

  saved_tags = records_of_awa().map(record => {
    record.text.words().filter(word => word.starts_with("#")).join(" ")
  })

  expect saved_tags.join("|") == expected.join("|")
}

fn run_on_overlaps(options: Str, overlaps: [Overlap]) -> CommandResult {
  arguments = List.filled_by(overlaps.size, at => overlaps[at].write(at))
  run_command("--out o {options} {arguments.join(" ")}")
}

test "a late message that any export of the run names is saved once, whatever was named before" (
  overlaps: Overlaps,
  seed: u64,
) with scenarios {
  with_tool(() => {
    var rng = random.new(seed), earlier = copy overlaps
    for edit one in earlier {
      for edit named in one.named {
        for edit is_named in named { is_named = is_named and rng.below(2) == 0 }
      }
    }

    for group in [earlier, overlaps, overlaps.reversed()] {
      expect run_on_overlaps("", group).exit_code == 0
      check_outages(group)
    }
  })
}

// True if the export names a line that earlier ones saved inside another message.
fn Overlap.names_saved_text(self, added: [Overlap]) -> Bool {
  List.filled_by(outages, outage => outage).any(outage => {
    @has(outage)
      and added.any(other => other.has(outage))
      and List
        .filled_by(late_in_outage, at => at)
        .any(at => { @named[outage][at] and not is_named_in(added, outage, at) })
  })
}

test "adding never saves a late message twice, and only refuses a line that's saved as text" (
  overlaps: Overlaps,
) with scenarios {
  with_tool(() => {
    var added = List<Overlap>()
    for drawn in overlaps {
      var one = drawn
      if one.names_saved_text(added) {
        before = files_of_awa()
        refusal = run_on_overlaps("--add", [one])
        expect refusal.exit_code == 1 and refusal.stderr.contains("not added")
        expect files_of_awa() == before
      }

      // Where the outage is already saved, it now only names lines that were split off then.
      for outage in 0..outages {
        if not added.any(other => other.has(outage)) { continue }
        for at in 0..late_in_outage {
          one.named[outage][at] = one.named[outage][at] and is_named_in(added, outage, at)
        }
      }

      expect run_on_overlaps("--add", [one]).exit_code == 0
      added.push(one)
      check_outages(added)
    }

    before = files_of_awa()
    for one in added { expect run_on_overlaps("--add", [one]).exit_code == 0 }
    expect files_of_awa() == before
  })
}
