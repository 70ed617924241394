// chatkeep --out FOLDER EXPORT...
//
// Reads each export, and saves the records and the keepsake of each conversation. A problem with
// one export is reported, and the others are still saved.
import cli
import io
import printf
import system
import ./archive
import ./conversations
import ./exports { Export }
import ./reports
import ./stamps { Order }
import ./titles

// Turns chat exports into uniform records (NAME.jsonl) and a keepsake (NAME.html) for each
// conversation. Exits with 1 if something was left unsaved, such as an export whose date order is
// undecidable, and with 2 if a file couldn't be read or written.
data Options {
  files: List<cli.File>,
  out: cli.File,                // the folder to save in
  day_first: List<cli.File>,    // an export that you know is day first, as in 31/12/2024
  month_first: List<cli.File>,  // an export that you know is month first, as in 12/31/2024
  year_first: List<cli.File>,   // an export that you know is year first, as in 2024-12-31
}

Options is cli.Cli {
  files as "EXPORT",
  out as "-o --out FOLDER",
  day_first as "--day-first EXPORT",
  month_first as "--month-first EXPORT",
  year_first as "--year-first EXPORT"
}

// An export to read, and its date order if the user gave one.
data Input { file: cli.File, order: Order? }

table Outcome  | exit_code: u8 {
  left_unsaved | 1
  failed       | 2
}

type Problem { outcome: Outcome, message: Text }

// No file is changed in any way but the one that checks for lost messages.
claim never uses files except [files.read, archive.lock, archive.save]

fn main() -> u8 {
  // It only exits with 0 if every export that it read was saved.
  claim if result == 0 { is_all_saved() }

  options = cli.read<Options>("chatkeep") catch e { return cli.report(e) }
  inputs = inputs_of(options) catch problem { return report(problem) }

  var exit_code: u8 = 0
  for chat in titles.chats(inputs.map(input => "{input.file.text()}")) {
    invariant if exit_code == 0 { is_all_saved() }

    var group = List<Export>()
    for at in chat.paths {
      invariant if exit_code == 0 {
        read_export never failed
          and after read_export(_) returned export { group.has(export) or was_saved(export) }
      }

      group.push(read_export(inputs[at])) catch problem {
        exit_code = max(exit_code, report(problem))
      }
    }

    if group.is_empty() { continue }
    save(options.out, chat, group) catch problem { exit_code = max(exit_code, report(problem)) }
  }

  exit_code
}

spec fn is_all_saved() -> Bool {
  read_export never failed and after read_export(_) returned export { was_saved(export) }
}

spec fn was_saved(export: Export) -> Bool {
  any archive.save(_, _, conversation) returned _ {
    conversations.includes(conversation.messages, export.messages)
  }
}

// Lists each file once, so that `*.txt --day-first short.txt` does what it seems to.
fn inputs_of(options: Options) -> List<Input> fails Problem {
  var inputs = List<Input>()
  for file in options.files { add_input(edit inputs, file, none) }
  for file in options.day_first { add_input(edit inputs, file, :day_first) }
  for file in options.month_first { add_input(edit inputs, file, :month_first) }
  for file in options.year_first { add_input(edit inputs, file, :year_first) }
  if inputs.is_empty() {
    fail Problem { outcome: :failed, message: "give at least one export" }
  }

  inputs
}

fn add_input(edit inputs: List<Input>, file: cli.File, order: Order?) fails Problem {
  for edit input in inputs {
    // If a file can't be looked at, that's reported when it's read.
    is_same = io.is_same_file(input.file.path(), file.path()) catch _ { false }
    if not is_same { continue }
    if input.order is not none and input.order != order {
      fail Problem { outcome: :failed, message: "{file.text()}: it's given two date orders" }
    }

    input.order = order
    return
  }

  inputs.push(Input { file, order })
}

fn read_export(input: Input) -> Export fails Problem {
  name = input.file.text()
  bytes = io.read(input.file.path()) catch e {
    fail Problem { outcome: :failed, message: e.unquoted() }
  }

  text = bytes.utf8() else fail unsaved(name, reports.not_text(bytes))
  export = exports.read(name, text, input.order) catch why {
    fail unsaved(name, reports.undecided(why))
  }

  say("{name}: {reports.reading(export)}")
  export
}

fn save(out: cli.File, chat: titles.Chat, take group: List<Export>) fails Problem {
  claim if succeeds {
    every export in old group { was_saved(export) }
  }

  conversation = conversations.merge(chat.title.text, group)
  folder = out.text().trim_suffix("/")
  records = "{folder}/{archive.records_name(chat.stem)}"
  archive.save(archive.lock(out.path()), chat.stem, conversation) catch e {
    fail match e {
      io.Error(error) => Problem { outcome: :failed, message: error.unquoted() }
      archive.Refusal(:would_lose(count)) => unsaved(
        records,
        "not replaced, since it has {count.with_noun("record", "records")} that these exports lack. "
          + "Give the earlier exports too, or choose another folder",
      )
      archive.Refusal(:not_ours(name)) => unsaved(
        "{folder}/{name}",
        "not replaced, since it may hold something that would be lost. "
          + "Move it, or choose another folder",
      )
    }
  }

  count = conversation.messages.size.with_noun("record", "records")
  say("saved {count} in {records}, and {folder}/{archive.keepsake_name(chat.stem)}")
}

fn unsaved(name: Str, reason: Str) -> Problem {
  Problem { outcome: :left_unsaved, message: "{name}: {reason}" }
}

// File names come from the phone, and so from anyone who can name a group.
fn say(line: Str) { Console.print(printf.replace_control_chars(line)) }

fn report(problem: Problem) -> u8 {
  io.report(problem.outcome.exit_code, "chatkeep: {system.unquoted_line(problem.message)}")
}
