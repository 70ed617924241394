// chatkeep --out FOLDER [--add | --add-to NAME] [--split EXPORT:LINE]... EXPORT...
//
// Reads each export, and saves the records and the keepsake of each conversation. A problem with
// one export is reported, and the others are still saved.
import cli
import io
import printf
import system
import ./additions
import ./archive
import ./conversations { Conversation }
import ./corrections { Correction }
import ./exports { Export }
import ./readings { Undecided }
import ./reports
import ./saved_dates { Contradiction, SavedDates, WrongOrder }
import ./shared_splits
import ./splits { Lines, Unsplittable }
import ./stamps { Order }
import ./titles

// Turns chat exports into uniform records (NAME.jsonl) and a keepsake (NAME.html) for each
// conversation. Exits with 1 if something was left unsaved, such as an export whose date order is
// undecidable, and with 2 if a file couldn't be read or written, or NAME isn't saved.
data Options {
  files: List<cli.File>,
  out: cli.File,  // the folder to save in
  add: Bool,  // add each export to the saved chat that the phone named it after
  add_to: Text?,  // add all the exports to the saved conversation NAME, whatever they're called
  day_first: List<cli.File>,  // an export that you know is day first, as in 31/12/2024
  month_first: List<cli.File>,  // an export that you know is month first, as in 12/31/2024
  year_first: List<cli.File>,  // an export that you know is year first, as in 2024-12-31
  split: List<Text>,  // a line, or lines as in EXPORT:7-26, that's a real message and wasn't pasted
}

Options is cli.Cli {
  files as "EXPORT",
  out as "-o --out FOLDER",
  add_to as "--add-to NAME",
  day_first as "--day-first EXPORT",
  month_first as "--month-first EXPORT",
  year_first as "--year-first EXPORT",
  split as "--split EXPORT:LINE"
}

// An export to read, with its date order and the lines to split off if the user gave any.
data Input { file: cli.File, order: Order?, named: List<Lines> }

// What one `--split` says.
data Split { export: Text, lines: Lines }

table Outcome  | exit_code: u8 {
  left_unsaved | 1
  failed       | 2
}

type Problem { outcome: Outcome, message: Text }

// How a chat's exports will be saved. If that depends on what's in the folder, it stays locked, or
// another run could save the same chat meanwhile.
type Plan = replace(archive.Folder?) | add(archive.Folder, archive.Saved)

// No file is changed in any way but those that check for lost messages.
claim never uses files except [files.read, archive.lock, archive.save, archive.add]

fn main() -> u8 {
  // It only exits with 0 if every export that it read was saved.
  claim if result == 0 { is_all_saved() }

  options = cli.read<Options>("chatkeep") catch e { return cli.report(e) }
  inputs = inputs_of(options) catch problem { return report(problem) }

  chats = match options.add_to {
    some(name) => [titles.chat_called(name, inputs.size)]
    none => titles.chats(inputs.map(input => "{input.file.text()}"))
  }

  var exit_code: u8 = 0
  for chat in chats {
    plan = {
      if options.add_to is some(name) {
        plan_to_add_to(name, options.out)
      } else if options.add and chat.title.is_from_phone {
        plan_to_add(chat, options.out, inputs)
      } else {
        Plan.replace(none)
      }
    } catch problem {
      exit_code = max(exit_code, report(problem))
      continue
    }

    dates = saved_dates.of(if plan is :add(_, saved) { saved.records } else { [] })
    var group = List<Export>()
    for at in chat.paths {
      invariant if exit_code == 0 {
        read_export never failed
          and after read_export(_, _) returned export { group.has(export) or was_saved(export) }
      }

      group.push(read_export(inputs[at], dates)) catch problem {
        exit_code = max(exit_code, report(problem))
      }
    }

    if group.is_empty() { continue }
    save(options.out, chat, plan, group) catch problem {
      exit_code = max(exit_code, report(problem))
    }
  }

  exit_code
}

spec fn is_all_saved() -> Bool {
  read_export never failed and after read_export(_, _) returned export { was_saved(export) }
}

spec fn was_saved(export: Export) -> Bool {
  (any archive.save(_, _, conversation, _) returned _ {
    shared_splits.has_all(conversation.messages, export)
  })
    or any archive.add(_, _, conversation) returned _ {
      shared_splits.has_all(conversation.messages, export)
    }
}

// Lists each file once, so that `*.txt --day-first short.txt` does what it seems to.
fn inputs_of(options: Options) -> List<Input> fails Problem {
  var asked = List<Split>()
  for value in options.split { asked.push(split_in(value, options)) }

  var inputs = List<Input>()
  for file in options.files { add_input(edit inputs, file, none, asked) }
  for file in options.day_first { add_input(edit inputs, file, :day_first, asked) }
  for file in options.month_first { add_input(edit inputs, file, :month_first, asked) }
  for file in options.year_first { add_input(edit inputs, file, :year_first, asked) }
  if inputs.is_empty() {
    fail Problem { outcome: :failed, message: "give at least one export" }
  }

  inputs
}

fn split_in(value: Str, options: Options) -> Split fails Problem {
  (export, numbers) = value.cut_last(':')
  lines = splits.parse_lines(numbers else "") else fail Problem {
    outcome: :failed,
    message: "--split {value}: give lines from 1 up, as in EXPORT:7 or EXPORT:7-26",
  }

  files = options.files + options.day_first + options.month_first + options.year_first
  if not files.any(file => file.text() == export) {
    fail Problem {
      outcome: :failed,
      message: "--split {value}: no export is given as {export}. Spell it the same way",
    }
  }

  Split { export, lines }
}

fn add_input(edit inputs: List<Input>, file: cli.File, order: Order?, asked: [Split])
    fails Problem {
  named = asked.filter(split => split.export == file.text()).map(split => split.lines)
  for edit input in inputs {
    // If a file can't be looked at, that's reported when it's read.
    is_same = io.is_same_file(input.file.path(), file.path()) catch _ { false }
    if not is_same { continue }
    if input.order is not none and input.order != order {
      fail Problem { outcome: :failed, message: "{file.text()}: it's given two date orders" }
    }

    input.order = order
    input.named.extend(named)
    return
  }

  inputs.push(Input { file, order, named })
}

fn plan_to_add_to(name: Str, out: cli.File) -> Plan fails Problem {
  unknown = Problem {
    outcome: :failed,
    message: "{path_in(out, archive.records_name(name))}: no conversation is saved under that name",
  }

  if not has_folder(out) { fail unknown }
  folder = archive.lock(out.path()) catch e { fail failure(e) }
  found = archive.read(folder, name) catch e {
    match e {
      io.Error(error) => fail failure(error)
      archive.Refusal(_) => return :replace(folder)  // That reports the damaged records.
    }
  }

  :add(folder, found else fail unknown)
}

fn plan_to_add(chat: titles.Chat, out: cli.File, inputs: [Input]) -> Plan fails Problem {
  // It only adds to records of which one came from an export that the phone named after this chat.
  claim if succeeds and result is :add(_, saved) {
    chat.title.is_from_phone and any record in saved.records { chat.has_export(record.export) }
  }

  // Locking makes the folder, which is only done for an export that can be saved in it.
  if not has_folder(out) and not chat.paths.any(at => can_load(inputs[at])) {
    return :replace(none)
  }

  folder = archive.lock(out.path()) catch e { fail failure(e) }
  for stem in chat.saved_stems() {
    found = archive.read(folder, stem) catch e {
      match e {
        io.Error(error) => fail failure(error)
        archive.Refusal(_) => none  // Damaged records are reported when they're in the way.
      }
    }

    saved = found else continue
    if saved.records.any(record => chat.has_export(record.export)) { return :add(folder, saved) }
  }

  :replace(folder)
}

fn has_folder(out: cli.File) -> Bool fails Problem {
  io.exists(out.path()) catch e { fail failure(e) }
}

fn read_export(input: Input, dates: SavedDates) -> Export fails Problem {
  (export, is_as_saved) = load(input, dates)
  summary = "{export.name}: {reports.reading(export, is_as_saved)}"
  ready = additions.ready_to_add(export, dates.records) catch found {
    fail unsaved(input.file.text(), reports.saved_as_pasted(found))
  }

  say(summary)
  ready
}

fn can_load(input: Input) -> Bool {
  _ = load(input, saved_dates.of([])) catch _ { return false }
  true
}

fn load(input: Input, dates: SavedDates) -> (Export, Bool) fails Problem {
  name = input.file.text()
  bytes = io.read(input.file.path()) catch e { fail failure(e) }
  text = bytes.utf8() else fail unsaved(name, reports.not_text(bytes))
  export_in(text, input, dates) catch e {
    fail match e {
      Undecided(why) => unsaved(name, reports.undecided(why))
      Contradiction(found) => unsaved(name, reports.contradicted(found))
      WrongOrder(found) => unsaved(name, reports.wrong_order(found))
      Unsplittable(why) => unsaved(name, reports.unsplittable(why))
    }
  }
}

fn export_in(text: Str, input: Input, dates: SavedDates) -> (Export, Bool) {
  // Splitting puts no message on two dates either.
  claim if succeeds { not saved_dates.is_on_two_dates(result.0, dates.records) }

  // A given order never hides a message. If the export can be read without it, each header in its
  // own style has a date in that order too.
  claim if succeeds and input.order is some(order) {
    if exports.read(input.file.text(), text) returns own { own.reading.has_own_dates_in(order) }
  }

  var (export, is_as_saved) = dates.read(input.file.text(), text, input.order)
  if not input.named.is_empty() {
    export = splits.at_named_lines(export, text, input.named, input.order)
    dates.check(export)
  }

  if input.order is some(order) { dates.check_order(input.file.text(), text, order) }
  (export, is_as_saved)
}

fn save(out: cli.File, chat: titles.Chat, take plan: Plan, take group: List<Export>) fails Problem {
  claim if succeeds {
    every export in old group { was_saved(export) }
  }

  split = shared_splits.split_alike(group)
  correction = corrections.of(split)
  conversation = conversations.merge(chat.title.text, shared_splits.worded_alike(split))
  carry_out(plan, out, chat.stem, conversation, correction) catch e {
    fail match e {
      io.Error(error) => failure(error)
      archive.Refusal(:would_lose(count)) => unsaved(
        path_in(out, archive.records_name(chat.stem)),
        "not replaced, since it has {count.with_noun("record", "records")} that these exports lack. "
          + "Give the earlier exports too, add to it with --add or --add-to NAME, "
          + "or choose another folder",
      )
      archive.Refusal(:not_ours(name)) => unsaved(
        path_in(out, name),
        "not replaced, since it may hold something that would be lost. "
          + "Move it, or choose another folder",
      )
    }
  }
}

fn carry_out(
  take plan: Plan,
  out: cli.File,
  stem: Str,
  conversation: Conversation,
  correction: Correction?,
) {
  proved require corrections.is_saved_in(correction, conversation.messages)

  match take plan {
    :replace(locked) => {
      archive.save(locked else archive.lock(out.path()), stem, conversation, correction)
      count = conversation.messages.size.with_noun("record", "records")
      say("saved {count} in {files_of(out, stem)}")
    }
    :add(folder, saved) => {
      total = archive.add(folder, saved, conversation)
      count = (total - saved.records.size).with_noun("record", "records")
      say("added {count}, making {total.with_commas()} in {files_of(out, saved.stem)}")
    }
  }
}

fn files_of(out: cli.File, stem: Str) -> Text {
  "{path_in(out, archive.records_name(stem))}, and {path_in(out, archive.keepsake_name(stem))}"
}

fn path_in(out: cli.File, name: Str) -> Text { "{out.text().trim_suffix("/")}/{name}" }

fn failure(error: io.Error) -> Problem { Problem { outcome: :failed, message: error.unquoted() } }

fn unsaved(name: Str, reason: Str) -> Problem {
  Problem { outcome: :left_unsaved, message: "{name}: {reason}" }
}

// File names come from the phone, and so from anyone who can name a group.
fn say(line: Str) { Console.print(printf.replace_control_chars(line)) }

fn report(problem: Problem) -> u8 {
  io.report(problem.outcome.exit_code, "chatkeep: {system.unquoted_line(problem.message)}")
}
