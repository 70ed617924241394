// chatkeep --out FOLDER [--add | --add-to NAME] [--split EXPORT:LINE]... EXPORT...
//
// Reads each export, and saves the records and the keepsake of each conversation. A problem with
// one export is reported, and the others are still saved.
import cli
import io
import ./additions
import ./archive
import ./conversations { Conversation }
import ./corrections { Correction }
import ./exports { Export }
import ./options { Input, Options }
import ./problems { Problem }
import ./readings { Undecided }
import ./reports
import ./saved_dates { Contradiction, SavedDates, WrongOrder }
import ./shared_splits
import ./splits { Unsplittable }
import ./titles

// How a chat's exports will be saved. If that depends on what's in the folder, it stays locked, or
// another run could save the same chat meanwhile.
type Plan = replace(archive.Folder?) | add(archive.Folder, archive.Saved)

// No file is changed in any way but those that check for lost messages.
claim never uses files except [files.read, archive.lock, archive.save, archive.add]

fn main() -> u8 {
  // It only exits with 0 if every export that it read was saved.
  claim if result == 0 { is_all_saved() }

  options = cli.read<Options>("chatkeep") catch e { return cli.report(e) }
  inputs = options.inputs() catch why {
    return problems.report(problems.failed(reports.mistake(why)))
  }

  chats = match options.add_to {
    some(name) => [titles.chat_called(name, inputs.size)]
    none => titles.chats(inputs.map(input => "{input.file.text()}"))
  }

  var exit_code: u8 = 0
  for chat in chats {
    plan = {
      if options.add_to is some(name) {
        plan_to_add_to(name, options.out)
      } else if options.add and chat.title.is_from_phone {
        plan_to_add(chat, options.out, inputs)
      } else {
        Plan.replace(none)
      }
    } catch problem {
      exit_code = max(exit_code, problems.report(problem))
      continue
    }

    dates = saved_dates.of(if plan is :add(_, saved) { saved.records } else { [] })
    var group = List<Export>()
    for at in chat.paths {
      invariant if exit_code == 0 {
        read_export never failed
          and after read_export(_, _) returned export { group.has(export) or was_saved(export) }
      }

      group.push(read_export(inputs[at], dates)) catch problem {
        exit_code = max(exit_code, problems.report(problem))
      }
    }

    if group.is_empty() { continue }
    save(options.out, chat, plan, group) catch problem {
      exit_code = max(exit_code, problems.report(problem))
    }
  }

  exit_code
}

spec fn is_all_saved() -> Bool {
  read_export never failed and after read_export(_, _) returned export { was_saved(export) }
}

spec fn was_saved(export: Export) -> Bool {
  (any archive.save(_, _, conversation, _) returned _ {
    shared_splits.has_all(conversation.messages, export)
  })
    or any archive.add(_, _, conversation) returned _ {
      shared_splits.has_all(conversation.messages, export)
    }
}

fn plan_to_add_to(name: Str, out: cli.File) -> Plan fails Problem {
  unknown = problems.failed(reports.not_saved(out.text(), name))
  if not has_folder(out) { fail unknown }
  folder = archive.lock(out.path()) catch e { fail problems.of_io(e) }
  found = archive.read(folder, name) catch e {
    match e {
      io.Error(error) => fail problems.of_io(error)
      archive.Refusal(_) => return :replace(folder)  // That reports the damaged records.
    }
  }

  :add(folder, found else fail unknown)
}

fn plan_to_add(chat: titles.Chat, out: cli.File, inputs: [Input]) -> Plan fails Problem {
  // It only adds to records of which one came from an export that the phone named after this chat.
  claim if succeeds and result is :add(_, saved) {
    chat.title.is_from_phone and any record in saved.records { chat.has_export(record.export) }
  }

  // Locking makes the folder, which is only done for an export that can be saved in it.
  if not has_folder(out) and not chat.paths.any(at => can_load(inputs[at])) {
    return :replace(none)
  }

  folder = archive.lock(out.path()) catch e { fail problems.of_io(e) }
  for stem in chat.saved_stems() {
    found = archive.read(folder, stem) catch e {
      match e {
        io.Error(error) => fail problems.of_io(error)
        archive.Refusal(_) => none  // Damaged records are reported when they're in the way.
      }
    }

    saved = found else continue
    if saved.records.any(record => chat.has_export(record.export)) { return :add(folder, saved) }
  }

  :replace(folder)
}

fn has_folder(out: cli.File) -> Bool fails Problem {
  io.exists(out.path()) catch e { fail problems.of_io(e) }
}

fn read_export(input: Input, dates: SavedDates) -> Export fails Problem {
  (export, is_as_saved) = load(input, dates)
  summary = "{export.name}: {reports.reading(export, is_as_saved)}"
  ready = additions.ready_to_add(export, dates.records) catch found {
    fail problems.unsaved(input.file.text(), reports.saved_as_pasted(found))
  }

  reports.say(summary)
  ready
}

fn can_load(input: Input) -> Bool {
  _ = load(input, saved_dates.of([])) catch _ { return false }
  true
}

fn load(input: Input, dates: SavedDates) -> (Export, Bool) fails Problem {
  name = input.file.text()
  bytes = io.read(input.file.path()) catch e { fail problems.of_io(e) }
  text = bytes.utf8() else fail problems.unsaved(name, reports.not_text(bytes))
  export_in(text, input, dates) catch e {
    fail match e {
      Undecided(why) => problems.unsaved(name, reports.undecided(why))
      Contradiction(found) => problems.unsaved(name, reports.contradicted(found))
      WrongOrder(found) => problems.unsaved(name, reports.wrong_order(found))
      Unsplittable(why) => problems.unsaved(name, reports.unsplittable(why))
    }
  }
}

fn export_in(text: Str, input: Input, dates: SavedDates) -> (Export, Bool) {
  // Splitting puts no message on two dates either.
  claim if succeeds { not saved_dates.is_on_two_dates(result.0, dates.records) }

  // A given order never hides a message. If the export can be read without it, each header in its
  // own style has a date in that order too.
  claim if succeeds and input.order is some(order) {
    if exports.read(input.file.text(), text) returns own { own.reading.has_own_dates_in(order) }
  }

  var (export, is_as_saved) = dates.read(input.file.text(), text, input.order)
  if not input.named.is_empty() {
    export = splits.at_named_lines(export, text, input.named, input.order)
    dates.check(export)
  }

  if input.order is some(order) { dates.check_order(input.file.text(), text, order) }
  (export, is_as_saved)
}

fn save(out: cli.File, chat: titles.Chat, take plan: Plan, take group: List<Export>) fails Problem {
  claim if succeeds {
    every export in old group { was_saved(export) }
  }

  split = shared_splits.split_alike(group)
  correction = corrections.of(split)
  conversation = conversations.merge(chat.title.text, shared_splits.worded_alike(split))
  carry_out(plan, out, chat.stem, conversation, correction) catch e {
    fail match e {
      io.Error(error) => problems.of_io(error)
      archive.Refusal(why) => problems.unsaved(
        reports.file_in_the_way(out.text(), chat.stem, why),
        reports.not_replaced(why),
      )
    }
  }
}

fn carry_out(
  take plan: Plan,
  out: cli.File,
  stem: Str,
  conversation: Conversation,
  correction: Correction?,
) {
  proved require corrections.is_saved_in(correction, conversation.messages)

  match take plan {
    :replace(locked) => {
      archive.save(locked else archive.lock(out.path()), stem, conversation, correction)
      reports.say(reports.saved(out.text(), stem, conversation.messages.size))
    }
    :add(folder, saved) => {
      total = archive.add(folder, saved, conversation)
      reports.say(reports.added(out.text(), saved.stem, total - saved.records.size, total))
    }
  }
}
