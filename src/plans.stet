// Decides whether a chat's exports will replace what's saved, or be added to it.
import cli
import io
import ./archive
import ./inputs { can_load }
import ./options { Input, Options }
import ./problems { Problem }
import ./reports
import ./titles { Chat }

// How a chat's exports will be saved. If that depends on what's in the folder, it stays locked, or
// another run could save the same chat meanwhile.
pub type Plan = replace(archive.Folder?) | add(archive.Folder, archive.Saved)

pub fn for_chat(chat: Chat, options: Options, inputs: [Input]) -> Plan fails Problem {
  if options.add_to is some(name) { return plan_to_add_to(name, options.out) }
  if options.add and chat.title.is_from_phone { return plan_to_add(chat, options.out, inputs) }
  :replace(none)
}

fn plan_to_add_to(name: Str, out: cli.File) -> Plan fails Problem {
  unknown = problems.failed(reports.not_saved(out.text(), name))
  if not has_folder(out) { fail unknown }
  folder = archive.lock(out.path()) catch e { fail problems.of_io(e) }
  found = archive.read(folder, name) catch e {
    match e {
      io.Error(error) => fail problems.of_io(error)
      archive.Refusal(_) => return :replace(folder)  // That reports the damaged records.
    }
  }

  :add(folder, found else fail unknown)
}

fn plan_to_add(chat: Chat, out: cli.File, inputs: [Input]) -> Plan fails Problem {
  // It only adds to records of which one came from an export that the phone named after this chat.
  claim if succeeds and result is :add(_, saved) {
    chat.title.is_from_phone and any record in saved.records { chat.has_export(record.export) }
  }

  // Locking makes the folder, which is only done for an export that can be saved in it.
  if not has_folder(out) and not chat.paths.any(at => can_load(inputs[at])) {
    return :replace(none)
  }

  folder = archive.lock(out.path()) catch e { fail problems.of_io(e) }
  for stem in chat.saved_stems() {
    found = archive.read(folder, stem) catch e {
      match e {
        io.Error(error) => fail problems.of_io(error)
        archive.Refusal(_) => none  // Damaged records are reported when they're in the way.
      }
    }

    saved = found else continue
    if saved.records.any(record => chat.has_export(record.export)) { return :add(folder, saved) }
  }

  :replace(folder)
}

fn has_folder(out: cli.File) -> Bool fails Problem {
  io.exists(out.path()) catch e { fail problems.of_io(e) }
}
