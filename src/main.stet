// chatkeep --out FOLDER [--add | --add-to NAME] [--split EXPORT:LINE]... EXPORT...
//
// Reads each export, and saves the records and the keepsake of each conversation. A problem with
// one export is reported, and the others are still saved.
import cli
import ./archive
import ./exports { Export }
import ./inputs { read_export }
import ./options { Options }
import ./plans
import ./problems
import ./reports
import ./saved_dates
import ./saving { was_saved }
import ./titles

// No file is changed in any way but those that check for lost messages.
claim never uses files except [files.read, archive.lock, archive.save, archive.add]

fn main() -> u8 {
  // It only exits with 0 if every export that it read was saved.
  claim if result == 0 { is_all_saved(was_split_given()) }

  options = cli.read<Options>("chatkeep") catch e { return cli.report(e) }
  inputs = options.inputs() catch why {
    return problems.report(problems.failed(reports.mistake(why)))
  }

  chats = match options.add_to {
    some(name) => [titles.chat_called(name, inputs.size)]
    none => titles.chats(inputs.map(input => "{input.file.text()}"))
  }

  var exit_code: u8 = 0
  for chat in chats {
    invariant if exit_code == 0 { is_all_saved(options.split.size > 0) }

    plan = plans.for_chat(chat, options, inputs) catch problem {
      exit_code = max(exit_code, problems.report(problem))
      continue
    }

    dates = saved_dates.of(if plan is :add(_, saved) { saved.records } else { [] })
    var group = List<Export>()
    for at in chat.paths {
      invariant options.split.size > 0 or every export in group { export.named_lines.size == 0 }
      invariant if exit_code == 0 {
        read_export never failed and after read_export(_, _) returned export {
          group.has(export) or was_saved(export, options.split.size > 0)
        }
      }

      group.push(read_export(inputs[at], dates)) catch problem {
        exit_code = max(exit_code, problems.report(problem))
      }
    }

    if group.is_empty() { continue }
    saving.save(options.out, chat, plan, group) catch problem {
      exit_code = max(exit_code, problems.report(problem))
    }
  }

  exit_code
}

spec fn is_all_saved(is_split: Bool) -> Bool {
  read_export never failed
    and after read_export(_, _) returned export { was_saved(export, is_split) }
}

spec fn was_split_given() -> Bool {
  any Options.inputs(options) returned _ { options.split.size > 0 }
}
