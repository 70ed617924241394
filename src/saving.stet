// Merges a chat's exports, and saves them as planned.
import cli
import io
import ./archive
import ./conversations { Conversation }
import ./corrections { Correction }
import ./exports { Export }
import ./merge_rule
import ./plans { Plan }
import ./problems { Problem }
import ./reports
import ./shared_splits
import ./titles { Chat }

pub fn save(out: cli.File, chat: Chat, take plan: Plan, take group: List<Export>) fails Problem {
  claim if succeeds {
    every export in old group { was_saved(export, is_split: true) }
  }

  claim if succeeds and every export in old group { export.named_lines.size == 0 } {
    every export in old group { was_saved(export, is_split: false) }
  }

  split = shared_splits.split_alike(group)
  correction = corrections.of(split)
  conversation = conversations.merge(chat.title.text, shared_splits.worded_alike(split))
  carry_out(plan, out, chat.stem, conversation, correction) catch e {
    fail match e {
      io.Error(error) => problems.of_io(error)
      archive.Refusal(why) => problems.unsaved(
        reports.file_in_the_way(out.text(), chat.stem, why),
        reports.not_replaced(why),
      )
    }
  }
}

fn carry_out(
  take plan: Plan,
  out: cli.File,
  stem: Str,
  conversation: Conversation,
  correction: Correction?,
) {
  proved require corrections.is_saved_in(correction, conversation.messages)

  match take plan {
    :replace(locked) => {
      archive.save(locked else archive.lock(out.path()), stem, conversation, correction)
      reports.say(reports.saved(out.text(), stem, conversation.messages.size))
    }
    :add(folder, saved) => {
      total = archive.add(folder, saved, conversation)
      reports.say(reports.added(out.text(), saved.stem, total - saved.records.size, total))
    }
  }
}

// `is_split` says whether the run has a `--split`.
pub spec fn was_saved(export: Export, is_split: Bool) -> Bool {
  (any archive.save(_, _, conversation, _) returned _ { has(conversation, export, is_split) })
    or any archive.add(_, _, conversation) returned _ { has(conversation, export, is_split) }
}

// `has_all` lets pieces stand for a message, and so ignores seconds and the date order. That's only
// needed in a run with `--split`.
spec fn has(conversation: Conversation, export: Export, is_split: Bool) -> Bool {
  shared_splits.has_all(conversation.messages, export)
    and (is_split or merge_rule.includes(conversation.messages, export.messages))
}
