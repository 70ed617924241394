// Saves a conversation's records and keepsake. The family clears its phone, so what's already in
// the folder may be the only copy.
import io
import json
import ./conversations { Conversation }
import ./corrections { Correction }
import ./exports { Message }
import ./keepsake
import ./merge_rule

part proofs/archive

pub type Refusal =
  | would_lose(messages: Int)
  | not_ours(name: Text)  // A file in the way, which the saved records don't account for.

pub fn records_name(stem: Str) -> Text { "{stem}.jsonl" }
pub fn keepsake_name(stem: Str) -> Text { "{stem}.html" }

// A folder that no other run can save in, until this is dropped. Saved files are only read and
// written through one, so nothing can come between the two.
pub type Folder { path: Path, lock: io.Lock }

// Makes the folder if it's missing.
pub fn lock(path: Path) -> Folder fails io.Error {
  claim never uses files except [files.read, io.make_folders, io.lock]
  claim if succeeds { io.lock returned _ and result.path == path }

  io.make_folders(path)
  Folder { path, lock: io.lock("{path}/") }
}

// Replaces what's saved under this name, unless that would lose something.
pub fn save(folder: Folder, stem: Str, conversation: Conversation, correction: Correction?)
    fails Refusal | io.Error {
  proved require corrections.is_saved_in(correction, conversation.messages)

  claim never uses files except [files.read, io.save]

  // Nothing is written until the check has passed.
  claim before io.save(_, _, _) { check_nothing_is_lost returned _ }

  // All that's written is this conversation's two files, with the records that passed.
  claim before io.save(path, contents, _) {
    any check_nothing_is_lost(_, _, _, _, _) returned records {
      merge_rule.are_records_for(records, conversation.messages)
        and may_be_replaced(folder, stem, records, correction, keepsake.page(conversation).text())
        and (path == records_path(folder, stem) and are_records_of(contents, records)
          or path == keepsake_path(folder, stem) and contents == keepsake.page(conversation).text())
    }
  }

  // Unless it fails, both are.
  claim if succeeds { were_both_saved(folder, stem) }

  page = keepsake.page(conversation).into_text()
  records = check_nothing_is_lost(folder, stem, conversation.messages, correction, page)
  write(folder, stem, records, page)
}

// A conversation's records, as they were read from the folder.
pub type Saved { pub readonly stem: Text, pub readonly records: List<Message> }

// Returns none if no records are saved under this name.
pub fn read(folder: Folder, stem: Str) -> Saved? fails Refusal | io.Error {
  claim if succeeds {
    match result {
      some(saved) => saved.stem == stem and was_read(records_path(folder, stem), saved.records)
      none => was_missing(records_path(folder, stem))
    }
  }

  claim never fails Refusal.would_lose(_)

  file = try read_if_there(records_path(folder, stem))
  Saved { stem, records: decode(file) else fail Refusal.not_ours(records_name(stem)) }
}

// Adds the messages that the saved records lack, and returns how many records there are then.
pub fn add(folder: Folder, saved: Saved, conversation: Conversation) -> Size
    fails Refusal | io.Error {
  claim never uses files except [files.read, io.save]

  // All that's written is this conversation's two files. They have the saved records as they were,
  // and every new message, and a keepsake that's in the way has to be accounted for.
  claim before io.save(path, contents, _) {
    any conversations.adding(_, _) returned records {
      page = keepsake.page(Conversation { title: conversation.title, messages: records }).text()
      merge_rule.keeps(records, saved.records)
        and merge_rule.includes(records, conversation.messages)
        and (was_missing_or(keepsake_path(folder, saved.stem), page)
          or had_at_most(keepsake_path(folder, saved.stem), keepsake.entries_for(saved.records)))
        and (path == records_path(folder, saved.stem) and are_records_of(contents, records)
          or path == keepsake_path(folder, saved.stem) and contents == page)
    }
  }

  // Unless it fails, both are.
  claim if succeeds { were_both_saved(folder, saved.stem) }

  messages = conversations.adding(saved.records, conversation.messages)
  whole = Conversation { title: conversation.title, messages }
  page = keepsake.page(whole).into_text()
  check_keepsake(folder, saved.stem, keepsake.entries_for(saved.records), page)
  write(folder, saved.stem, whole.messages, page)
  whole.messages.size
}

fn write(folder: Folder, stem: Str, records: [Message], page: Str) {
  // The records go first, since they're what lets a later run replace the keepsake.
  io.save(records_path(folder, stem), encode(records))
  io.save(keepsake_path(folder, stem), page)
}

spec fn were_both_saved(folder: Folder, stem: Str) -> Bool {
  (any io.save(path, _, _) returned _ { path == records_path(folder, stem) })
    and (any io.save(path, _, _) returned _ { path == keepsake_path(folder, stem) })
}

// True if the file has one line for each of these messages, and nothing else.
spec fn are_records_of(file: [u8], messages: [Message]) -> Bool {
  lines = (file.strip_prefix("\u{feff}") else file).line_list()
  lines.size == messages.size and every at, line in lines { json.means(line, messages[at]) }
}

// True if `messages` includes any records that there were, or those have only been split further.
// They have to account for any keepsake, unless it's the very page that would replace it.
spec fn may_be_replaced(
  folder: Folder,
  stem: Str,
  messages: [Message],
  correction: Correction?,
  page: [u8],
) -> Bool {
  (records, old_page) = (records_path(folder, stem), keepsake_path(folder, stem))
  (was_missing(records) or was_included(records, messages) or was_split(records, correction))
    and (was_missing_or(old_page, page) or was_accounted_for(old_page, records))
}

// True if both files were read, and the keepsake has no more entries than its records would give.
spec fn was_accounted_for(page_path: Path, path: Path) -> Bool {
  any io.read(from, _) returned file {
    from == path and decode(file) is some(saved) and any io.read(page_from, _) returned page {
      page_from == page_path and keepsake.entries_on(page) <= keepsake.entries_for(saved)
    }
  }
}

spec fn had_at_most(page_path: Path, entries: Int) -> Bool {
  any io.read(from, _) returned page { from == page_path and keepsake.entries_on(page) <= entries }
}

spec fn was_read(path: Path, records: [Message]) -> Bool {
  any io.read(from, _) returned file { from == path and decode(file) == records }
}

spec fn was_included(path: Path, messages: [Message]) -> Bool {
  any io.read(from, _) returned file {
    from == path and decode(file) is some(saved) and merge_rule.includes(messages, saved)
  }
}

spec fn was_split(path: Path, correction: Correction?) -> Bool {
  any io.read(from, _) returned file {
    from == path and decode(file) is some(saved) and corrections.splits_further(correction, saved)
  }
}

spec fn had_more_than(path: Path, messages: [Message]) -> Bool {
  any io.read(from, _) returned file {
    from == path and decode(file) is some(saved) and merge_rule.lacks_some(messages, saved)
  }
}

spec fn was_missing(path: Path) -> Bool {
  any io.read(from, _) failed error { from == path and error.reason is :missing }
}

spec fn was_missing_or(path: Path, contents: [u8]) -> Bool {
  was_missing(path) or any io.read(from, _) returned file { from == path and file == contents }
}

fn records_path(folder: Folder, stem: Str) -> Path { "{folder.path}/{records_name(stem)}" }
fn keepsake_path(folder: Folder, stem: Str) -> Path { "{folder.path}/{keepsake_name(stem)}" }

// Returns the records to save, which are these messages with any seconds that the saved ones give.
fn check_nothing_is_lost(
  folder: Folder,
  stem: Str,
  messages: [Message],
  correction: Correction?,
  page: Str,
) -> List<Message> {
  claim if succeeds { merge_rule.are_records_for(result, messages) }
  claim if succeeds { may_be_replaced(folder, stem, result, correction, page) }

  // It only says that messages would be lost if some would.
  claim if fails Refusal.would_lose(_) { had_more_than(records_path(folder, stem), messages) }

  var entries: Int? = none
  records = if read(folder, stem) is some(saved) {
    (kept, lost) = corrections.replacing(saved.records, messages, correction)
    if lost > 0 { fail Refusal.would_lose(lost) }
    entries = keepsake.entries_for(saved.records)
    kept
  } else {
    copy messages
  }

  check_keepsake(folder, stem, entries, page)
  records
}

// If the records are gone or have lost lines, the keepsake may be the only copy. It can also have
// fewer entries than they do, if a save was interrupted.
fn check_keepsake(folder: Folder, stem: Str, entries: Int?, page: Str) {
  old_page = read_if_there(keepsake_path(folder, stem)) else return
  is_accounted_for = entries is some(count) and keepsake.entries_on(old_page) <= count
  if not is_accounted_for and old_page != page.bytes { fail Refusal.not_ours(keepsake_name(stem)) }
}

fn read_if_there(path: Path) -> List<u8>? {
  some(io.read(path)) catch io.Error { reason: :missing, .. } { none }
}

fn encode(messages: [Message]) -> Text {
  claim are_records_of(result, messages)

  var records = ""
  for at, message in messages {
    invariant records.size == 0 or records[0] != 0xef and records[records.size - 1] == '\n'
    invariant are_records_of(records, messages[..at])

    line = record(message)
    proof one_more_line(records, line)
    records.add("{line}\n")
  }

  records
}

fn record(message: Message) -> Text {
  // A record reads back as exactly the message that it was made from.
  claim json.try_decode<Message>(result) == message
  claim json.spells(result, message) and result[0] != 0xef

  json.encode(message)
}

// Returns none unless the file is records, and has at least one.
fn decode(records: [u8]) -> List<Message>? {
  claim if result is some(messages) { are_records_of(records, messages) }

  // What an earlier run saved is read back, and not taken for someone else's file.
  claim every saved: List<Message> {
    if is_utf8(records) and are_records_of(records, saved) and saved.size > 0 { result == saved }
  }

  var messages = List<Message>()
  for line in (try records.utf8()).lines() { messages.push(try json.try_decode<Message>(line)) }
  if messages.is_empty() { none } else { messages }
}
