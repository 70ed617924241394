// Saves a conversation's records and keepsake. The family clears its phone, so what's already in
// the folder may be the only copy.
import io
import json
import ./conversations { Conversation }
import ./exports { Message }
import ./keepsake

pub type Refusal =
  | would_lose(messages: Int)
  | not_ours(name: Text)  // A file in the way, which the saved records don't account for.

pub fn records_name(stem: Str) -> Text { "{stem}.jsonl" }
pub fn keepsake_name(stem: Str) -> Text { "{stem}.html" }

pub fn save(folder: Path, stem: Str, conversation: Conversation) fails Refusal | io.Error {
  // Nothing is written until the check has passed.
  claim before io.save(_, _, _) { check_nothing_is_lost returned _ }

  page = keepsake.page(conversation).into_text()
  io.make_folders(folder)
  _lock = io.lock("{folder}/")  // Another run mustn't save between the check and the writes.
  check_nothing_is_lost(folder, stem, conversation.messages, page)

  // The records go first, since they're what lets a later run replace the keepsake.
  io.save("{folder}/{records_name(stem)}", encode(conversation.messages))
  io.save("{folder}/{keepsake_name(stem)}", page)
}

fn check_nothing_is_lost(folder: Path, stem: Str, messages: [Message], page: Str) {
  if read_if_there("{folder}/{records_name(stem)}") is some(records) {
    saved = decode(records) else fail Refusal.not_ours(records_name(stem))
    lost = conversations.positions_missing_from(messages, saved)
    if not lost.is_empty() { fail Refusal.would_lose(lost.size) }
  } else if read_if_there("{folder}/{keepsake_name(stem)}") is some(old_page) {
    if old_page != page.bytes { fail Refusal.not_ours(keepsake_name(stem)) }
  }
}

fn read_if_there(path: Path) -> List<u8>? {
  some(io.read(path)) catch io.Error { reason: :missing, .. } { none }
}

fn encode(messages: [Message]) -> Text {
  var records = ""
  for message in messages { records.add("{record(message)}\n") }
  records
}

fn record(message: Message) -> Text {
  // A record reads back as exactly the message that it was made from.
  claim json.try_decode<Message>(result) == message

  json.encode(message)
}

// Returns none unless the file is records, and has at least one.
fn decode(records: [u8]) -> List<Message>? {
  var messages = List<Message>()
  for line in (try records.utf8()).lines() { messages.push(try json.try_decode<Message>(line)) }
  if messages.is_empty() { none } else { messages }
}
