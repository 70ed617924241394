// Works out which conversation an export belongs to, from the name that the phone gave its file.
import unicode
import ./stamps

// Exports are only put together if the phone named them after the same chat. Any two files could be
// called chat.txt.
pub data Title { text: Text, is_from_phone: Bool }

// `stem` names its output files, and `paths` has the positions of its exports.
pub data Chat { title: Title, stem: Text, paths: List<Size> }

const phone_prefixes: List<Text> = [
  "WhatsApp Chat with ",
  "WhatsApp Chat - ",
  "Discussion WhatsApp avec ",
  "Chat de WhatsApp con ",
]

// Goes by the paths alone, so that a chat's files keep their name whether or not another chat's
// export can be read.
pub fn chats(paths: [Text]) -> List<Chat> {
  // No export is left out.
  claim every at in 0..paths.size {
    any chat in result { chat.paths.has(at) }
  }

  // A chat's exports all have its title, and there are only several if the phone gave them that.
  claim every chat in result { chat.is_made_of(paths) }

  var found = List<Chat>(), taken = Set<Text>()
  for at, path in paths {
    title = of_path(path)
    if title.is_from_phone and found.find_where(chat => chat.title == title) is some(known) {
      found[known].paths.push(at)
    } else {
      found.push(Chat { stem: free_stem(title.text, edit taken), title, paths: [at] })
    }
  }

  found
}

spec fn Chat.is_made_of(self, paths: [Text]) -> Bool {
  (@title.is_from_phone or @paths.size == 1)
    and every at in @paths { at < paths.size and of_path(paths[at]) == @title }
}

// Returns one chat with all of a run's exports, under a name that the user gave.
pub fn chat_called(name: Str, export_count: Size) -> Chat {
  claim every at in 0..export_count { result.paths.has(at) }

  Chat {
    title: Title { text: name, is_from_phone: false },
    stem: name,
    paths: List.filled_by(export_count, at => at),
  }
}

// Returns the names that an earlier run may have saved it under. This run's has a number if another
// of its files took the name, but that run needn't have had the other file.
pub fn Chat.saved_stems(self) -> List<Text> {
  own = plain_stem(@title.text)
  if own == @stem { [own] } else { [own, @stem] }
}

// True if the phone named the export at this path after this chat.
pub fn Chat.has_export(self, path: Str) -> Bool { @title.is_from_phone and of_path(path) == @title }

fn of_path(path: Str) -> Title {
  names = path.split('/').filter(name => name != "" and name != ".")
  var name = without_extension(names.last() else path)

  // An iPhone calls every export _chat.txt, and puts the chat's name on its folder.
  if name == "_chat" and names.size > 1 { name = names[names.size - 2] }

  tidy = tidied(name)
  for prefix in phone_prefixes {
    chat = tidy.strip_prefix(prefix) else continue
    return Title { text: without_copy_number(chat), is_from_phone: true }
  }

  Title { text: tidy, is_from_phone: false }
}

// Returns a name that no earlier chat has, even on a disk that ignores case.
fn free_stem(title: Str, edit taken: Set<Text>) -> Text {
  base = plain_stem(title)
  var stem = "{base}", number = 1
  while taken.has(unicode.name_key(stem)) {
    number += 1
    stem = "{base}-{number}"
  }

  taken.add(unicode.name_key(stem))
  stem
}

fn plain_stem(title: Str) -> Str {
  visible = title.trim_start_chars(".")  // A name that begins with a dot would be hidden.
  if visible.is_empty() { "chat" } else { visible }
}

fn without_extension(name: Str) -> Str { name.strip_suffix(".txt") else name.trim_suffix(".TXT") }

// Evens out the spaces, direction marks and accents, which differ between phones and disks.
fn tidied(name: Str) -> Text {
  var tidy = ""
  for c in name.chars {
    if not stamps.is_mark(c) {
      tidy.push_char(if stamps.is_padding(c) { ' ' } else { c })
    }
  }

  unicode.nfc(tidy.trim())
}

// Removes the " (1)" that a second copy gets. A longer number, such as a year, is part of the name.
fn without_copy_number(name: Str) -> Str {
  (before, some(after)) = name.cut_last('(') else return name
  number = after.strip_suffix(")") else return name
  is_copy = number.size <= 2 and number.to_u64() is not none and not before.is_blank()
  if is_copy { before.trim_end() } else { name }
}
