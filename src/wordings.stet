// Tells the words that the phone wrote into a message from those that someone typed, so that a
// French export's messages can be compared with an English one's. Records never change by this.
import ./candidates { without_ending }
import ./contents { Kind, own_text_mark }
import ./stamps

pub table Phrase | french: Str                     | english: Str {
  deleted        | "Ce message a été supprimé"     | "This message was deleted"
  you_deleted    | "Vous avez supprimé ce message" | "You deleted this message"
  edited         | "<Ce message a été modifié>"    | "<This message was edited>"
  attached       | "(fichier joint)"               | "(file attached)"
  enclosed       | "<pièce jointe"                 | "<attached"  // Then a colon, a name and ">".
  gif            | "GIF retiré"                    | "GIF omitted"
}

pub data Wording {
  kind: Kind,       // What it would be on any phone.
  phrase: Phrase?,  // What the phone wrote on its first line, or at its end if that's `enclosed`.
  file_name: Str,   // What goes with that, for an attachment.
  text: Str,        // All the rest.
  is_edited: Bool,
}

pub fn read(kind: Kind, whole: Str) -> Wording {
  // Nothing is left out but the phone's own words, and a message without any is left as it is.
  claim accounts_for(result, whole)
  claim result.kind == kind
    or result.kind == :message and result.phrase is not none
    or result.kind == :media and result.is_edited and contents.is_media_placeholder(result.text)

  unedited = before(whole, :edited)
  (body, is_edited) = (unedited else whole, unedited is not none)
  first_line = without_ending(body[..min(body.bytes.find_or_end('\n') + 1, body.size)])
  caption = body[first_line.size..]
  if phrase_on(first_line, has_caption: not caption.is_empty()) is some((phrase, file_name)) {
    // An iPhone's deleted message is a notice, and an Android phone's is a message.
    return Wording { kind: :message, phrase, file_name, text: caption, is_edited }
  }

  if enclosure_in(body) is some((text, file_name)) {
    // Without a mark at the start of its line, an iPhone's attachment is taken for a notice.
    own_kind = if kind == :notice { :message } else { kind }
    return Wording { kind: own_kind, phrase: :enclosed, file_name, text, is_edited }
  }

  // The note of an edit keeps a placeholder on its line from being read as one.
  is_media = is_edited and contents.is_media_placeholder(body)
  Wording {
    kind: if is_media { :media } else { kind },
    phrase: none,
    file_name: "",
    text: body,
    is_edited,
  }
}

// Returns the phrase that a message's first line is made of, and the file's name if it has one.
fn phrase_on(line: Str, has_caption: Bool) -> (Phrase, Str)? {
  claim if result is some((phrase, file_name)) {
    phrase != :enclosed and is_made_of(line, file_name, phrase)
  }

  words = line.trim_prefix(own_text_mark)
  if before(words, :attached) is some(name) and has_extension(name) { return (:attached, name) }
  if line.starts_with(own_text_mark) and before(words, :gif) == "" { return (:gif, "") }
  if has_caption { return none }
  if before(words, :deleted) == "" { return (:deleted, "") }
  if before(words, :you_deleted) == "" { (:you_deleted, "") } else { none }
}

// Returns the caption and the file's name, if the text ends with an iPhone's attachment.
fn enclosure_in(text: Str) -> (Str, Str)? {
  claim if result is some((caption, file_name)) { is_enclosure(text, caption, file_name) }

  // A caption may have the other language's words in it, so the later ones count.
  inside = try text.strip_suffix(">")
  (french, english) = (Phrase.enclosed.french, Phrase.enclosed.english)
  is_french = (inside.find_last_bytes(french) else -1) > (inside.find_last_bytes(english) else -1)
  words = if is_french { french } else { english }
  (start, rest) = inside.cut_last_text(words)
  (spaces, name) = (try rest).cut_text(": ")
  file_name = try name
  if file_name.has('\n') or not spaces.char_list().all(c => c.is_space()) { return none }

  caption = start.trim_suffix(own_text_mark).trim_suffix(" ")
  spec gap = start.size + words.size
  prove says(text.bytes[caption.size..gap], :enclosed)
  prove text.bytes[gap..text.size - file_name.size - 3] == spaces.bytes
  prove every code in utf8_chars(spaces) { stamps.has_no_ink(code) }
  (caption, file_name)
}

// Returns what comes before the phrase, if the text ends with that in either language.
fn before(text: Str, phrase: Phrase) -> Str? {
  claim if result is some(start) {
    text.starts_with(start) and says(text.bytes[start.size..], phrase)
  }

  words = text.trim_suffix(".")
  start = try (words.strip_suffix(phrase.french) else words.strip_suffix(phrase.english))
  start.trim_suffix(own_text_mark).trim_suffix(" ")
}

fn has_extension(name: Str) -> Bool {
  (_, some(extension)) = name.cut_last('.') else return false
  not extension.is_empty() and extension.bytes.all(c => c.is_letter() or c.is_digit())
}

// True if the message is just this wording's parts, and the phone's words for its phrase and edit.
spec fn accounts_for(wording: Wording, whole: [u8]) -> Bool {
  any end in wording.text.size..=whole.size {
    start = end - wording.text.size
    (if wording.is_edited { says(whole[end..], :edited) } else { end == whole.size })
      and (wording.phrase == :enclosed or whole[start..end] == wording.text.bytes)
      and match wording.phrase {
        some(:enclosed) => is_enclosure(whole[..end], wording.text, wording.file_name)
        some(phrase) => is_made_of(whole[..start], wording.file_name, phrase)
        none => start == 0 and wording.file_name.is_empty()
      }
  }
}

// True if there's nothing but the phone's words and spaces between the caption and the file's name.
spec fn is_enclosure(text: [u8], caption: [u8], file_name: [u8]) -> Bool {
  colon = text.size - file_name.size - 3
  text.starts_with(caption)
    and text.ends_with(": " + file_name + ">")
    and any gap in caption.size..=colon {
      says(text[caption.size..gap], :enclosed)
        and every code in utf8_chars(text[gap..colon]) { stamps.has_no_ink(code) }
    }
}

spec fn is_made_of(line: [u8], file_name: [u8], phrase: Phrase) -> Bool {
  words = line.strip_prefix("\u{200e}") else line
  words.starts_with(file_name) and says(words[file_name.size..], phrase)
}

// True if this is the phrase, with at most a space and an iPhone's mark and full stop.
spec fn says(written: [u8], phrase: Phrase) -> Bool {
  marked = written.strip_prefix(" ") else written
  stopped = marked.strip_prefix("\u{200e}") else marked
  words = stopped.strip_suffix(".") else stopped
  words == phrase.french.bytes or words == phrase.english.bytes
}
