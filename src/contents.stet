// Reads what follows a header's stamp: who the header names, and what kind of thing they sent.
import unicode
import ./stamps

pub type Kind =
  | message
  | media     // The phone's placeholder for a picture, video or voice note that it left out.
  | notice    // Written by the phone, such as "Awa added Fatou".
  | preamble  // Text that comes before an export's first header.

// `label` is the part of the header that comes before the text, such as "Awa: ".
pub data Content { kind: Kind, label: Str, text: Str }

const media_placeholders: List<Text> = [
  "<Media omitted>",
  "<Médias omis>",
  "<Multimedia omitido>",
  "<تم استبعاد الوسائط>",
  "image omitted",
  "video omitted",
  "audio omitted",
  "sticker omitted",
  "image absente",
  "vidéo absente",
  "audio omis",
  "sticker omis",
]

// An iPhone puts this mark before any text that it wrote itself.
pub const own_text_mark = "\u{200e}"

// Takes a header's line without its line ending, and the stamp that it begins with.
pub fn read(line: Str, stamp: stamps.Stamp) -> Content {
  claim result.label + result.text == line[stamp.size..]
  claim is_label_of(line[stamp.size..], result.label)
  claim result.kind != :preamble

  rest = line[stamp.size..]
  label_size = size_of_label(rest)
  label = rest[..label_size]
  text = rest[label_size..]
  is_by_iphone = stamp.style.is_bracketed and text.starts_with(own_text_mark)

  kind: Kind = if label.is_empty() {
    :notice
  } else if (is_by_iphone or text.starts_with("<")) and is_media_placeholder(text) {
    :media
  } else if is_by_iphone and not has_attachment_mark(line, text) {
    :notice
  } else {
    :message
  }

  Content { kind, label, text }
}

// Returns the name that the header gives, and never works one out. On a shared phone, the owner's
// name is all that there is.
pub fn sender(label: Str) -> Str? {
  claim (result is none) == label.is_empty()
  claim if result is some(name) and (label.ends_with(": ") or label.ends_with(":")) {
    spells_name(label, name)
  }

  if label.is_empty() { return none }
  without_padding(label.trim_suffix(" ").trim_suffix(":"))
}

// True if the label runs to the first ": " after the stamp, or else to a colon that ends the line.
// It's only empty if there's neither, or if the line has a quotation mark.
pub spec fn is_label_of(rest: [u8], label: [u8]) -> Bool {
  rest.starts_with(label)
    and if label.size == 0 {
      not (rest.contains(": ") or rest.ends_with(":")) or has_quotation_mark(rest)
    } else {
      (label.ends_with(": ") or label.ends_with(":") and label == rest)
        and every at in 0..label.size - 2 { not appears_at(label, ": ", at) }
    }
}

spec fn has_quotation_mark(text: [u8]) -> Bool {
  text.contains("\"")
    or text.contains("“")
    or text.contains("”")
    or text.contains("„")
    or text.contains("«")
    or text.contains("»")
}

// True if the name is in the label, unchanged, and is all that can be seen there before the colon.
pub spec fn spells_name(label: [u8], name: [u8]) -> Bool {
  colon = label.size - if label.ends_with(" ") { 2 } else { 1 }
  colon >= 0 and label[..colon].contains(name) and ink_of(label[..colon]) == ink_of(name)
}

spec fn ink_of(text: [u8]) -> List<Int> {
  utf8_chars(text).filter(code => not stamps.has_no_ink(code))
}

fn without_padding(text: Str) -> Str {
  claim text.bytes.contains(result) and ink_of(result) == ink_of(text)

  var rest = text
  loop {
    invariant text.bytes.ends_with(rest) and ink_of(rest) == ink_of(text)

    var shorter = rest
    c = shorter.next_char() else break
    if not stamps.is_padding(c) { break }
    prove utf8_chars(rest) == [Int(c)] + utf8_chars(shorter)
    rest = shorter
  }

  spec start = text.size - rest.size
  loop {
    invariant appears_at(text, rest, start) and ink_of(rest) == ink_of(text)

    var shorter = rest
    c = shorter.next_back() else break
    if not stamps.is_padding(c) { break }
    proof utf8_chars_cut(rest, shorter.size)
    prove utf8_chars(rest.bytes[shorter.size..]) == [Int(c)]
    rest = shorter
  }

  rest
}

// Returns 0 if the header names nobody, as in an Android phone's notices.
fn size_of_label(rest: Str) -> Size {
  claim result <= rest.size and is_label_of(rest, rest.bytes[..result])

  (name, text) = rest.cut_text(": ")
  if is_inside_quotes(name) { return 0 }
  if text is some(after) { return rest.size - after.size }
  if rest.ends_with(":") { rest.size } else { 0 }  // The message begins with a line break.
}

// A notice can quote a colon, as in `Awa changed the subject to "Tabaski: 2024"`. Its quotes are
// then still open at the colon, unlike those of a nickname.
fn is_inside_quotes(before_colon: Str) -> Bool {
  claim if result { has_quotation_mark(before_colon) }

  var is_open = false, is_after_word = false
  for c in before_colon.chars {
    invariant before_colon.bytes.ends_with(_rest)
      and if is_open { has_quotation_mark(before_colon) }

    // Straight after a letter or digit, as in `Moussa 5"`, a mark may close but never opens.
    if c is '"' | '“' | '”' | '„' | '«' | '»' { is_open = not is_open and not is_after_word }
    if not is_accent(c) { is_after_word = unicode.is_letter(c) or unicode.is_digit(c) }
  }

  is_open
}

// True for a mark that's part of the character before it.
fn is_accent(c: Char) -> Bool { unicode.category(c) is :nonspacing_mark | :spacing_mark }

// An attachment has the iPhone's mark at the start of its line too. So does a pasted one's line,
// which may be how the text begins.
fn has_attachment_mark(line: Str, text: Str) -> Bool {
  line.trim_prefix("\u{feff}").starts_with(own_text_mark) or stamps.read(text) is not none
}

// Without the iPhone's mark or angle brackets, someone typed the words.
pub fn is_media_placeholder(text: Str) -> Bool {
  words = text.trim_prefix(own_text_mark)
  (text.starts_with(own_text_mark) or text.starts_with("<"))
    and media_placeholders.any(placeholder => placeholder == words)
}
