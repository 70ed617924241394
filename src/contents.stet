// Reads what follows a header's stamp: who the header names, and what kind of thing they sent.
import unicode
import ./stamps

pub type Kind =
  | message
  | media     // The phone's placeholder for a picture, video or voice note that it left out.
  | notice    // Written by the phone, such as "Awa added Fatou".
  | preamble  // Text that comes before an export's first header.

// `label` is the part of the header that comes before the text, such as "Awa: ".
pub data Content { kind: Kind, label: Str, text: Str }

const media_placeholders: List<Text> = [
  "<Media omitted>",
  "<Médias omis>",
  "<Multimedia omitido>",
  "<تم استبعاد الوسائط>",
  "image omitted",
  "video omitted",
  "audio omitted",
  "sticker omitted",
  "image absente",
  "vidéo absente",
  "audio omis",
  "sticker omis",
]

// An iPhone puts this mark before any text that it wrote itself.
const own_text_mark = "\u{200e}"

// Takes a header's line without its line ending, and the stamp that it begins with.
pub fn read(line: Str, stamp: stamps.Stamp) -> Content {
  claim result.label + result.text == line[stamp.size..]

  rest = line[stamp.size..]
  label_size = size_of_label(rest)
  label = rest[..label_size]
  text = rest[label_size..]
  is_by_iphone = stamp.style.is_bracketed and text.starts_with(own_text_mark)

  kind: Kind = if label.is_empty() {
    :notice
  } else if (is_by_iphone or text.starts_with("<")) and is_media_placeholder(text) {
    :media
  } else if is_by_iphone and not line.starts_with(own_text_mark) {
    :notice  // An attachment has the mark at the start of its line too.
  } else {
    :message
  }

  Content { kind, label, text }
}

// Returns the name that the header gives, and never works one out. On a shared phone, the owner's
// name is all that there is.
pub fn sender(label: Str) -> Str? {
  claim (result is none) == label.is_empty()

  if label.is_empty() { return none }
  unicode.trim_where(label.trim_suffix(" ").trim_suffix(":"), stamps.is_padding)
}

// Returns 0 if the header names nobody, as in an Android phone's notices.
fn size_of_label(rest: Str) -> Size {
  (name, text) = rest.cut_text(": ")
  if is_inside_quotes(name) { return 0 }
  if text is some(after) { return rest.size - after.size }
  if rest.ends_with(":") { rest.size } else { 0 }  // The message begins with a line break.
}

// A notice can quote a colon, as in `Awa changed the subject to "Tabaski: 2024"`. Its quotes are
// then still open at the colon, unlike those of a nickname.
fn is_inside_quotes(before_colon: Str) -> Bool {
  quotes = ["\"", "“", "”", "„", "«", "»"].sum(quote => before_colon.count(quote))
  quotes % 2 == 1
}

fn is_media_placeholder(text: Str) -> Bool {
  words = text.trim_prefix(own_text_mark)
  media_placeholders.any(placeholder => placeholder == words)
}
