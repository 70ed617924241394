// Words what happened to an export, for the person at the terminal.
import ./additions { SavedAsPasted }
import ./exports { Export }
import ./readings { Undecided }
import ./saved_dates { Contradiction, WrongOrder }
import ./splits { Unsplittable }

const max_lines_listed = 8

pub fn reading(export: Export, is_as_saved: Bool) -> Text {
  span = export.reading.span()
  order = if export.reading.fits_either_order() { "either order" } else { span.order.label }
  count = export.messages.size.with_noun("record", "records")
  source = if is_as_saved { " (as saved)" } else { "" }
  summary = "{order}{source}, {span.first} to {span.last}, {count}"

  pasted = export.messages.flat_map(message => message.pasted_lines)
  if pasted.is_empty() { return summary }
  listed = pasted.first_items(max_lines_listed).map(line => "{line}").join(", ")
  more = if pasted.size > max_lines_listed {
    " and {pasted.size - max_lines_listed} more"
  } else {
    ""
  }

  "{summary}; kept as pasted text: {if pasted.size == 1 { "line" } else { "lines" }} {listed}{more}"
}

pub fn undecided(why: Undecided) -> Text {
  match why {
    :no_headers => "no line begins with a date and time, so this isn't a chat export that's known"
    :unknown_clock(line) =>
      "line {line + 1} begins with a date and a time in a style that isn't known, "
        + "so the messages can't be told apart. Export the chat again with the phone in French or English"
    :ambiguous(spans) => {
      choices = spans.map(span => "{span.order.label} gives {span.first} to {span.last}")
      "the date order is undecidable: {choices.join(", and ")}. "
        + "If you know which is right, give the file with --day-first or --month-first"
    }
    :order_changes(line) => "the date order is undecidable: it seems to change at line {line + 1}. "
      + "Split the file there, or give it with --day-first, --month-first or --year-first"
    :impossible(order, line) => "its first header has no date with the {order.label}, "
      + "since line {line + 1} is in another date order"
  }
}

pub fn wrong_order(found: WrongOrder) -> Text {
  "line {found.line} is in another date order, and has no date with the {found.given.label}. "
    + "Without that option, the export is read {found.own.label}"
}

pub fn contradicted(found: Contradiction) -> Text {
  "not added, since line {found.line} would be on {found.date}, and it's saved on "
    + "{found.saved_date}, in another date order. If the saved date is the wrong one, "
    + "the conversation has to be redone"
}

pub fn unsplittable(why: Unsplittable) -> Text {
  match why {
    :no_header_in(lines) if lines.first == lines.last =>
      "nothing to split, since line {lines.first} doesn't look like a header"
    :no_header_in(lines) =>
      "nothing to split, since no line from {lines.first} to {lines.last} looks like a header"
    :no_date(line, order) =>
      "nothing to split at line {line}, which has no date with the {order.label}, "
        + "as the export is read. Leave that line out of --split"
  }
}

pub fn saved_as_pasted(found: SavedAsPasted) -> Text {
  "not added, since line {found.line} is saved as pasted text, and adding never changes a saved "
    + "record. To correct it, give all of the chat's exports and this --split, "
    + "without --add or --add-to"
}

// Takes bytes that aren't UTF-8.
pub fn not_text(bytes: [u8]) -> Text {
  if bytes.starts_with("PK\u{3}\u{4}") { return "this is a zip file. Unzip it, and give the .txt" }
  at = bytes.split('\n').list().find_where(line => line.utf8() is none)
    else panic("the bytes that aren't UTF-8 are on some line")
  "line {at + 1} isn't UTF-8 text"
}
