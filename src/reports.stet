// Words all that the command says to the person at the terminal.
import printf
import ./additions { SavedAsPasted }
import ./archive { Refusal }
import ./exports { Export }
import ./given_orders { WrongOrder }
import ./options { Mistake }
import ./readings { Undecided }
import ./saved_dates { Contradiction }
import ./splits { Unsplittable }

const max_lines_listed = 8

// File names come from the phone, and so from anyone who can name a group.
pub fn say(line: Str) { Console.print(printf.replace_control_chars(line)) }

pub fn mistake(why: Mistake) -> Text {
  match why {
    :no_exports => "give at least one export"
    :two_orders(export) => "{export}: it's given two date orders"
    :wrong_lines(value) => "--split {value}: give lines from 1 up, as in EXPORT:7 or EXPORT:7-26"
    :unknown_export(value, export) =>
      "--split {value}: no export is given as {export}. Spell it the same way"
  }
}

pub fn reading(export: Export, is_as_saved: Bool) -> Text {
  span = export.reading.span()
  order = if export.reading.fits_either_order() { "either order" } else { span.order.label }
  count = records(export.messages.size)
  source = if is_as_saved { " (as saved)" } else { "" }
  summary = "{order}{source}, {span.first} to {span.last}, {count}"

  pasted = export.messages.flat_map(message => message.pasted_lines)
  if pasted.is_empty() { return summary }
  listed = pasted.first_items(max_lines_listed).map(line => "{line}").join(", ")
  more = if pasted.size > max_lines_listed {
    " and {pasted.size - max_lines_listed} more"
  } else {
    ""
  }

  "{summary}; kept as pasted text: {if pasted.size == 1 { "line" } else { "lines" }} {listed}{more}"
}

pub fn undecided(why: Undecided) -> Text {
  match why {
    :no_headers => "no line begins with a date and time, so this isn't a chat export that's known"
    :unknown_clock(line) =>
      "line {line} begins with a date and a time in a style that isn't known, "
        + "so the messages can't be told apart. Export the chat again with the phone in French or English"
    :ambiguous(spans) => {
      choices = spans.map(span => "{span.order.label} gives {span.first} to {span.last}")
      "the date order is undecidable: {choices.join(", and ")}. "
        + "If you know which is right, give the file with --day-first or --month-first"
    }
    :order_changes(line) => "the date order is undecidable: it seems to change at line {line}. "
      + "Split the file there, or give it with --day-first, --month-first or --year-first"
    :impossible(order, line) => "its first header has no date with the {order.label}, "
      + "since line {line} is in another date order"
  }
}

pub fn wrong_order(found: WrongOrder) -> Text {
  "line {found.line} is in another date order, and has no date with the {found.given.label}. "
    + "Without that option, the export is read {found.own.label}"
}

pub fn contradicted(found: Contradiction) -> Text {
  "not added, since line {found.line} would be on {found.date}, and it's saved on "
    + "{found.saved_date}, in another date order. If the saved date is the wrong one, "
    + "the conversation has to be redone"
}

pub fn unsplittable(why: Unsplittable) -> Text {
  match why {
    :no_header_in(lines) if lines.first == lines.last =>
      "nothing to split, since line {lines.first} doesn't look like a header"
    :no_header_in(lines) =>
      "nothing to split, since no line from {lines.first} to {lines.last} looks like a header"
    :no_date(line, order) =>
      "nothing to split at line {line}, which has no date with the {order.label}, "
        + "as the export is read. Leave that line out of --split"
  }
}

pub fn saved_as_pasted(found: SavedAsPasted) -> Text {
  "not added, since line {found.line} is saved as pasted text, and adding never changes a saved "
    + "record. To correct it, give all of the chat's exports and this --split, "
    + "without --add or --add-to"
}

// Takes bytes that aren't UTF-8.
pub fn not_text(bytes: [u8]) -> Text {
  if bytes.starts_with("PK\u{3}\u{4}") { return "this is a zip file. Unzip it, and give the .txt" }
  at = bytes.split('\n').list().find_where(line => line.utf8() is none)
    else panic("the bytes that aren't UTF-8 are on some line")
  "line {at + 1} isn't UTF-8 text"
}

pub fn saved(folder: Str, stem: Str, count: Int) -> Text {
  "saved {records(count)} in {files_of(folder, stem)}"
}

pub fn added(folder: Str, stem: Str, count: Int, total: Int) -> Text {
  "added {records(count)}, making {total.with_commas()} in {files_of(folder, stem)}"
}

pub fn not_saved(folder: Str, stem: Str) -> Text {
  "{path_in(folder, archive.records_name(stem))}: no conversation is saved under that name"
}

pub fn file_in_the_way(folder: Str, stem: Str, why: Refusal) -> Text {
  match why {
    :would_lose(_) => path_in(folder, archive.records_name(stem))
    :not_ours(name) => path_in(folder, name)
  }
}

pub fn not_replaced(why: Refusal) -> Text {
  match why {
    :would_lose(count) => "not replaced, since it has {records(count)} that these exports lack. "
      + "Give the earlier exports too, add to it with --add or --add-to NAME, "
      + "or choose another folder"
    :not_ours(_) => "not replaced, since it may hold something that would be lost. "
      + "Move it, or choose another folder"
  }
}

fn records(count: Int) -> Text { count.with_noun("record", "records") }

fn files_of(folder: Str, stem: Str) -> Text {
  records_file = path_in(folder, archive.records_name(stem))
  "{records_file}, and {path_in(folder, archive.keepsake_name(stem))}"
}

fn path_in(folder: Str, name: Str) -> Text { "{folder.trim_suffix("/")}/{name}" }
