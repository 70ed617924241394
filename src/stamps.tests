// Reads a line's stamp in one order, and shows it with the rest of the line.
fn shown(line: Str, order: Order) -> Text? {
  stamp = try read(line)
  "{try stamp.date(order)} {stamp.time}|{line[stamp.size..]}"
}

test "day-first stamps, as each language writes them" {
  stamp = each(
    "12/03/2024, 14:05 - ",
    "12/03/2024 14:05 - ",
    "12/03/2024 à 14:05 - ",
    "12/03/2024 14h05 – ",
    "12.03.24, 14.05 - ",
    "12/3/24, 2:05\u{a0}p.\u{a0}m. - ",
    "12-03-2024, 2:05 Ngo - ",
    "12/3/2024 2:05 kikiiɗe - ",
    "\u{200f}١٢\u{200f}/٣\u{200f}/٢٠٢٤، ٢:٠٥ م - ",
    "\u{feff}[12/03/2024 14:05:00] ",
    "\u{200e}[12/03/2024, 2:05:00\u{202f}PM] ",
  )
  expect shown("{stamp}Awa: salut", :day_first) == "2024-03-12 14:05:00|Awa: salut"
}

test "one stamp can stand for two dates" {
  expect shown("3/12/24, 2:05\u{202f}PM - x", :month_first) == "2024-03-12 14:05:00|x"
  expect shown("3/12/24, 2:05\u{202f}PM - x", :day_first) == "2024-12-03 14:05:00|x"
  expect shown("3/12/24, 2:05\u{202f}PM - x", :year_first) is none
  expect shown("13/12/24, 14:05 - x", :month_first) is none
}

test "a year comes first only if it has four digits" {
  expect shown("2024-03-12 14 h 05 - x", :year_first) == "2024-03-12 14:05:00|x"
  expect shown("2024-03-12 14 h 05 - x", :day_first) is none
  expect shown("24-03-12, 14:05 - x", :year_first) is none
}

test "midnight, noon, seconds, leap days and reset clocks" {
  expect shown("29/02/24, 12:05 AM - x", :day_first) == "2024-02-29 00:05:00|x"
  expect shown("29/02/24, 12:05 pm - x", :day_first) == "2024-02-29 12:05:00|x"
  expect shown("[01/01/70, 23:59:58] x", :day_first) == "1970-01-01 23:59:58|x"
}

test "a line that only resembles a stamp has none" {
  line = each(
    "",
    "12/03/2024",
    "12/03/2024, 14:05",
    "12/03/2024, 14:05-16:00 réunion",
    " 12/03/2024, 14:05 - indented",
    "[12/03, 14:05] Awa: no year",
    "[12/03/2024, 14:05 - unclosed",
    "12/03-2024, 14:05 - two separators",
    "13/13/2024, 14:05 - no such month",
    "29/02/2023, 14:05 - no such day",
    "12/03/2024, 24:05 - no such hour",
    "12/03/2024, 14:05 PM - no such hour",
    "12/03/2024, 14:5 - short minute",
    "12/03/2024, 14:05 chez Awa - dinner",
    "12/03/99999999999999999999999, 14:05 - long year",
  )
  expect read(line) is none
}

test "every date and time reads back from a twelve-hour stamp" (
  date: Date,
  hour: time.Hour,
  minute: time.MinuteOrSecond,
) {
  clock = "{(hour + 11) % 12 + 1}:{minute.zero_pad(2)} {if hour < 12 { "AM" } else { "PM" }}"
  line = "{date.month}/{date.day}/{date.year.zero_pad(4)}, {clock} - x"
  expect shown(line, :month_first) == "{date} {hour.zero_pad(2)}:{minute.zero_pad(2)}:00|x"
}

test "the French words for the half of the day" {
  (clock, expected) = each(
    ("12:30 du matin", "00:30"),
    ("9:05\u{202f}du\u{a0}matin", "09:05"),
    ("12:10 de l’après-midi", "12:10"),
    ("3:10 de l'après-midi", "15:10"),
    ("8:00 du soir", "20:00"),
  )
  expect shown("13/03/2024, {clock} - x", :day_first) == "2024-03-13 {expected}:00|x"
  expect shown("[13/03/2024, {clock}] x", :day_first) == "2024-03-13 {expected}:00|x"
}
