// Reads the timestamp at the start of a line, in whichever way the phone's language wrote it.
//
// A stamp only makes a line look like a header. Whether it is one, and which of its numbers is the
// day, depends on the rest of the export.
import scan { Scanner }
import time { Date, TimeOfDay }
import unicode

pub table Order | label: Str {
  day_first     | "day first"
  month_first   | "month first"
  year_first    | "year first"
}

// How a stamp is laid out. A phone writes a whole export in one style, so a line in another style
// probably came from somewhere else.
pub data Style {
  is_bracketed: Bool,
  date_separator: Char,
  has_long_year: Bool,
  has_comma: Bool,
  has_seconds: Bool,
  is_twelve_hour: Bool,
}

// A style, and the details that can be all that tells a typed date from the phone's.
pub data Writing { style: Style, has_a: Bool, has_h: Bool }

// One of a date's three numbers, and how many digits it was written with.
pub data Number { value: FourDigits, digits: Int }
pub type FourDigits = Int where 0 <= it <= 9999

pub data Stamp {
  numbers: [Number; 3],
  time: TimeOfDay,
  style: Style,
  has_a: Bool,  // As in "à 16:00".
  has_h: Bool,  // As in "16h00".
  size: Size,   // The bytes that it takes up in its line, with the dash or brackets.
}

pub fn Stamp.writing(self) -> Writing { Writing { style: @style, has_a: @has_a, has_h: @has_h } }

type HalfDay = morning | afternoon

// Returns the stamp that the line begins with, if it's a real time on a real date in some order.
pub fn read(line: Str) -> Stamp? {
  var scanner = scan.new(line)
  skip_marks(edit scanner)
  is_bracketed = scanner.eat("[")
  (numbers, date_separator) = try read_date(edit scanner)

  has_comma = scanner.eat(",") or scanner.eat("،")
  skip_spaces(edit scanner)
  has_a = scanner.eat("à")
  skip_spaces(edit scanner)

  clock_start = scanner.offset()
  (hour, minute, second) = try read_clock(edit scanner)
  has_h = scanner.text_since(clock_start).has('h')
  word = read_words(edit scanner)
  half = if word.chars.all(is_padding) { none } else { some(try half_day(word)) }
  if not read_ending(edit scanner, is_bracketed) { return none }

  style = Style {
    is_bracketed,
    date_separator,
    has_long_year: numbers.any(number => number.digits == 4),
    has_comma,
    has_seconds: second is not none,
    is_twelve_hour: half is not none,
  }

  time_of_day = try TimeOfDay.of(try hour_of_day(hour, half), minute, second else 0)
  stamp = Stamp { numbers, time: time_of_day, style, has_a, has_h, size: scanner.offset() }
  if Order.all.any(order => stamp.date(order) is not none) { stamp } else { none }
}

// True if the line begins with a date and a time, even in a clock that `read` doesn't know.
pub fn begins_with_time(line: Str) -> Bool {
  joined = line.replace(". ", ".")  // Some languages write 13. 3. 2024.
  var scanner = scan.new(joined)
  skip_marks(edit scanner)
  _ = scanner.eat("[")
  ([a, b, c], _) = read_date(edit scanner) else return false
  if (date_of(c, b, a) else date_of(c, a, b) else date_of(a, b, c)) is none { return false }

  between = scanner.eat_chars_while(next => not unicode.is_digit(next))
  (hour, minute) = read_hour_and_minute(edit scanner) else return false
  if hour > 24 or minute > 59 { return false }

  // A word such as "às" may come before the time, but so may "rdv" in a note that someone typed.
  words = between.words().filter(word => word.chars.any(unicode.is_letter))
  between.chars.filter(unicode.is_letter).size <= 1
    or words.size == 1 and ["- ", "– ", "]"].any(ending => scanner.rest.contains(ending))
}

// Returns the date that the stamp stands for in this order, or none if the calendar has no such
// day.
pub fn Stamp.date(self, order: Order) -> Date? {
  claim never panics
  claim if result is some(date) {
    match order {
      :day_first => date.day == @numbers[0].value and date.month == @numbers[1].value
      :month_first => date.month == @numbers[0].value and date.day == @numbers[1].value
      :year_first => date.month == @numbers[1].value and date.day == @numbers[2].value
    }
  }

  [first, second, third] = @numbers
  match order {
    :day_first => date_of(third, second, first)
    :month_first => date_of(third, first, second)
    // With two digits, almost every date could also be year first, and no export could be decided.
    :year_first => if first.digits == 4 { date_of(first, second, third) } else { none }
  }
}

// Direction marks and byte-order marks, which phones scatter through their headers.
pub fn is_mark(c: Char) -> Bool {
  c is '\u{200e}' | '\u{200f}' | '\u{61c}' | '\u{202a}'..='\u{202e}' | '\u{2066}'..='\u{2069}'
    | '\u{feff}'
}

pub fn is_padding(c: Char) -> Bool { c is ' ' | '\u{a0}' | '\u{202f}' or is_mark(c) }

// Spaces, line breaks and the controls for direction, which are all that the claims let us drop.
// The joiner in an emoji isn't one.
pub spec fn has_no_ink(code: Int) -> Bool {
  is_space = code is 0x9..=0xd | 0x20 | 0x85 | 0xa0 | 0x1680 | 0x2000..=0x200a | 0x2028 | 0x2029
    | 0x202f | 0x205f | 0x3000
  is_space or code is 0x61c | 0x200e | 0x200f | 0x202a..=0x202e | 0x2066..=0x2069 | 0xfeff
}

fn date_of(year: Number, month: Number, day: Number) -> Date? {
  if month.digits > 2 or day.digits > 2 { return none }
  full_year = match year.digits {
    4 => year.value
    2 => year.value + if year.value < 70 { 2000 } else { 1900 }  // A reset clock shows 1970.
    else => return none
  }

  Date.of(full_year, month.value, day.value)
}

fn hour_of_day(hour: Int, half: HalfDay?) -> Int? {
  // On a twelve-hour clock, 12 AM is midnight and 12 PM is noon.
  claim if half is not none and 1 <= hour <= 12 {
    result is some(found)
      and 0 <= found < 24
      and found % 12 == hour % 12
      and (found < 12) == (half == :morning)
  }

  known_half = half else return hour
  if hour > 12 { return none }
  hour % 12 + if known_half == :afternoon { 12 } else { 0 }
}

// Reads the words after a time, and their spaces. Any other hyphen is the dash that ends the stamp.
fn read_words(edit scanner: Scanner) -> Str {
  start = scanner.offset()
  _ = scanner.eat_chars_while(c => unicode.is_letter(c) or c == '.' or is_padding(c))
  if scanner.eat("’après-midi") or scanner.eat("'après-midi") { skip_spaces(edit scanner) }
  scanner.text_since(start)
}

// Knows English, French, Spanish, Arabic, Wolof and Pulaar, with any dots and spaces.
fn half_day(word: Str) -> HalfDay? {
  var letters = ""
  for c in word.chars {
    if unicode.is_letter(c) { letters.push_char(unicode.lower_char(c)) }
  }

  match letters {
    "am" | "dumatin" | "ص" | "sub" | "subaka" => :morning
    "pm" | "delaprèsmidi" | "dusoir" | "م" | "ngo" | "kikiiɗe" => :afternoon
    else => none
  }
}

fn read_date(edit scanner: Scanner) -> ([Number; 3], Char)? {
  first = try read_number(edit scanner)
  separator = try scanner.next()
  if separator is not '/' | '.' | '-' { return none }
  second = try read_number(edit scanner)
  if scanner.next() != separator { return none }
  ([first, second, try read_number(edit scanner)], separator)
}

// Reads a time, and its seconds if there are any.
fn read_clock(edit scanner: Scanner) -> (Int, Int, Int?)? {
  (hour, minute) = try read_hour_and_minute(edit scanner)
  has_seconds = scanner.eat(":") or scanner.eat(".")
  (hour, minute, if has_seconds { some(try read_two_digits(edit scanner)) } else { none })
}

// Reads 14:05, 14.05, 14h05 or 14 h 05.
fn read_hour_and_minute(edit scanner: Scanner) -> (Int, Int)? {
  hour = try read_number(edit scanner)
  skip_spaces(edit scanner)
  if hour.digits > 2 or scanner.next() is not some(':' | '.' | 'h') { return none }
  skip_spaces(edit scanner)
  (hour.value, try read_two_digits(edit scanner))
}

// Reads the closing bracket or the dash, and one space. A mark after that belongs to what follows.
fn read_ending(edit scanner: Scanner, is_bracketed: Bool) -> Bool {
  is_closed = if is_bracketed { scanner.eat("]") } else { scanner.eat("-") or scanner.eat("–") }
  is_closed and (scanner.eat(" ") or scanner.eat("\u{a0}"))
}

fn read_two_digits(edit scanner: Scanner) -> Int? {
  number = try read_number(edit scanner)
  if number.digits == 2 { number.value } else { none }
}

// Reads one to four digits of any script, and the marks around them.
fn read_number(edit scanner: Scanner) -> Number? {
  skip_marks(edit scanner)
  var value = 0, digits = 0
  while scanner.peek() is some(c) and unicode.digit_value(c) is some(digit) {
    if digits == 4 { return none }
    value = value * 10 + digit
    digits += 1
    _ = scanner.next()
  }

  skip_marks(edit scanner)
  if digits > 0 { Number { value, digits } } else { none }
}

fn skip_marks(edit scanner: Scanner) { _ = scanner.eat_chars_while(is_mark) }
fn skip_spaces(edit scanner: Scanner) { _ = scanner.eat_chars_while(is_padding) }
