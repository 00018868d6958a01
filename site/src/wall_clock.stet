// Times as the kitchen clock shows them. Loggers and diaries seldom name a time zone, so every time
// is taken as it's written.
import time

pub const minute = 60
pub const hour = 60 * minute
pub const day = 24 * hour

const weekdays = ["Monday", "Tuesday", "Wednesday", "Thursday", "Friday", "Saturday", "Sunday"]

// Seconds since the start of 1970, up to the end of 9999.
pub type Time = Int where 0 <= it <= 253_402_300_799

// From one time to another, with both of its ends.
pub data Span { from: Time, to: Time }

pub fn Span.length(self) -> Int { @to - @from }
pub fn Span.has(self, at: Int) -> Bool { @from <= at <= @to }

// Spans that only meet at an end don't overlap.
pub fn Span.overlaps(self, other: Span) -> Bool { @from < other.to and other.from < @to }

// How to read a date such as 02/11/2026.
pub table DateOrder | label: Str {
  day_first         | "Day first (31/10)"
  month_first       | "Month first (10/31)"
}

// Reads a date and a time, such as "2026-11-02T14:05", "2.11.26 14:05:30" or "Nov 2, 2026 2:05 PM".
pub fn parse(text: Str, order: DateOrder = :day_first) -> Time? {
  colon = try text.find(':')
  start = try text.bytes[..colon].find_last_where(byte => byte is ' ' | 'T')
  date = try parse_date(text[..start], order)
  Time.of(date.day_number() * day + try parse_time_of_day(text[start + 1..]))
}

fn parse_date(text: Str, order: DateOrder) -> time.Date? {
  spaced = text.replace("-", " ").replace("/", " ").replace(".", " ").replace(",", " ")
  [first, second, third] =
    spaced.words().list().filter(word => not is_weekday(word)) else return none
  if first.size == 4 and first.parse_digits(10) is not none { return date_of(first, second, third) }

  is_month_first =
    month_named(first) is not none or (order == :month_first and month_named(second) is none)
  if is_month_first { date_of(third, first, second) } else { date_of(third, second, first) }
}

fn is_weekday(word: Str) -> Bool {
  word.size >= 3 and weekdays.any(name => name.lower_ascii().starts_with(word.lower_ascii()))
}

fn date_of(year: Str, month: Str, day_of_month: Str) -> time.Date? {
  if year.size is not (2 | 4) { return none }
  century = if year.size == 2 { 2000 } else { 0 }
  month_number = month.parse_digits(10) else try month_named(month)
  time.Date.of(century + try year.parse_digits(10), month_number, try day_of_month.parse_digits(10))
}

fn month_named(word: Str) -> Int? {
  if word.size < 3 { return none }
  1 + try time.month_names.find_where(name => name.lower_ascii().starts_with(word.lower_ascii()))
}

// Returns the seconds since midnight. A fraction of a second and a zone are ignored.
fn parse_time_of_day(text: Str) -> Int? {
  end = text.bytes.find_where(byte => not byte.is_digit() and byte != ':') else text.size
  (hours, minutes, seconds) = match text[..end].split(':').list().map(it => it.parse_digits(10)) {
    [some(hours), some(minutes)] if text.get(end) != '.' => (hours, minutes, 0)
    [some(hours), some(minutes), some(seconds)] => (hours, minutes, seconds)
    else => return none
  }

  if hours > 23 or minutes > 59 or seconds > 59 { return none }

  (try hour_of_day(hours, text[end..])) * hour + minutes * minute + seconds
}

const fraction_marks = ascii_set(".0123456789")

fn hour_of_day(hours: Int, suffix: Str) -> Int? {
  // A full stop after the first is from a reading that has run into the time, as in "12:00:00.2.5".
  zone = suffix.trim_prefix(".")
  if zone.bytes.all(byte => byte is '0'..='9' | ':' | '+' | '-' | 'Z') { return hours }
  if hours > 12 { return none }

  // Phones put a narrow space before AM and PM, which may also be written "a.m." or "p. m.".
  after_fraction = suffix[suffix.bytes.skip(0, fraction_marks)..]
  match after_fraction.replace("\u{202f}", "").replace(" ", "").replace(".", "").lower_ascii() {
    "am" => hours % 12
    "pm" => hours % 12 + 12
    else => none
  }
}

fn date_at(at: Time) -> time.Date { time.Date.from_day_number(at / day) }

// As in "Mon 2 Nov".
pub fn show_day(at: Time) -> Text {
  date = date_at(at)
  (weekday, month) = (weekdays[date.weekday() - 1], time.month_names[date.month - 1])
  "{weekday.first_bytes(3)} {date.day} {month.first_bytes(3)}"
}

// As in "14:05".
pub fn show_time(at: Time) -> Text {
  "{(at % day / hour).zero_pad(2)}:{(at % hour / minute).zero_pad(2)}"
}

pub fn show(at: Time) -> Text { "{show_day(at)}, {show_time(at)}" }

// The value of a datetime-local field.
pub fn field_text(at: Time) -> Text { "{date_at(at)}T{show_time(at)}" }

// As in "45 min", "1 h 20 min" or "6 days 4 h".
pub fn show_length(seconds: Int) -> Text {
  minutes = (seconds + minute / 2) / minute
  if minutes < 60 { return "{minutes} min" }
  if minutes < 24 * 60 { return and_rest("{minutes / 60} h", minutes % 60, "min") }
  hours = (seconds + hour / 2) / hour
  and_rest((hours / 24).with_noun("day", "days"), hours % 24, "h")
}

fn and_rest(whole: Str, rest: Int, unit: Str) -> Text {
  if rest == 0 { whole } else { "{whole} {rest} {unit}" }
}
