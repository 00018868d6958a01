test "a time is read in the forms that loggers export" {
  written = each(
    "2026-11-02 14:05",
    "2026-11-02T14:05:00.000Z",
    "2026-11-02T14:05:00+01:00",
    "2026/11/2 14:05:00",
    "02/11/2026 14:05",
    "2.11.26, 14:05",
    "2-Nov-2026 2:05pm",
    "Nov 2, 2026 2:05\u{202f}PM",
  )
  expect parse(written) == 1_793_628_300
}

test "the order decides only a date that could be read both ways" {
  expect parse("02/11/2026 00:00", order: :month_first).map(show_day) == "Wed 11 Feb"
  expect parse("2 Nov 2026 00:00", order: :month_first).map(show_day) == "Mon 2 Nov"
  expect parse("2026-11-02 00:00", order: :month_first).map(show_day) == "Mon 2 Nov"
}

test "twelve o'clock is midnight or noon" {
  expect parse("2026-11-02 12:10 AM").map(show_time) == "00:10"
  expect parse("2026-11-02 12:10 PM").map(show_time) == "12:10"
}

test "what isn't a time is refused" {
  expect parse(each("", "14:05", "2026-11-02", "2026-02-30 10:00", "1969-12-31 10:00")) is none
  expect parse("2026-11-02 {each("24:00", "10:60", "13:00 pm", "10:00 4.5", "10:")}") is none
}

test "no text makes the reader panic" (text: Text, order: DateOrder) {
  _ = parse(text, order: order)
  _ = parse("2026-11-02 1{text}:0{text}", order: order)
}

test "a field's text reads back to the minute" (at: Time) {
  expect parse(field_text(at)) == at - at % 60
}

test "a length is shown in its two largest units" {
  expect show_length(45 * minute) == "45 min"
  expect show_length(hour - 1) == "1 h"
  expect show_length(80 * minute) == "1 h 20 min"
  expect show_length(day) == "1 day"
  expect show_length(6 * day + 4 * hour) == "6 days 4 h"
}
