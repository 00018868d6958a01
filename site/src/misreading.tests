// Pastes that are easy to misread, followed from the dialog to the advice.
import test_tabs { BrowserTab, css, open_tab }
import ./helpers { at, degrees, steady_log, steady_plus, wednesday, with_dip }
import ./page_helpers { headline, note_turn, paste_in, preview, table_rows }
import ./wall_clock

with test_tabs

// The time of a log's reading, as in "2026-11-02 00:05".
fn stamp(reading: Int) -> Text { wall_clock.field_text(at(5 * reading)).replace("T", " ") }

fn lines_of(count: Int, line: fn(Int) -> Text) -> Text { List.filled_by(count, line).join("\n") }

// The dial is at 3, and the range is 3 to 7 °C.
fn add_top_and_bottom(tab: BrowserTab) {
  tab.type("Where Top started", "Top shelf")
  tab.type("Where Bottom started", "Bottom shelf")
  tab.type(css("input.dial"), "3")
  tab.click("Add these readings")
  tab.type("Lower limit", "3")
  tab.type("Upper limit", "7")
  tab.click("Use this range")
}

const all_week = "2,016 readings from Mon 2 Nov, 00:00 to Sun 8 Nov, 23:55"

// Top has the steady log, and Bottom reads 2.0 less.
fn cold_bottom(separator: Str, time: fn(Int) -> Text) -> Text {
  log = steady_log()
  lines_of(log.size, i => [time(i), degrees(log[i] - 20), degrees(log[i])].join(separator))
}

test "the cold shelf's readings aren't given the other shelf's name" {
  set_time_limit(120s)
  with_comma = cold_bottom(",", i => "0{2 + i / 288}/11/2026, {wall_clock.show_time(at(5 * i))}")
  tab = open_tab("/")
  paste_in(
    tab,
    each(
      "Time              Bottom  Top (°C)\n{cold_bottom("  ", stamp)}",
      "Date,Time,Bottom,Top\n{cold_bottom(",", stamp)}",
      "Time,Bottom,Top,Notes\n{cold_bottom(",", stamp)}",
      "Time,Bottom,Top,Notes\n{with_comma}",
    ),
  )
  expect preview(tab)
    == ["Bottom: {all_week}, between 2.2 and 3.8 °C", "Top: {all_week}, between 4.2 and 5.8 °C"]

  add_top_and_bottom(tab)
  expect headline(tab) == "Top shelf at dial 3"
  rows = table_rows(tab)
  expect rows[0] == "Top shelf 3 4.2 °C 5.8 °C 1.2 °C 123 – In range"
  expect rows[1].starts_with("Bottom shelf 3 2.2 °C 3.8 °C −0.8 °C 123 – Too cold")
}

test "a paste whose headings don't match its columns is refused, until they do" {
  rows = "2026-11-02 00:00 5.8 3.8\n2026-11-02 00:05 5.6 3.6"
  tab = open_tab("/")
  paste_in(tab, "Time Top Salad drawer\n{rows}")
  expect preview(tab) == [] and tab.is_disabled("Add these readings")
  expect tab.texts(css("dialog [role=alert]")) == [
    "The headings on line 1 don't match the columns under them: “Time Top Salad drawer”. "
      + "Give each column one heading, with “Time” over the times. Between spaces, make each one word.",
  ]
  expect tab.count(css("dialog .warning")) == 0

  tab.type("Readings", "Time Top Drawer\n{rows}")
  expect preview(tab).map(it => Text(it.cut(':').0)) == ["Top", "Drawer"]
  expect tab.count(css("dialog [role=alert]")) == 0
}

test "between single spaces, a unit goes with its heading only if it has a degree sign" {
  tab = open_tab("/")
  paste_in(tab, "Date Time Temp C\n2026-11-02 09:00 4.5")
  expect preview(tab) == []
  expect tab.has_text(css(".refusal"), "The headings on line 1 don't match the columns")

  tab.type("Readings", "Date Time Temp °C\n2026-11-02 09:00 4.5")
  expect preview(tab) == [
    "Thermometer 1: 1 reading from Mon 2 Nov, 09:00 to Mon 2 Nov, 09:00, between 4.5 and 4.5 °C",
  ]
}

test "an export above one with another separator is reported, line by line" {
  set_time_limit(120s)
  log = with_dip(steady_log(), 12 * 60, 20)
  named = lines_of(288, i => "Red\t{stamp(i)}\t{degrees(log[i])}")
  unheaded = lines_of(288, i => "Nov 2 2026 {wall_clock.show_time(at(5 * i))}\t{degrees(log[i])}")
  (above, first_line) = each(("Sensor\tTime\tTemp\n{named}", 2), (unheaded, 1))
  rest = lines_of(1728, i => "Red,{stamp(288 + i)},{degrees(log[288 + i])}")
  tab = open_tab("/")
  paste_in(tab, "{above}\nSensor,Time,Temp\n{rest}")
  expect tab.texts(css(".unread li")).size == 5 and tab.is_enabled("Add the rest anyway")

  tab.click("Show 283 more")
  expect tab.texts(css(".unread li")) == List.filled_by(288, i => {
    quoted = above.lines()[first_line - 1 + i].replace("\t", " ")
    Text("Line {first_line + i}: another layout or separator in “{quoted}”")
  })
}

// Top has the steady log plus 0.7 for a day, and Bottom has the steady log for the next six.
fn day_then_six(first_headings: Str, next_headings: Str) -> Text {
  (top, bottom) = (steady_plus(7), steady_log())
  "{first_headings}\n{lines_of(288, i => "{stamp(i)},{degrees(top[i])}")}\n"
    + "{next_headings}\n{lines_of(1728, i => "{stamp(288 + i)},{degrees(bottom[288 + i])}")}"
}

const first_day = "288 readings from Mon 2 Nov, 00:00 to Mon 2 Nov, 23:55, between 4.9 and 6.5 °C"
const next_six = "1,728 readings from Tue 3 Nov, 00:00 to Sun 8 Nov, 23:55, between 4.2 and 5.8 °C"

test "an export under other headings is another thermometer, though its times carry on" {
  tab = open_tab("/")
  paste_in(tab, day_then_six("Time,Top", "Timestamp,Bottom"))
  expect preview(tab) == ["Top: {first_day}", "Bottom: {next_six}"]

  add_top_and_bottom(tab)
  expect headline(tab) == "Bottom shelf at dial 3"
  expect table_rows(tab) == [
    "Bottom shelf 3 4.2 °C 5.8 °C 1.2 °C 105 – In range",
    "Top shelf 3 4.9 °C 6.5 °C 0.5 °C 15 – Too few cycles",
  ]
}

test "so is one whose heading is another number" {
  tab = open_tab("/")
  paste_in(tab, day_then_six("Time,1", "Time,2"))
  expect preview(tab) == ["1: {first_day}", "2: {next_six}"]
}

// Top has this much of the steady log plus 0.7. Bottom has all of it from a day later, but reads
// 2.0 at noon on Thursday.
fn side_by_side(top_readings: Int) -> Text {
  top = steady_plus(7)
  bottom = with_dip(steady_log(), wednesday(12), 20)
  "Time,Top,Time,Bottom\n" + lines_of(bottom.size, i => {
    left = if i < top_readings { "{stamp(i)},{degrees(top[i])}" } else { "," }
    "{left},{stamp(288 + i)},{degrees(bottom[i])}"
  })
}

test "a thermometer with its own times has its cold filed under its own setting" {
  set_time_limit(120s)
  (count, top) =
    each((2016, all_week), (1728, "1,728 readings from Mon 2 Nov, 00:00 to Sat 7 Nov, 23:55"))
  tab = open_tab("/")
  paste_in(tab, side_by_side(count))
  expect preview(tab) == [
    "Top: {top}, between 4.9 and 6.5 °C",
    "Bottom: 2,016 readings from Tue 3 Nov, 00:00 to Mon 9 Nov, 23:55, between 2.0 and 5.8 °C",
  ]

  add_top_and_bottom(tab)
  note_turn(tab, "2026-11-05T00:00", "4")
  expect headline(tab) == "Bottom shelf at dial 3"
  rows = table_rows(tab)
  expect rows[0] == "Bottom shelf 3 4.2 °C 5.8 °C 1.2 °C 33 – In range"
  expect rows.any(row => row.starts_with("Bottom shelf 4 2.0 °C") and row.contains("Too cold"))
}

test "side by side, each export has its own scale, and both follow the order of dates" {
  tab = open_tab("/")
  paste_in(
    tab,
    "Time,Top (°F),Time,Bottom (°C)\n"
      + "02/11/2026 09:00,41,03/11/2026 10:00,4.5\n02/11/2026 09:05,39.2,03/11/2026 10:05,3.5",
  )
  expect preview(tab) == [
    "Top: 2 readings from Mon 2 Nov, 09:00 to Mon 2 Nov, 09:05, between 4.0 and 5.0 °C",
    "Bottom: 2 readings from Tue 3 Nov, 10:00 to Tue 3 Nov, 10:05, between 3.5 and 4.5 °C",
  ]

  tab.type("Order of dates", "Month first (10/31)")
  expect preview(tab) == [
    "Top: 2 readings from Wed 11 Feb, 09:00 to Wed 11 Feb, 09:05, between 4.0 and 5.0 °C",
    "Bottom: 2 readings from Wed 11 Mar, 10:00 to Wed 11 Mar, 10:05, between 3.5 and 4.5 °C",
  ]
}

test "a paste that doesn't show which times are whose is refused" {
  tab = open_tab("/")
  paste_in(tab, "Time,Time,Top,Bottom\n2026-11-02 00:00,2026-11-03 00:00,6.5,5.8")
  expect preview(tab) == [] and tab.is_disabled("Add these readings")
  expect tab.texts(css("dialog [role=alert]")) == [
    "Line 2 has several times, and doesn't show which are whose. Put each column of times just "
      + "before its own temperatures, or paste each export by itself.",
  ]
}
