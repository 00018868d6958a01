// Whatever the layout, each reading keeps its own column's name, or else the paste is refused.
import ./paste
import ./paste_helpers { found }

// A bar stands for the separator.
const times: List<Text> = [
  "2026-11-02T10:00", "2026-11-02 10:00", "2026-11-02|10:00", "02/11/2026, 10:00",
  "Nov 2, 2026, 10:00 AM", "Mon|2 Nov 2026|10:00|AM",
]

const familiar_titles: List<Text> = [
  "Time", "Date|Time", "Timestamp (UTC)", "Local time", "Date/Time", "Datum|Uhrzeit",
]

const other_titles: List<Text> = ["Date", "Amser", "Dyddiad|Amser", "Time|Date", "Time|Timestamp"]

table Sensor | title: Str     | name: Str      | written: Str | shown: Str {
  top        | "Top"          | "Top"          | "5.8"        | "5.8"
  bottom     | "Bottom (°C)"  | "Bottom"       | "3.8"        | "3.8"
  red        | "Red °F"       | "Red"          | "41"         | "5.0"
  drawer     | "Salad drawer" | "Salad drawer" | "6.5"        | "6.5"
  numbered   | "7"            | "7"            | "2"          | "2.0"
}

// Nothing is ever written under `unused`.
fn table_of(title: Str, time: Str, sensors: [Sensor], unused: Str, is_numbered: Bool) -> Text {
  (counter, number) = if is_numbered { ("No.|", "1|") } else { ("", "") }
  "{counter}{title}|{sensors.map(it => Text(it.title)).join("|")}{unused}\n"
    + "{number}{time}|{sensors.map(it => Text(it.written)).join("|")}"
}

fn readings_of(sensors: [Sensor]) -> List<Text> { sensors.map(it => "{it.name}: {it.shown}") }

test "however the times are headed and written, no reading gets another's name" (
  first: Sensor,
  second: Sensor,
  more: Sensor?,
  is_numbered: Bool,
) {
  set_time_limit(120s)
  sensors = [some(first), second, more].filter_map(it => it)
  for title in familiar_titles + other_titles {
    for time in times {
      for unused in ["", "|Notes", "|Door"] {
        text = table_of(title, time, sensors, unused, is_numbered)
        for separator in [",", ";", "\t", "  "] {
          written = text.replace("|", separator)
          offered = found(written)
          if not offered.is_empty() { expect (written, offered) == (written, readings_of(sensors)) }
        }
      }
    }
  }
}

test "familiar headings are read, though a time has more or fewer cells than they do" {
  sensors: List<Sensor> = [:bottom, :red, :top]
  (title, time) = (familiar_titles[each(0..familiar_titles.size)], times[each(0..times.size)])
  text = table_of(title, time, sensors, each("", "|Notes"), each(false, true))
  expect found(text.replace("|", each(",", ";", "\t"))) == readings_of(sensors)
}

test "headings in any language are read if there's one for each column" {
  text = each(
    "Amser,A,B\n2026-11-02 10:00,4,3",
    "Amser,A,B,C\n2026-11-02 10:00,4,3,",
    "Date,A,B,Notes\n2026-11-02 10:00,4,3",
    "Date,A,B,C\n2026-11-02 10:00,4,3",
    "Error,Time,A,B\nnone,2026-11-02 10:00,4,3",
    "Dyddiad;Amser;A;B\n2026-11-02;10:00;4;3",
    "Dyddiad, Amser, A, B\n2026-11-02, 10:00, 4, 3",
    "Dyddiad Time A B\n2026-11-02 10:00 4 3",
    "Amser A B\n2026-11-02 10:00 4 3",
    ",A,B\n2026-11-02 10:00,4,3",
  )
  expect found(text) == ["A: 4.0", "B: 3.0"]
}

test "a second heading for the time keeps its own column, if it has one" {
  text = each(
    "Date,Time,A\n2026-11-02 10:00,10:00,4",
    "Date,Time,A,Notes\n2026-11-02 10:00,,4",
    "Date,Timestamp,A\n2026-11-02 10:00,1793613600,4",
    "Time,Time zone,A,Notes\n2026-11-02 10:00,UTC,4",
    "Date,Time,Period,A\n2026-11-02,10:00,AM,4",
  )
  expect found(text) == ["A: 4.0"]
}

test "between spaces, a heading has its unit, and wider gaps may set it apart" {
  rows = "2026-11-02 10:00 41 3"
  expect found("Time (UTC) A (wired °F) B Notes\n{rows}") == ["A wired: 5.0", "B: 3.0"]
  expect found("Date and time Reading (°F) B\n{rows}") == ["Reading: 5.0", "B: 3.0"]
  expect found("Time (°F) (°C)\n{rows}") == [": 5.0", ": 3.0"]
  expect found("Time  Top shelf °F  Salad drawer\n{rows}")
    == ["Top shelf: 5.0", "Salad drawer: 3.0"]
  expect found("Time Top temp Bottom temp\n{rows}") == ["Top: 41.0", "Bottom: 3.0"]
  expect found("Sensor Time Temp\nred 2026-11-02 10:00 4") == ["red: 4.0"]
}

test "a title isn't taken for headings that don't match" {
  title = each("Fridge", "My fridge, week 1", "My first week of readings")
  expect found("{title}\n2026-11-02,10:00,4,3") == [": 4.0", ": 3.0"]
  expect found("My first week of readings\n2026-11-02 10:00 4 3") == [": 4.0", ": 3.0"]
  expect found("Top shelf\n2026-11-02 10:00 4") == ["Top shelf: 4.0"]
}

test "headings that could belong to either of two columns are refused" {
  text = each(
    "Dyddiad,Amser,Red,Blue\n2026-11-02 10:00,4,3",
    "Date,hh:mm,Red,Blue\n2026-11-02 10:00,4,3",
    "Red Time Blue\n2026-11-02 10:00 4 3",
    "Date,Start time,Red,Blue\n2026-11-02 10:00,4,3",
    "Date,Red,Blue,Green\n02/11/2026, 10:00,4,3",
    "Date,Red,Blue,Notes\n02/11/2026,10:00,4,3",
    "Date,Time,Red,Blue\n2026-11-02 10:00,4,3,5",
    "Red,Blue\n2026-11-02 10:00,4,3\n2026-11-02 10:05,4,3\n2026-11-02 10:10,4",
    "Date Time Red\n2026-11-02 10:00 4 3",
    "Time Top shelf Salad drawer\n2026-11-02 10:00 4 3",
    "Time Top Salad drawer\n2026-11-02 10:00 4 3 door\n2026-11-02 10:05 4 3",
    "Red Blue Notes\n2026-11-02 10:00 4 3",
    "Top Salad drawer\n2026-11-02 10:00 4 3",
  )
  expect found(text) == [] and paste.parse(text, :celsius, none).refusal is not none
}
