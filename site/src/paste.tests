import ./helpers { dated }
import ./temperature { degree }

fn found(text: Str) -> List<Text> {
  parse(text, :celsius, none).series.map(series => {
    "{series.name}: {series.readings.map(it => Scale.celsius.number(it.temperature)).join(" ")}"
  })
}

test "each column is a thermometer, and a blank is no reading" {
  expect found("Time,A,B\n2026-11-02 10:00,4.5,3\n2026-11-02 10:05,,2") == ["A: 4.5", "B: 3.0 2.0"]
  expect found("02.11.2026 10:00;4,5;-0,5") == [": 4.5", ": −0.5"]
}

test "columns with the same heading are kept apart" {
  expect found("Time,Temp,Temp\n2026-11-02 10:00,4,3") == [": 4.0", ": 3.0"]
}

test "one column may name the thermometers" {
  rows = "2026-11-02 10:00,red,4\n2026-11-02 10:00,blue,3\n2026-11-02 10:05,red,5"
  expect found("{each("", "Time,Sensor,Temp\n")}{rows}") == ["red: 4.0 5.0", "blue: 3.0"]
  expect found("Probe,Time,Temp\n1,2026-11-02 10:00,4\n2,2026-11-02 10:00,3")
    == ["1: 4.0", "2: 3.0"]
  expect found("Time,Probe,Air\n2026-11-02 10:00,4.5,3") == ["Probe: 4.5", "Air: 3.0"]
}

test "a logger's name goes with the heading of each of its probes" {
  expect found("Time,Logger,Top,Door\n2026-11-02 10:00,red,4,6")
    == ["red Top: 4.0", "red Door: 6.0"]
}

test "whole degrees aren't taken for names if they're the only readings" {
  expect found("Time,Probe,Humidity\n2026-11-02 10:00,4,60") == ["Probe: 4.0"]
  expect found("Time,Sensor,Probe\n2026-11-02 10:00,red,4") == ["red: 4.0"]
}

test "an ID that's different on each row names no thermometer" {
  expect found("ID,Time,A\n1,2026-11-02 10:00,4\n2,2026-11-02 10:05,5") == ["A: 4.0 5.0"]
}

test "a heading may give the scale, but a thermometer's letter doesn't" {
  title = each("Temperature_Fahrenheit", "Temp (°F)", "Temperature(F)", "Temp ℉")
  expect found("Time,{title},Logger F\n2026-11-02 10:00,41,4") == [": 5.0", "Logger F: 4.0"]
}

test "a line of units may give the scale" {
  expect found("Time,Temp\n{each("", "hh:mm")},°F\n2026-11-02 10:00,41") == [": 5.0"]
}

test "a unit stays with its number when spaces separate the cells" {
  expect found("2026-11-02 10:00 41 °F 4 °C") == [": 5.0", ": 4.0"]
}

test "a thermometer named after a tortoise isn't a dew point" {
  expect found("Time,Dewey,Dew point\n2026-11-02 10:00,4,1") == ["Dewey: 4.0"]
}

test "row numbers and humidity aren't temperatures" {
  text = "No.,Time,Temperature(°C),Humidity(%RH),Status\n1,2026-11-02 10:00,4.5,61,ok"
  expect found(text) == [": 4.5"]
  expect parse(text, :celsius, none).ignored_columns == ["No.", "Humidity(%RH)", "Status"]
}

test "a cell that isn't a temperature is reported, and its neighbor is kept" {
  text = "2026-11-02 10:00,4,5\n2026-11-02 10:05,LO,6"
  expect found(text) == [": 4.0", ": 5.0 6.0"]
  expect parse(text, :celsius, none).problems
    == [Problem { line: 2, reason: "“LO” isn't a temperature" }]
}

test "every reading that's written is read back" (rows: List<(u16, i8)>, scale: Scale) {
  readings = rows.map(((minutes, tenths)) => Reading {
    at: Int(minutes) * 60,
    temperature: Int(tenths) * scale.per_degree / 10,
  })

  lines = readings.map(it => "{wall_clock.field_text(it.at)}\t{scale.number(it.temperature)}")
  expect parse(lines.join("\n"), scale, none).series.flat_map(it => it.readings) == readings
}

test "a first line that has lost its time is reported, and isn't taken for the headings" {
  text = "Time,A (°F)\n{each(",33.5", "########,33")}\n2026-11-02 10:05,41"
  expect found(text) == ["A: 5.0"]
  expect parse(text, :celsius, none).problems.map(it => it.line) == [2]
}

type Written = tenths(i8) | blank | garbled

fn Written.text(self) -> Text {
  match self {
    :tenths(count) => (F64(count) / 10.0).to_fixed(1)
    :blank => ""
    :garbled => "Err"
  }
}

test "each cell goes to its own thermometer, or is reported" (more: List<[Written; 3]>) {
  separator = each(",", ";", "\t")
  names: List<Text> = ["A", "B", "C"]
  var rows: List<[Written; 3]> = [[:tenths(40), :tenths(50), :tenths(60)]]
  rows.extend(more)

  var text = "Time{separator}{names.join(separator)}", garbled_lines = List<Int>()
  var wanted = names.map(name => Series { name })
  for i, row in rows {
    text.add("\n{wall_clock.field_text(60 * i)}")
    for column, written in row {
      text.add("{separator}{written.text()}")
      match written {
        :tenths(count) =>
          wanted[column].readings.push(Reading { at: 60 * i, temperature: 90 * Int(count) })
        :garbled => garbled_lines.push(i + 2)
        :blank => {}
      }
    }
  }

  pasted = parse(text, :celsius, none)
  expect pasted.series == wanted and pasted.problems.map(it => it.line) == garbled_lines
}

test "an export that's pasted under another keeps its own name and scale" {
  red = "Time,Red\n2026-11-02 10:00,4\n2026-11-02 15:00,5"
  blue = "Time,Blue (°F)\n2026-11-02 10:01,32\n2026-11-02 15:01,41"
  expect found("{red}\n{blue}") == ["Red: 4.0 5.0", "Blue: 0.0 5.0"]
}

type Top = own_headings | same_headings | title
data Logged { minutes_late: u8, first: i8, last: i8 }

test "each export in a paste is a thermometer of its own" (exports: List<Logged>, top: Top) {
  (separator, is_newest_first) = (each(",", "\t", " "), each(false, true))
  var text = "", wanted = List<List<Reading>>()
  for i, export in exports {
    text.add(match top {
      :own_headings => "Time{separator}Logger{i}\n"
      :same_headings => "Time{separator}Temp\n"
      :title => "\nShelf{i}\n"
    })

    // Without headings of their own, they're told apart by covering the same hours.
    start = 60 * Int(export.minutes_late) + if top == :own_headings { 86_400 * i } else { 0 }
    var written: List<(Int, i8)> = [(start, export.first), (start + 36_000, export.last)]
    if is_newest_first { written.reverse() }
    for (at, degrees) in written {
      text.add("{wall_clock.field_text(at)}{separator}{Written.tenths(degrees).text()}\n")
    }

    wanted.push(written.map(((at, tenths)) => Reading { at, temperature: 90 * Int(tenths) }))
  }

  expect parse(text, :celsius, none).series.map(it => it.readings) == wanted
}

test "a line between the headings and the first row doesn't replace them" {
  between = each("Logging started", ",LO", "########,1,2,3", ",1.5\nbattery low")
  text = "Time,A (°F)\n{between}\n2026-11-02 10:05,41"
  expect found(text) == ["A: 5.0"]
  expect parse(text, :celsius, none).problems.size == between.lines().size
}

type Stray = remark | no_time(List<Written>) | hashes(List<Written>)

fn Stray.text(self, separator: Str) -> Text {
  (start, cells) = match self {
    :remark => return "battery low"
    :no_time(cells) => ("", cells)
    :hashes(cells) => ("########", cells)
  }

  "{start}{separator}{cells.map(it => "{it.text()}{separator}").join("")}LO"
}

test "stray lines below the headings are all reported, and change nothing" (
  strays: [List<Stray>; 3],
) {
  (separator, preamble) = (each(",", ";", "\t"), each("", "Firmware,1.2\nMy logger\n"))
  clean = ["Zeit,A (°F),B", "2026-11-02 10:00,41,3", "2026-11-02 10:05,32,2"]
  var text = preamble.replace(",", separator), stray_lines = List<Int>()
  for i, line in clean {
    text.add("{line.replace(",", separator)}\n")
    for stray in strays[i] {
      text.add("{stray.text(separator)}\n")
      stray_lines.push(text.lines().size)
    }
  }

  expect found(text) == ["A: 5.0 0.0", "B: 3.0 2.0"]
  expect parse(text, :celsius, none).problems.map(it => it.line) == stray_lines
}

test "thermometers that take turns in one column aren't pooled" {
  (headings, red, blue, more) = each(
    ("Sensor name", "red", "blue", ""),
    ("Sensor", "red", "blue", "\n2026-11-02 10:02,,2"),
    ("Device,Channel", "hub,1", "hub,2", ""),
  )
  text = "Time,{headings},Temp\n2026-11-02 10:00,{red},4\n2026-11-02 10:01,{blue},1{more}"
  expect found(text) == ["{red.replace(",", " ")}: 4.0", "{blue.replace(",", " ")}: 1.0"]
}

type Sensor = first | second | third | unnamed

test "each row goes to the thermometer that it names, or is reported" (more: List<(Sensor, i8)>) {
  heading =
    each("Sensor", "Sensor name", "Probe No.", "device_id", "Serial number", "Position", "ID")
  (hub_heading, hub) = each(("", ""), ("Logger,", "hub,"))
  label = each("", "T")

  // Most rows have a name, and each name comes round again.
  var rows = List<(Sensor, i8)>()
  for row in more + [(:third, 0)] { rows.extend([(:first, 40), (:second, 50), row]) }
  rows.extend(List.filled(6, (:first, 40)))

  var text = "Time,{hub_heading}{heading},Temp", unnamed_lines = List<Int>()
  var wanted = Map<Sensor, List<Reading>>()
  for i, (sensor, tenths) in rows {
    name = if sensor == :unnamed { "" } else { "{label}{Int(sensor)}" }
    text.add("\n{wall_clock.field_text(60 * i)},{hub}{name},{Written.tenths(tenths).text()}")
    if sensor == :unnamed {
      unnamed_lines.push(i + 2)
    } else {
      wanted.get_or_insert(sensor, []).push(Reading { at: 60 * i, temperature: 90 * Int(tenths) })
    }
  }

  pasted = parse(text, :celsius, none)
  expect pasted.series.map(it => it.readings) == wanted.values()
  expect pasted.problems.map(it => it.line) == unnamed_lines
}

fn low_lines(text: Str) -> List<List<Int>> {
  parse(text, :celsius, none).series.map(series => series.low_lines)
}

test "a \"LO\" with no name beside it counts against each thermometer that it could be" {
  lines: List<Text> = ["09:00,red,4", "09:00,blue,5", "09:05,,LO"]
  expect low_lines(dated("Time,Sensor,Temp", lines)) == [[4], [4]]
}

test "a name, a heading, an alarm or another word isn't taken for a \"LO\"" {
  text = each(
    dated("Time,Shelf,Temp", ["09:00,low,4", "09:05,low,5"]),
    dated("Time,Low", ["09:00,4"]) + "\n" + dated("Time,Low", ["09:05,5"]),
    dated("Time,Temp,Alarm", ["09:00,4,", "09:05,2,LOW"]),
    dated("Time,Temp,Status", ["09:00,4,OK", "09:05,2,LOW", "09:10,2,LOW"]),
    dated("Time,Temp,Battery,Humidity", ["09:00,4,LOW,<10", "09:05,5,LOW,<10"]),
    dated("Time,Temp", ["09:00,4", "09:05,HI", "09:10,>50", "09:15,LOST"]),
  )
  expect low_lines(text) == [[]]
}

fn suspects(headings: Str, cells: [Text]) -> List<Text> {
  lines = List.filled_by(cells.size, i => Text("09:0{i},4,{cells[i]}"))
  parse(dated(headings, lines), :celsius, none).series.flat_map(series => series.naming_suspects)
}

test "each unread column that repeats two words is suspected of naming thermometers" {
  expect suspects("Time,Temp,Tag", ["a", "b", "c", "a", "", "b"]) == ["Tag"]
  expect suspects("Time,Temp,Tag,Mode", ["a,on", "b,on", "a,off", "b,off"]) == ["Tag", "Mode"]
  expect suspects("", ["a", "a", "b", "b"]) == ["column 2"]
}

test "one repeated word, figures, or a second column of temperatures raise no suspicion" {
  expect suspects("Time,Temp,Status", ["OK", "OK", "ok", "ok", "door", "", ""]) == []
  expect suspects("Time,Temp,Humidity", ["60%", "60%", "61.5%", "61.5%"]) == []
  expect suspects("Time,Temp,Pressure", ["1013", "1013", "1014", "1014"]) == []
  expect suspects("Time,A,B,Tag", ["5,a", "5,a", "5,b", "5,b"]) == []
}

test "a column of units gives the scale of its line" {
  lines: List<Text> = ["09:00,F,39.2", "09:05,F,41.0", "09:10,C,4.5"]
  expect found(dated("Date/Time,Unit,Value", lines)) == ["Value: 4.0 5.0 4.5"]
}

table Unit  | text: Str | scale: Scale? {
  unmarked  | "-"       | none
  upper_c   | "C"       | :celsius
  lower_c   | "c"       | :celsius
  degrees_c | "°C"      | :celsius
  upper_f   | "F"       | :fahrenheit
  lower_f   | "f"       | :fahrenheit
  degrees_f | "°f"      | :fahrenheit
}

// A reading in whole degrees, with the unit that's in its own cell.
data Marked { degrees: u8, own: Scale? } where degrees <= 90

test "a reading's scale comes from its cell, its line's unit, its heading or the picker, in that order" (
  more: List<(Unit, [Marked; 2])>,
  headed: Scale?,
  picked: Scale,
  position: u8,
) {
  (title, separator) = (each("Unit", "UNITS", "scale"), each(",", ";", " "))
  suffix = headed.map(scale => "({scale.symbol})") else ""
  plain = Marked { degrees: 41, own: none }
  rows = more + [(:upper_f, [plain, plain])]

  var headings: List<Text> = ["Time", "A{suffix}", "B{suffix}"]
  headings.insert(1 + position % 3, title)
  var text = headings.join(separator), wanted = [Series { name: "A" }, Series { name: "B" }]
  for i, (unit, pair) in rows {
    var cells = pair.map(it => "{it.degrees}{it.own?.symbol else ""}")
    cells.insert(position % 3, unit.text)
    text.add("\n{wall_clock.field_text(60 * i)}{separator}{cells.join(separator)}")
    for column, marked in pair {
      scale = marked.own else unit.scale else headed else picked
      wanted[column].readings.push(Reading { at: 60 * i, temperature: scale.whole(marked.degrees) })
    }
  }

  expect parse(text, picked, none) == Paste { series: wanted }
}

test "each of several columns of units goes with its own temperatures" {
  text = each(
    dated("Time,A,Unit,B,Unit", ["09:00,41,F,4,C"]),
    dated("Time,Unit,A,Unit,B", ["09:00,F,41,C,4"]),
    dated("Time,Humidity,Unit,A,Unit,B,Unit", ["09:00,60,%RH,41,F,4,C"]),
  )
  expect found(text) == ["A: 5.0", "B: 4.0"]
}

test "a column of units isn't suspected of naming thermometers, unless it has other words" {
  expect suspects("Time,Temp,Unit", ["C", "C", "F", "F"]) == []
  expect suspects("Time,Temp,Unit", ["B", "B", "C", "C"]) == ["Unit"]
  expect found(dated("Time,Temp,Unit", ["09:00,4,fridge"])) == [": 4.0"]
}

test "a \"LO\" is found beside its unit, and a \"<\" apart from its number" {
  (low, separator) = (each("LO °C", "Low°F", "< 0"), each(",", " "))
  text = dated("Time,A", ["09:00,4 °C", "09:05,{low}"]).replace(",", separator)
  expect low_lines(text) == [[3]]
}

table Mark  | text: Str {
  comma     | ","
  semicolon | ";"
  tab       | "\t"
  space     | " "
}

// The last three can't be read.
table Stamp  | before: Str   | after: Str {
  iso        | "2026-11-02 " | ""
  in_words   | "Nov 2 2026 " | ""
  in_two     | "2026-11-02|" | ":00"
  zoned      | "2026-11-02 " | " CET+1"
  clock_only | ""            | ""
  misspelled | "Nvo 2 2026 " | ""
}

type Damage = intact | no_time | invalid_date | stop_for_separator

data Logger {
  mark: Mark,
  stamp: Stamp,
  is_headed: Bool,
  is_named: Bool,
  has_decimals: Bool,
  lines: List<Damage> where it.size <= 5,
}

type Loggers = List<Logger> where it.size <= 4

test "whatever exports are stacked, each reading is offered or its line is reported" (
  loggers: Loggers,
) {
  // Each reading is its line's number in degrees, or half a degree more.
  var lines = List<Text>(), written = List<Int>()
  for logger in loggers {
    (title, name) = if logger.is_named { ("Sensor|", "Red|") } else { ("", "") }
    if logger.is_headed {
      lines.push("{title}Time|Temp".replace("|", logger.mark.text))
    }

    for damage in [Damage.intact].list() + logger.lines {
      number = lines.size + 1
      time = "{logger.stamp.before}10:{number.zero_pad(2)}{logger.stamp.after}"
      start = match damage {
        :intact => "{time}|"
        :no_time => "|"
        :invalid_date => "Invalid date|"
        :stop_for_separator => "{time}."
      }

      fraction = if logger.has_decimals { ".5" } else { "" }
      lines.push("{name}{start}{number}{fraction}".replace("|", logger.mark.text))
      written.push(number)
    }
  }

  pasted = parse(lines.join("\n"), :celsius, none)
  offered = pasted.series.flat_map(it => it.readings.map(reading => reading.temperature / degree))
  lost =
    written.filter(it => not offered.has(it) and not pasted.problems.any(bad => bad.line == it))
  if not pasted.series.is_empty() { expect lost.map(it => lines[it - 1]) == [] }
}

test "a reading that has run into its time is reported, and doesn't shift its neighbor" {
  cell = each("10:05.2.5", "10:05.2", "10:05-2.5", "10:05:00.2.5", "10:05:00.2", "10:05-2")
  text = dated("Time,A", ["10:00,4", cell, "10:10,4"])
  expect parse(text, :celsius, none).problems.map(it => it.line) == [3]
  expect found(dated("Time,A,B", ["10:00,4,5", "10:05.2.5,6"])) == ["A: 4.0", "B: 5.0"]
}

test "a \"LO\" that has lost its time isn't taken for the headings" {
  text = "Time,Middle\nInvalid date,LO\n2026-11-02 10:00,4"
  expect found(text) == ["Middle: 4.0"] and low_lines(text) == [[2]]
}

test "a preamble's dates, times and figures aren't reported as readings" {
  preamble = each(
    "Probe 1 started,2026-11-01 09:00",
    "Started 1 Nov 2026 09:00",
    "Interval,00:05:00",
    "Date,2026-11-01\nFirmware,1.2",
    "Alarm limits,2,8",
    "Trial of 2026-11-02 at dial 3",
    "Time zone,UTC\nOffset,0.5",
  )
  rows = "1,red,2026-11-02 10:00,4\n2,red,2026-11-02 10:05,4"
  pasted = parse("{preamble}\nNo.,Sensor,Time,Temp\n{rows}", :celsius, none)
  expect pasted.series.size == 1 and pasted.problems == []
}

table TimeTitle | text: Str {
  time          | "Time"
  timestamp     | "Timestamp"
  date_and_time | "Date|Time"
  date          | "Date"
  german        | "Zeit"
  recorded      | "Recorded at"
}

table Owner | name: Str {
  top       | "Top"
  blue      | "Blue"
  one       | "1"
  two       | "2"
  low       | "Low"
}

// `scale` is on a line of units, if it has one.
data Page { title: TimeTitle, owner: Owner, scale: Scale?, has_preamble: Bool }

test "while the times carry on, a thermometer ends just where the headings change" (
  pages: List<Page>,
  mark: Mark,
) {
  var text = "", wanted = List<Series>(), last: Page? = none
  for i, drawn in pages {
    // Between spaces, nothing shows which column a unit is in.
    page = Page {
      ..drawn,
      scale: if mark == :space { none } else { drawn.scale },
      has_preamble: false,
    }

    if drawn.has_preamble { text.add("Model|T2\n") }
    text.add("{page.title.text}|{page.owner.name}\n")
    if page.scale is some(scale) {
      text.add("{"|".repeat(page.title.text.count("|"))}|{scale.symbol}\n")
    }

    text.add("{wall_clock.field_text(60 * i)}|41\n{wall_clock.field_text(60 * i + 30)}:30|41\n")

    if page != last { wanted.push(Series { name: page.owner.name }) }
    temperature = (page.scale else :celsius).whole(41)
    wanted[wanted.size - 1].readings.extend([0, 30].map(it => Reading {
      at: 60 * i + it,
      temperature,
    }))

    last = page
  }

  expect parse(text.replace("|", mark.text), :celsius, none).series == wanted
}

test "headings in another language begin an export if they name a shelf, or only the name is new" {
  (first, next) =
    each(("Time,1", "Amser,Bottom"), ("Amser,1", "Amser,Bottom"), ("Amser,1", "Amser,2"))
  text = "{dated(first, ["09:00,4"])}\n{dated(next, ["09:05,5"])}"
  expect found(text) == ["1: 4.0", "{next.cut(',').1 else ""}: 5.0"]
}

test "a remark or a lost time neither begins an export nor replaces its headings" {
  stray = each(
    "Event,Door",
    "note,door opened",
    "Invalid date,4",
    "Error,4",
    ",4",
    "Date,2026-11-02",
    "9:01 PM,4",
  )
  pasted = parse("Time,A\n{stray}\n2026-11-02 09:00,4\n{stray}\n2026-11-02 09:05,5", :celsius, none)
  expect pasted.series.map(it => (it.name, it.readings.size)) == [("A", 2)]
  expect pasted.problems.map(it => it.line) == [2, 4]
}

test "a line of units adds to the headings above it" {
  text = dated("Time,Sensor,Temp,Dew point\n,,°F,°F", ["09:00,1,41,30", "09:01,2,32,30"])
  expect found(text) == ["1: 5.0", "2: 0.0"]
  expect found("Time A B\nhh:mm (°F) (°C)\n2026-11-02 09:00 41 4") == ["A: 5.0", "B: 4.0"]
}

test "a time in the preamble doesn't lose the headings" {
  text = "Logger,RC-5\nStart time,2026-11-02 09:00\nNo.,Time,A (°F)\n1,2026-11-02 09:00,41"
  expect found(text) == ["A: 5.0"]
}

test "an export in which no temperature can be read is reported, though the next is read" {
  text = "2026-11-02 10:01 CET;1\nTime A\n2026-11-02 10:02 4"
  expect found(text) == ["A: 4.0"]
  expect parse(text, :celsius, none).problems.map(it => it.line) == [1]
}

test "headings begin an export if their word for the time comes last, as a remark's doesn't" {
  (first, row) = (dated("Time,A", ["09:00,4"]), "2026-11-02 09:05,5")
  expect found("{first}\nLogger time,B\n{row}") == ["A: 4.0", "B: 5.0"]
  expect found("{first}\n{each("Time changed, by an hour", "No time,4")}\n{row}") == ["A: 4.0 5.0"]
}
