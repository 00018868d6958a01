import ./paste_helpers { Written, dated, found, low_lines }

// Columns and their cells.

test "each column is a thermometer, and a blank is no reading" {
  expect found("Time,A,B\n2026-11-02 10:00,4.5,3\n2026-11-02 10:05,,2") == ["A: 4.5", "B: 3.0 2.0"]
  expect found("02.11.2026 10:00;4,5;-0,5") == [": 4.5", ": −0.5"]
}

test "columns with the same heading are kept apart" {
  expect found("Time,Temp,Temp\n2026-11-02 10:00,4,3") == [": 4.0", ": 3.0"]
}

test "a cell that isn't a temperature is reported, and its neighbor is kept" {
  text = "2026-11-02 10:00,4,5\n2026-11-02 10:05,LO,6"
  expect found(text) == [": 4.0", ": 5.0 6.0"]
  expect parse(text, :celsius, none).problems
    == [Problem { line: 2, reason: "“LO” isn't a temperature" }]
}

test "a reading that has run into its time is reported, and doesn't shift its neighbor" {
  cell = each("10:05.2.5", "10:05.2", "10:05-2.5", "10:05:00.2.5", "10:05:00.2", "10:05-2")
  text = dated("Time,A", ["10:00,4", cell, "10:10,4"])
  expect parse(text, :celsius, none).problems.map(it => it.line) == [3]
  expect found(dated("Time,A,B", ["10:00,4,5", "10:05.2.5,6"])) == ["A: 4.0", "B: 5.0"]
}

test "every reading that's written is read back" (rows: List<(u16, i8)>, scale: Scale) {
  readings = rows.map(((minutes, tenths)) => Reading {
    at: Int(minutes) * 60,
    temperature: Int(tenths) * scale.per_degree / 10,
  })

  lines = readings.map(it => "{wall_clock.field_text(it.at)}\t{scale.number(it.temperature)}")
  expect parse(lines.join("\n"), scale, none).series.flat_map(it => it.readings) == readings
}

test "each cell goes to its own thermometer, or is reported" (more: List<[Written; 3]>) {
  separator = each(",", ";", "\t")
  names: List<Text> = ["A", "B", "C"]
  var rows: List<[Written; 3]> = [[:tenths(40), :tenths(50), :tenths(60)]]
  rows.extend(more)

  var text = "Time{separator}{names.join(separator)}", garbled_lines = List<Int>()
  var wanted = names.map(name => Series { name })
  for i, row in rows {
    text.add("\n{wall_clock.field_text(60 * i)}")
    for column, written in row {
      text.add("{separator}{written.text()}")
      match written {
        :tenths(count) =>
          wanted[column].readings.push(Reading { at: 60 * i, temperature: 90 * Int(count) })
        :garbled => garbled_lines.push(i + 2)
        :blank => {}
      }
    }
  }

  pasted = parse(text, :celsius, none)
  expect pasted.series == wanted and pasted.problems.map(it => it.line) == garbled_lines
}

// Columns that name the thermometers.

test "one column may name the thermometers" {
  rows = "2026-11-02 10:00,red,4\n2026-11-02 10:00,blue,3\n2026-11-02 10:05,red,5"
  expect found("{each("", "Time,Sensor,Temp\n")}{rows}") == ["red: 4.0 5.0", "blue: 3.0"]
  expect found("Probe,Time,Temp\n1,2026-11-02 10:00,4\n2,2026-11-02 10:00,3")
    == ["1: 4.0", "2: 3.0"]
  expect found("Time,Probe,Air\n2026-11-02 10:00,4.5,3") == ["Probe: 4.5", "Air: 3.0"]
}

test "a logger's name goes with the heading of each of its probes" {
  expect found("Time,Logger,Top,Door\n2026-11-02 10:00,red,4,6")
    == ["red Top: 4.0", "red Door: 6.0"]
}

test "whole degrees aren't taken for names if they're the only readings" {
  expect found("Time,Probe,Humidity\n2026-11-02 10:00,4,60") == ["Probe: 4.0"]
  expect found("Time,Sensor,Probe\n2026-11-02 10:00,red,4") == ["red: 4.0"]
}

test "an ID that's different on each row names no thermometer" {
  expect found("ID,Time,A\n1,2026-11-02 10:00,4\n2,2026-11-02 10:05,5") == ["A: 4.0 5.0"]
}

test "thermometers that take turns in one column aren't pooled" {
  (headings, red, blue, more) = each(
    ("Sensor name", "red", "blue", ""),
    ("Sensor", "red", "blue", "\n2026-11-02 10:02,,2"),
    ("Device,Channel", "hub,1", "hub,2", ""),
  )
  text = "Time,{headings},Temp\n2026-11-02 10:00,{red},4\n2026-11-02 10:01,{blue},1{more}"
  expect found(text) == ["{red.replace(",", " ")}: 4.0", "{blue.replace(",", " ")}: 1.0"]
}

type Sensor = first | second | third | unnamed

test "each row goes to the thermometer that it names, or is reported" (more: List<(Sensor, i8)>) {
  heading =
    each("Sensor", "Sensor name", "Probe No.", "device_id", "Serial number", "Position", "ID")
  (hub_heading, hub) = each(("", ""), ("Logger,", "hub,"))
  label = each("", "T")

  // Most rows have a name, and each name comes round again.
  var rows = List<(Sensor, i8)>()
  for row in more + [(:third, 0)] { rows.extend([(:first, 40), (:second, 50), row]) }
  rows.extend(List.filled(6, (:first, 40)))

  var text = "Time,{hub_heading}{heading},Temp", unnamed_lines = List<Int>()
  var wanted = Map<Sensor, List<Reading>>()
  for i, (sensor, tenths) in rows {
    name = if sensor == :unnamed { "" } else { "{label}{Int(sensor)}" }
    text.add("\n{wall_clock.field_text(60 * i)},{hub}{name},{Written.tenths(tenths).text()}")
    if sensor == :unnamed {
      unnamed_lines.push(i + 2)
    } else {
      wanted.get_or_insert(sensor, []).push(Reading { at: 60 * i, temperature: 90 * Int(tenths) })
    }
  }

  pasted = parse(text, :celsius, none)
  expect pasted.series.map(it => it.readings) == wanted.values()
  expect pasted.problems.map(it => it.line) == unnamed_lines
}

// Unread columns that may name them.

fn suspects(headings: Str, cells: [Text]) -> List<Text> {
  lines = List.filled_by(cells.size, i => Text("09:0{i},4,{cells[i]}"))
  parse(dated(headings, lines), :celsius, none).series.flat_map(series => series.naming_suspects)
}

test "each unread column that repeats two words is suspected of naming thermometers" {
  expect suspects("Time,Temp,Tag", ["a", "b", "c", "a", "", "b"]) == ["Tag"]
  expect suspects("Time,Temp,Tag,Mode", ["a,on", "b,on", "a,off", "b,off"]) == ["Tag", "Mode"]
  expect suspects("", ["a", "a", "b", "b"]) == ["column 2"]
}

test "one repeated word, figures, or a second column of temperatures raise no suspicion" {
  expect suspects("Time,Temp,Status", ["OK", "OK", "ok", "ok", "door", "", ""]) == []
  expect suspects("Time,Temp,Humidity", ["60%", "60%", "61.5%", "61.5%"]) == []
  expect suspects("Time,Temp,Pressure", ["1013", "1013", "1014", "1014"]) == []
  expect suspects("Time,A,B,Tag", ["5,a", "5,a", "5,b", "5,b"]) == []
}

test "a column of units isn't suspected of naming thermometers, unless it has other words" {
  expect suspects("Time,Temp,Unit", ["C", "C", "F", "F"]) == []
  expect suspects("Time,Temp,Unit", ["B", "B", "C", "C"]) == ["Unit"]
  expect found(dated("Time,Temp,Unit", ["09:00,4,fridge"])) == [": 4.0"]
}

// Units.

test "a unit stays with its number when spaces separate the cells" {
  expect found("2026-11-02 10:00 41 °F 4 °C") == [": 5.0", ": 4.0"]
}

test "a column of units gives the scale of its line" {
  lines: List<Text> = ["09:00,F,39.2", "09:05,F,41.0", "09:10,C,4.5"]
  expect found(dated("Date/Time,Unit,Value", lines)) == ["Value: 4.0 5.0 4.5"]
}

test "each of several columns of units goes with its own temperatures" {
  text = each(
    dated("Time,A,Unit,B,Unit", ["09:00,41,F,4,C"]),
    dated("Time,Unit,A,Unit,B", ["09:00,F,41,C,4"]),
    dated("Time,Humidity,Unit,A,Unit,B,Unit", ["09:00,60,%RH,41,F,4,C"]),
  )
  expect found(text) == ["A: 5.0", "B: 4.0"]
}

table Unit  | text: Str | scale: Scale? {
  unmarked  | "-"       | none
  upper_c   | "C"       | :celsius
  lower_c   | "c"       | :celsius
  degrees_c | "°C"      | :celsius
  upper_f   | "F"       | :fahrenheit
  lower_f   | "f"       | :fahrenheit
  degrees_f | "°f"      | :fahrenheit
}

// A reading in whole degrees, with the unit that's in its own cell.
data Marked { degrees: u8, own: Scale? } where degrees <= 90

test "a reading's scale comes from its cell, its line's unit, its heading or the picker, in that order" (
  more: List<(Unit, [Marked; 2])>,
  headed: Scale?,
  picked: Scale,
  position: u8,
) {
  (title, separator) = (each("Unit", "UNITS", "scale"), each(",", ";", " "))
  suffix = headed.map(scale => "({scale.symbol})") else ""
  plain = Marked { degrees: 41, own: none }
  rows = more + [(:upper_f, [plain, plain])]

  var headings: List<Text> = ["Time", "A{suffix}", "B{suffix}"]
  headings.insert(1 + position % 3, title)
  var text = headings.join(separator), wanted = [Series { name: "A" }, Series { name: "B" }]
  for i, (unit, pair) in rows {
    var cells = pair.map(it => "{it.degrees}{it.own?.symbol else ""}")
    cells.insert(position % 3, unit.text)
    text.add("\n{wall_clock.field_text(60 * i)}{separator}{cells.join(separator)}")
    for column, marked in pair {
      scale = marked.own else unit.scale else headed else picked
      wanted[column].readings.push(Reading { at: 60 * i, temperature: scale.whole(marked.degrees) })
    }
  }

  expect parse(text, picked, none) == Paste { series: wanted }
}

// Readings that were below the scale.

test "a \"LO\" is found beside its unit, and a \"<\" apart from its number" {
  (low, separator) = (each("LO °C", "Low°F", "< 0"), each(",", " "))
  text = dated("Time,A", ["09:00,4 °C", "09:05,{low}"]).replace(",", separator)
  expect low_lines(text) == [[3]]
}

test "a \"LO\" with no name beside it counts against each thermometer that it could be" {
  lines: List<Text> = ["09:00,red,4", "09:00,blue,5", "09:05,,LO"]
  expect low_lines(dated("Time,Sensor,Temp", lines)) == [[4], [4]]
}

test "a name, a heading, an alarm or another word isn't taken for a \"LO\"" {
  text = each(
    dated("Time,Shelf,Temp", ["09:00,low,4", "09:05,low,5"]),
    dated("Time,Low", ["09:00,4"]) + "\n" + dated("Time,Low", ["09:05,5"]),
    dated("Time,Temp,Alarm", ["09:00,4,", "09:05,2,LOW"]),
    dated("Time,Temp,Status", ["09:00,4,OK", "09:05,2,LOW", "09:10,2,LOW"]),
    dated("Time,Temp,Battery,Humidity", ["09:00,4,LOW,<10", "09:05,5,LOW,<10"]),
    dated("Time,Temp", ["09:00,4", "09:05,HI", "09:10,>50", "09:15,LOST"]),
  )
  expect low_lines(text) == [[]]
}
