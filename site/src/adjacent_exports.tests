// Each reading keeps its own time, or it's reported, or the paste is refused.
import ./helpers { at, tenths }
import ./paste { Paste, Series }
import ./trial { Reading }
import ./wall_clock

// A bar stands for the separator.
table Style | titles: Str  | before: Str | between: Str {
  one_cell  | "Time"       | ""          | " "
  two_cells | "Date|Time"  | ""          | "|"
  one_title | "Timestamp"  | ""          | "|"
  numbered  | "No.|Time"   | "7|"        | "T"
  spaced    | "|Date|Time" | "|"         | " "
}

type Entry = whole(i8) | absent | no_time(i8) | bad_time(i8) | no_reading

data Logger { style: Style, minutes_late: u8, entries: List<Entry> where it.size <= 40 }
type Loggers = List<Logger> where it.size <= 3

fn Logger.cells(self, row: Int, entry: Entry) -> Text {
  stamp = wall_clock.field_text(at(Int(@minutes_late) + 5 * row)).replace("T", @style.between)
  time = "{@style.before}{stamp}"
  empty = "|".repeat(time.count("|"))
  match entry {
    :whole(count) => "{time}|{F64(count) / 10.0}"
    :absent => "{empty}|"
    :no_time(count) => "{empty}|{F64(count) / 10.0}"
    :bad_time(count) => "{empty}#####|{F64(count) / 10.0}"
    :no_reading => "{time}|"
  }
}

test "side by side, each reading has the time beside it, or is reported" (
  first: Logger,
  more: Loggers,
) {
  loggers = [first].list() + more
  names = List.filled_by(loggers.size, i => Text("T{i}"))
  var text =
    List.filled_by(loggers.size, i => Text("{loggers[i].style.titles}|{names[i]}")).join("|")
  var wanted = names.map(name => Series { name }), lost = Set<Int>()

  // They all have a reading on one line, and before and after it any may be missing.
  (rows, shared) = (loggers.map(it => it.entries.size).max() else 0, first.entries.size / 2)
  for row in 0..=rows {
    var cells = List<Text>()
    for i, logger in loggers {
      entry = if row == shared { Entry.whole(45) } else { logger.entries.get(row) else :absent }
      cells.push(logger.cells(row, entry))
      time = at(Int(logger.minutes_late) + 5 * row)
      match entry {
        :whole(count) => wanted[i].readings.push(Reading { at: time, temperature: tenths(count) })
        :no_time(_) | :bad_time(_) => _ = lost.add(row + 2)
        else => {}
      }
    }

    text.add("\n{cells.join("|")}")
  }

  pasted = paste.parse(text.replace("|", each(",", ";", "\t")), :celsius, none)
  expect pasted.series == wanted
  expect Set.of(pasted.problems.map(it => it.line)) == lost
}

// Under these headings, "early" stands for 09:00 and "late" for 10:00.
fn pasted_as(headings: Str, rows: Str) -> Paste {
  dated = rows.replace("early", "2026-11-02 09:00").replace("late", "2026-11-02 10:00")
  paste.parse("{headings}\n{dated}", :celsius, none)
}

// Each thermometer's name, and the times of its readings.
fn times_in(headings: Str, rows: Str) -> List<Text> {
  pasted_as(headings, rows).series.map(series => {
    "{series.name}: {series.readings.map(it => wall_clock.show_time(it.at)).join(" ")}"
  })
}

test "the temperatures after a further column of times go by it" {
  (headings, row) = each(
    ("Time A Time B", "early 4 late 5"),
    ("A,Time,Time,B", "4,early,late,5"),
    ("Time,A,Humidity,Time,B,Unit", "early,4,60,late,5,C"),
    ("Time,A,Uploaded,Time,B,Uploaded", "early,4,late,late,5,early"),
    ("Sensor,Time,Temp,Sensor,Time,Temp", "A,early,4,B,late,5"),
    ("Time,Temp,Sensor,Time,Temp,Sensor", "early,4,A,late,5,B"),
    ("", "A,early,4,B,late,5"),
  )
  expect times_in(headings, row) == ["A: 09:00", "B: 10:00"]
  expect times_in("Time,A,B,Time,C,D", "early,4,4,late,5,5")
    == ["A: 09:00", "B: 09:00", "C: 10:00", "D: 10:00"]
  expect times_in("Time,A,Time,B", "early,,late,5") == ["B: 10:00"]
}

test "a reading whose time can't be read is reported, and doesn't borrow one" {
  (headings, time) = (each("Time,A,Time,B", "Time,A,Date,B"), each("10:00", "46328.4", "", "####"))
  expect times_in(headings, "early,4,{time},5") == ["A: 09:00"]
  expect pasted_as(headings, "early,4,{time},5").problems.map(it => it.line) == [2]
}

test "between spaces, a line that lacks one export is reported, since it could be either" {
  expect times_in("Time A Time B", "early 4 late 5\nlate 2") == ["A: 09:00", "B: 10:00"]
  expect pasted_as("Time A Time B", "early 4 late 5\nlate 2").problems.map(it => it.line) == [3]
}

test "a \"LO\" counts against its own thermometer, though it has lost its time" {
  pasted = pasted_as("Time,A,Time,B", "early,4,late,5\n{each("late,4,,LO", ",,,LO")}")
  expect pasted.series.map(it => it.low_lines) == [[], [3]]
}

test "a layout that doesn't show which times are whose is refused" {
  (headings, row) = each(
    ("Time,Time,A,B", "early,late,4,5"),
    ("A time (UTC),B time (UTC),A,B", "early,late,4,5"),
    ("A,Time,B,Time", "4,early,5,late"),
    ("A,Time,B,Time", "4,early,5,10:00"),
    ("Time,A,B,Time", "early,4,5,late"),
    ("A,Time,B,Time,C", "4,early,5,late,6"),
    ("Time,A,Sensor,Time,Temp", "early,4,B,late,5"),
    ("", "4,early,5,late"),
  )
  expect times_in(headings, row) == [] and pasted_as(headings, row).refusal == :unclear_times(2)
}

test "another way of giving the same time changes nothing" {
  (headings, row) = each(
    ("Time (UTC),Time (local),A,B", "early,late,4,5"),
    ("Start,End,A,B", "early,late,4,5"),
    ("Time,A,B,Uploaded", "early,4,5,late"),
    ("From,To,A,B", "early,late,4,5"),
    ("Date,Time,A,Time,B", "2026-11-02,09:00,4,09:00,5"),
    ("Time,Time,A,B", "early,early,4,5"),
    ("A,Time,B,Time", "4,early,5,early"),
    ("Timestamp,Time,A,B", "1793610000,early,4,5"),
    ("Time,A,Notes,B", "early,4,late,5"),
    ("Time,A,Motor run,B", "early,4,0:05,5"),
    ("Alarm,Time,A,B", ",early,4,5"),
  )
  expect times_in(headings, row) == ["A: 09:00", "B: 09:00"]
  expect times_in("Time,Timestamp,A", "early,late,4") == ["A: 09:00"]
  expect times_in("Logger,Time,A,Time,B", "x,early,4,early,5") == ["x A: 09:00", "x B: 09:00"]
}

test "exports that are side by side can be pasted above or below another" {
  (both, one) = ("Time,A,Time,B\nearly,4,late,5\n,,early,5", "Time,C,D,E\nlate,4,5,6")
  text = each("{both}\n{one}", "{one}\n{both}")
  expect times_in("", text).sorted()
    == ["A: 09:00", "B: 10:00 09:00", "C: 10:00", "D: 10:00", "E: 10:00"]
}

test "a time that has strayed among the temperatures is reported, and the rest are read" {
  (headings, rows) = ("Time,Top,Bottom", "early,4,5\nlate,4,late\nlate,4,5")
  expect times_in(headings, rows) == ["Top: 09:00 10:00 10:00", "Bottom: 09:00 10:00"]
  expect pasted_as(headings, rows).problems.map(it => it.line) == [3]
}

test "a reading that has slipped into the place of its time is reported" {
  pasted = pasted_as("Time,A,Time,B", "early,4,late,5\nlate,4,{each("2.0", "LO")}")
  expect pasted.problems.map(it => it.line) == [3]
}
