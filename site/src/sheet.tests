fn only_export(text: Str) -> Export {
  [export] = parse(text, none).exports else panic("there should be one export")
  export
}

fn rows_of(text: Str) -> List<Text> {
  only_export(text).rows.map(row => "{wall_clock.show(row.at)} {row.cells.join("|")}")
}

test "a row is read whatever separates its cells" {
  text = each(
    "2026-11-02 14:05,4.5,3.9",
    "2026-11-02\t14:05\t4.5\t3.9\t\r\n\r\n",
    "2026-11-02 14:05; 4.5; 3.9\r",
    "2 Nov 2026 2:05 PM  4.5  3.9",
    `"Nov 2, 2026 14:05","4.5",3.9`,
    "Model,T2\nFirmware,1.2\nInterval,5\nTime,1,2\n2026-11-02 14:05,4.5,3.9",
    "Logger 7\nStarted,2026-11-01 09:00\nTime,A,B\n2026-11-02 14:05,4.5,3.9",
  )
  expect rows_of(text) == ["Mon 2 Nov, 14:05 4.5|3.9"]
  expect only_export(text).problems == []
}

test "no part of a time is left behind as a cell" {
  text = each("2026-11-02 2:05 p.m. 4", "2026-11-02,2:05:00.000,PM,4", "Mon 2 Nov 2026 14:05 4")
  expect rows_of(text) == ["Mon 2 Nov, 14:05 4"]
}

test "a time is read whole, however its parts are written" {
  (weekday, date) = (each("", "Mon ", "Monday "), each("2026-11-02", "2 Nov 2026", "Nov 2 2026"))
  (seconds, space, mark) = (each("", ":00", ":00.250"), each("", " "), each(" ", "\t", ";"))
  (am, pm) = each(("AM", "PM"), ("a.m.", "p.m."), ("a. m.", "p. m."))
  for hours in 0..24 {
    clock = "{(hours + 11) % 12 + 1}:05{seconds}{space}{if hours < 12 { am } else { pm }}"
    expect rows_of("{weekday}{date}{mark}{clock}{mark}4") == ["Mon 2 Nov, {hours.zero_pad(2)}:05 4"]
  }
}

test "the headings line up with the cells" {
  text = each("Date,Time,A,B\n2026-11-02,14:05,4,3", "Time A B\n2026-11-02 14:05 4 3")
  expect only_export(text).names == ["A", "B"]
}

test "day and month are told apart by the dates around them" {
  expect rows_of("02/11/26 10:00,4\n03/11/26 10:00,5")[1] == "Tue 3 Nov, 10:00 5"
  expect rows_of("11/02/26 10:00,4\n11/03/26 10:00,5")[1] == "Tue 3 Nov, 10:00 5"
  expect rows_of("11/12/26 10:00,4\n11/13/26 10:00,5")[0] == "Thu 12 Nov, 10:00 4"
  expect parse("02/11/26 10:00,4", :month_first).order == :month_first
  expect parse("2026-11-02 10:00,4", :month_first).order is none
}

test "a line that can't be trusted is reported, even if it's the first" {
  (text, line) = each(
    ("2026-11-31 10:00,1.5\n2026-11-02 10:05,4", 1),
    (",1.5\n2026-11-02 10:05,4", 1),
    ("2026-11-02 10:00,4\nbattery low", 2),
    ("2026-11-02 10:00,4\n2026-11-02 10:05,\"1", 2),
    ("Time,A\n2026-11-02 10:00,4,5\n2026-11-02 10:05,4", 2),
    ("2026-11-02 10:00 4 5\n2026-11-02 10:05 2", 2),
  )
  export = only_export(text)
  expect export.rows.size == 1 and export.problems.map(it => it.line) == [line]
}

test "a note, or headings on each page, don't begin another export" {
  between = each("Time,A", "note,door opened", "Error,LO", "Time,1.5")
  export =
    only_export("Time,A\n2026-11-02 10:00,4\n2026-11-02 10:05,4\n{between}\n2026-11-02 10:10,4")
  expect export.rows.size == 3 and export.problems.map(it => it.line) == [4]
}

test "a line that's lost between two exports is reported" {
  text = "Time,A\n2026-11-02 10:00,4\n,1.5\nTime,B\n2026-11-02 10:00,4"
  expect parse(text, none).exports.map(export => export.problems.map(it => it.line)) == [[3], []]
}

test "no text makes the reader panic" (text: Text) {
  _ = parse(text, none)
  _ = parse("{text}\n2026-11-02 10:00,{text}\n{text}", none)
}
