// Exports that are pasted one under another.
import ./paste
import ./paste_helpers { Mark, Written, found }
import ./temperature { degree }
import ./trial { Reading }
import ./wall_clock

test "an export that's pasted under another keeps its own name and scale" {
  red = "Time,Red\n2026-11-02 10:00,4\n2026-11-02 15:00,5"
  blue = "Time,Blue (°F)\n2026-11-02 10:01,32\n2026-11-02 15:01,41"
  expect found("{red}\n{blue}") == ["Red: 4.0 5.0", "Blue: 0.0 5.0"]
}

test "an export in which no temperature can be read is reported, though the next is read" {
  text = "2026-11-02 10:01 CET;1\nTime A\n2026-11-02 10:02 4"
  expect found(text) == ["A: 4.0"]
  expect paste.parse(text, :celsius, none).problems.map(it => it.line) == [1]
}

type Top = own_headings | same_headings | title
data Logged { minutes_late: u8, first: i8, last: i8 }

test "each export in a paste is a thermometer of its own" (exports: List<Logged>, top: Top) {
  (separator, is_newest_first) = (each(",", "\t", " "), each(false, true))
  var text = "", wanted = List<List<Reading>>()
  for i, export in exports {
    text.add(match top {
      :own_headings => "Time{separator}Logger{i}\n"
      :same_headings => "Time{separator}Temp\n"
      :title => "\nShelf{i}\n"
    })

    // Without headings of their own, they're told apart by covering the same hours.
    start = 60 * Int(export.minutes_late) + if top == :own_headings { 86_400 * i } else { 0 }
    var written: List<(Int, i8)> = [(start, export.first), (start + 36_000, export.last)]
    if is_newest_first { written.reverse() }
    for (at, degrees) in written {
      text.add("{wall_clock.field_text(at)}{separator}{Written.tenths(degrees).text()}\n")
    }

    wanted.push(written.map(((at, tenths)) => Reading { at, temperature: 90 * Int(tenths) }))
  }

  expect paste.parse(text, :celsius, none).series.map(it => it.readings) == wanted
}

// The last three can't be read.
table Stamp  | before: Str   | after: Str {
  iso        | "2026-11-02 " | ""
  in_words   | "Nov 2 2026 " | ""
  in_two     | "2026-11-02|" | ":00"
  zoned      | "2026-11-02 " | " CET+1"
  clock_only | ""            | ""
  misspelled | "Nvo 2 2026 " | ""
}

type Damage = intact | no_time | invalid_date | stop_for_separator

data Logger {
  mark: Mark,
  stamp: Stamp,
  is_headed: Bool,
  is_named: Bool,
  has_decimals: Bool,
  lines: List<Damage> where it.size <= 5,
}

type Loggers = List<Logger> where it.size <= 4

test "whatever exports are stacked, each reading is offered or its line is reported" (
  loggers: Loggers,
) {
  // Each reading is its line's number in degrees, or half a degree more.
  var lines = List<Text>(), written = List<Int>()
  for logger in loggers {
    (title, name) = if logger.is_named { ("Sensor|", "Red|") } else { ("", "") }
    if logger.is_headed {
      lines.push("{title}Time|Temp".replace("|", logger.mark.text))
    }

    for damage in [Damage.intact].list() + logger.lines {
      number = lines.size + 1
      time = "{logger.stamp.before}10:{number.zero_pad(2)}{logger.stamp.after}"
      start = match damage {
        :intact => "{time}|"
        :no_time => "|"
        :invalid_date => "Invalid date|"
        :stop_for_separator => "{time}."
      }

      fraction = if logger.has_decimals { ".5" } else { "" }
      lines.push("{name}{start}{number}{fraction}".replace("|", logger.mark.text))
      written.push(number)
    }
  }

  pasted = paste.parse(lines.join("\n"), :celsius, none)
  offered = pasted.series.flat_map(it => it.readings.map(reading => reading.temperature / degree))
  lost =
    written.filter(it => not offered.has(it) and not pasted.problems.any(bad => bad.line == it))
  if not pasted.series.is_empty() { expect lost.map(it => lines[it - 1]) == [] }
}
