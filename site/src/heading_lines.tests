import ./paste { Series }
import ./paste_helpers { Mark, Written, dated, found, low_lines }
import ./temperature { Scale }
import ./trial { Reading }
import ./wall_clock

// The preamble.

test "a preamble's dates, times and figures aren't reported as readings" {
  preamble = each(
    "Probe 1 started,2026-11-01 09:00",
    "Started 1 Nov 2026 09:00",
    "Interval,00:05:00",
    "Date,2026-11-01\nFirmware,1.2",
    "Alarm limits,2,8",
    "Trial of 2026-11-02 at dial 3",
    "Time zone,UTC\nOffset,0.5",
  )
  rows = "1,red,2026-11-02 10:00,4\n2,red,2026-11-02 10:05,4"
  pasted = paste.parse("{preamble}\nNo.,Sensor,Time,Temp\n{rows}", :celsius, none)
  expect pasted.series.size == 1 and pasted.problems == []
}

test "a time in the preamble doesn't lose the headings" {
  text = "Logger,RC-5\nStart time,2026-11-02 09:00\nNo.,Time,A (°F)\n1,2026-11-02 09:00,41"
  expect found(text) == ["A: 5.0"]
}

// A line of units.

test "a line of units may give the scale" {
  expect found("Time,Temp\n{each("", "hh:mm")},°F\n2026-11-02 10:00,41") == [": 5.0"]
}

test "a line of units adds to the headings above it" {
  text = dated("Time,Sensor,Temp,Dew point\n,,°F,°F", ["09:00,1,41,30", "09:01,2,32,30"])
  expect found(text) == ["1: 5.0", "2: 0.0"]
  expect found("Time A B\nhh:mm (°F) (°C)\n2026-11-02 09:00 41 4") == ["A: 5.0", "B: 4.0"]
}

// Lines that aren't the headings.

test "a first line that has lost its time is reported, and isn't taken for the headings" {
  text = "Time,A (°F)\n{each(",33.5", "########,33")}\n2026-11-02 10:05,41"
  expect found(text) == ["A: 5.0"]
  expect paste.parse(text, :celsius, none).problems.map(it => it.line) == [2]
}

test "a \"LO\" that has lost its time isn't taken for the headings" {
  text = "Time,Middle\nInvalid date,LO\n2026-11-02 10:00,4"
  expect found(text) == ["Middle: 4.0"] and low_lines(text) == [[2]]
}

test "a line between the headings and the first row doesn't replace them" {
  between = each("Logging started", ",LO", "########,1,2,3", ",1.5\nbattery low")
  text = "Time,A (°F)\n{between}\n2026-11-02 10:05,41"
  expect found(text) == ["A: 5.0"]
  expect paste.parse(text, :celsius, none).problems.size == between.lines().size
}

test "a remark or a lost time neither begins an export nor replaces its headings" {
  stray = each(
    "Event,Door",
    "note,door opened",
    "Invalid date,4",
    "Error,4",
    ",4",
    "Date,2026-11-02",
    "9:01 PM,4",
  )
  pasted =
    paste.parse("Time,A\n{stray}\n2026-11-02 09:00,4\n{stray}\n2026-11-02 09:05,5", :celsius, none)
  expect pasted.series.map(it => (it.name, it.readings.size)) == [("A", 2)]
  expect pasted.problems.map(it => it.line) == [2, 4]
}

type Stray = remark | no_time(List<Written>) | hashes(List<Written>)

fn Stray.text(self, separator: Str) -> Text {
  (start, cells) = match self {
    :remark => return "battery low"
    :no_time(cells) => ("", cells)
    :hashes(cells) => ("########", cells)
  }

  "{start}{separator}{cells.map(it => "{it.text()}{separator}").join("")}LO"
}

test "stray lines below the headings are all reported, and change nothing" (
  strays: [List<Stray>; 3],
) {
  (separator, preamble) = (each(",", ";", "\t"), each("", "Firmware,1.2\nMy logger\n"))
  clean = ["Zeit,A (°F),B", "2026-11-02 10:00,41,3", "2026-11-02 10:05,32,2"]
  var text = preamble.replace(",", separator), stray_lines = List<Int>()
  for i, line in clean {
    text.add("{line.replace(",", separator)}\n")
    for stray in strays[i] {
      text.add("{stray.text(separator)}\n")
      stray_lines.push(text.lines().size)
    }
  }

  expect found(text) == ["A: 5.0 0.0", "B: 3.0 2.0"]
  expect paste.parse(text, :celsius, none).problems.map(it => it.line) == stray_lines
}

// Headings that begin another export.

test "headings in another language begin an export if they name a shelf, or only the name is new" {
  (first, next) =
    each(("Time,1", "Amser,Bottom"), ("Amser,1", "Amser,Bottom"), ("Amser,1", "Amser,2"))
  text = "{dated(first, ["09:00,4"])}\n{dated(next, ["09:05,5"])}"
  expect found(text) == ["1: 4.0", "{next.cut(',').1 else ""}: 5.0"]
}

test "headings begin an export if their word for the time comes last, as a remark's doesn't" {
  (first, row) = (dated("Time,A", ["09:00,4"]), "2026-11-02 09:05,5")
  expect found("{first}\nLogger time,B\n{row}") == ["A: 4.0", "B: 5.0"]
  expect found("{first}\n{each("Time changed, by an hour", "No time,4")}\n{row}") == ["A: 4.0 5.0"]
}

table TimeTitle | text: Str {
  time          | "Time"
  timestamp     | "Timestamp"
  date_and_time | "Date|Time"
  date          | "Date"
  german        | "Zeit"
  recorded      | "Recorded at"
}

table Owner | name: Str {
  top       | "Top"
  blue      | "Blue"
  one       | "1"
  two       | "2"
  low       | "Low"
}

// `scale` is on a line of units, if it has one.
data Page { title: TimeTitle, owner: Owner, scale: Scale?, has_preamble: Bool }

test "while the times carry on, a thermometer ends just where the headings change" (
  pages: List<Page>,
  mark: Mark,
) {
  var text = "", wanted = List<Series>(), last: Page? = none
  for i, drawn in pages {
    // Between spaces, nothing shows which column a unit is in.
    page = Page {
      ..drawn,
      scale: if mark == :space { none } else { drawn.scale },
      has_preamble: false,
    }

    if drawn.has_preamble { text.add("Model|T2\n") }
    text.add("{page.title.text}|{page.owner.name}\n")
    if page.scale is some(scale) {
      text.add("{"|".repeat(page.title.text.count("|"))}|{scale.symbol}\n")
    }

    text.add("{wall_clock.field_text(60 * i)}|41\n{wall_clock.field_text(60 * i + 30)}:30|41\n")

    if page != last { wanted.push(Series { name: page.owner.name }) }
    temperature = (page.scale else :celsius).whole(41)
    wanted[wanted.size - 1].readings.extend([0, 30].map(it => Reading {
      at: 60 * i + it,
      temperature,
    }))

    last = page
  }

  expect paste.parse(text.replace("|", mark.text), :celsius, none).series == wanted
}
