// Finds the thermometers in pasted text. Each may have a column, or one column may name them.
import ./sheet { Export, Problem, Row }
import ./temperature { Scale }
import ./trial { Reading }
import ./wall_clock { DateOrder }

// The name is empty if the text gives none.
pub data Series { name: Text, readings: List<Reading> = [] }

pub data Paste {
  series: List<Series> = [],
  ignored_columns: List<Text> = [],
  problems: List<Problem> = [],
  order: DateOrder? = none,
}

const naming_headings: List<Text> = [
  "thermometer", "sensor", "sensor id", "logger", "probe", "device", "channel", "name", "entity_id",
  "shelf", "location",
]

const counting_headings: List<Text> = ["#", "no", "no.", "index", "id"]
const other_measures = ["humid", "%", "battery", "dew point", "dewpoint", "pressure", "vpd"]
const blanks: List<Text> = ["", "-", "--"]

// `scale` is for the readings whose heading or cell doesn't give one.
pub fn parse(text: Str, scale: Scale, order: DateOrder?) -> Paste {
  pasted = sheet.parse(text, order)
  var paste = Paste { order: pasted.order }
  for export in pasted.exports { paste.read_export(export, scale) }
  paste.problems.sort_by(problem => problem.line)
  paste
}

fn Paste.read_export(edit self, grid: Export, scale: Scale) {
  columns = List.filled_by(grid.rows.map(row => row.cells.size).max() else 0, i => i)
  naming = columns.first_where(i => columns.size > 1 and names_thermometers(grid, i))

  @problems.extend(grid.problems)
  for i in columns {
    if i == naming { continue }
    if has_temperatures(grid, i) {
      @read_column(grid, i, naming, scale_in(heading(grid, i)) else scale)
    } else {
      @ignored_columns.push_unique(grid.names.get(i) else "column {i + 1}")
    }
  }
}

fn Paste.read_column(edit self, grid: Export, column: Int, naming: Int?, scale: Scale) {
  own_name = name_in(heading(grid, column))
  var found = Map<Text, Series>()
  for row in grid.rows {
    text = cell(row, column)
    if blanks.has(text) { continue }
    temperature = scale.parse(text) else {
      @problems.push(Problem {
        line: row.line,
        reason: "“{text.first_bytes(30)}” isn't a temperature",
      })

      continue
    }

    name = if naming is some(i) { cell(row, i) } else { own_name[..] }
    found.get_or_insert(name, Series { name }).readings.push(Reading { at: row.at, temperature })
  }

  @series.append(found.values())
}

fn heading(grid: Export, column: Int) -> Str { grid.names.get(column) else "" }
fn cell(row: Row, column: Int) -> Str { row.cells.get(column) else "" }

fn names_thermometers(grid: Export, column: Int) -> Bool {
  if grid.names.is_empty() {
    return column == 0 and grid.rows.all(row => is_word(cell(row, column)))
  }

  // A column that's headed "Probe" may have the probes' numbers, or one probe's temperatures.
  has_labels = grid.rows.all(
    row => is_word(cell(row, column)) or cell(row, column).parse_digits(10) is not none
  )
  has_labels and naming_headings.has(heading(grid, column).lower_ascii())
}

fn is_word(text: Str) -> Bool { not blanks.has(text) and Scale.celsius.parse(text) is none }

fn has_temperatures(grid: Export, column: Int) -> Bool {
  title = heading(grid, column).lower_ascii()
  if counting_headings.has(title) or other_measures.any(word => title.contains(word)) {
    return false
  }

  grid.rows.any(row => Scale.celsius.parse(cell(row, column)) is not none)
}

fn words_in(title: Str) -> List<Text> {
  var spaced = title.replace("°", " °")
  for mark in ["(", ")", "[", "]"] { spaced = spaced.replace(mark, " ") }
  spaced.replace("_", " ").words().list().map(word => Text(word))
}

// A bare C or F may be a thermometer's letter, so it's a scale only in brackets or after "temp".
fn scale_in(title: Str) -> Scale? {
  squeezed = title.lower_ascii()
    .replace(" ", "")
    .replace("_", "")
    .replace("º", "°")
    .replace("℃", "°c")
    .replace("℉", "°f")
  Scale.all.first_where(scale => {
    letter = scale.name.first_bytes(1)
    ["°{letter}", "({letter})", "[{letter}]", "{scale.name}"].any(sign => squeezed.contains(sign))
      or ["temp", "temperature"].any(word => squeezed.ends_with("{word}{letter}"))
  })
}

const generic_words: List<Text> = [
  "temperature", "temp", "celsius", "fahrenheit", "°c", "°f", "℃", "℉",
]

// What's left of a heading without the words that any thermometer's could have.
fn name_in(title: Str) -> Text {
  words = words_in(title.replace("(C)", "").replace("(F)", ""))
  words.filter(word => not generic_words.has(word.lower_ascii())).join(" ")
}
