// Finds the thermometers in pasted text. Each may have a column, or other columns may name them.
import ./headings { is_other_figure, name_in, scale_in }
import ./layout { blanks, is_below_scale, is_temperature }
import ./sheet { Export, Problem, Row }
import ./temperature { Scale }
import ./trial { Reading }
import ./wall_clock { DateOrder, Time }

pub data Series {
  // It's empty if the text gives none.
  name: Text,
  readings: List<Reading> = [],
  // The lines that say that it was too cold to give a number.
  low_lines: List<Int> = [],
  // The unread columns whose words may be the names of several thermometers in this series.
  naming_suspects: List<Text> = [],
}

pub data Paste {
  series: List<Series> = [],
  ignored_columns: List<Text> = [],
  problems: List<Problem> = [],
  order: DateOrder? = none,
  // If it's refused, it has no series.
  refusal: sheet.Refusal? = none,
}

// One column of temperatures. `naming` and `units` are the columns that name its thermometers and
// give each line's scale, and `scale` is for the lines that have none.
data Column { index: Int, own_name: Text, naming: [Int], units: Int?, scale: Scale }

// `scale` is for the readings whose cell, line or heading doesn't give one.
pub fn parse(text: Str, scale: Scale, order: DateOrder?, near: Time? = none) -> Paste {
  pasted = sheet.parse(text, order, near: near)
  var paste = Paste { order: pasted.order, refusal: pasted.refusal }
  for export in pasted.exports { paste.read_export(export, scale) }
  paste.problems.sort_by(problem => problem.line)
  paste
}

fn Paste.read_export(edit self, export: Export, scale: Scale) {
  columns = List.filled_by(export.rows.map(row => row.cells.size).max() else 0, i => i)
  var naming = columns.filter(i => names_thermometers(export, i))
  var measured = columns.filter(i => measures_temperature(export, i))

  // Whole degrees under "Probe" look like the probes' numbers, but some column has the readings.
  if measured.all(i => naming.has(i)) { naming.retain(i => i != measured.last()) }
  measured.retain(i => not naming.has(i))

  var rows = List<Row>(), reported = export.problems
  for row in export.rows {
    if lacks_name(row.cells, naming) {
      reported.push(row.problem("no thermometer's name"))
    } else {
      rows.push(row)
    }
  }

  @problems.extend(reported)
  units = columns.filter(i => has_units(export, i))
  read =
    columns.filter(i => measured.has(i) or (not naming.has(i) and stayed_below_scale(export, i)))
  unread = columns.filter(i => not (read.has(i) or naming.has(i) or has_only_units(export, i)))
  for i in unread { @ignored_columns.push_unique(label_of(export, i)) }
  naming_suspects = unread
    .filter(i => measured.size == 1 and repeats_words(export, i))
    .map(i => label_of(export, i))

  for i in read {
    title = heading(export, i)
    column = Column {
      index: i,
      own_name: if naming.is_empty() or measured.size > 1 { name_in(title) } else { "" },
      naming,
      units: units_for(i, units, read[0]),
      scale: scale_in(title) else scale,
    }

    found = @read_column(rows, reported, column)
    @series.append(found.map(series => Series { ..series, naming_suspects }))
  }
}

// Returns the column's thermometers, and reports the cells that can't be read.
fn Paste.read_column(edit self, rows: [Row], reported: [Problem], column: Column) -> List<Series> {
  var found = Map<Text, Series>()
  for row in rows {
    text = cell(row.cells, column.index)
    if blanks.has(text) { continue }
    name = column.name_on(row.cells)
    if is_below_scale(text) {
      found.get_or_insert(name, Series { name }).low_lines.push(row.line)
    }

    temperature = column.scale_on(row.cells).parse(text) else {
      reason = "“{text.first_bytes(30)}” isn't a temperature"
      @problems.push(Problem { line: row.line, reason })
      continue
    }

    found.get_or_insert(name, Series { name }).readings.push(Reading { at: row.at, temperature })
  }

  // A "LO" counts even on a line that's reported. With no name beside it, it could be anyone's.
  for problem in reported.filter(it => is_below_scale(cell(it.cells, column.index))) {
    if lacks_name(problem.cells, column.naming) {
      for _, edit series in found { series.low_lines.push(problem.line) }
    } else {
      name = column.name_on(problem.cells)
      found.get_or_insert(name, Series { name }).low_lines.push(problem.line)
    }
  }

  found.values()
}

fn heading(export: Export, column: Int) -> Str { export.names.get(column) else "" }
fn cell(cells: [Text], column: Int) -> Str { cells.get(column) else "" }

fn label_of(export: Export, column: Int) -> Text {
  export.names.get(column) else "column {column + 1}"
}

fn filled_cells(export: Export, column: Int) -> List<Text> {
  export.rows.filter_map(row => {
    text = cell(row.cells, column)
    if blanks.has(text) { none } else { Text(text) }
  })
}

fn lacks_name(cells: [Text], naming: [Int]) -> Bool { naming.any(i => blanks.has(cell(cells, i))) }

fn Column.name_on(self, cells: [Text]) -> Text {
  Text("{@naming.map(i => Text(cell(cells, i))).join(" ")} {@own_name}".trim())
}

fn Column.scale_on(self, cells: [Text]) -> Scale {
  units = @units else return @scale
  unit_in(cell(cells, units)) else @scale
}

fn names_thermometers(export: Export, column: Int) -> Bool {
  labels = filled_cells(export, column)
  if 2 * labels.size <= export.rows.size { return false }
  if export.names.is_empty() { return column == 0 and not labels.any(is_temperature) }

  // A column that's headed "Probe" may have the probes' numbers, or one probe's temperatures.
  if labels.any(text => is_temperature(text) and text.parse_digits(10) is none) { return false }
  title = heading(export, column)

  // One that's headed "ID" numbers the rows, unless it has only a few values.
  if headings.heads_ids(title) { return Set.of(labels).size.pow(2) <= labels.size }
  headings.heads_names(title)
}

const figure_marks = ascii_set("0123456789+-.,:/ ")

// Two or more different words are each on several lines. A number at the start of a cell is passed
// over, so that "60%" and "61%" aren't two words.
fn repeats_words(export: Export, column: Int) -> Bool {
  var counts = Map<Text, Int>()
  for text in filled_cells(export, column) {
    word = text[text.bytes.skip(0, figure_marks)..].lower_ascii()
    if not word.is_empty() { counts.get_or_insert(word, 0) += 1 }
  }

  counts.count((_, lines) => lines >= 2) >= 2
}

// Figures under "Humidity" or "No." only look like temperatures.
fn measures_temperature(export: Export, column: Int) -> Bool {
  not is_other_figure(heading(export, column))
    and export.rows.any(row => is_temperature(cell(row.cells, column)))
}

// Such a thermometer gave no number at all. A column of alarms differs in being mostly blank.
fn stayed_below_scale(export: Export, column: Int) -> Bool {
  texts = filled_cells(export, column)
  not is_other_figure(heading(export, column))
    and 2 * texts.size > export.rows.size
    and texts.all(text => is_below_scale(text))
}

fn has_units(export: Export, column: Int) -> Bool {
  headings.heads_units(heading(export, column))
    and export.rows.any(row => unit_in(cell(row.cells, column)) is not none)
}

// If it has other words too, they're unread, and may even name the thermometers.
fn has_only_units(export: Export, column: Int) -> Bool {
  has_units(export, column) and filled_cells(export, column).all(text => unit_in(text) is not none)
}

// If there are several columns of units, each is on the same side of its own temperatures.
fn units_for(column: Int, units: [Int], first_column: Int) -> Int? {
  (before, after) = (units.last_where(i => i < column), units.first_where(i => i > column))
  if units.any(i => i < first_column) { before } else { after else before }
}

// In a column of units, a bare letter is a scale, as it is in a heading's brackets.
fn unit_in(text: Str) -> Scale? { scale_in("({text})") }
