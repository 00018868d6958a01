// Splits pasted text into rows, each with a time and its other cells.
import csv
import ./temperature { Scale }
import ./wall_clock { DateOrder, Time }

// A comma comes last, since it may be a decimal mark between the others.
const separators: List<csv.Separator> = ['\t', ';', ',']

pub data Row { line: Int, at: Time, cells: List<Text> }

// Whatever can't be read is reported, since it might have been the one cold reading.
pub data Problem { line: Int, reason: Text }

pub data Sheet {
  // The headings of the cells, which there may be none of.
  names: List<Text> = [],
  rows: List<Row> = [],
  problems: List<Problem> = [],
  // It's none if the dates can only be read one way.
  order: DateOrder? = none,
}

// Which cells of a line have its date and time.
data Layout { start: Int, count: Int }

// Guesses the order of day and month, unless it's given.
pub fn parse(text: Str, order: DateOrder?) -> Sheet {
  lines = text
    .replace("\u{feff}", "")
    .replace("\r\n", "\n")
    .replace("\r", "\n")
    .lines()
    .map(it => Text(it))
  separator = separators.first_where(mark => is_on_most(lines, mark))
  grid = lines.map(line => cells_of(line, separator))
  layout = usual_layout(grid) else return Sheet {}
  guess = guess_order(grid.filter_map(cells => layout.stamp(cells)))

  var sheet = Sheet { order: guess.map(guessed => order else guessed) }, header = List<Text>()

  // Lines above the first row that may have lost their time, unless headings follow them.
  var doubtful = List<Problem>()
  for i, cells in grid {
    if cells.is_empty() { continue }
    if layout.time_of(cells, sheet.order else :day_first) is some(at) {
      sheet.rows.push(Row { line: i + 1, at, cells: layout.others(cells) })
      continue
    }

    problem = Problem { line: i + 1, reason: "no date and time in “{lines[i].first_bytes(60)}”" }
    if not sheet.rows.is_empty() or looks_like_data(cells) {
      sheet.problems.push(problem)
    } else if may_have_readings(cells, header) {
      doubtful.push(problem)
    } else {
      header = cells
      doubtful.clear()
    }
  }

  sheet.problems.append(doubtful)
  if separator is none { sheet.align_words(header) } else { sheet.align(layout.others(header)) }
  sheet
}

// A row with too many cells probably has a decimal comma, and can't be trusted.
fn Sheet.align(edit self, names: [Text]) {
  @names = names
  if not names.is_empty() {
    @reject(row => row.cells.size > names.size, "more values than headings")
  }
}

// Between spaces, a missing value leaves no trace, and would shift the rest to other thermometers.
fn Sheet.align_words(edit self, header: [Text]) {
  width = @rows.map(row => row.cells.size).max() else 0
  if header.size - width is 1 | 2 { @names = header.last_items(width) }
  @reject(row => row.cells.size != width, "fewer values than other lines")
}

fn Sheet.reject(edit self, is_bad: fn(Row) -> Bool, reason: Str) {
  for row in @rows {
    if is_bad(row) { @problems.push(Problem { line: row.line, reason }) }
  }

  @rows.retain(row => not is_bad(row))
}

fn is_on_most(lines: [Text], mark: u8) -> Bool {
  2 * lines.count(line => line.has(':') and line.has(mark)) > lines.count(line => line.has(':'))
}

fn cells_of(line: Str, separator: csv.Separator?) -> List<Text> {
  mark = separator else return line.replace(" °", "°").words().list().map(word => Text(word))
  rows = csv.rows(line, mark) catch csv.ParseError(_) { return [line] }
  var cells = rows.flatten().map(cell => Text(cell.trim()))
  while cells.last() == "" { cells.pop() }
  cells
}

fn looks_like_data(cells: [Text]) -> Bool {
  has_number = cells.any(cell => Scale.celsius.parse(cell) is not none)
  cells[0].bytes.first()?.is_digit() == true or (has_number and cells.any(cell => cell.has(':')))
}

// A heading may be a thermometer's number, but not one with decimals, or one under another heading.
fn may_have_readings(cells: [Text], header: [Text]) -> Bool {
  cells.any(cell => {
    Scale.celsius.parse(cell) is not none
      and (cell.has('.') or cell.has(',') or cells.size == header.size)
  })
}

// The last lines vote, since a logger's export may begin with a preamble that has times in it.
fn usual_layout(grid: [List<Text>]) -> Layout? {
  voters = grid.filter(cells => cells.any(cell => cell.has(':')))
  votes = voters.last_items(30).reversed().filter_map(cells => layout_of(cells))
  votes.max_by(layout => votes.count(vote => vote == layout))
}

// The most cells are tried first, so that a "PM" in a cell of its own isn't left behind.
fn layout_of(cells: [Text]) -> Layout? {
  for start in 0..cells.size {
    for count in reverse 1..=5 {
      layout = Layout { start, count }
      if DateOrder.all.any(order => layout.time_of(cells, order) is not none) { return layout }
    }
  }

  none
}

fn Layout.stamp(self, cells: [Text]) -> Text? { cells.slice(@start, @start + @count)?.join(" ") }

fn Layout.time_of(self, cells: [Text], order: DateOrder) -> Time? {
  wall_clock.parse(try @stamp(cells), order: order)
}

fn Layout.others(self, cells: [Text]) -> List<Text> {
  cells.first_items(@start).list() + cells[min(@start + @count, cells.size)..].list()
}

// The right order reads the most dates, and makes a fortnight of them and not a year.
fn guess_order(stamps: [Text]) -> DateOrder? {
  readings = DateOrder.all.map(order => stamps.filter_map(it => wall_clock.parse(it, order: order)))
  if readings[0] == readings[1] { return none }
  best =
    try readings.find_min_by(times => (-times.size, (times.max() else 0) - (times.min() else 0)))
  DateOrder.all[best]
}
