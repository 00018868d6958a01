// Splits pasted text into rows, each with a time and its other cells.
import csv
import ./temperature { Scale }
import ./wall_clock { DateOrder, Time }

// A comma comes last, since it may be a decimal mark between the others.
const separators: List<csv.Separator> = ['\t', ';', ',']

pub data Row { line: Int, at: Time, cells: List<Text> }

// Whatever can't be read is reported, since it might have been the one cold reading. If the whole
// line is left out, `cells` has those that its row would have had.
pub data Problem { line: Int, reason: Text, cells: List<Text> = [] }

// The line is quoted, since the field that it was pasted into doesn't number its lines.
fn problem_in(line: Int, text: Str, fault: Str, cells: [Text]) -> Problem {
  Problem { line, reason: "{fault} in “{text.first_bytes(200)}”", cells }
}

pub fn Row.problem(self, fault: Str) -> Problem {
  problem_in(@line, @cells.join(" | "), fault, @cells)
}

// What one logger or spreadsheet wrote. Several may be pasted, one under another.
pub data Export {
  // The headings of the cells, which there may be none of.
  names: List<Text> = [],
  rows: List<Row> = [],
  problems: List<Problem> = [],
}

// The order is none if the dates can only be read one way.
pub data Sheet { exports: List<Export> = [], order: DateOrder? = none }

// A line that isn't blank, but has no date and time.
data Undated { number: Int, text: Text, cells: List<Text> }

// An export that's still being read, with all the cells of its line of headings.
data Draft { header: List<Text> = [], export: Export = Export {} }

// Which cells of a line have its date and time.
data Layout { start: Int, count: Int }

// Guesses the order of day and month, unless it's given. `near` is the time of a known reading.
pub fn parse(text: Str, order: DateOrder?, near: Time? = none) -> Sheet {
  lines = text
    .replace("\u{feff}", "")
    .replace("\r\n", "\n")
    .replace("\r", "\n")
    .lines()
    .map(it => Text(it))
  separator = separators.first_where(mark => is_on_most(lines, mark))
  grid = lines.map(line => cells_of(line, separator))
  layout = usual_layout(grid) else return Sheet {}
  guess = guess_order(grid.filter_map(cells => layout.stamp(cells)), near)
  chosen = guess.map(guessed => order else guessed)

  var drafts = List<Draft>(), draft = Draft {}, waiting = List<Undated>()
  for i, cells in grid {
    if cells.is_empty() { continue }
    at = layout.time_of(cells, chosen else :day_first) else {
      joined = if separator is none { join_degrees(cells) } else { cells }
      waiting.push(Undated { number: i + 1, text: lines[i], cells: joined })
      continue
    }

    // Between spaces, a time takes several cells, and its heading may take just one.
    row = Row { line: i + 1, at, cells: layout.others(cells) }
    width = if separator is none { join_degrees(row.cells).size + 1 } else { cells.size }
    if draft.export.rows.is_empty() {
      draft = draft_under(waiting, layout, width)
    } else if draft.start_of_next(waiting, at, layout) is some(start) {
      draft.report(waiting[..start], layout)
      drafts.push(replace(edit draft, draft_under(waiting[start..], layout, width)))
    } else {
      draft.report(waiting, layout)
    }

    waiting.clear()
    draft.export.rows.push(row)
  }

  draft.report(waiting, layout)
  drafts.push(draft)
  Sheet { exports: drafts.map(it => it.aligned(layout, separator)), order: chosen }
}

// Finds the headings among the lines above an export's first row. A full line of them has `width`
// cells or more.
fn draft_under(above: [Undated], layout: Layout, width: Int) -> Draft {
  // These may have lost their time, unless full headings follow them.
  var draft = Draft {}, doubtful = List<Undated>()
  for line in above {
    is_full = line.cells.size >= width
    is_aside = draft.header.size >= width and not (is_full and layout.is_headed(line.cells))
    if looks_like_data(line.cells) {
      draft.report([line], layout)
    } else if is_aside or may_have_readings(line.cells, draft.header) {
      doubtful.push(line)
    } else {
      draft.header = line.cells
      if is_full { doubtful.clear() }
    }
  }

  draft.report(doubtful, layout)
  draft
}

// Which of the lines between two rows begins another export, if one does. Headings may also be
// repeated on each page of one export, but then they're the same, and the times carry on.
fn Draft.start_of_next(self, between: [Undated], next: Time, layout: Layout) -> Int? {
  if between.is_empty() { return none }
  headings = between.find_last_where(line => {
    @header.get(layout.start) is some(title)
      and line.cells.get(layout.start) == title
      and not line.cells.any(is_temperature)
  })

  if headings is some(i) and between[i].cells != @header { return i }
  (first, last) = (@export.rows[0].at, @export.rows[@export.rows.size - 1].at)
  turns_back = (first < last and next < last) or (last < first and last < next)
  if turns_back { headings else (between.size - 1) } else { none }
}

fn Draft.report(edit self, lines: [Undated], layout: Layout) {
  for line in lines {
    // Headings that are repeated on each page hold no readings, even if one of them is "Low".
    cells = if line.cells == @header { [] } else { layout.others(line.cells) }
    @export.problems.push(problem_in(line.number, line.text, "no date and time", cells))
  }
}

fn Draft.aligned(self, layout: Layout, separator: csv.Separator?) -> Export {
  var export = @export
  if separator is none { export.align_words(@header) } else { export.align(layout.others(@header)) }
  export
}

// A row with too many cells probably has a decimal comma, and can't be trusted.
fn Export.align(edit self, names: [Text]) {
  @names = names
  if not names.is_empty() {
    @reject(row => row.cells.size > names.size, "more values than headings")
  }
}

// Between spaces, a missing value leaves no trace, and would shift the rest to other thermometers.
fn Export.align_words(edit self, header: [Text]) {
  if not header.any(title => heads_units(title)) {
    for edit row in @rows { row.cells = join_degrees(row.cells) }
  }

  width = @rows.map(row => row.cells.size).max() else 0
  if header.size - width is 1 | 2 { @names = header.last_items(width) }
  @reject(row => row.cells.size != width, "fewer values than other lines")
}

// Between spaces, "41 °F" is one cell, unless the units have a column.
fn join_degrees(words: [Text]) -> List<Text> {
  words.join(" ").replace(" °", "°").words().list().map(word => Text(word))
}

pub fn heads_units(title: Str) -> Bool { title.lower_ascii() is "unit" | "units" | "scale" }

fn Export.reject(edit self, is_bad: fn(Row) -> Bool, fault: Str) {
  for row in @rows {
    if is_bad(row) { @problems.push(row.problem(fault)) }
  }

  @rows.retain(row => not is_bad(row))
}

fn is_on_most(lines: [Text], mark: u8) -> Bool {
  2 * lines.count(line => line.has(':') and line.has(mark)) > lines.count(line => line.has(':'))
}

fn cells_of(line: Str, separator: csv.Separator?) -> List<Text> {
  mark = separator else return line.replace("< ", "<").words().list().map(word => Text(word))
  rows = csv.rows(line, mark) catch csv.ParseError(_) { return [line] }
  var cells = rows.flatten().map(cell => Text(cell.trim()))
  while cells.last() == "" { cells.pop() }
  cells
}

fn is_temperature(cell: Text) -> Bool { Scale.celsius.parse(cell) is not none }

fn looks_like_data(cells: [Text]) -> Bool {
  has_number = cells.any(is_temperature)
  cells[0].bytes.first()?.is_digit() == true or (has_number and cells.any(cell => cell.has(':')))
}

// A heading may be a thermometer's number, but not one with decimals, or one under another heading.
fn may_have_readings(cells: [Text], header: [Text]) -> Bool {
  cells.any(cell => {
    is_temperature(cell) and (cell.has('.') or cell.has(',') or cells.size == header.size)
  })
}

// The last lines vote, since a logger's export may begin with a preamble that has times in it.
fn usual_layout(grid: [List<Text>]) -> Layout? {
  voters = grid.filter(cells => cells.any(cell => cell.has(':')))
  votes = voters.last_items(30).reversed().filter_map(cells => layout_of(cells))
  votes.max_by(layout => votes.count(vote => vote == layout))
}

// The most cells are tried first, so that a "PM" in a cell of its own isn't left behind.
fn layout_of(cells: [Text]) -> Layout? {
  for start in 0..cells.size {
    for count in reverse 1..=7 {
      layout = Layout { start, count }
      if DateOrder.all.any(order => layout.time_of(cells, order) is not none) { return layout }
    }
  }

  none
}

fn Layout.stamp(self, cells: [Text]) -> Text? { cells.slice(@start, @start + @count)?.join(" ") }

fn Layout.time_of(self, cells: [Text], order: DateOrder) -> Time? {
  wall_clock.parse(try @stamp(cells), order: order)
}

// Headings have a word above the times, unless they only give the units.
fn Layout.is_headed(self, cells: [Text]) -> Bool {
  title = cells.get(@start) else ""
  title.bytes.any(byte => byte is 'a'..='z' | 'A'..='Z' | 128..=255)
    or (cells.any(cell => cell.contains("°")) and not cells.any(is_temperature))
}

fn Layout.others(self, cells: [Text]) -> List<Text> {
  cells.first_items(@start).list() + cells[min(@start + @count, cells.size)..].list()
}

// The right order reads the most dates, and makes a fortnight of them and not a year. A single day
// is as long either way, so it's taken to be the nearer one.
fn guess_order(stamps: [Text], near: Time?) -> DateOrder? {
  readings = DateOrder.all.map(order => stamps.filter_map(it => wall_clock.parse(it, order: order)))
  if readings[0] == readings[1] { return none }
  best = try readings.find_min_by(times => {
    (first, last) = (times.min() else 0, times.max() else 0)
    (-times.size, last - first, (first - (near else first)).abs())
  })

  DateOrder.all[best]
}
