// Splits a pasted line into cells, and finds the ones that have its date and time.
import csv
import ./temperature { Scale }
import ./wall_clock { DateOrder, Time }

// A comma comes last, since it may be a decimal mark between the others.
pub const separators: List<csv.Separator> = ['\t', ';', ',']

// A cell that has one of these has no reading, and isn't reported.
pub const blanks: List<Text> = ["", "-", "--"]

// The empty cells at the end of a line are left off, but `width` counts them.
pub data Line { number: Int = 0, text: Text = "", cells: List<Text> = [], width: Int = 0 }

// With no separator, the cells are the words.
pub fn Line.new(number: Int, text: Str, separator: csv.Separator?) -> Line {
  var cells = cells_of(text, separator)
  width = cells.size
  while cells.last() == "" { cells.pop() }
  Line { number, text, cells, width }
}

// The line as each separator that's in it would cut it, and last as spaces would.
pub fn Line.every_way(self) -> List<Line> {
  var ways = separators.filter(mark => @text.has(mark)).map(mark => Line(@number, @text, mark))
  ways.push(Line(@number, @text, none))
  ways
}

pub fn Line.has_separator(self) -> Bool { separators.any(mark => @text.has(mark)) }

pub fn Line.cell(self, column: Int) -> Str { @cells.get(column) else "" }

fn cells_of(line: Str, separator: csv.Separator?) -> List<Text> {
  mark = separator else return line.replace("< ", "<").words().list().map(word => Text(word))
  rows = csv.rows(line, mark) catch csv.ParseError(_) { return [line] }
  rows.flatten().map(cell => Text(cell.trim()))
}

pub fn is_temperature(cell: Str) -> Bool { Scale.celsius.parse(cell) is not none }

pub fn is_below_scale(text: Str) -> Bool {
  (word, _) = text.cut_text("°")
  word.trim().lower_ascii() is "lo" | "low" or text.starts_with("<")
}

pub fn is_reading(cell: Str) -> Bool { is_temperature(cell) or is_below_scale(cell) }

pub fn has_digit(cell: Str) -> Bool { cell.bytes.any(byte => byte.is_digit()) }

pub fn has_decimals(cell: Str) -> Bool { is_temperature(cell) and (cell.has('.') or cell.has(',')) }

// It has something like "9:05", whether or not that can be read as a time.
pub fn has_clock(cell: Str) -> Bool {
  for i in 1..cell.size - 1 {
    if cell[i] == ':' and cell[i - 1].is_digit() and cell[i + 1].is_digit() { return true }
  }

  false
}

pub fn is_date_or_clock(cell: Str) -> Bool {
  has_clock(cell)
    or DateOrder.all.any(order => wall_clock.parse("{cell} 0:00", order: order) is not none)
}

pub fn has_temperatures(lines: [Line], column: Int) -> Bool {
  lines.any(line => is_temperature(line.cell(column)))
}

pub fn most_cells(lines: [Line]) -> Int { lines.map(line => line.cells.size).max() else 0 }

// Which cells of a line have its date and time.
pub data Layout { start: Int, count: Int }

pub fn usual(lines: [Line]) -> Layout? {
  elected(lines, line => line.cells.any(cell => cell.has(':')), line => layout_of(line.cells))
}

// The usual time and those that share a line with it, from left to right.
pub fn with_further(first: Layout, lines: [Line]) -> List<Layout> {
  var times: List<Layout> = [first]
  for column in 0..most_cells(lines) {
    if times.any(time => time.has(column)) { continue }
    further = elected(
      lines,
      line => has_clock(line.cell(column)) and first.is_in(line.cells),
      line => layout_around(column, line.cells, times),
    )
    if further is some(time) { times.push(time) }
  }

  times.sorted_by(time => time.start)
}

// That's enough to outvote a few damaged lines, without trying every line of a long paste.
const most_voters = 30

// The last lines vote, since a logger's export may begin with a preamble that has times in it.
fn elected(lines: [Line], can_vote: fn(Line) -> Bool, vote_of: fn(Line) -> Layout?) -> Layout? {
  var votes = List<Layout>(), voters = 0
  for line in reverse lines {
    if not can_vote(line) { continue }
    if vote_of(line) is some(vote) { votes.push(vote) }
    voters += 1
    if voters == most_voters { break }
  }

  votes.max_by(layout => votes.count(vote => vote == layout))
}

pub fn layout_of(cells: [Text]) -> Layout? { first_layout(cells, _ => true) }

// The readings in "4,5,60,0:05" aren't a date.
fn layout_around(column: Int, cells: [Text], taken: [Layout]) -> Layout? {
  first_layout(cells, layout => {
    layout.has(column)
      and taken.all(time => time.end() <= layout.start or layout.end() <= time.start)
      and (layout.start == column or not cells[layout.start..column].all(is_temperature))
  })
}

// Between spaces, "Mon 2 Nov 2026 2:05 p. m." is as long as a time gets.
const most_time_cells = 7

// The most cells are tried first, so that a "PM" in a cell of its own isn't left behind. An empty
// cell beside a time is some other column's.
fn first_layout(cells: [Text], is_allowed: fn(Layout) -> Bool) -> Layout? {
  for start in 0..cells.size {
    for count in reverse 1..=min(most_time_cells, cells.size - start) {
      layout = Layout { start, count }
      if cells[start].is_empty() or cells[start + count - 1].is_empty() { continue }
      if is_allowed(layout) and layout.is_in(cells) { return layout }
    }
  }

  none
}

fn Layout.is_in(self, cells: [Text]) -> Bool {
  DateOrder.all.any(order => @time_of(cells, order) is not none)
}

// It's on a few damaged lines, in a column that others have their readings in.
pub fn Layout.is_among_temperatures(self, lines: [Line]) -> Bool {
  lines.count(line => is_temperature(line.cell(@start)) and not @is_in(line.cells))
    > lines.count(line => @stamp(line.cells) is some(stamp) and has_clock(stamp))
}

pub fn Layout.end(self) -> Int { @start + @count }

pub fn Layout.has(self, column: Int) -> Bool { @start <= column < @end() }

pub fn Layout.stamp(self, cells: [Text]) -> Text? { cells.slice(@start, @end())?.join(" ") }

pub fn Layout.time_of(self, cells: [Text], order: DateOrder) -> Time? {
  wall_clock.parse(try @stamp(cells), order: order)
}

pub fn Layout.others(self, cells: [Text]) -> List<Text> {
  cells.first_items(@start).list() + cells[min(@end(), cells.size)..].list()
}
