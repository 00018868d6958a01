// Splits a pasted line into cells, and finds the ones that have its date and time.
import csv
import ./temperature { Scale }
import ./wall_clock { DateOrder, Time }

// A comma comes last, since it may be a decimal mark between the others.
pub const separators: List<csv.Separator> = ['\t', ';', ',']

// The empty cells at the end of a line are left off, but `width` counts them.
pub data Line { number: Int = 0, text: Text = "", cells: List<Text> = [], width: Int = 0 }

// With no separator, the cells are the words.
pub fn Line.new(number: Int, text: Str, separator: csv.Separator?) -> Line {
  var cells = cells_of(text, separator)
  width = cells.size
  while cells.last() == "" { cells.pop() }
  Line { number, text, cells, width }
}

// The line as each separator that's in it would cut it, and last as spaces would.
pub fn Line.every_way(self) -> List<Line> {
  var ways = separators.filter(mark => @text.has(mark)).map(mark => Line(@number, @text, mark))
  ways.push(Line(@number, @text, none))
  ways
}

pub fn Line.has_separator(self) -> Bool { separators.any(mark => @text.has(mark)) }

pub fn Line.cell(self, column: Int) -> Str { @cells.get(column) else "" }

fn cells_of(line: Str, separator: csv.Separator?) -> List<Text> {
  mark = separator else return line.replace("< ", "<").words().list().map(word => Text(word))
  rows = csv.rows(line, mark) catch csv.ParseError(_) { return [line] }
  rows.flatten().map(cell => Text(cell.trim()))
}

// Between spaces, "41 °F" is one cell, unless the units have a column.
pub fn join_degrees(words: [Text]) -> List<Text> {
  words.join(" ").replace(" °", "°").words().list().map(word => Text(word))
}

pub fn is_temperature(cell: Str) -> Bool { Scale.celsius.parse(cell) is not none }

pub fn is_below_scale(text: Str) -> Bool {
  (word, _) = text.cut_text("°")
  word.trim().lower_ascii() is "lo" | "low" or text.starts_with("<")
}

pub fn is_reading(cell: Str) -> Bool { is_temperature(cell) or is_below_scale(cell) }

pub fn has_decimals(cell: Str) -> Bool { is_temperature(cell) and (cell.has('.') or cell.has(',')) }

// It has something like "9:05", whether or not that can be read as a time.
pub fn has_clock(cell: Str) -> Bool {
  for i in 1..cell.size - 1 {
    if cell[i] == ':' and cell[i - 1].is_digit() and cell[i + 1].is_digit() { return true }
  }

  false
}

pub fn is_date_or_clock(cell: Str) -> Bool {
  has_clock(cell)
    or DateOrder.all.any(order => wall_clock.parse("{cell} 0:00", order: order) is not none)
}

pub fn has_temperatures(lines: [Line], column: Int) -> Bool {
  lines.any(line => is_temperature(line.cell(column)))
}

pub fn most_cells(lines: [Line]) -> Int { lines.map(line => line.cells.size).max() else 0 }

// Which cells of a line have its date and time.
pub data Layout { start: Int, count: Int }

// The last lines vote, since a logger's export may begin with a preamble that has times in it.
pub fn usual(lines: [Line]) -> Layout? {
  var votes = List<Layout>(), voters = 0
  for line in reverse lines {
    if not line.cells.any(cell => cell.has(':')) { continue }
    if layout_of(line.cells) is some(vote) { votes.push(vote) }
    voters += 1
    if voters == 30 { break }
  }

  votes.max_by(layout => votes.count(vote => vote == layout))
}

// The most cells are tried first, so that a "PM" in a cell of its own isn't left behind.
pub fn layout_of(cells: [Text]) -> Layout? {
  for start in 0..cells.size {
    for count in reverse 1..=7 {
      layout = Layout { start, count }
      if DateOrder.all.any(order => layout.time_of(cells, order) is not none) { return layout }
    }
  }

  none
}

pub fn Layout.end(self) -> Int { @start + @count }

pub fn Layout.has(self, column: Int) -> Bool { @start <= column < @end() }

pub fn Layout.stamp(self, cells: [Text]) -> Text? { cells.slice(@start, @end())?.join(" ") }

pub fn Layout.time_of(self, cells: [Text], order: DateOrder) -> Time? {
  wall_clock.parse(try @stamp(cells), order: order)
}

pub fn Layout.others(self, cells: [Text]) -> List<Text> {
  cells.first_items(@start).list() + cells[min(@end(), cells.size)..].list()
}
