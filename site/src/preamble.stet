// Finds the headings among the lines that have no time. A logger's preamble is skipped, but a line
// that has a reading is reported, even if it's from an export with another separator.
import ./headings { heads_remarks, heads_temperatures, heads_times, is_fault }
import ./layout {
  Layout, Line, has_clock, has_decimals, is_date_or_clock, is_reading, is_temperature,
}

// `unread` has the lines that are to be reported.
pub data Top { header: Line = Line {}, unread: List<Line> = [] }

// For the lines above an export's first row. A full line of headings has `width` cells or more.
pub fn top_of(above: [Line], time: Layout, width: Int) -> Top {
  // These may have lost their time, unless full headings follow them.
  var doubtful = List<Line>()
  var top = Top {}, is_past_preamble = false
  for line in above {
    ways = line.every_way()
    is_full = line.cells.size >= width
    (is_titled, is_dated) = (has_time_heading(ways[0]), ways.any(has_dated_reading))

    // A heading such as "Probe 1" has a figure only if it's cut into words.
    has_figures = has_figure(line) or has_figure(ways[0]) or (not is_full and ways.any(has_figure))
    if has_time_heading_at(line, time) and (is_full or not has_time_heading_at(top.header, time)) {
      top.header = line
      doubtful.clear()
    } else if with_units(top.header, line, time) is some(both) {
      top.header = both
    } else if looks_like_data(line)
        or is_dated
        or (is_past_preamble and has_figures and not is_titled) {
      top.unread.push(line)
    } else if could_replace(line, top.header, time, width) {
      top.header = line
      if is_full { doubtful.clear() }
    } else {
      doubtful.push(line)
    }

    // It ends at the first headings or reading, even if those are another export's.
    if is_titled or is_dated { is_past_preamble = true }
  }

  top.unread.append(doubtful)
  top
}

// Whether a line with no known word for the time may be the headings, in place of `header`.
fn could_replace(line: Line, header: Line, time: Layout, width: Int) -> Bool {
  // A heading may be a thermometer's number, unless it has decimals or is under another heading.
  may_have_readings = line.cells.any(cell => {
    has_decimals(cell) or (is_reading(cell) and line.cells.size == header.cells.size)
  })

  is_as_good = line.cells.size >= width and is_headed(line.cells, time) and has_only_titles(line)
  not may_have_readings and not is_remark(line, time) and (header.cells.size < width or is_as_good)
}

fn is_remark(line: Line, time: Layout) -> Bool {
  heads_remarks(line.cell(time.start)) or is_fault_at(line, time.start)
}

// Between spaces, "Invalid date" is two cells.
fn is_fault_at(line: Line, column: Int) -> Bool {
  is_fault(line.cell(column)) or line.cell(column - 1).lower_ascii().ends_with("invalid")
}

// For the lines between two rows. Returns the position of the last that's a line of headings, and
// those headings with any units.
pub fn headings_among(between: [Line], current: Line, time: Layout) -> (Int, Line)? {
  i = try between.find_last_where(line => heads_export(line, current, time))
  (i, with_units(between[i], between.get(i + 1) else Line {}, time) else between[i])
}

// With no known word for the time, it's told from a remark by having the word that the `current`
// headings have, by one such as "Logger time", or by naming only shelves or temperatures.
pub fn heads_export(line: Line, current: Line, time: Layout) -> Bool {
  if has_time_heading_at(line, time) { return true }
  title = line.cell(time.start)
  if is_remark(line, time) or not has_only_titles(line) { return false }
  if current.cells.get(time.start) == title { return has_letters(title) or not has_figure(line) }
  others = time.others(line.cells)
  is_over_times = headings.ends_with_time(title) and not has_figure(line)
  names_shelves = has_letters(title) and others.all(heads_temperatures)
  line.has_separator()
    and (has_time_heading(line.every_way()[0])
      or (not others.is_empty() and (is_over_times or names_shelves)))
}

// The headings with the units from the line under them, if that's what it has.
fn with_units(header: Line, below: Line, time: Layout) -> Line? {
  is_units = has_time_heading_at(header, time)
    and below.cells.any(headings.is_scale)
    and not below.every_way().any(has_figure)
    and (header.has_separator() or below.cells.size == header.cells.size)
  if not is_units { return none }

  var both = header
  for column, edit title in both.cells {
    unit = below.cell(column)
    if headings.is_scale(unit) or unit.has('%') { title.add(" {unit}") }
  }

  if not header.has_separator() { both.text = both.cells.join(" ") }
  both
}

// Headings have a word above the times, unless they only give the units.
fn is_headed(cells: [Text], time: Layout) -> Bool {
  has_letters(cells.get(time.start) else "")
    or (cells.any(cell => cell.contains("°")) and not cells.any(is_temperature))
}

fn has_letters(text: Str) -> Bool {
  text.bytes.any(byte => byte is 'a'..='z' | 'A'..='Z' | 128..=255)
}

// Unlike "Time zone,UTC" or "Date,2026-11-01" in a preamble, or "Invalid date 4" between spaces.
fn has_time_heading(line: Line) -> Bool {
  column = line.cells.find_where(heads_times) else return false
  column + 1 < line.cells.size and not is_fault_at(line, column) and has_only_titles(line)
}

fn has_time_heading_at(line: Line, time: Layout) -> Bool {
  heads_times(line.cell(time.start))
    and line.cells.size > 1
    and has_only_titles(line)
    and not is_remark(line, time)
}

fn has_only_titles(line: Line) -> Bool {
  line.cells.all(cell => heads_times(cell) or not (has_decimals(cell) or is_date_or_clock(cell)))
}

fn has_figure(line: Line) -> Bool { line.cells.any(cell => is_reading(cell) or has_clock(cell)) }

fn looks_like_data(line: Line) -> Bool {
  line.cells[0].bytes.first()?.is_digit() == true
    or (line.cells.any(is_temperature) and line.cells.any(cell => cell.has(':')))
    or (line.cells.any(has_decimals) and not has_letters(line.text))
}

// If the time can't be read, a whole number before it may be part of the date. One that's some way
// after a date alone is more likely from a title, such as "Trial of 2026-11-02 at dial 3".
fn has_dated_reading(line: Line) -> Bool {
  if layout.layout_of(line.cells) is some(time) { return time.others(line.cells).any(is_reading) }
  when = line.cells.find_where(is_date_or_clock) else return false
  after = line.cells[when + 1..]
  line.cells.any(has_decimals)
    or (if line.cells.any(has_clock) { after } else { after.first_items(1) }).any(is_reading)
}
