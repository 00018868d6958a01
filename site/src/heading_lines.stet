// Finds an export's headings among the lines that have no time. They may be above its first row,
// under a logger's preamble, or between two rows, where they may begin another export.
//
// `look_of` says what a line shows by itself. If that leaves it open, its place decides.
import ./headings { heads_remarks, heads_temperatures, heads_times, is_fault }
import ./layout {
  Layout, Line, has_clock, has_decimals, has_digit, is_date_or_clock, is_reading, is_temperature,
}

type Look =
  // It has only titles, with a known word over the times.
  | headings
  // It has only titles, but no such word. It may be headings in another language.
  | titles
  // It has a date, a time or decimals, as "Date,2026-11-01" in a preamble does.
  | figures
  // It has something like "Note" or "Invalid date" where the time should be.
  | remark

// For an export whose times start in this column.
fn look_of(line: Line, column: Int) -> Look {
  title = line.cell(column)

  // Between spaces, "Invalid date" is two cells.
  if heads_remarks(title)
      or is_fault(title)
      or line.cell(column - 1).lower_ascii().ends_with("invalid") {
    return :remark
  }

  if line.cells.any(is_never_title) { return :figures }

  if line.cells.size > 1 and heads_times(title) { :headings } else { :titles }
}

// A whole number may be a thermometer's. Most titles have no digit, which is much the quickest
// test.
fn is_never_title(cell: Str) -> Bool {
  has_digit(cell) and (has_decimals(cell) or is_date_or_clock(cell)) and not heads_times(cell)
}

// It's the headings of an export that may be laid out another way. `own_way` is the line as its own
// separator cuts it.
fn heads_any_export(own_way: Line) -> Bool {
  column = own_way.cells.find_where(heads_times) else return false
  column + 1 < own_way.cells.size and look_of(own_way, column) == :headings
}

// The headings with the units from the line under them, if that's what it has.
fn with_line_of_units(header: Line, below: Line) -> Line? {
  is_units = below.cells.any(headings.is_scale)
    and not below.every_way().any(has_figure)
    and (header.has_separator() or below.cells.size == header.cells.size)
  if not is_units { return none }

  var both = header
  for column, edit title in both.cells {
    unit = below.cell(column)
    if headings.is_scale(unit) or unit.has('%') { title.add(" {unit}") }
  }

  if not header.has_separator() { both.text = both.cells.join(" ") }
  both
}

// Above the first row.

// `unread` has the lines that are to be reported.
pub data Top { header: Line, unread: List<Line> }

// What the lines so far have shown. The preamble ends at the first headings or reading, even if
// those are another export's.
data Search {
  time: Layout,
  width: Int,
  header: Line = Line {},
  header_look: Look = :titles,
  is_past_preamble: Bool = false,
}

// What a line shows by itself. It may be from an export with another separator, so `ways` has it
// cut by each.
data Clues { look: Look, ways: List<Line>, heads_any_export: Bool, has_dated_reading: Bool }

type Role = headings | units(both: Line) | readings | stand_in | unknown

// The preamble is skipped, but a line that has a reading is reported. A full line of headings has
// `width` cells or more.
pub fn above_rows(lines: [Line], time: Layout, width: Int) -> Top {
  var search = Search { time, width }, unread = List<Line>()

  // These may have lost their time, unless headings follow and show them to be the preamble.
  var doubtful = List<Line>()
  for line in lines {
    clues = clues_in(line, time)
    match search.role_of(line, clues) {
      :headings => {
        (search.header, search.header_look) = (line, clues.look)
        doubtful.clear()
      }
      :units(both) => (search.header, search.header_look) = (both, look_of(both, time.start))
      :readings => unread.push(line)
      :stand_in => {
        (search.header, search.header_look) = (line, clues.look)
        if search.is_full(line) { doubtful.clear() }
      }
      :unknown => doubtful.push(line)
    }

    if clues.heads_any_export or clues.has_dated_reading { search.is_past_preamble = true }
  }

  unread.append(doubtful)
  Top { header: search.header, unread }
}

fn clues_in(line: Line, time: Layout) -> Clues {
  ways = line.every_way()
  Clues {
    look: look_of(line, time.start),
    heads_any_export: heads_any_export(ways[0]),
    has_dated_reading: ways.any(has_dated_reading),
    ways,
  }
}

// The surest role is tried first. Known headings come before readings, since "Time,1,2" has figures
// too. A stand-in is only a guess, so it comes last, where it can't swallow units or a reading.
fn Search.role_of(self, line: Line, clues: Clues) -> Role {
  is_headed = @header_look == :headings
  if clues.look == :headings and (@is_full(line) or not is_headed) { return :headings }
  if is_headed and with_line_of_units(@header, line) is some(both) { return :units(both) }
  if @has_readings(line, clues) { return :readings }
  if @can_stand_in(line, clues.look) { :stand_in } else { :unknown }
}

fn Search.is_full(self, line: Line) -> Bool { line.cells.size >= @width }

// A preamble has figures of its own, such as "Interval,5". After it, any figure may be a reading.
fn Search.has_readings(self, line: Line, clues: Clues) -> Bool {
  if clues.has_dated_reading or looks_like_data(line) { return true }
  if not @is_past_preamble or clues.heads_any_export { return false }

  // A heading such as "Probe 1" has a figure only if it's cut into words.
  has_figure(line)
    or has_figure(clues.ways[0])
    or (not @is_full(line) and clues.ways.any(has_figure))
}

// Whether a line that isn't plainly the headings may be taken for them, in place of those so far.
fn Search.can_stand_in(self, line: Line, look: Look) -> Bool {
  // A heading may be a thermometer's number, unless it has decimals or is under another heading.
  may_have_readings = line.cells.any(cell => {
    has_decimals(cell) or (is_reading(cell) and line.cells.size == @header.cells.size)
  })

  if look == :remark or may_have_readings { return false }
  if not @is_full(@header) { return true }

  // To replace a full line it has to be as good, with a word over the times or else only units.
  @is_full(line)
    and look != :figures
    and (has_letters(line.cell(@time.start))
      or (line.cells.any(cell => cell.contains("°")) and not line.cells.any(is_temperature)))
}

fn looks_like_data(line: Line) -> Bool {
  line.cells[0].bytes.first()?.is_digit() == true
    or (line.cells.any(is_temperature) and line.cells.any(cell => cell.has(':')))
    or (line.cells.any(has_decimals) and not has_letters(line.text))
}

// If the time can't be read, a whole number before it may be part of the date. One that's some way
// after a date alone is more likely from a title, such as "Trial of 2026-11-02 at dial 3".
fn has_dated_reading(line: Line) -> Bool {
  if layout.layout_of(line.cells) is some(time) { return time.others(line.cells).any(is_reading) }
  when = line.cells.find_where(is_date_or_clock) else return false
  after = line.cells[when + 1..]
  line.cells.any(has_decimals)
    or (if line.cells.any(has_clock) { after } else { after.first_items(1) }).any(is_reading)
}

// Between rows.

// Returns the position of the last line that's headings, and those headings with any units.
pub fn between_rows(lines: [Line], current: Line, time: Layout) -> (Int, Line)? {
  i = try lines.find_last_where(line => heads_next_rows(line, current, time))
  if look_of(lines[i], time.start) != :headings { return (i, lines[i]) }
  (i, with_line_of_units(lines[i], lines.get(i + 1) else Line {}) else lines[i])
}

// They may be another export's headings, or the `current` ones again on a new page.
pub fn heads_next_rows(line: Line, current: Line, time: Layout) -> Bool {
  match look_of(line, time.start) {
    :headings => true
    :titles => is_more_than_remark(line, current, time)
    :figures | :remark => false
  }
}

// With no known word for the time, it's told from a remark by having the word that the `current`
// headings have, by one such as "Logger time", or by naming only shelves or temperatures.
fn is_more_than_remark(line: Line, current: Line, time: Layout) -> Bool {
  title = line.cell(time.start)
  if current.cells.get(time.start) == title { return has_letters(title) or not has_figure(line) }
  others = time.others(line.cells)
  is_over_times = headings.ends_with_time(title) and not has_figure(line)
  names_shelves = has_letters(title) and others.all(heads_temperatures)
  line.has_separator()
    and (heads_any_export(line.every_way()[0])
      or (not others.is_empty() and (is_over_times or names_shelves)))
}

fn has_figure(line: Line) -> Bool { line.cells.any(cell => is_reading(cell) or has_clock(cell)) }

fn has_letters(text: Str) -> Bool {
  text.bytes.any(byte => byte is 'a'..='z' | 'A'..='Z' | 128..=255)
}
