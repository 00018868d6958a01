// Sorts out the lines above an export's first row. A logger's preamble is skipped, but a line that
// has a reading is reported, even if it's from an export with another separator.
import ./headings { heads_times }
import ./layout {
  Layout, Line, has_clock, has_decimals, is_date_or_clock, is_reading, is_temperature,
}

// `unread` has the lines that are to be reported.
pub data Top { header: Line = Line {}, unread: List<Line> = [] }

// A full line of headings has `width` cells or more.
pub fn top_of(above: [Line], time: Layout, width: Int) -> Top {
  // These may have lost their time, unless full headings follow them.
  var doubtful = List<Line>()
  var top = Top {}, is_past_preamble = false
  for line in above {
    ways = line.every_way()
    is_full = line.cells.size >= width
    is_aside = top.header.cells.size >= width and not (is_full and is_headed(line.cells, time))
    is_titled = has_time_heading(ways[0])

    // A heading such as "Probe 1" has a figure only if it's cut into words.
    has_figures = has_figure(line) or has_figure(ways[0]) or (not is_full and ways.any(has_figure))
    if looks_like_data(line)
        or ways.any(has_dated_reading)
        or (is_past_preamble and has_figures and not is_titled) {
      top.unread.push(line)
    } else if is_aside or may_have_readings(line.cells, top.header.cells) {
      doubtful.push(line)
    } else {
      top.header = line
      if is_full { doubtful.clear() }
    }

    // It ends at the first headings or reading, even if those are another export's.
    if is_titled or not top.unread.is_empty() { is_past_preamble = true }
  }

  top.unread.append(doubtful)
  top
}

// Headings have a word above the times, unless they only give the units.
fn is_headed(cells: [Text], time: Layout) -> Bool {
  has_letters(cells.get(time.start) else "")
    or (cells.any(cell => cell.contains("°")) and not cells.any(is_temperature))
}

fn has_letters(text: Str) -> Bool {
  text.bytes.any(byte => byte is 'a'..='z' | 'A'..='Z' | 128..=255)
}

// Unlike "Time zone,UTC" or "Date,2026-11-01" in a preamble, or "Invalid date 4" between spaces.
fn has_time_heading(line: Line) -> Bool {
  column = line.cells.find_where(heads_times) else return false
  is_mid_phrase = column > 0 and not layout.separators.any(mark => line.text.has(mark))
  column + 1 < line.cells.size
    and not (is_mid_phrase and line.cells.any(is_reading))
    and line.cells.all(cell => heads_times(cell) or not (has_decimals(cell) or is_date_or_clock(cell)))
}

fn has_figure(line: Line) -> Bool { line.cells.any(cell => is_reading(cell) or has_clock(cell)) }

fn looks_like_data(line: Line) -> Bool {
  line.cells[0].bytes.first()?.is_digit() == true
    or (line.cells.any(is_temperature) and line.cells.any(cell => cell.has(':')))
    or (line.cells.any(has_decimals) and not has_letters(line.text))
}

// If the time can't be read, a whole number before it may be part of the date.
fn has_dated_reading(line: Line) -> Bool {
  if layout.layout_of(line.cells) is some(time) { return time.others(line.cells).any(is_reading) }
  when = line.cells.find_where(is_date_or_clock) else return false
  line.cells[when + 1..].any(is_reading) or line.cells.any(has_decimals)
}

// A heading may be a thermometer's number, but not one with decimals, or one under another heading.
fn may_have_readings(cells: [Text], header: [Text]) -> Bool {
  cells.any(cell => has_decimals(cell) or (is_reading(cell) and cells.size == header.size))
}
