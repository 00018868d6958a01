// Splits pasted text into rows, each with a time and its other cells.
import csv
import ./alignment
import ./headings
import ./layout { Layout, Line, is_temperature, join_degrees }
import ./preamble
import ./wall_clock { DateOrder, Time }

pub data Row { line: Int, at: Time, cells: List<Text> }

// Whatever can't be read is reported, since it might have been the one cold reading. If the whole
// line is left out, `cells` has those that its row would have had.
pub data Problem { line: Int, reason: Text, cells: List<Text> = [] }

// The line is quoted, since the field that it was pasted into doesn't number its lines.
fn problem_in(line: Int, text: Str, fault: Str, cells: [Text]) -> Problem {
  Problem { line, reason: "{fault} in “{text.first_bytes(200)}”", cells }
}

pub fn Row.problem(self, fault: Str) -> Problem {
  problem_in(@line, @cells.join(" | "), fault, @cells)
}

// What one logger or spreadsheet wrote. Several may be pasted, one under another.
pub data Export {
  // The headings of the cells, which there may be none of.
  names: List<Text> = [],
  rows: List<Row> = [],
  problems: List<Problem> = [],
}

// Why none of a paste is read: a reading might have been taken for another thermometer's.
pub type Refusal = unmatched_headings(Line)

pub fn Refusal.message(self) -> Text {
  match self {
    :unmatched_headings(line) =>
      "The headings on line {line.number} don't match the columns under them: "
        + "“{line.text.first_bytes(200)}”. Give each column one heading, with “Time” over the times. "
        + "Between spaces, make each one word."
  }
}

// The order is none if the dates can only be read one way. A sheet that's refused has no exports.
pub data Sheet { exports: List<Export> = [], order: DateOrder? = none, refusal: Refusal? = none }

// An export that's still being read. `undated` has the lines that are to be reported.
data Draft { header: Line = Line {}, dated: List<Line> = [], undated: List<Line> = [] }

// How a paste's lines are read.
data Format { separator: csv.Separator?, time: Layout, order: DateOrder }

// Guesses the order of day and month, unless it's given. `near` is the time of a known reading.
pub fn parse(text: Str, order: DateOrder?, near: Time? = none) -> Sheet {
  plain = text.replace("\u{feff}", "").replace("\r\n", "\n").replace("\r", "\n")
  texts = plain.lines()
  separator = layout.separators.first_where(mark => is_on_most(texts, mark))
  var lines = List.filled_by(texts.size, i => Line(i + 1, texts[i], separator))
  lines.retain(line => not line.cells.is_empty())

  time = layout.usual(lines) else return Sheet {}
  guess = guess_order(lines.filter_map(line => time.stamp(line.cells)), near)
  chosen = guess.map(guessed => order else guessed)
  format = Format { separator, time, order: chosen else :day_first }
  exports = drafts_of(lines, format).map(draft => draft.finish(format)) catch refusal {
    return Sheet { refusal }
  }

  Sheet { exports, order: chosen }
}

fn is_on_most(lines: [Str], mark: u8) -> Bool {
  2 * lines.count(line => line.has(':') and line.has(mark)) > lines.count(line => line.has(':'))
}

fn drafts_of(take lines: List<Line>, format: Format) -> List<Draft> {
  var drafts = List<Draft>(), draft = Draft {}, waiting = List<Line>()
  time = format.time
  for line in take lines {
    if time.time_of(line.cells, format.order) is none {
      cells = if format.separator is none { join_degrees(line.cells) } else { line.cells }
      waiting.push(Line { ..line, cells })
      continue
    }

    if draft.dated.is_empty() {
      draft = draft_under(waiting, line, time, format)
    } else if draft.start_of_next(waiting, line, time, format) is some(start) {
      draft.undated.extend(waiting[..start])
      drafts.push(replace(edit draft, draft_under(waiting[start..], line, time, format)))
    } else {
      draft.undated.extend(waiting)
    }

    waiting.clear()
    draft.dated.push(line)
  }

  draft.undated.extend(waiting)
  drafts.push(draft)
  drafts
}

// Finds the headings among the lines above an export's first row.
fn draft_under(above: [Line], first: Line, time: Layout, format: Format) -> Draft {
  // Between spaces, a time takes several cells, and its heading may take just one.
  width = if format.separator is none {
    join_degrees(time.others(first.cells)).size + 1
  } else {
    first.cells.size
  }

  top = preamble.top_of(above, time, width)
  Draft { header: top.header, undated: top.unread }
}

// Which of the lines between two rows begins another export, if one does. Headings may also be
// repeated on each page of one export, but then they're the same, and the times carry on.
fn Draft.start_of_next(self, between: [Line], next: Line, time: Layout, format: Format) -> Int? {
  if between.is_empty() { return none }
  found = preamble.headings_among(between, @header, time)
  if found is some((start, header)) and header.cells != @header.cells { return start }
  if @turns_back(next, time, format.order) != true { return none }
  found?.0 else (between.size - 1)
}

fn Draft.turns_back(self, next: Line, time: Layout, order: DateOrder) -> Bool? {
  first = try time.time_of(@dated[0].cells, order)
  last = try time.time_of(@dated[@dated.size - 1].cells, order)
  at = try time.time_of(next.cells, order)
  (first < last and at < last) or (last < first and last < at)
}

fn Draft.finish(self, format: Format) -> Export fails Refusal {
  is_spaced = format.separator is none
  var lines = @dated
  if is_spaced and not @header.cells.any(title => headings.heads_units(title)) {
    for edit line in lines { line.cells = join_degrees(line.cells) }
  }

  time = layout.usual(lines) else format.time
  titles = @titles(lines, [time], is_spaced)
  var export = Export { names: time.others(titles) }
  for line in @undated { export.report(line, @header, time) }
  for line in lines {
    at = time.time_of(line.cells, format.order) else {
      export.report(line, @header, time)
      continue
    }

    cells = time.others(line.cells)
    if line.width == time.end()
        and not cells.any(is_temperature)
        and may_end_in_reading(line.cell(time.end() - 1)) {
      export.problems.push(problem_in(line.number, line.text, "no separator after the time", []))
    } else {
      export.rows.push(Row { line: line.number, at, cells })
    }
  }

  // Its readings may be joined to other cells, by a separator that isn't the paste's.
  if not export.rows.any(row => row.cells.any(layout.is_reading)) {
    export.reject(row => row.cells.any(cell => cell.bytes.any(it => it.is_digit())), "no temperature")
  }

  if is_spaced {
    // A missing value leaves no trace, and would shift the rest to other thermometers.
    width = layout.most_cells(lines) - time.count
    export.reject(row => row.cells.size != width, "fewer values than other lines")
  } else if not export.names.is_empty() {
    // A row with too many cells probably has a decimal comma, and can't be trusted.
    width = export.names.size
    export.reject(row => row.cells.size > width, "more values than headings")
  }

  export
}

// In "12:00:00.4" and "12:00-2", what looks like a fraction or a zone may be a temperature.
fn may_end_in_reading(stamp: Str) -> Bool {
  end = stamp.cut_last(':').1 else return false
  (end.has('.') or end.has('-')) and end.bytes.last()?.is_digit() == true
}

// The heading of each cell, if there are headings.
fn Draft.titles(self, lines: [Line], times: [Layout], is_spaced: Bool) -> List<Text> fails Refusal {
  if @header.cells.is_empty() { return [] }
  titles = if is_spaced {
    alignment.between_spaces(@header, lines, times)
  } else {
    alignment.between_separators(@header, lines, times)
  }

  // A line of a preamble may have a time, and then the line above it heads no readings.
  if titles is none and not lines.any(line => line.cells.any(it => is_temperature(it))) {
    return []
  }

  titles else fail Refusal.unmatched_headings(@header)
}

fn Export.report(edit self, line: Line, header: Line, time: Layout) {
  // Headings that are repeated on each page hold no readings, even if one of them is "Low".
  cells = if preamble.heads_export(line, header, time) { [] } else { time.others(line.cells) }
  is_dated = line.every_way().any(way => layout.layout_of(way.cells) is not none)
  fault = if is_dated { "another layout or separator" } else { "no date and time" }
  @problems.push(problem_in(line.number, line.text, fault, cells))
}

fn Export.reject(edit self, is_bad: fn(Row) -> Bool, fault: Str) {
  for row in @rows {
    if is_bad(row) { @problems.push(row.problem(fault)) }
  }

  @rows.retain(row => not is_bad(row))
}

// The right order reads the most dates, and makes a fortnight of them and not a year. A single day
// is as long either way, so it's taken to be the nearer one.
fn guess_order(stamps: [Text], near: Time?) -> DateOrder? {
  readings = DateOrder.all.map(order => stamps.filter_map(it => wall_clock.parse(it, order: order)))
  if readings[0] == readings[1] { return none }
  best = try readings.find_min_by(times => {
    (first, last) = (times.min() else 0, times.max() else 0)
    (-times.size, last - first, (first - (near else first)).abs())
  })

  DateOrder.all[best]
}
