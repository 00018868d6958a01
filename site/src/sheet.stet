// Splits pasted text into rows, each with a time and its other cells.
//
// The lines are cut into cells and their times are found (`layout`). They're gathered into a draft
// under each line of headings (`heading_lines`). A draft's headings are matched to its columns
// (`alignment`), and it gives one export, or several that are side by side (`adjacent_exports`).
import ./adjacent_exports { Share }
import ./heading_lines
import ./layout { Layout, Line, is_temperature }
import ./spacing { Separated, Spaced, Spacing }
import ./wall_clock { DateOrder, Time }

pub data Row { line: Int, at: Time, cells: List<Text> }

// Whatever can't be read is reported, since it might have been the one cold reading. If the whole
// line is reported, `cells` has those that its row would have had.
pub data Problem { line: Int, reason: Text, cells: List<Text> = [] }

// The line is quoted, since the field that it was pasted into doesn't number its lines.
fn problem_in(line: Int, text: Str, fault: Str, cells: [Text]) -> Problem {
  Problem { line, reason: "{fault} in “{text.first_bytes(200)}”", cells }
}

pub fn Row.problem(self, fault: Str) -> Problem {
  problem_in(@line, @cells.join(" | "), fault, @cells)
}

// What one logger or spreadsheet wrote. Several may be pasted, one under another or side by side.
pub data Export {
  // The headings of the cells, which there may be none of.
  names: List<Text> = [],
  rows: List<Row> = [],
  problems: List<Problem> = [],
}

// Why none of a paste is read: a reading might have been given another's name or time.
pub type Refusal = unmatched_headings(Line) | unclear_times(line: Int)

pub fn Refusal.message(self) -> Text {
  match self {
    :unmatched_headings(line) =>
      "The headings on line {line.number} don't match the columns under them: "
        + "“{line.text.first_bytes(200)}”. Give each column one heading, with “Time” over the times. "
        + "Between spaces, make each one word."
    :unclear_times(line) => "Line {line} has several times, and doesn't show which are whose. "
      + "Put each column of times just before its own temperatures, or paste each export by itself."
  }
}

// The order is none if the dates can only be read one way. A sheet that's refused has no exports.
pub data Sheet { exports: List<Export> = [], order: DateOrder? = none, refusal: Refusal? = none }

// An export that's still being read. `stamps` has the first time on each of the `dated` lines, and
// `undated` has the lines that are to be reported.
data Draft {
  header: Line = Line {},
  dated: List<Line> = [],
  stamps: List<Stamp> = [],
  undated: List<Line> = [],
}

data Stamp { cells: Layout, at: Time }

// How a paste's lines are read. A line is dated if it has any of the `times`.
data Format<S> { spacing: S, times: List<Layout>, order: DateOrder }

// What a draft's cells are. There's a title for each, or there are none.
data Columns { titles: List<Text>, shares: List<Share>, most_cells: Int }

// Guesses the order of day and month, unless it's given. `near` is the time of a known reading.
pub fn parse(text: Str, order: DateOrder?, near: Time? = none) -> Sheet {
  plain = text.replace("\u{feff}", "").replace("\r\n", "\n").replace("\r", "\n")
  texts = plain.lines()
  separator = layout.separators.first_where(mark => is_on_most(texts, mark))
  var lines = List.filled_by(texts.size, i => Line(i + 1, texts[i], separator))
  lines.retain(line => not line.cells.is_empty())

  usual = layout.usual(lines) else return Sheet {}
  times = layout.with_further(usual, lines)
  guess = guess_order(times.flat_map(time => lines.filter_map(it => time.stamp(it.cells))), near)
  chosen = guess.map(guessed => order else guessed)
  read_as = chosen else :day_first
  exports = {
    if separator is none {
      exports_of(lines, Format { spacing: Spaced {}, times, order: read_as })
    } else {
      exports_of(lines, Format { spacing: Separated {}, times, order: read_as })
    }
  } catch refusal {
    return Sheet { refusal }
  }

  Sheet { exports, order: chosen }
}

fn exports_of(take lines: List<Line>, format: Format<any Spacing>) -> List<Export> fails Refusal {
  var exports = List<Export>()
  for draft in take drafts_of(lines, format) { exports.append(draft.finish(format)) }
  exports
}

fn is_on_most(lines: [Str], mark: u8) -> Bool {
  2 * lines.count(line => line.has(':') and line.has(mark)) > lines.count(line => line.has(':'))
}

fn Format.first_stamp(self, line: Line) -> Stamp? {
  for cells in @times {
    if cells.time_of(line.cells, @order) is some(at) { return Stamp { cells, at } }
  }

  none
}

fn drafts_of(take lines: List<Line>, format: Format<any Spacing>) -> List<Draft> {
  var drafts = List<Draft>(), draft = Draft {}, waiting = List<Line>()
  for line in take lines {
    stamp = format.first_stamp(line) else {
      var undated = line
      format.spacing.mend_undated(edit undated)
      waiting.push(undated)
      continue
    }

    if draft.dated.is_empty() {
      draft = draft_under(waiting, line, stamp.cells, format)
    } else if draft.start_of_next(waiting, stamp) is some(start) {
      draft.undated.extend(waiting[..start])
      drafts.push(replace(edit draft, draft_under(waiting[start..], line, stamp.cells, format)))
    } else {
      draft.undated.extend(waiting)
    }

    waiting.clear()
    draft.dated.push(line)
    draft.stamps.push(stamp)
  }

  draft.undated.extend(waiting)
  drafts.push(draft)
  drafts
}

// Finds the headings among the lines above an export's first row.
fn draft_under(above: [Line], first: Line, time: Layout, format: Format<any Spacing>) -> Draft {
  top = heading_lines.above_rows(above, time, format.spacing.header_width(first, time))
  Draft { header: top.header, undated: top.unread }
}

// Which of the lines between two rows begins another export, if one does. Headings may also be
// repeated on each page of one export, but then they're the same, and the times carry on.
fn Draft.start_of_next(self, between: [Line], next: Stamp) -> Int? {
  if between.is_empty() { return none }
  found = heading_lines.between_rows(between, @header, next.cells)
  if found is some((start, header)) and header.cells != @header.cells { return start }
  first = (try @stamps.first_where(stamp => stamp.cells == next.cells)).at
  last = (try @stamps.last_where(stamp => stamp.cells == next.cells)).at
  turns_back = (first < last and next.at < last) or (last < first and last < next.at)
  if turns_back { found?.0 else (between.size - 1) } else { none }
}

// There's more than one export if several are side by side.
fn Draft.finish(take self, format: Format<any Spacing>) -> List<Export> fails Refusal {
  format.spacing.mend_rows(edit @dated, @header)
  columns = @columns(format)
  columns.shares.map(share => @export_of(share, columns, format))
}

// Its times are looked for afresh, since the paste's may be those of another export.
fn Draft.columns(self, format: Format<any Spacing>) -> Columns fails Refusal {
  usual = layout.usual(@dated) else format.times[0]
  var times = layout.with_further(usual, @dated)
  times.retain(time => time == usual or not time.is_among_temperatures(@dated))
  titles = @titles(times, format.spacing)
  if not titles.is_empty() { times.retain(time => time.start < titles.size) }
  shares = adjacent_exports.split(titles, @dated, times, format.order) else {
    line = @dated.first_where(it => it.cells.count(layout.has_clock) > 1) else @dated[0]
    fail Refusal.unclear_times(line.number)
  }

  Columns { titles, shares, most_cells: layout.most_cells(@dated) }
}

// The heading of each cell, if there are headings.
fn Draft.titles(self, times: [Layout], spacing: any Spacing) -> List<Text> fails Refusal {
  if @header.cells.is_empty() { return [] }
  titles = spacing.titles(@header, @dated, times)

  // A line of a preamble may have a time, and then the line above it heads no readings.
  if titles is none and not @dated.any(line => line.cells.any(is_temperature)) { return [] }
  titles else fail Refusal.unmatched_headings(@header)
}

// The undated lines are reported, and each dated one gives a row or is reported too. Joined
// readings are looked for last, since only all of the rows together can show them.
fn Draft.export_of(self, share: Share, columns: Columns, format: Format<any Spacing>) -> Export {
  var export = Export { names: share.others(columns.titles) }
  for line in @undated {
    export.report_undated(line, @header, share, columns.shares[0])
  }

  for i, line in @dated {
    known = @stamps[i]
    time = if known.cells == share.time {
      known.at
    } else {
      share.time.time_of(line.cells, format.order)
    }

    export.add_dated(line, time, share, columns, format.spacing)
  }

  export.report_joined_readings()
  export
}

fn Export.report_undated(edit self, line: Line, header: Line, share: Share, first: Share) {
  // Headings that are repeated on each page hold no readings, even if one of them is "Low".
  is_headings = heading_lines.heads_next_rows(line, header, first.time)
  cells = if is_headings { [] } else { share.others(line.cells) }

  // Each is reported once, but a "LO" has to count against its own export.
  if share == first or cells.any(layout.is_below_scale) { @report(line, why_undated(line), cells) }
}

fn why_undated(line: Line) -> Str {
  is_dated = line.every_way().any(way => layout.layout_of(way.cells) is not none)
  if is_dated { "another layout or separator" } else { "no date and time" }
}

// `time` is none if only another share of the line has one. A line is reported for its first fault,
// and a reading that has run into the time comes before the wrong count of values that it may
// cause.
fn Export.add_dated(
  edit self,
  line: Line,
  time: Time?,
  share: Share,
  columns: Columns,
  spacing: any Spacing,
) {
  cells = share.others(line.cells)
  at = time else {
    // An export that's shorter than the one beside it has nothing to report.
    if columns.shares.size == 1 or share.has_values(line) {
      @report(line, "a reading with no time of its own", cells)
    }

    return
  }

  row = Row { line: line.number, at, cells }
  if line.width == share.time.end() and may_end_in_reading(line, row.cells) {
    @report(line, "no separator after the time", [])
  } else if spacing.miscount(line, columns.titles, columns.most_cells) is some(fault) {
    @problems.push(row.problem(fault))
  } else {
    @rows.push(row)
  }
}

// In "12:00:00.4" and "12:00-2", what looks like a fraction or a zone may be a temperature.
fn may_end_in_reading(line: Line, others: [Text]) -> Bool {
  end = line.text.trim().cut_last(':').1 else return false
  (end.has('.') or end.has('-'))
    and end.bytes.last()?.is_digit() == true
    and not others.any(is_temperature)
}

// If no cell is a reading, they may be joined to others by a separator that isn't the paste's.
fn Export.report_joined_readings(edit self) {
  if @rows.any(row => row.cells.any(layout.is_reading)) { return }
  for row in @rows.filter(has_digits) { @problems.push(row.problem("no temperature")) }
  @rows.retain(row => not has_digits(row))
}

fn has_digits(row: Row) -> Bool { row.cells.any(layout.has_digit) }

fn Export.report(edit self, line: Line, fault: Str, cells: [Text]) {
  @problems.push(problem_in(line.number, line.text, fault, cells))
}

// The right order reads the most dates, and makes a fortnight of them and not a year. A single day
// is as long either way, so it's taken to be the nearer one.
fn guess_order(stamps: [Text], near: Time?) -> DateOrder? {
  readings = DateOrder.all.map(order => stamps.filter_map(it => wall_clock.parse(it, order: order)))
  if readings[0] == readings[1] { return none }
  best = try readings.find_min_by(times => {
    (first, last) = (times.min() else 0, times.max() else 0)
    (-times.size, last - first, (first - (near else first)).abs())
  })

  DateOrder.all[best]
}
