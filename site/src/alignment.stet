// Matches an export's headings to its columns. A time may take more cells than it has headings, or
// fewer, and a wrong guess would give one shelf's readings the name of the next.
//
// Each way of doing it returns a heading for each cell of a row, or none if they can't be matched
// for certain. The list is empty if the line is only a title.
import ./headings { heads_clock, heads_remarks, heads_temperatures, heads_times, is_scale }
import ./layout { Layout, Line, has_temperatures, most_cells }

// Puts all of a time's `own` headings over each of its cells, which lines up the later ones.
fn spread(edit titles: List<Text>, time: Layout, own: [Text]) {
  titles.replace_range(time.start, time.start + own.size, List.filled(time.count, own.join(" ")))
}

// A heading of this kind is over temperatures, which shows that the headings have slipped.
fn is_misplaced(titles: [Text], rows: [Line], times: [Layout], is_kind: fn(Str) -> Bool) -> Bool {
  for column, title in titles {
    is_time = times.any(time => time.has(column))
    if not is_time and is_kind(title) and has_temperatures(rows, column) { return true }
  }

  false
}

// A heading with no column may be for notes that she never made.
fn are_spares_remarks(titles: [Text], width: Int) -> Bool {
  titles[min(width, titles.size)..].all(title => heads_remarks(title))
}

// Between separators.

// The headings are lined up, and then checked. Known words over the times are enough, unless
// another has ended up over temperatures. Without them, the rest of the line has to bear it out.
pub fn between_separators(header: Line, rows: [Line], times: [Layout]) -> List<Text>? {
  if is_title(header, rows[0], times[0]) { return [] }
  width = most_cells(rows)
  (titles, is_familiar) = try lined_up(header, rows, times, width)

  // "Date" alone may be just the first of a time's headings.
  is_clock_headed =
    times.all(time => titles.get(time.start) is not some(title) or heads_clock(title))
  may_have_slipped = titles.size > width or not is_clock_headed
  if may_have_slipped and is_misplaced(titles, rows, times, heads_times) { return none }

  is_certain = is_familiar
    and (is_clock_headed or not headings.mentions_time(titles.get(times[0].end()) else ""))
  if is_certain or has_one_for_each_column(titles, rows, times) { titles } else { none }
}

// It ends before the readings begin, and names none of them, as "My fridge, week 1" doesn't.
fn is_title(header: Line, row: Line, time: Layout) -> Bool {
  is_phrase = header.cells.size == 1 or (header.text.contains(", ") and not row.text.contains(", "))
  time.others(header.cells).is_empty()
    and if heads_times(header.cell(0)) {
      header.cells.all(it => heads_times(it))
    } else {
      is_phrase
    }
}

// Also says whether each time is familiar, with a heading for each cell and a known word last.
fn lined_up(header: Line, rows: [Line], times: [Layout], width: Int) -> (List<Text>, Bool)? {
  if header.cells.size <= times[0].start { return none }
  var titles = header.cells, is_familiar = true
  for time in times {
    // A line with a time beyond the headings is reported, as any that's too long is.
    if titles.size <= time.start { break }

    count = titles_over(time, titles, rows, has_spare: titles.size > width)
    own = titles[time.start..].first_items(count).list()
    if count != time.count or not heads_times(own.last_where(it => not it.is_empty()) else "") {
      is_familiar = false
      if not could_head(own, header, rows[0]) { return none }
    }

    spread(edit titles, time, own)
  }

  (titles, is_familiar)
}

// How many of the headings are a time's. "Time" may be over a date and a time that a comma parts,
// and "Date" and "Time" may be over one cell that has both.
fn titles_over(time: Layout, titles: [Text], rows: [Line], has_spare: Bool) -> Int {
  own = titles[time.start..].first_items(time.count)
  if own.find_where(title => heads_clock(title)) is some(clock) {
    other = own[clock..].find_where(title => not title.is_empty() and not heads_times(title))
    return other.map(after => clock + after) else time.count
  }

  is_next_too = (has_spare or has_temperatures(rows, time.end()))
    and heads_clock(titles.get(time.end()) else "")
    and rows.any(row => not row.cell(time.end()).is_empty())
    and not rows.any(row => row.cell(time.end()).has(':'))
  if is_next_too { time.count + 1 } else { time.count }
}

// Whether headings that may be in another language could all be the time's. In "02/11/2026, 10:00"
// the space shows that it was meant as one cell, so a second heading there is in doubt.
fn could_head(own: [Text], header: Line, row: Line) -> Bool {
  is_one_cell = row.text.contains(", ") and not header.text.contains(", ")
  not own.any(title => heads_temperatures(title) or layout.is_temperature(title))
    and not (is_one_cell and own.size > 1 and not heads_times(own[own.size - 1]))
}

// A spare heading may be left over because the time has one more, unless it's for notes, or the
// heading after the time's is plainly a thermometer's.
fn has_one_for_each_column(titles: [Text], rows: [Line], times: [Layout]) -> Bool {
  width = rows.map(row => row.width).max() else 0
  (are_spares_remarks(titles, width) or heads_temperatures(titles.get(times[0].end()) else ""))
    and 2 * rows.count(row => row.cells.size > titles.size) <= rows.size
    and not is_misplaced(titles, rows, times, heads_remarks)
}

// Between spaces.

// Nothing shows where a heading ends, so the line is cut in up to three ways, and the first that
// fits is taken: into words with their units, at the wider gaps, and with "temp" joined to its
// name.
pub fn between_spaces(header: Line, rows: [Line], times: [Layout]) -> List<Text>? {
  if fitted(cut_into_words(header.text), rows, times) is some(titles) { return titles }
  apart = cut_at_gaps(header.text)
  if fitted(apart, rows, times) is some(titles) { return titles }
  if heads_times(header.cell(times[0].start)) {
    return fitted(cut_into_words(header.text, joins_temp: true), rows, times)
  }

  as_title(header, apart, rows, times)
}

// One may be for the date, and one for the time of day.
const most_unknown_time_words = 2

// A line that doesn't fit, and has no known word for the time, may be a title such as "Top shelf"
// or "My week of readings". It's refused if it may be headings for several thermometers instead.
fn as_title(header: Line, apart: [Text], rows: [Line], times: [Layout]) -> List<Text>? {
  values = most_cells(rows) - times.sum(time => time.count)
  spare_words = header.cells.size - values

  // The spare words may all be the time's. A lone thermometer can't be given another's name, so it
  // takes the whole line as its own.
  if 1 <= spare_words <= most_unknown_time_words {
    return if values == 1 { List.filled(most_cells(rows), header.cells.join(" ")) } else { none }
  }

  may_name_them = apart.size > values or header.cells.any(word => heads_temperatures(word))
  if values > 1 and spare_words > 0 and may_name_them { none } else { [] }
}

fn cut_at_gaps(text: Str) -> List<Text> {
  pieces = text.replace("\t", "  ").split_text("  ").map(title => Text(title.trim()))
  pieces.filter(title => not title.is_empty())
}

// Joins "Top" and "(°C)", but not "Time" and "(°C)", which may head a column by itself. "Top temp"
// may be one heading or two.
fn cut_into_words(text: Str, joins_temp: Bool = false) -> List<Text> {
  var titles = List<Text>()
  for word in text.words() {
    is_temp = joins_temp and word.lower_ascii() is "temp" | "temperature"
    if edit titles.last() is some(last)
        and (belongs_to(last, word) or (is_temp and not heads_times(last))) {
      last.add(" {word}")
    } else {
      titles.push(word)
    }
  }

  titles
}

fn belongs_to(title: Str, word: Str) -> Bool {
  if title.count("(") > title.count(")") { return true }
  if is_scale(word) {
    return not heads_times(title) and headings.scale_in(title) is none
  }

  word.starts_with("(") or word.starts_with("[") or word.starts_with("%")
}

// Lines the headings up, if that leaves one over each column of temperatures and none misplaced.
fn fitted(take titles: List<Text>, rows: [Line], times: [Layout]) -> List<Text>? {
  for time in times {
    if titles.size <= time.start { return none }
    own = titles[time.start..][..words_over(titles, time)].list()
    if own.any(title => heads_temperatures(title)) { return none }
    spread(edit titles, time, own)
  }

  width = column_count(rows)
  for column in min(titles.size, width)..width {
    if has_temperatures(rows, column) { return none }
  }

  is_familiar = heads_times(titles[times[0].start])
  fits = are_spares_remarks(titles, width)
    and not is_misplaced(titles, rows, times, heads_times)
    and (is_familiar or not is_misplaced(titles, rows, times, heads_remarks))
  if fits { titles } else { none }
}

// A remark on a few lines makes no column.
fn column_count(rows: [Line]) -> Int {
  var width = most_cells(rows)
  while not has_temperatures(rows, width - 1)
      and 2 * rows.count(row => row.cells.size >= width) <= rows.size {
    width -= 1
  }

  width
}

// As in "Date and local time".
const most_time_words = 4

// How many words head the time, as the first three of "Date and time Reading" do.
fn words_over(titles: [Text], time: Layout) -> Int {
  words = titles[time.start..]
  for count in reverse 2..=min(words.size, most_time_words) {
    last = words[count - 1]
    if heads_times(words[..count].join(" ")) and (heads_times(last) or last == "at") {
      return count
    }
  }

  // A first word that isn't known may be for the date, if the one for the time of day is next.
  is_pair = time.start == 0 and not heads_times(words[0]) and heads_clock(words.get(1) else "")
  if is_pair { 2 } else { 1 }
}
