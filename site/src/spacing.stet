// All that differs once a paste's lines are cut, between one that has a separator and one that has
// only spaces.
import ./alignment
import ./headings
import ./layout { Layout, Line }

pub trait Spacing {
  // These two put back together what shouldn't have been cut apart.
  mend_undated(self, edit line: Line)
  mend_rows(self, edit rows: List<Line>, header: Line)

  // How many cells a full line of headings has over this row, at least.
  header_width(self, row: Line, time: Layout) -> Int

  // A heading for each cell, as `alignment` gives them.
  titles(self, header: Line, rows: [Line], times: [Layout]) -> List<Text>?

  // Why the row's values may not be in their own columns. The longest row has `most_cells`.
  miscount(self, row: Line, titles: [Text], most_cells: Int) -> Text?
}

pub data Separated {}

pub Separated is Spacing {
  fn mend_undated(self, edit _line: Line) {}
  fn mend_rows(self, edit _rows: List<Line>, _header: Line) {}
  fn header_width(self, row: Line, _time: Layout) -> Int { row.cells.size }

  fn titles(self, header: Line, rows: [Line], times: [Layout]) -> List<Text>? {
    alignment.between_separators(header, rows, times)
  }

  // It probably has a decimal comma, and can't be trusted.
  fn miscount(self, row: Line, titles: [Text], _most_cells: Int) -> Text? {
    if 0 < titles.size < row.cells.size { "more values than headings" } else { none }
  }
}

pub data Spaced {}

pub Spaced is Spacing {
  fn mend_undated(self, edit line: Line) { line.cells = join_degrees(line.cells) }

  fn mend_rows(self, edit rows: List<Line>, header: Line) {
    if header.cells.any(title => headings.heads_units(title)) { return }
    for edit row in rows { row.cells = join_degrees(row.cells) }
  }

  // A time takes several cells, and its heading may take just one.
  fn header_width(self, row: Line, time: Layout) -> Int {
    join_degrees(time.others(row.cells)).size + 1
  }

  fn titles(self, header: Line, rows: [Line], times: [Layout]) -> List<Text>? {
    alignment.between_spaces(header, rows, times)
  }

  // A missing value leaves no trace, and would shift the rest to other columns.
  fn miscount(self, row: Line, _titles: [Text], most_cells: Int) -> Text? {
    if row.cells.size < most_cells { "fewer values than other lines" } else { none }
  }
}

// "41 °F" is one cell, unless the units have a column.
fn join_degrees(words: [Text]) -> List<Text> {
  words.join(" ").replace(" °", "°").words().list().map(word => Text(word))
}
