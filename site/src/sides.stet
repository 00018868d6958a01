// Tells apart the exports that were put side by side, so that no reading borrows another's time.
// Where a further column of times comes after some temperatures, those that follow it go by it.
import ./headings { heads_remarks, heads_times }
import ./layout { Layout, Line, has_clock, has_decimals, is_reading }
import ./wall_clock { DateOrder, Time, minute }

// One export's share of each line: the cells from `from` up to `to`. `measured` has the columns
// that are for temperatures.
pub data Side { from: Int, to: Int, time: Layout, measured: List<Int> }

// Its cells, apart from those of its time.
pub fn Side.others(self, cells: [Text]) -> List<Text> {
  own = cells.first_items(@to)[min(@from, cells.size)..]
  Layout { start: @time.start - @from, count: @time.count }.others(own)
}

// A reading may also have slipped into the place of its time.
pub fn Side.has_values(self, line: Line) -> Bool {
  @measured.any(column => not layout.blanks.has(line.cell(column)))
    or line.cells.first_items(@time.end())[min(@time.start, line.cells.size)..].any(is_reading)
}

// There's a title for each cell, or there are none.
data Table { titles: [Text], rows: [Line], order: DateOrder }

// A time that can't be read still keeps its temperatures from going by another's.
data Clock { cells: Layout, title: Text, is_readable: Bool }

// `found` has the times that can be read, from left to right. Returns none if the layout doesn't
// show which times are whose.
pub fn split(titles: [Text], rows: [Line], found: [Layout], order: DateOrder) -> List<Side>? {
  grid = Table { titles, rows, order }
  clocks = grid.clocks(found)
  first = clocks[0].cells
  start = grid.columns().first_where(column => grid.is_filled(column)) else 0
  whole = Side { from: min(start, first.start), to: Int.max_value(), time: first, measured: [] }
  if clocks.size == 1 { return [whole] }

  values = grid.columns().filter(column => not clocks.any(clock => clock.cells.has(column)))
  naming = values.filter(column => grid.is_naming(column, clocks))
  measured = values.filter(column => {
    grid.is_measured(column) and not (column < first.start and naming.has(column))
  })

  // With the same times throughout, a column of names or units may be for all of them.
  if naming.size <= 1 and clocks[1..].all(clock => grid.repeats(clock, clocks[0])) {
    return [whole]
  }

  var sides = List<Side>(), from = whole.from, own = List<Clock>()
  for clock in clocks {
    at = clock.cells.start
    if not own.is_empty() and measured.any(it => from <= it < at) and measured.any(it => it > at) {
      to = at - grid.repeated_lead(whole, at, measured.filter(it => not naming.has(it)))
      sides.push(try grid.side(from, to, own, measured, sides.first()))
      (from, own) = (to, [])
    }

    own.push(clock)
  }

  sides.push(try grid.side(from, whole.to, own, measured, sides.first()))
  if sides.size == 1 or are_alike(sides, naming) { sides } else { none }
}

// If the first has temperatures on both sides of its time, some may be the next one's. So may a
// column of names, unless each has its own in the same place.
fn are_alike(sides: [Side], naming: [Int]) -> Bool {
  first = sides[0]
  is_around = first.measured.any(it => it < first.time.start)
    and first.measured.any(it => it > first.time.start)
  shapes = sides.map(side => {
    before = naming.count(it => side.from <= it < side.time.start)
    (before, naming.count(it => side.time.start < it < side.to))
  })

  not is_around and Set.of(shapes).size == 1
}

// One of its `clocks` is its time. Each of the others has to give the same times or say that it's
// something else, unless there's only one thermometer that they could be for.
fn Table.side(self, from: Int, to: Int, clocks: [Clock], all: [Int], first: Side?) -> Side? {
  measured = all.filter(column => from <= column < to)
  chosen = try clocks.min_by(clock => {
    is_unlike_first = first is some(side) and clock.title != @title(side.time.start)
    (not clock.is_readable, is_unlike_first, first is not none and not heads_times(clock.title))
  })

  if all.size > 1 and clocks.any(clock => clock != chosen and @is_rival(clock, chosen)) {
    return none
  }

  Side { from, to, time: chosen.cells, measured }
}

fn Table.is_rival(self, other: Clock, chosen: Clock) -> Bool {
  if not other.is_readable { return other.title == chosen.title }
  not headings.tell_times_apart(chosen.title, other.title)
    and @rows.any(
      row => @time(other, row) is some(at)
        and at / minute != @time(chosen, row).map(it => it / minute)
    )
}

// Under "Date,Time,Top,Time,Bottom", the second may have only the time of day.
fn Table.repeats(self, other: Clock, first: Clock) -> Bool {
  @rows.all(row => {
    if other.is_readable { return @time(other, row) == @time(first, row) }
    row.cell(other.cells.start) == row.cell(first.cells.end() - 1)
  })
}

// How many cells before a further time are headed like those before the first, as "Sensor" is in
// "Sensor,Time,Temp,Sensor,Time,Temp". Those go with it.
fn Table.repeated_lead(self, whole: Side, time: Int, measured: [Int]) -> Int {
  var count = 0
  while count < whole.time.start - whole.from {
    column = time - count - 1
    if measured.has(column) or @title(column) != @title(whole.time.start - count - 1) { break }
    count += 1
  }

  count
}

// The columns of times, from left to right. A time in a column of notes doesn't make it one.
fn Table.clocks(self, found: [Layout]) -> List<Clock> {
  var clocks = found.map(cells => Clock { cells, title: @title(cells.start), is_readable: true })
  if clocks.size > 1 and clocks.any(clock => @is_column(clock)) {
    clocks.retain(clock => @is_column(clock))
  }

  for column in @columns() {
    title = @title(column)
    is_time = if title.is_empty() {
      @is_mostly(column, row => has_clock(row.cell(column)))
    } else {
      heads_times(title) and not @rows.any(row => has_decimals(row.cell(column)))
    }

    if is_time and not found.any(time => time.has(column)) {
      clocks.push(Clock { cells: Layout { start: column, count: 1 }, title, is_readable: false })
    }
  }

  clocks.sorted_by(clock => clock.cells.start)
}

fn Table.is_column(self, clock: Clock) -> Bool {
  heads_times(clock.title)
    or (not heads_remarks(clock.title)
      and @is_mostly(clock.cells.start, row => @time(clock, row) is not none))
}

// A thermometer that gave no reading at all still has its column.
fn Table.is_measured(self, column: Int) -> Bool {
  title = @title(column)
  if headings.is_other_figure(title) or heads_remarks(title) { return false }
  headings.heads_temperatures(title)
    or @rows.any(row => is_reading(row.cell(column)))
    or not (title.is_empty() or @is_filled(column))
}

// With no headings, names are looked for only before a time.
fn Table.is_naming(self, column: Int, clocks: [Clock]) -> Bool {
  if not @titles.is_empty() {
    return headings.heads_names(@title(column))
      and not @rows.any(row => has_decimals(row.cell(column)))
  }

  clocks.any(clock => clock.cells.start == column + 1)
    and @is_filled(column)
    and not @is_measured(column)
}

fn Table.columns(self) -> List<Int> { List.filled_by(layout.most_cells(@rows), i => i) }
fn Table.title(self, column: Int) -> Str { @titles.get(column) else "" }
fn Table.time(self, clock: Clock, row: Line) -> Time? { clock.cells.time_of(row.cells, @order) }
fn Table.is_filled(self, column: Int) -> Bool { @rows.any(row => not row.cell(column).is_empty()) }

// Of the rows that have anything in that column.
fn Table.is_mostly(self, column: Int, is_so: fn(Line) -> Bool) -> Bool {
  2 * @rows.count(is_so) > @rows.count(row => not row.cell(column).is_empty())
}
