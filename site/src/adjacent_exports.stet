// Tells apart the exports that were put side by side, so that no reading borrows another's time.
// Where a further column of times comes after some temperatures, those that follow it go by it.
import ./headings { heads_remarks, heads_times }
import ./layout { Layout, Line, has_clock, has_decimals, is_reading }
import ./wall_clock { DateOrder, Time, minute }

// One export's share of each line: the cells from `from` up to `to`. `measured` has the columns
// that are for temperatures.
pub data Share { from: Int, to: Int, time: Layout, measured: List<Int> }

// Its cells, apart from those of its time.
pub fn Share.others(self, cells: [Text]) -> List<Text> {
  own = cells.first_items(@to)[min(@from, cells.size)..]
  Layout { start: @time.start - @from, count: @time.count }.others(own)
}

// A reading may also have slipped into the place of its time.
pub fn Share.has_values(self, line: Line) -> Bool {
  @measured.any(column => not layout.blanks.has(line.cell(column)))
    or line.cells.first_items(@time.end())[min(@time.start, line.cells.size)..].any(is_reading)
}

// There's a title for each cell, or there are none.
data Grid { titles: [Text], rows: [Line], order: DateOrder }

// A time that can't be read still keeps its temperatures from going by another's.
data Clock { cells: Layout, title: Text, is_readable: Bool }

// The columns that aren't times. `naming` has those that name thermometers.
data Values { naming: List<Int>, measured: List<Int> }

// The cells from `from` up to `to`, before one of the times among them is chosen.
data Group { from: Int, to: Int, clocks: List<Clock> }

// `found` has the times that can be read, from left to right. Returns none if the layout doesn't
// show which times are whose.
//
// With one time, or copies of it, there's nothing to tell apart. Otherwise the columns are cut into
// groups and each is given its time, from the left, since the first is the pattern for the rest.
pub fn split(titles: [Text], rows: [Line], found: [Layout], order: DateOrder) -> List<Share>? {
  grid = Grid { titles, rows, order }
  clocks = grid.clocks(found)
  whole = grid.whole(clocks[0].cells)
  if clocks.size == 1 { return [whole] }

  // With the same times throughout, a column of names or units may be for all of them.
  values = grid.values(clocks)
  if values.naming.size <= 1 and clocks[1..].all(clock => grid.repeats(clock, clocks[0])) {
    return [whole]
  }

  var shares = List<Share>()
  for group in grid.groups(whole, clocks, values) {
    shares.push(try grid.share(group, values.measured, shares.first()))
  }

  if shares.size == 1 or are_alike(shares, values.naming) { shares } else { none }
}

// All of each line as one export's, apart from any empty columns at the start.
fn Grid.whole(self, time: Layout) -> Share {
  start = @columns().first_where(column => @is_filled(column)) else 0
  Share { from: min(start, time.start), to: Int.max_value(), time, measured: [] }
}

// Before the first time, the numbers of sensors aren't taken for whole degrees.
fn Grid.values(self, clocks: [Clock]) -> Values {
  columns = @columns().filter(column => not clocks.any(clock => clock.cells.has(column)))
  naming = columns.filter(column => @is_naming(column, clocks))
  measured = columns.filter(column => {
    @is_measured(column) and not (column < clocks[0].cells.start and naming.has(column))
  })

  Values { naming, measured }
}

// A time begins a new group if there are temperatures before it in this one, and more after it.
fn Grid.groups(self, whole: Share, clocks: [Clock], values: Values) -> List<Group> {
  measured = values.measured
  temperatures = measured.filter(column => not values.naming.has(column))
  var groups = List<Group>(), from = whole.from, own = List<Clock>()
  for clock in clocks {
    at = clock.cells.start
    if not own.is_empty() and measured.any(it => from <= it < at) and measured.any(it => it > at) {
      to = at - @repeated_lead(whole, at, temperatures)
      groups.push(Group { from, to, clocks: own })
      (from, own) = (to, [])
    }

    own.push(clock)
  }

  groups.push(Group { from, to: whole.to, clocks: own })
  groups
}

// A group's time is one that can be read, and is headed as the first group's is, if there's a
// choice. Each of the others has to give the same times or say that it's something else, unless
// there's only one thermometer that they could be for.
fn Grid.share(self, group: Group, measured: [Int], first: Share?) -> Share? {
  Group { from, to, clocks } = group
  chosen = try clocks.min_by(clock => {
    is_unlike_first = first is some(share) and clock.title != @title(share.time.start)
    (not clock.is_readable, is_unlike_first, first is not none and not heads_times(clock.title))
  })

  if measured.size > 1 and clocks.any(clock => clock != chosen and @is_rival(clock, chosen)) {
    return none
  }

  Share { from, to, time: chosen.cells, measured: measured.filter(column => from <= column < to) }
}

fn Grid.is_rival(self, other: Clock, chosen: Clock) -> Bool {
  if not other.is_readable { return other.title == chosen.title }
  not headings.tell_times_apart(chosen.title, other.title)
    and @rows.any(
      row => @time(other, row) is some(at)
        and at / minute != @time(chosen, row).map(it => it / minute)
    )
}

// If the first has temperatures on both sides of its time, some may be the next one's. So may a
// column of names, unless each has its own in the same place.
fn are_alike(shares: [Share], naming: [Int]) -> Bool {
  first = shares[0]
  is_around = first.measured.any(it => it < first.time.start)
    and first.measured.any(it => it > first.time.start)
  shapes = shares.map(share => {
    before = naming.count(it => share.from <= it < share.time.start)
    (before, naming.count(it => share.time.start < it < share.to))
  })

  not is_around and Set.of(shapes).size == 1
}

// Under "Date,Time,Top,Time,Bottom", the second may have only the time of day.
fn Grid.repeats(self, other: Clock, first: Clock) -> Bool {
  @rows.all(row => {
    if other.is_readable { return @time(other, row) == @time(first, row) }
    row.cell(other.cells.start) == row.cell(first.cells.end() - 1)
  })
}

// How many cells before a further time are headed like those before the first, as "Sensor" is in
// "Sensor,Time,Temp,Sensor,Time,Temp". Those go with it.
fn Grid.repeated_lead(self, whole: Share, time: Int, measured: [Int]) -> Int {
  var count = 0
  while count < whole.time.start - whole.from {
    column = time - count - 1
    if measured.has(column) or @title(column) != @title(whole.time.start - count - 1) { break }
    count += 1
  }

  count
}

// The columns of times, from left to right. A time in a column of notes doesn't make it one.
fn Grid.clocks(self, found: [Layout]) -> List<Clock> {
  var clocks = found.map(cells => Clock { cells, title: @title(cells.start), is_readable: true })
  if clocks.size > 1 and clocks.any(clock => @is_column(clock)) {
    clocks.retain(clock => @is_column(clock))
  }

  for column in @columns() {
    title = @title(column)
    is_time = if title.is_empty() {
      @is_mostly(column, row => has_clock(row.cell(column)))
    } else {
      heads_times(title) and not @rows.any(row => has_decimals(row.cell(column)))
    }

    if is_time and not found.any(time => time.has(column)) {
      clocks.push(Clock { cells: Layout { start: column, count: 1 }, title, is_readable: false })
    }
  }

  clocks.sorted_by(clock => clock.cells.start)
}

fn Grid.is_column(self, clock: Clock) -> Bool {
  heads_times(clock.title)
    or (not heads_remarks(clock.title)
      and @is_mostly(clock.cells.start, row => @time(clock, row) is not none))
}

// A thermometer that gave no reading at all still has its column.
fn Grid.is_measured(self, column: Int) -> Bool {
  title = @title(column)
  if headings.is_other_figure(title) or heads_remarks(title) { return false }
  headings.heads_temperatures(title)
    or @rows.any(row => is_reading(row.cell(column)))
    or not (title.is_empty() or @is_filled(column))
}

// With no headings, names are looked for only before a time.
fn Grid.is_naming(self, column: Int, clocks: [Clock]) -> Bool {
  if not @titles.is_empty() {
    return headings.heads_names(@title(column))
      and not @rows.any(row => has_decimals(row.cell(column)))
  }

  clocks.any(clock => clock.cells.start == column + 1)
    and @is_filled(column)
    and not @is_measured(column)
}

fn Grid.columns(self) -> List<Int> { List.filled_by(layout.most_cells(@rows), i => i) }
fn Grid.title(self, column: Int) -> Str { @titles.get(column) else "" }
fn Grid.time(self, clock: Clock, row: Line) -> Time? { clock.cells.time_of(row.cells, @order) }
fn Grid.is_filled(self, column: Int) -> Bool { @rows.any(row => not row.cell(column).is_empty()) }

// Of the rows that have anything in that column.
fn Grid.is_mostly(self, column: Int, is_so: fn(Line) -> Bool) -> Bool {
  2 * @rows.count(is_so) > @rows.count(row => not row.cell(column).is_empty())
}
