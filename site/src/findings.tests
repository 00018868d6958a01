import ./helpers { at, iced, leaving_out, tenths, thermometer, trial_of, wave }
import ./notes { Note }
import ./typical

fn summary(fridge: Trial) -> List<Text> {
  gather(stints_of(fridge)).map(it => {
    "{it.spot.label()}: {(it.coldest?.temperature else 0) / 90} to {(it.warmest?.temperature else 0) / 90}, {it.cycles.size}"
  })
}

test "each shelf and setting has figures of its own" {
  var fridge = trial_of([
    thermometer("A", :top, wave(12, 50) + wave(10, 40)),
    thermometer("B", :bottom, wave(12, 35) + wave(10, 25)),
    thermometer("Room", :outside, wave(22, 180)),
  ])
  fridge.dial.add(at(720), "4")
  expect summary(fridge) == [
    "Top shelf at dial 3: 50 to 62, 8",
    "Top shelf at dial 4: 40 to 52, 6",
    "Bottom shelf at dial 3: 35 to 47, 8",
    "Bottom shelf at dial 4: 25 to 37, 6",
  ]
}

test "going back to a setting adds to its figures" {
  var fridge = trial_of([thermometer("A", :top, wave(12, 50) + wave(6, 30) + wave(6, 48))])
  fridge.dial.add(at(720), "4")
  fridge.dial.add(at(1080), "3")
  expect summary(fridge)
    == ["Top shelf at dial 3: 48 to 62, 10", "Top shelf at dial 4: 30 to 42, 2"]
}

test "two thermometers on one shelf don't double its cycles" {
  fridge = trial_of([thermometer("A", :top, wave(12, 50)), thermometer("B", :top, wave(12, 45))])
  expect summary(fridge) == ["Top shelf at dial 3: 45 to 62, 8"]
}

test "settling and door spikes are left out of the warmest, but nothing is left out of the coldest" {
  var values = wave(12, 40)
  values.replace_range(0, 3, [180, 90, 50])
  values[6] = 38
  values.replace_range(50, 54, [85, 70, 60, 52])
  fridge = trial_of([thermometer("A", :top, values)])
  expect summary(fridge) == ["Top shelf at dial 3: 38 to 52, 6"]
  expect gather(stints_of(fridge))[0].door_peak() == tenths(85)
}

test "a reading that's at the limit isn't counted as below it" {
  fridge = trial_of([thermometer("A", :top, [29, 30, 31])])
  expect gather(stints_of(fridge))[0].count_below(tenths(30)) == 1
}

test "uneven readings never make the analysis panic" (
  steps: List<(u8, i8)>,
  turn: u16,
  stretches: List<(u16, u8)>,
) {
  var readings = List<Reading>(), minutes = 0
  for _ in 0..12 {
    for (wait, value) in steps {
      minutes += wait % 16
      readings.push(Reading { at: at(minutes), temperature: tenths(value) })
    }
  }

  var fridge = trial_of([helpers.logger("A", :top, readings)])
  fridge.dial.add(at(turn), "4")
  for (from, length) in stretches {
    start = from % (minutes + 1)
    fridge = leaving_out(fridge, start, start + length)
  }

  for finding in gather(stints_of(fridge)) {
    expect (typical.cycle_of(finding) is none) == finding.cycles.is_empty()
  }
}

// What a thermometer saw in two hours: this many warm readings, and how warm they were.
data Slot { count: Int, tenths: u8 } where 0 <= count <= 17

// Each is in minutes. The slots cover a day from Tuesday 19:00, so an opening may cross midnight.
fn slot_start(slot: Int) -> Int { 43 * 60 + 120 * slot }
fn opened(slot: Int) -> Int { slot_start(slot) + 20 }
fn shut(slot: Int, count: Int) -> Int { opened(slot) + 5 * (count + 1) }

// It reads 5.1 with the door shut, so it's plainly not a logger that reads in whole degrees.
fn log_of(slots: [Slot]) -> List<Int> {
  var values = List.filled(5 * 288, 51)
  for i, slot in slots {
    values[opened(i) / 5 + 1..shut(i, slot.count) / 5].fill(60 + Int(slot.tenths))
  }

  values
}

// Goes minute by minute, for a thermometer that was put back on its shelf at `back`.
fn warmest_that_counts(slots: [Slot], back: Int) -> Int {
  var minutes_open = [0; 5], peaks = [51; 5]
  for i, slot in slots {
    if slot.count == 0 { continue }
    date = opened(i) / 1440
    for minutes in opened(i)..shut(i, slot.count) {
      if back <= minutes < back + 180 { continue }
      minutes_open[date] += 1
      if minutes > opened(i) and minutes % 5 == 0 {
        peaks[date] = max(peaks[date], 60 + Int(slot.tenths))
      }
    }
  }

  List.filled_by(5, date => if minutes_open[date] > 180 { peaks[date] } else { 51 }).max() else 51
}

test "a thermometer is excused a day's openings only if they add up to three hours or less" (
  red: [Slot; 12],
  blue: [Slot; 12],
  is_blue_beside: Bool,
) {
  // Red is taken out for a moment, so it has two stays on its shelf, and has to settle again.
  back = slot_start(each(1, 6, 9))
  var fridge = trial_of([
    thermometer("Red", :top, log_of(red)),
    thermometer("Blue", if is_blue_beside { :top } else { :bottom }, log_of(blue)),
  ])
  expect notes.add(edit fridge, Note { at: at(back - 1), deed: :moved("Red", :outside) })
  expect notes.add(edit fridge, Note { at: at(back), deed: :moved("Red", :top) })

  (reds, blues) = (warmest_that_counts(red, back), warmest_that_counts(blue, 0))
  wanted: List<Int> = if is_blue_beside { [max(reds, blues)] } else { [reds, blues] }
  expect gather(stints_of(fridge)).map(it => (it.warmest?.temperature else 0) / 90) == wanted
}

test "the day that's named is the first whose openings were both too many and too warm" {
  // Monday's are short, and Tuesday's stay under the limit.
  var values = List.filled(6 * 288, 50)
  for date, (count, peak) in [(1, 120), (12, 70), (12, 71), (12, 120)] {
    for hours in [8, 10, 12] {
      start = 288 * date + 12 * hours
      values[start..start + count].fill(peak)
    }
  }

  finding = gather(stints_of(trial_of([thermometer("A", :top, values)])))[0]
  expect finding.first_opening_above(tenths(70)) == at(2 * 1440 + 8 * 60 - 5)
  expect finding.first_opening_above(tenths(120)) is none
}

test "each thermometer on a shelf has its own correction" {
  fridge = trial_of([thermometer("A", :top, wave(12, 50)), thermometer("B", :top, wave(12, 45))])
  expect summary(iced(iced(fridge, "A", 8), "B", -6)) == ["Top shelf at dial 3: 42 to 63, 8"]
}

test "a reading at the end of the scale is corrected like any other" {
  fridge = trial_of([thermometer("A", :top, [-1000]), thermometer("B", :door, wave(4, 988))])
  expect summary(iced(iced(fridge, "A", 20), "B", -20))
    == ["Top shelf at dial 3: -1020 to 0, 0", "Door rack at dial 3: 1008 to 1020, 0"]
}

// That's how she had to do it before there were stretches.
test "leaving a stretch out gives the figures of taking the thermometer outside for it" (
  slots: [Slot; 12],
  drawn: [(u16, u8); 3],
) {
  values = log_of(slots)
  swings = wave(120, 0)
  whole = trial_of([thermometer("A", :top, List.filled_by(1440, i => values[i] + swings[i]))])
  var (left_out, taken_out) = (whole, whole)
  times = drawn.map(((from, length)) => (2500 + from % 1500, 2500 + from % 1500 + length))
  for (from, to) in times { left_out = leaving_out(left_out, from, to) }

  var was_out = false
  for minutes in 2500..4300 {
    is_out = times.any(((from, to)) => from <= minutes <= to)
    if is_out == was_out { continue }
    deed = notes.Deed.moved("A", if is_out { :outside } else { :top })
    expect notes.add(edit taken_out, Note { at: at(minutes), deed })
    was_out = is_out
  }

  (found, wanted) = (gather(stints_of(left_out))[0], gather(stints_of(taken_out))[0])
  expect (found.coldest, found.warmest) == (wanted.coldest, wanted.warmest)
  expect found.cycles == wanted.cycles and found.door_peak() == wanted.door_peak()
  expect typical.cycle_of(found) == typical.cycle_of(wanted)
}
