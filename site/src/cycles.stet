// Finds the cooling cycles. A cycle runs from one low point to the next: the fridge warms while its
// motor rests, and then cools again. It's complete only if all of that was seen, with no door
// opening and no gap in the readings.
import ./doors
import ./statistics
import ./temperature { degree }
import ./trial { Reading }
import ./wall_clock { Span, hour, minute }

const least_turn = degree / 5
const shortest_cycle = 10 * minute
const longest_cycle = 8 * hour

// With fewer readings than this, a cycle's lowest point could easily fall between two of them.
const fewest_readings = 6

// It has no door opening, and six readings or more lead from its start to its end without a gap.
pub spec fn is_complete(cycle: Span, readings: [Reading], spikes: [Span], step: Int) -> Bool {
  10 * minute <= cycle.to - cycle.from <= 8 * hour
    and is_shut(spikes, cycle.from, cycle.to)
    and any seen: List<Reading> {
      is_traced_by(cycle, seen, step) and every reading in seen { readings.has(reading) }
    }
}

spec fn is_traced_by(cycle: Span, seen: [Reading], step: Int) -> Bool {
  seen.size >= 6
    and seen[0].at == cycle.from
    and seen[seen.size - 1].at == cycle.to
    and has_no_gap(seen, step)
}

spec fn has_no_gap(run: [Reading], step: Int) -> Bool {
  every i in 1..run.size { 0 < run[i].at - run[i - 1].at <= step }
}

spec fn is_shut(spikes: [Span], from: Int, to: Int) -> Bool {
  every spike in spikes { spike.to <= from or to <= spike.from }
}

spec fn is_unbroken(run: [Reading], readings: [Reading], spikes: [Span], step: Int) -> Bool {
  has_no_gap(run, step)
    and (run.size < 2 or is_shut(spikes, run[0].at, run[run.size - 1].at))
    and every reading in run { readings.has(reading) }
}

proof fn part_is_unbroken(
  run: [Reading],
  start: Int,
  end: Int,
  readings: [Reading],
  spikes: [Span],
  step: Int,
) {
  require is_unbroken(run, readings, spikes, step) and 0 <= start <= end <= run.size
  claim is_unbroken(run[start..end], readings, spikes, step)
}

// `step` is the most time between two readings that isn't a gap.
pub fn find(readings: [Reading], spikes: [Span], step: Int) -> List<Span> {
  proved require every i in 1..readings.size { readings[i - 1].at < readings[i].at }
  claim every cycle in result { is_complete(cycle, readings, spikes, step) }
  claim every cycle in result {
    readings.any(it => it.at == cycle.from) and readings.any(it => it.at == cycle.to)
  }

  usual_swing = statistics.when_quiet(readings, statistics.swing) else return []
  turn = max(least_turn, usual_swing * 2 / 5)

  var swings = List<List<Reading>>()
  for run in unbroken_runs(readings, spikes, step) {
    invariant every swing in swings { is_unbroken(swing, readings, spikes, step) }

    lows = low_points(run, turn)
    for i in 1..lows.size {
      swings.push(run[lows[i - 1]..lows[i] + 1])
      proof part_is_unbroken(run, lows[i - 1], lows[i] + 1, readings, spikes, step)
    }
  }

  // A noisy sensor makes a few swings that look like cycles by luck, among many that don't.
  cycles = swings.filter(is_cycle_shaped).map(span_of)
  if 2 * cycles.size <= swings.size { return [] }

  usual = statistics.median(cycles.map(cycle => cycle.length())) else return []
  cycles.filter(cycle => usual <= 3 * cycle.length() and cycle.length() <= 3 * usual)
}

// Readings that are further apart than this have a gap between them. One may be missed.
pub fn longest_step(interval: Int) -> Int { max(interval * 5 / 2, 5 * minute) }

fn unbroken_runs(readings: [Reading], spikes: [Span], step: Int) -> List<List<Reading>> {
  proved require every i in 1..readings.size { readings[i - 1].at < readings[i].at }
  claim every run in result { is_unbroken(run, readings, spikes, step) }

  var runs = List<List<Reading>>(), run = List<Reading>()
  for i, reading in readings {
    // The run that's being built is as unbroken as the finished ones.
    invariant is_unbroken(run, readings, spikes, step)
    invariant run.is_empty() or (i > 0 and run[run.size - 1] == readings[i - 1])

    if run.last() is some(last) {
      longer = Span { from: run[0].at, to: reading.at }
      if reading.at - last.at > step or spikes.any(spike => spike.overlaps(longer)) {
        runs.push(run.take())
      }
    }

    if not doors.is_during(spikes, reading) { run.push(reading) }
  }

  runs.push(run)
  runs
}

// The positions that the temperature falls to by at least `turn`, and then rises from by as much.
fn low_points(readings: [Reading], turn: Int) -> List<Int> {
  var lows = List<Int>(), extreme = 0, is_falling = false
  for i, reading in readings {
    change = reading.temperature - readings[extreme].temperature
    turned_by = if is_falling { change } else { -change }
    if turned_by >= turn {
      if is_falling { lows.push(extreme) }
      is_falling = not is_falling
      extreme = i
    } else if turned_by <= 0 {
      extreme = i
    }
  }

  lows
}

fn span_of(readings: [Reading]) -> Span {
  Span { from: readings[0].at, to: readings[readings.size - 1].at }
}

fn is_cycle_shaped(readings: [Reading]) -> Bool {
  readings.size >= fewest_readings
    and shortest_cycle <= span_of(readings).length() <= longest_cycle
    and is_smooth(readings)
}

// In a real cycle, a reading is nearer to the next one than to their average. In noise it isn't.
fn is_smooth(readings: [Reading]) -> Bool {
  mean = readings.sum(reading => Int(reading.temperature)) / readings.size
  var steps = 0
  for i in 1..readings.size {
    steps += (readings[i].temperature - readings[i - 1].temperature).pow(2)
  }

  steps <= readings.sum(reading => (reading.temperature - mean).pow(2))
}
