// Finds the cooling cycles. A cycle runs from one low point to the next: the fridge warms while its
// motor rests, and then cools again. It's complete only if all of that was seen, with no door
// opening and no gap in the readings.
import ./doors
import ./statistics
import ./temperature { degree }
import ./trial { Reading }
import ./wall_clock { Span, hour, minute }

const least_turn = degree / 5
const shortest_cycle = 10 * minute
const longest_cycle = 8 * hour

// With fewer readings than this, a cycle's lowest point could easily fall between two of them.
const fewest_readings = 6

// `step` is the most time between two readings that isn't a gap.
pub fn find(readings: [Reading], spikes: [Span], step: Int) -> List<Span> {
  usual_swing = statistics.when_quiet(readings, statistics.swing) else return []
  turn = max(least_turn, usual_swing * 2 / 5)

  var swings = List<List<Reading>>()
  for run in unbroken_runs(readings, spikes, step) {
    lows = low_points(run, turn)
    for i in 1..lows.size { swings.push(run[lows[i - 1]..lows[i] + 1]) }
  }

  // A noisy sensor makes a few swings that look like cycles by luck, among many that don't.
  cycles = swings.filter(is_cycle_shaped).map(span_of)
  if 2 * cycles.size <= swings.size { return [] }

  usual = statistics.median(cycles.map(cycle => cycle.length())) else return []
  cycles.filter(cycle => usual <= 3 * cycle.length() and cycle.length() <= 3 * usual)
}

// Readings that are further apart than this have a gap between them. One may be missed.
pub fn longest_step(interval: Int) -> Int { max(interval * 5 / 2, 5 * minute) }

fn unbroken_runs(readings: [Reading], spikes: [Span], step: Int) -> List<List<Reading>> {
  var runs = List<List<Reading>>(), run = List<Reading>()
  for reading in readings {
    is_spike = doors.is_during(spikes, reading)
    if run.last() is some(last) and (is_spike or reading.at - last.at > step) {
      runs.push(run.take())
    }

    if not is_spike { run.push(reading) }
  }

  runs.push(run)
  runs
}

// The positions that the temperature falls to by at least `turn`, and then rises from by as much.
fn low_points(readings: [Reading], turn: Int) -> List<Int> {
  var lows = List<Int>(), extreme = 0, is_falling = false
  for i, reading in readings {
    change = reading.temperature - readings[extreme].temperature
    turned_by = if is_falling { change } else { -change }
    if turned_by >= turn {
      if is_falling { lows.push(extreme) }
      is_falling = not is_falling
      extreme = i
    } else if turned_by <= 0 {
      extreme = i
    }
  }

  lows
}

fn span_of(readings: [Reading]) -> Span {
  Span { from: readings[0].at, to: readings[readings.size - 1].at }
}

fn is_cycle_shaped(readings: [Reading]) -> Bool {
  readings.size >= fewest_readings
    and shortest_cycle <= span_of(readings).length() <= longest_cycle
    and is_smooth(readings)
}

// In a real cycle, a reading is nearer to the next one than to their average. In noise it isn't.
fn is_smooth(readings: [Reading]) -> Bool {
  mean = readings.sum(reading => Int(reading.temperature)) / readings.size
  var steps = 0
  for i in 1..readings.size {
    steps += (readings[i].temperature - readings[i - 1].temperature).pow(2)
  }

  steps <= readings.sum(reading => (reading.temperature - mean).pow(2))
}
