// Finds the warm spikes from opening the door. A spike is a rise that's much steeper than the
// fridge's own, goes higher, and is soon over. Warmth that lingers is never excused as a door.
import ./statistics
import ./temperature { Scale, degree }
import ./trial { Reading }
import ./wall_clock { Span, hour, minute }

// A rise is measured over at least this long, since a logger that reads often sees it in pieces.
const rise_time = 5 * minute
const least_jump = degree / 2

// A logger that reads in these shows the slowest warming as a jump. Half a degree Fahrenheit is too
// little to pass for the door anyway.
const coarse_steps: List<Int> = [degree, Scale.fahrenheit.per_degree, degree / 2]

pub const longest_spike = 90 * minute

// The door is also opened to move a thermometer or turn the dial, and then the readings at that
// spot stop before the spike is over.
const longest_cut_spike = 20 * minute

// A spike is over once the shelf is no warmer than it has been in this much time before it.
const recent = 2 * hour

// Each spike runs from the last reading before the jump to the first that's back to normal.
pub fn find(readings: [Reading]) -> List<Span> {
  claim every spike in result { spike.to - spike.from <= 90 * minute }

  usual_slope = statistics.when_quiet(readings, steepest_slope) else return []
  least_rise = if coarse_step(readings) is some(step) { step + 1 } else { least_jump }

  var spikes = List<Span>(), last_end = 0, i = 1
  while i < readings.size {
    if rise_to(readings, i) >= least_rise and slope_to(readings, i) >= 2 * usual_slope {
      start = max(start_of_rise(readings, i), last_end)
      i = crest_from(readings, i)
      normal = recent_high(readings[..start + 1], spikes)
      if end_of_spike(readings, start, i, normal) is some(end) {
        spikes.push(Span { from: readings[start].at, to: readings[end].at })
        (last_end, i) = (end, end)
      }
    }

    i += 1
  }

  spikes
}

// A spike's first reading was taken before the door opened.
pub fn is_during(spikes: [Span], reading: Reading) -> Bool {
  spikes.any(spike => spike.from < reading.at <= spike.to)
}

// Joins the spikes that several thermometers saw of one opening.
pub fn merged(spikes: [Span]) -> List<Span> {
  var openings = List<Span>()
  for spike in spikes.sorted_by(it => it.from) {
    if edit openings.last() is some(last) and last.overlaps(spike) {
      last.to = max(last.to, spike.to)
    } else {
      openings.push(spike)
    }
  }

  openings
}

// The step that nine in ten of its changes land on, so that a reading typed by hand doesn't hide
// it.
fn coarse_step(readings: [Reading]) -> Int? {
  var levels = readings.map(reading => Int(reading.temperature))
  levels.dedup()
  coarse_steps.first_where(step => 10 * levels.count(level => level % step == 0) >= 9 * levels.size)
}

fn start_of_rise(readings: [Reading], i: Int) -> Int {
  readings[..i].find_last_where(earlier => readings[i].at - earlier.at >= rise_time) else 0
}

fn rise_to(readings: [Reading], i: Int) -> Int {
  readings[i].temperature - readings[start_of_rise(readings, i)].temperature
}

// The rise in an hour at that rate, so that slow warming across a gap isn't taken for a jump.
fn slope_to(readings: [Reading], i: Int) -> Int {
  time_taken = readings[i].at - readings[start_of_rise(readings, i)].at
  rise_to(readings, i) * hour / max(time_taken, rise_time)
}

fn steepest_slope(readings: [Reading]) -> Int? {
  List.filled_by(readings.size, i => slope_to(readings, i)).max()
}

fn crest_from(readings: [Reading], start: Int) -> Int {
  var i = start
  while i + 1 < readings.size and readings[i + 1].temperature > readings[i].temperature { i += 1 }
  i
}

fn recent_high(readings: [Reading], spikes: [Span]) -> Int {
  latest = readings[readings.size - 1]
  var high = latest.temperature
  for reading in reverse readings {
    if latest.at - reading.at > recent { break }
    if not is_during(spikes, reading) { high = max(high, reading.temperature) }
  }

  high
}

fn end_of_spike(readings: [Reading], start: Int, crest: Int, normal: Int) -> Int? {
  if readings[crest].temperature <= normal { return none }
  for i in crest + 1..readings.size {
    if readings[i].at - readings[start].at > longest_spike { return none }
    if readings[i].temperature <= normal { return i }
  }

  last = readings.size - 1
  if readings[last].at - readings[start].at <= longest_cut_spike { last } else { none }
}
