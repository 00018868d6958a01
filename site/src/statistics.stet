// Summaries of readings that a few odd ones can't sway.
import ./trial { Reading }
import ./wall_clock { hour }

// Long enough for most fridges to go through a whole cycle.
const window_length = 3 * hour

// The value that's `percent` of the way through the sorted values, or none if there are none.
pub fn percentile(values: [Int], percent: Int) -> Int? {
  require 0 <= percent < 100

  values.sorted().get(values.size * percent / 100)
}

pub fn median(values: [Int]) -> Int? { percentile(values, 50) }

// What `measure` gives for a few quiet hours. It takes the lower quartile of all such windows, so
// it isn't thrown even if the door was opened in half of them.
pub fn when_quiet(readings: [Reading], measure: fn([Reading]) -> Int?) -> Int? {
  windows = readings.chunks_by(reading => reading.at / window_length)
  percentile(windows.filter_map(window => measure(window)), 25)
}

// The usual time from one reading to the next.
pub fn interval(readings: [Reading]) -> Int? {
  if readings.is_empty() { return none }
  median(List.filled_by(readings.size - 1, i => readings[i + 1].at - readings[i].at))
}

// How far the warmest reading is above the coldest.
pub fn swing(readings: [Reading]) -> Int? {
  temperatures = readings.map(reading => reading.temperature)
  (try temperatures.max()) - (try temperatures.min())
}
