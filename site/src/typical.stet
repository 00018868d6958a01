// A spot's typical cycle: its complete cycles, stretched to one length and laid on top of each
// other.
import ./findings { Finding }
import ./statistics { percentile }
import ./stints { Stint }
import ./trial { Reading, Spot }

const step_count = 36

// `after` is the seconds since the cycle began. Eight cycles in ten are between `low` and `high`.
pub data Point { after: Int, low: Int, median: Int, high: Int }
pub data Typical { key spot: Spot, length: Int, points: List<Point> }

// It's none if the spot has no complete cycle.
pub fn cycle_of(finding: Finding) -> Typical? {
  length = try finding.cycle_length()
  var points = List<Point>()
  for step in 0..=step_count {
    values = finding.stints.flat_map(stint => values_at(stint, step))
    points.push(Point {
      after: length * step / step_count,
      low: try percentile(values, 10),
      median: try percentile(values, 50),
      high: try percentile(values, 90),
    })
  }

  Typical { spot: finding.spot, length, points }
}

// The lowest and the highest that the typical cycle goes.
pub fn Typical.reach(self) -> (Int, Int) {
  medians = @points.map(point => point.median).sorted()
  (medians[0], medians[medians.size - 1])
}

// The corrected temperature at one step of each of the stint's cycles.
fn values_at(stint: Stint, step: Int) -> List<Int> {
  stint.pattern.cycles.map(cycle => {
    interpolate(stint.readings, cycle.from + cycle.length() * step / step_count) + stint.correction
  })
}

fn interpolate(readings: [Reading], at: Int) -> Int {
  next = readings.partition_point(reading => reading.at < at)
  later = readings[next]
  if later.at == at { return later.temperature }

  earlier = readings[next - 1]
  rise = later.temperature - earlier.temperature
  earlier.temperature + rise * (at - earlier.at) / (later.at - earlier.at)
}
