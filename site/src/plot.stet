// The geometry of the charts. Each is drawn in a box 1000 wide and 100 high that's stretched to fit
// the page, and its words are laid over that, so nothing has to be measured.
import ./temperature { Limits, Scale, degree }
import ./trial { Reading }
import ./wall_clock { Span, Time, day, hour, minute }

pub const width = 1000.0
pub const height = 100.0

// The values at the two ends of an axis.
pub data Axis { low: Int, high: Int } where low < high

pub fn Axis.of_time(span: Span) -> Axis {
  Axis { low: span.from, high: max(span.to, span.from + 1) }
}

// Fits the temperatures and the limits, with a little room to spare.
pub fn Axis.around(temperatures: [Int], limits: Limits?) -> Axis {
  var all = temperatures.list()
  if limits is some(range) { all.extend([range.lower, range.upper]) }
  Axis { low: (all.min() else 0) - degree / 2, high: (all.max() else 0) + degree / 2 }
}

pub fn Axis.percent(self, value: Int) -> F64 { 100.0 * F64(value - @low) / F64(@high - @low) }

pub data Frame { across: Axis, up: Axis }

pub fn Frame.x(self, at: Int) -> F64 { @across.percent(at) * width / 100.0 }
pub fn Frame.y(self, temperature: Int) -> F64 { height - @up.percent(temperature) }

// Draws each temperature this much warmer.
pub fn Frame.raised_by(self, correction: Int) -> Frame {
  Frame { ..self, up: Axis { low: @up.low - correction, high: @up.high - correction } }
}

pub fn Frame.point(self, at: Int, temperature: Int) -> Text {
  "{@x(at).to_fixed(1)} {@y(temperature).to_fixed(1)}"
}

// A line through the readings that are in the frame, which breaks wherever they have a gap.
pub fn Frame.trace(self, readings: [Reading], longest_step: Int) -> Text {
  shown = @reaching(readings)
  var path = "", start = 0
  for i, reading in shown {
    if i + 1 < shown.size and shown[i + 1].at - reading.at <= longest_step { continue }
    points = @thinned(shown[start..i + 1]).map(it => @point(it.at, it.temperature))

    // The last step has no length, and makes a dot of a reading that's alone.
    path.add("M{points.join("L")}h0")
    start = i + 1
  }

  path
}

pub fn Frame.dots(self, readings: [Reading]) -> Text {
  shown = readings.filter(it => @across.low <= it.at <= @across.high)
  @thinned(shown).map(it => "M{@point(it.at, it.temperature)}h0").join("")
}

// A box for each span that's in the frame, from `top` down to the bottom.
pub fn Frame.boxes(self, spans: [Span], top: Int = 0) -> Text {
  shown = spans.filter(span => span.from < @across.high and @across.low < span.to)
  shown
    .map(span => {
      (left, right) = (max(@x(span.from), 0.0).to_fixed(1), min(@x(span.to), width).to_fixed(1))
      "M{left} {top}H{right}V100H{left}Z"
    })
    .join("")
}

// The readings in the frame and one on each side, so that the line reaches the edges.
fn Frame.reaching(self, readings: [Reading]) -> [Reading] {
  first = readings.partition_point(it => it.at < @across.low)
  after = readings.partition_point(it => it.at <= @across.high)
  readings[max(first - 1, 0)..min(after + 1, readings.size)]
}

// Keeps the coldest and the warmest of each column, so zooming out never hides a dip or a spike.
fn Frame.thinned(self, readings: [Reading]) -> List<Reading> {
  seconds_a_column = max((@across.high - @across.low) / 1000, 1)
  var kept = List<Reading>()
  for column in readings.chunks_by(it => it.at / seconds_a_column) {
    coldest = column.find_min_by(it => it.temperature) else continue
    warmest = column.find_max_by(it => it.temperature) else continue
    kept.push(column[min(coldest, warmest)])
    if coldest != warmest { kept.push(column[max(coldest, warmest)]) }
  }

  kept
}

pub data Tick { key value: Int, label: Text }

pub fn degree_ticks(axis: Axis, scale: Scale, most: Int) -> List<Tick> {
  degrees = (axis.high - axis.low) / scale.per_degree
  step = [1, 2, 5, 10, 20, 50].first_where(it => degrees / it < most) else 100
  lowest = (axis.low - scale.whole(0)).ceil_div(scale.per_degree)
  highest = (axis.high - scale.whole(0)).floor_div(scale.per_degree)
  multiples(step, lowest, highest).map(it => Tick { value: scale.whole(it), label: "{it}°" })
}

const time_steps = [
  5 * minute,
  10 * minute,
  20 * minute,
  30 * minute,
  hour,
  2 * hour,
  3 * hour,
  6 * hour,
  12 * hour,
]

// Round times, of which there are no more than `most`.
pub fn round_times(axis: Axis, most: Int) -> List<Int> {
  least_step = (axis.high - axis.low) / most + 1
  step = time_steps.first_where(it => it >= least_step) else (least_step.ceil_div(day) * day)
  multiples(step, axis.low, axis.high)
}

pub fn clock_ticks(axis: Axis) -> List<Tick> {
  round_times(axis, 9).filter_map(it => Time.of(it)).map(at => {
    label = if at % day == 0 { wall_clock.show_day(at) } else { wall_clock.show_time(at) }
    Tick { value: at, label }
  })
}

fn multiples(step: Int, low: Int, high: Int) -> List<Int> {
  first = low.ceil_div(step)
  List.filled_by(max(high.floor_div(step) - first + 1, 0), i => (first + i) * step)
}
