import random
import ./helpers { at, series, span, wave }

fn found(readings: [Reading], spikes: [Span]) -> List<Span> {
  find(readings, spikes, longest_step(statistics.interval(readings) else 0))
}

test longest_step {
  10  => 300
  120 => 300
  300 => 750
}

test "a cycle runs from low to low, and the halves at each end don't count" {
  expect found(series(wave(3, 40)), []) == [span(30, 90), span(90, 150)]
}

test "too few readings, or level ones, have no cycles" {
  expect found(series(List.filled(each(0, 1, 2, 500), 40)), []) == []
}

test "a cycle with a door opening in it isn't complete" {
  expect found(series(wave(4, 40)), [each(span(110, 125), span(111, 114))])
    == [span(30, 90), span(150, 210)]
}

test "a cycle may miss one reading, but not two" {
  var readings = series(wave(4, 40))
  readings.retain(reading => reading.at != at(115))
  expect found(readings, []).size == 3
  readings.retain(reading => reading.at != at(120))
  expect found(readings, []) == [span(30, 90), span(150, 210)]
}

test "readings that are too far apart show no complete cycles" {
  step = each(15, 30)
  expect found(series(wave(48, 40)).filter(it => it.at % (step * minute) == 0), []) == []
}

test "a little noise neither adds cycles nor hides them" (seed: u32) {
  var rng = random.new(seed)
  expect found(series(wave(24, 40).map(value => value + rng.below(3) - 1)), []).size == 23
}

test "a week of noise alone has no cycles" {
  var rng = random.new(each(0..8))
  spread = each(0.3, 0.4, 0.5, 0.7, 1.0, 3.0, 10.0)
  noise = List.filled_by(2016, _ => (40.0 + spread * rng.normal()).round().to_int_clamped(0, 99))
  expect found(series(noise), []).size == 0
}

// Six hours of cycles that each take `period` readings, and swing by this many hundredths.
fn zigzag(seconds_apart: Int, period: Int, hundredths: Int) -> List<Reading> {
  List.filled_by(6 * hour / seconds_apart, i => Reading {
    at: at(0) + i * seconds_apart,
    temperature: 3600 + 9 * hundredths * min(i % period, period - i % period) / (period / 2),
  })
}

test "a cycle swings by at least 0.2 degrees" {
  expect found(zigzag(60, 60, 20), [])
    == [span(60, 120), span(120, 180), span(180, 240), span(240, 300)]
  expect found(zigzag(60, 60, 19), []) == []
}

test "a cycle may be as short as ten minutes" {
  expect found(zigzag(30, 20, 100), []).size == 34
  expect found(zigzag(30, 19, 100), []) == []
}

test "a cycle may be as long as eight hours" {
  (minutes_apart, count) = each((40, 3), (41, 0))
  values = wave(4, 40)
  readings = List.filled_by(values.size, i => Reading {
    at: at(i * minutes_apart),
    temperature: helpers.tenths(values[i]),
  })

  expect found(readings, []).size == count
}

test "a dip of under two fifths of the swing isn't a low point, wherever it is in the rise" {
  // Five cycles of 160 minutes, which swing by 4.0 degrees.
  var values = List.filled_by(5 * 32, i => 30 + 5 * (i % 32 - 16).abs() / 2)
  (place, depth) = (each(23..29), each(2, 8, 15))
  for cycle in 0..5 {
    values[32 * cycle + place + 1] = values[32 * cycle + place] - depth
  }

  expect found(series(values), []) == List.filled_by(4, i => span(80 + 160 * i, 240 + 160 * i))
}

test "a shallow cycle counts if it swings by two fifths as much as the others" {
  (peak, count) = each((56, 9), (55, 8))
  var values = wave(10, 0).map(value => 40 + 10 * value / 3)
  values.replace_range(55, 66, [43, 46, 49, 52, 54, peak, 54, 52, 49, 46, 43])
  expect found(series(values), []).size == count
}
