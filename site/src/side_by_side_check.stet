// Works out how one thermometer differs from another, from a time that they lay together.
import ./checks { Offset, Refusal, SideBySide }
import ./stints
import ./temperature { degree }
import ./trial { Reading, Thermometer, Trial }
import ./wall_clock { Span, Time, hour, minute }

pub const pairing_reach = 5 * minute
pub const fewest_pairs = 24
pub const shortest_span = 3 * hour

const tenth = degree / 10

data Pair { own: Reading, other: Reading }

// Both ends of `during` are included. It goes by the logged readings, whatever checks there are.
pub fn compare(trial: Trial, name: Str, other_name: Str, during: Span) -> SideBySide fails Refusal {
  claim if succeeds {
    result.other == other_name and result.removed is none and every one in trial.thermometers {
      every other in trial.thermometers {
        if one.name == name and other.name == other_name { lay_together(trial, one, other, during) }
      }
    }
  }

  (one, other) = (find(trial, name), find(trial, other_name))
  trial.checks.refuse_chain(name, other_name)
  refuse_if_apart(trial, one, other, during)
  pairs = paired(settled(trial, one, during), settled(trial, other, during))
  SideBySide { other: other_name, from: during.from, to: during.to, difference: difference(pairs) }
}

fn find(trial: Trial, name: Str) -> read Thermometer fails Refusal {
  trial.thermometers.first_where(it => it.name == name) else fail Refusal.gone(name)
}

spec fn lay_together(trial: Trial, one: Thermometer, other: Thermometer, during: Span) -> Bool {
  spot = trial.spot_of(one, during.from)
  during.from <= during.to and spot.place != :outside and every time: Time {
    if during.has(time) {
      trial.spot_of(one, time) == spot and trial.spot_of(other, time) == spot
    }
  }
}

fn refuse_if_apart(trial: Trial, one: Thermometer, other: Thermometer, during: Span) fails Refusal {
  claim succeeds == lay_together(trial, one, other, during)

  if during.to < during.from { fail Refusal.backwards }
  place = one.place.value_at(during.from)
  if other.place.value_at(during.from) != place { fail Refusal.apart(during.from) }
  if place == :outside { fail Refusal.outside(during.from) }
  refuse_if_moved(one, during)
  refuse_if_moved(other, during)
  if trial.dial.held_until(during.from) is some(at) and at <= during.to { fail Refusal.turned(at) }
}

fn refuse_if_moved(thermometer: Thermometer, during: Span) fails Refusal {
  if thermometer.place.held_until(during.from) is some(at) and at <= during.to {
    fail Refusal.moved(thermometer.name, at)
  }
}

// Those that are left out are skipped, as are those that are settling after a stretch.
fn settled(trial: Trial, thermometer: Thermometer, during: Span) -> List<Reading> {
  claim result.is_sorted_by(it => it.at)
  claim every it in result { thermometer.readings.has(it) and during.has(it.at) }
  claim every it in result { not trial.stretches.cover(it.at) }

  stays = stints.split(trial, thermometer).filter(stint => not stint.is_left_out)
  thermometer.readings.filter(it => {
    during.has(it.at) and stays.any(stint => stint.span().has(it.at) and not stint.is_settling(it))
  })
}

// One of the other's readings may be in several pairs.
fn paired(own: [Reading], others: [Reading]) -> List<Pair> {
  proved require others.is_sorted_by(it => it.at)
  claim every pair in result {
    own.has(pair.own)
      and is_nearest(pair.other, others, pair.own.at)
      and (pair.other.at - pair.own.at).abs() <= 5 * minute
  }

  claim every reading in own {
    if others.any(it => (it.at - reading.at).abs() <= 5 * minute) {
      any pair in result { pair.own == reading }
    }
  }

  own.filter_map(reading => {
    other = try nearest(others, reading.at)
    if (other.at - reading.at).abs() <= pairing_reach { Pair { own: reading, other } } else { none }
  })
}

// In a tie, it's the earlier.
spec fn is_nearest(found: Reading, readings: [Reading], at: Time) -> Bool {
  readings.has(found) and every it in readings {
    (distance, least) = ((it.at - at).abs(), (found.at - at).abs())
    least < distance or (least == distance and found.at <= it.at)
  }
}

// Of several that have one time, it's the first, which is the coldest.
fn nearest(readings: [Reading], at: Time) -> Reading? {
  proved require readings.is_sorted_by(it => it.at)
  claim (result is none) == readings.is_empty()
  claim if result is some(found) { is_nearest(found, readings, at) }

  next = readings.partition_point(it => it.at < at)
  earlier = readings[..next].last() else return readings.first()
  if readings.get(next) is some(later) and later.at - at < at - earlier.at { return later }
  readings[readings.partition_point(it => it.at < earlier.at)]
}

// The mean of the other's reading minus its own, to a tenth of a degree.
fn difference(pairs: [Pair]) -> Offset fails Refusal {
  spec excess = pairs.sum(it => it.other.temperature - it.own.temperature)

  // A mean of 2.05 °C rounds to 2.0, and one of -2.05 °C to -2.1.
  claim succeeds
    == (pairs.size >= 24
      and pairs[pairs.size - 1].own.at - pairs[0].own.at >= 3 * hour
      and -205 * degree * pairs.size < 100 * excess <= 205 * degree * pairs.size)

  // It's the nearest tenth, and a half goes to the lower one.
  claim if succeeds {
    result % (degree / 10) == 0
      and (result - degree / 20) * pairs.size < excess <= (result + degree / 20) * pairs.size
  }

  if pairs.size < fewest_pairs { fail Refusal.too_few_pairs(pairs.size) }
  (first, last) = (pairs[0].own.at, pairs[pairs.size - 1].own.at)
  if last - first < shortest_span { fail Refusal.too_short(first, last) }

  total = pairs.sum(it => it.other.temperature - it.own.temperature)
  rounded = (total - tenth / 2 * pairs.size).ceil_div(tenth * pairs.size) * tenth
  Offset.of(rounded) else fail Refusal.too_different(rounded)
}
