// Cuts each thermometer's readings wherever it was moved or the dial was turned, and around each
// stretch that's left out. Cycles and door openings are looked for only after that, so none can
// cross from one spot to another, or into a stretch.
import ./checks { Correction }
import ./cycles
import ./doors
import ./statistics
import ./temperature { Scale, Temperature }
import ./trial { Reading, Spot, Thermometer, Trial }
import ./wall_clock { Span, Time, hour, minute }

// How long a thermometer or the fridge is given to reach its new temperature after a change.
pub const settling_time = 3 * hour

// Readings are settling until this time, if the first of them was taken at `start`.
inline fn settling_end(start: Time) -> Int { start + settling_time }

// One thermometer's unbroken stay at one spot. Its readings are as they were logged, and its
// pattern is found in those, so no correction can change it.
pub type Stint {
  pub readonly thermometer: Text,
  pub readonly spot: Spot,
  pub readonly readings: List<Reading>,
  pub readonly pattern: Pattern,
  pub readonly correction: Correction,
  // Either all of its readings are in a stretch, or none is.
  pub readonly is_left_out: Bool,
}
  claim @readings.size > 0
  claim @readings.is_sorted_by(reading => reading.at)
  claim has_only_complete_cycles(@pattern, @readings)
  // A spike may be excused from the upper limit, so warmth that lingers must never pass for one.
  claim every spike in @pattern.spikes { spike.to - spike.from <= 90 * minute }
  claim if @is_left_out { @pattern.spikes.is_empty() and @pattern.cycles.is_empty() }

// A reading with its thermometer's correction, which may take it past the bounds of a Temperature.
pub data Corrected { at: Time, temperature: Int }

// The colder of a reading as logged and as corrected. It's only "as logged" if those differ.
pub data Low { temperature: Int, is_as_logged: Bool, is_left_out: Bool }

pub fn Low.show(self, scale: Scale) -> Text {
  if @is_as_logged { "{scale.show(@temperature)} as logged" } else { scale.show(@temperature) }
}

// For where nothing else says that it was in a stretch.
pub fn Low.show_in_full(self, scale: Scale) -> Text {
  if @is_left_out { "{@show(scale)} while left out" } else { @show(scale) }
}

// `longest_step` is the most time between two readings that isn't a gap.
pub data Pattern { spikes: List<Span> = [], cycles: List<Span> = [], longest_step: Int }

// Each cycle lies within the readings, after three hours of settling.
spec fn has_only_complete_cycles(pattern: Pattern, readings: [Reading]) -> Bool {
  every cycle in pattern.cycles {
    readings[0].at + 3 * hour <= cycle.from
      and cycle.to <= readings[readings.size - 1].at
      and cycles.is_complete(cycle, readings, pattern.spikes, pattern.longest_step)
  }
}

spec fn stays_at(trial: Trial, thermometer: Thermometer, spot: Spot, from: Int, to: Int) -> Bool {
  every time: Time {
    if from <= time <= to { trial.spot_of(thermometer, time) == spot }
  }
}

// All of that time is left out, or none of it is.
pub spec fn is_all_or_none(trial: Trial, is_left_out: Bool, from: Int, to: Int) -> Bool {
  every time: Time {
    if from <= time <= to { trial.stretches.cover(time) == is_left_out }
  }
}

// It was at the stint's spot for all of the cycle and the three hours before, none of that is left
// out, and its own readings show that the cycle is complete.
pub spec fn saw_whole(trial: Trial, thermometer: Thermometer, cycle: Span, stint: Stint) -> Bool {
  opaque

  stays_at(trial, thermometer, stint.spot, cycle.from - 3 * hour, cycle.to)
    and is_all_or_none(trial, false, cycle.from - 3 * hour, cycle.to)
    and cycles.is_complete(
      cycle, thermometer.readings, stint.pattern.spikes, stint.pattern.longest_step,
    )
}

pub fn split(trial: Trial, thermometer: Thermometer) -> List<Stint> {
  // No reading is lost, repeated or made up.
  claim result.flat_map(stint => stint.readings) == thermometer.readings

  // Each is filed under its thermometer, and the shelf and the setting that the notes give for its
  // time.
  claim every stint in result { stint.thermometer == thermometer.name }
  claim every stint in result {
    every reading in stint.readings { trial.spot_of(thermometer, reading.at) == stint.spot }
  }

  // Each has its thermometer's correction, which plays no part in its cycles and door openings.
  claim every stint in result {
    stint.correction == trial.checks.correction(thermometer.name)
  }

  claim every stint in result {
    stint.pattern == pattern_of(stint.readings, stint.spot, stint.is_left_out)
  }

  // The thermometer didn't leave between two readings either.
  claim every stint in result {
    stays_at(trial, thermometer, stint.spot, stint.span().from, stint.span().to)
  }

  // A reading is left out just when it's in a stretch, and one that falls between two readings cuts
  // them apart too, so that the later ones have to settle.
  claim every stint in result {
    every reading in stint.readings { trial.stretches.cover(reading.at) == stint.is_left_out }
  }

  claim every stint in result {
    is_all_or_none(trial, stint.is_left_out, stint.span().from, stint.span().to)
  }

  claim every stint in result {
    every cycle in stint.pattern.cycles { saw_whole(trial, thermometer, cycle, stint) }
  }

  readings = thermometer.readings[..]
  correction = trial.checks.correction(thermometer.name)
  var stints = List<Stint>(), start = 0
  while start < readings.size {
    from = readings[start].at
    (spot, is_left_out) = (trial.spot_of(thermometer, from), trial.stretches.cover(from))
    ends_at = min(trial.stays_until(thermometer, from), trial.stretches.same_until(from))
    var end = start + 1
    while end < readings.size and readings[end].at < ends_at { end += 1 }

    stay = readings[start..end]
    prove every reading in stay { from <= reading.at < ends_at }
    prove every reading in stay { trial.stretches.cover(reading.at) == is_left_out }
    pattern = pattern_of(stay, spot, is_left_out)
    stint = Stint {
      thermometer: thermometer.name,
      spot,
      readings: stay,
      pattern,
      correction,
      is_left_out,
    }

    proof stint_saw_whole(trial, thermometer, stint)
    stints.push(stint)
    start = end
  }

  stints
}

proof fn stint_saw_whole(trial: Trial, thermometer: Thermometer, stint: Stint) {
  require stays_at(trial, thermometer, stint.spot, stint.span().from, stint.span().to)
  require is_all_or_none(trial, stint.is_left_out, stint.span().from, stint.span().to)
  require every reading in stint.readings { thermometer.readings.has(reading) }
  claim every cycle in stint.pattern.cycles { saw_whole(trial, thermometer, cycle, stint) }
}

fn pattern_of(readings: [Reading], spot: Spot, is_left_out: Bool) -> Pattern {
  proved require readings.size > 0 and readings.is_sorted_by(reading => reading.at)
  claim has_only_complete_cycles(result, readings)
  claim every spike in result.spikes { spike.to - spike.from <= 90 * minute }
  claim if is_left_out { result.spikes.is_empty() and result.cycles.is_empty() }

  var trace = one_for_each_time(readings)
  longest_step = cycles.longest_step(statistics.interval(trace) else 0)
  if spot.place == :outside or is_left_out { return Pattern { longest_step } }

  spikes = doors.find(trace)
  settled_at = settling_end(readings[0].at)
  trace.retain(reading => reading.at >= settled_at)
  prove every reading in readings { reading.at <= readings[readings.size - 1].at }
  prove every reading in trace { readings.has(reading) }
  Pattern { spikes, cycles: cycles.find(trace, spikes, longest_step), longest_step }
}

// The shape is traced through these.
fn one_for_each_time(readings: [Reading]) -> List<Reading> {
  proved require readings.is_sorted_by(reading => reading.at)
  claim every reading in result { readings.has(reading) }
  claim every later in 0..result.size {
    every earlier in 0..later { result[earlier].at < result[later].at }
  }

  var trace = readings.list()
  trace.dedup_by(reading => reading.at)
  trace
}

pub fn Stint.corrected(self, reading: Reading) -> Corrected {
  claim result.at == reading.at and result.temperature == reading.temperature + @correction

  Corrected { at: reading.at, temperature: reading.temperature + @correction }
}

pub fn Stint.low(self, reading: Reading) -> Low {
  Low {
    temperature: reading.temperature + min(@correction, 0),
    is_as_logged: @correction > 0,
    is_left_out: @is_left_out,
  }
}

// Either as it was logged, or as corrected.
pub fn Stint.is_below(self, reading: Reading, limit: Temperature) -> Bool {
  reading.temperature < limit or @corrected(reading).temperature < limit
}

pub fn Stint.span(self) -> Span {
  Span { from: @readings[0].at, to: @readings[@readings.size - 1].at }
}

// It may be after the last reading.
pub inline fn Stint.settled_at(self) -> Int { settling_end(@readings[0].at) }

pub fn Stint.settling(self) -> Span {
  whole = @span()
  Span { ..whole, to: min(whole.to, @settled_at()) }
}

pub fn Stint.is_settling(self, reading: Reading) -> Bool {
  not @is_left_out and reading.at < @settled_at()
}

pub fn Stint.nearest(self, at: Int) -> Reading {
  next = @readings.partition_point(reading => reading.at < at)
  (earlier, later) = (@readings[max(next - 1, 0)], @readings[min(next, @readings.size - 1)])
  if at - earlier.at < later.at - at { earlier } else { later }
}

pub type Phase = left_out | settling | door_open | steady

// It isn't left out, and was taken after three hours of settling and outside every spike that was
// found.
pub spec fn Stint.is_steady(self, reading: Reading) -> Bool {
  not @is_left_out
    and reading.at - @readings[0].at >= 3 * hour
    and every spike in @pattern.spikes { reading.at <= spike.from or spike.to < reading.at }
}

pub fn Stint.phase_of(self, reading: Reading) -> Phase {
  claim (result == :steady) == @is_steady(reading)

  if @is_left_out { return :left_out }
  if doors.is_during(@pattern.spikes, reading) { return :door_open }
  if @is_settling(reading) { :settling } else { :steady }
}

pub fn Stint.readings_in(self, phase: Phase) -> List<Reading> {
  @readings.filter(reading => @phase_of(reading) == phase)
}
