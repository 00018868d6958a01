// Gathers the stints by spot, and works out each spot's figures from its own stints alone.
import ./dial_setting { DialSetting }
import ./doors
import ./excuses
import ./statistics
import ./stints { Corrected, Low, Stint }
import ./temperature { Temperature }
import ./trial { Reading, Spot, Trial }
import ./wall_clock { Span, Time, hour }

pub type Finding {
  pub readonly spot: Spot,
  pub readonly stints: List<Stint>,
  // Of all the readings that aren't left out, even those taken while settling or with the door
  // open.
  pub readonly coldest: Corrected?,
  pub readonly coldest_logged: Temperature?,
  // It's no part of the figures, but can still rule the shelf out.
  pub readonly coldest_left_out: Low?,
  // Of the readings that aren't excused. It's none if there are none.
  pub readonly warmest: Corrected?,
  pub readonly cycles: List<Span>,
}
  // Readings from different shelves or dial settings are never pooled.
  claim every stint in @stints { stint.spot == @spot }
  claim is_coldest(@coldest, @stints)
  claim is_coldest_logged(@coldest_logged, @stints)
  claim is_coldest_left_out(@coldest_left_out, @stints)
  claim every cycle in @cycles {
    any stint in @stints { stint.pattern.cycles.has(cycle) }
  }
  claim every stint in @stints {
    every reading in stint.readings {
      if excuses.counts(@stints, stint, reading) {
        @warmest is some(top) and reading.temperature + stint.correction <= top.temperature
      }
    }
  }
  claim if @warmest is some(top) {
    any stint in @stints {
      any reading in stint.readings {
        stint.corrected(reading) == top and excuses.counts(@stints, stint, reading)
      }
    }
  }
  // Two thermometers on one shelf see the same cycles, and none is counted twice.
  claim are_apart(@cycles)
  // That's the only reason for a cycle not to count.
  claim every stint in @stints {
    every cycle in stint.pattern.cycles { @cycles.any(counted => counted.overlaps(cycle)) }
  }
  claim @spot.place != :outside

spec fn is_coldest(found: Corrected?, own: [Stint]) -> Bool {
  low = found else return every stint in own { stint.is_left_out }
  (any stint in own {
    not stint.is_left_out and any reading in stint.readings { stint.corrected(reading) == low }
  })
    and every stint in own {
      stint.is_left_out or every reading in stint.readings {
        low.temperature <= reading.temperature + stint.correction
      }
    }
}

spec fn is_coldest_logged(found: Temperature?, own: [Stint]) -> Bool {
  low = found else return every stint in own { stint.is_left_out }
  (any stint in own {
    not stint.is_left_out and any reading in stint.readings { reading.temperature == low }
  })
    and every stint in own {
      stint.is_left_out or every reading in stint.readings { low <= reading.temperature }
    }
}

spec fn is_coldest_left_out(found: Low?, own: [Stint]) -> Bool {
  low = found else return every stint in own { not stint.is_left_out }
  (any stint in own {
    stint.is_left_out and any reading in stint.readings { stint.low(reading) == low }
  })
    and every stint in own {
      not stint.is_left_out or every reading in stint.readings {
        low.temperature <= min(reading.temperature, reading.temperature + stint.correction)
      }
    }
}

spec fn are_apart(spans: [Span]) -> Bool {
  every later in 0..spans.size {
    every earlier in 0..later { spans[earlier].to <= spans[later].from }
  }
}

spec fn was_taken_at(trial: Trial, reading: Reading, spot: Spot) -> Bool {
  any thermometer in trial.thermometers {
    thermometer.readings.has(reading) and trial.spot_of(thermometer, reading.at) == spot
  }
}

pub fn stints_of(trial: Trial) -> List<Stint> {
  claim every stint in result {
    every cycle in stint.pattern.cycles {
      any thermometer in trial.thermometers { stints.saw_whole(trial, thermometer, cycle, stint) }
    }
  }

  claim every stint in result {
    every reading in stint.readings { was_taken_at(trial, reading, stint.spot) }
  }

  claim every thermometer in trial.thermometers {
    every reading in thermometer.readings {
      any stint in result {
        stint.spot == trial.spot_of(thermometer, reading.at)
          and stint.readings.has(reading)
          and stint.correction == trial.checks.correction(thermometer.name)
      }
    }
  }

  claim every stint in result {
    stint.correction == trial.checks.correction(stint.thermometer)
  }

  claim every stint in result {
    every reading in stint.readings { trial.stretches.cover(reading.at) == stint.is_left_out }
  }

  trial.thermometers.flat_map(thermometer => stints.split(trial, thermometer))
}

pub fn count_left_out(all: [Stint]) -> Int {
  all.sum(stint => if stint.is_left_out { stint.readings.size } else { 0 })
}

// One finding for each spot in the fridge that has readings.
pub fn gather(all: [Stint]) -> List<Finding> {
  claim every stint in all {
    stint.spot.place == :outside or any finding in result { finding.spot == stint.spot }
  }

  claim every finding in result {
    finding.stints == all.filter(stint => stint.spot == finding.spot)
  }

  // Each spot has just one finding.
  claim every later in 0..result.size {
    every earlier in 0..later { result[earlier].spot != result[later].spot }
  }

  var spots = List<Spot>()
  for i, stint in all {
    invariant every seen in all[..i] { spots.has(seen.spot) }

    spots.push_unique(stint.spot)
  }

  spots.filter_map(spot => finding_at(spot, all))
}

fn finding_at(spot: Spot, all: [Stint]) -> Finding? {
  claim if spot.place != :outside and all.any(stint => stint.spot == spot) { result is not none }
  claim if result is some(finding) {
    finding.spot == spot and finding.stints == all.filter(stint => stint.spot == spot)
  }

  if spot.place == :outside { return none }
  own = all.filter(stint => stint.spot == spot)
  if own.is_empty() { return none }
  cycles = without_overlaps(own.flat_map(stint => stint.pattern.cycles))
  Finding {
    spot,
    coldest: coldest_of(own),
    coldest_logged: coldest_logged_of(own),
    coldest_left_out: coldest_left_out_of(own),
    warmest: warmest_of(own),
    cycles,
    stints: own,
  }
}

fn coldest_of(own: [Stint]) -> Corrected? {
  claim is_coldest(result, own)

  kept = own.filter(stint => not stint.is_left_out)
  kept.flat_map(stint => stint.readings.map(it => stint.corrected(it))).min_by(it => it.temperature)
}

fn coldest_logged_of(own: [Stint]) -> Temperature? {
  claim is_coldest_logged(result, own)

  kept = own.filter(stint => not stint.is_left_out)
  kept.flat_map(stint => stint.readings).min_by(it => it.temperature)?.temperature
}

fn coldest_left_out_of(own: [Stint]) -> Low? {
  claim is_coldest_left_out(result, own)

  left_out = own.filter(stint => stint.is_left_out)
  left_out.flat_map(stint => stint.readings.map(it => stint.low(it))).min_by(it => it.temperature)
}

fn warmest_of(own: [Stint]) -> Corrected? {
  claim every stint in own {
    every reading in stint.readings {
      if excuses.counts(own, stint, reading) {
        result is some(found) and reading.temperature + stint.correction <= found.temperature
      }
    }
  }

  claim if result is some(found) {
    any stint in own {
      any reading in stint.readings {
        stint.corrected(reading) == found and excuses.counts(own, stint, reading)
      }
    }
  }

  counted = own.flat_map(stint => excuses.counted(own, stint).map(it => stint.corrected(it)))
  counted.max_by(reading => reading.temperature)
}

// Taking the spans by their ends keeps as many as can be kept.
fn without_overlaps(spans: [Span]) -> List<Span> {
  claim are_apart(result)
  claim every span in result { spans.has(span) }
  claim every span in spans {
    span.to <= span.from or result.any(kept => kept.overlaps(span))
  }

  var kept = List<Span>(), free_from = 0
  by_end = spans.sorted_by(it => it.to)
  for i, span in by_end {
    invariant free_from == 0 or kept.any(it => it.from < it.to and it.to == free_from)
    invariant every later in by_end[i..] { free_from <= later.to }

    if free_from <= span.from < span.to {
      kept.push(span)
      free_from = span.to
    }
  }

  kept
}

// The harm that she leaves a stretch out to be rid of: that it, or the settling after it, still
// spoils a shelf's figures.
pub proof fn no_figure_is_from_a_stretch(trial: Trial) {
  claim if stints_of(trial) returns all {
    every finding in gather(all) {
      (if finding.coldest is some(low) { not trial.stretches.cover(low.at) })
        and if finding.warmest is some(top) {
          stints.is_all_or_none(trial, false, top.at - 3 * hour, top.at)
        }
    }
  }
}

// Of all the openings, whether or not they're excused.
pub fn Finding.door_peak(self) -> Int? {
  claim every stint in @stints {
    every reading in stint.readings_in(:door_open) {
      result is some(peak) and reading.temperature + stint.correction <= peak
    }
  }

  claim if result is some(peak) {
    any stint in @stints {
      stint.readings_in(:door_open).any(it => it.temperature + stint.correction == peak)
    }
  }

  opened = @stints.flat_map(stint => stint.readings_in(:door_open).map(it => stint.corrected(it)))
  opened.map(it => it.temperature).max()
}

// The start of the first opening that passed the limit, on a day with too many to be excused.
pub fn Finding.first_opening_above(self, limit: Temperature) -> Time? {
  openings = @stints.flat_map(stint => {
    too_warm = excuses.counted(@stints, stint).filter(it => stint.corrected(it).temperature > limit)
    stint.pattern.spikes.filter(spike => too_warm.any(reading => doors.is_during([spike], reading)))
  })

  openings.map(spike => spike.from).min()
}

// The names of those that have readings here.
pub fn Finding.thermometers(self) -> List<Text> {
  var names = List<Text>()
  for stint in @stints { names.push_unique(stint.thermometer) }
  names
}

pub fn Finding.cycle_length(self) -> Int? { statistics.median(@cycles.map(it => it.length())) }

// A correction can rule a shelf out, but never clears one of cold, since its sign may be mistyped.
// Nor does leaving out a stretch.
pub fn Finding.fell_below(self, limit: Temperature) -> Bool {
  claim result == any stint in @stints {
    any reading in stint.readings {
      reading.temperature < limit or reading.temperature + stint.correction < limit
    }
  }

  (@coldest is some(low) and low.temperature < limit)
    or (@coldest_logged is some(logged) and logged < limit)
    or (@coldest_left_out is some(low) and low.temperature < limit)
}

// The readings below the limit that its figures don't show: the coldest as logged, if a correction
// hides it, and then the coldest that's left out.
pub fn Finding.unseen_cold(self, limit: Temperature) -> List<Low> {
  var lows = List<Low>()
  if @coldest_logged is some(logged)
      and @coldest is some(shown)
      and logged < min(limit, shown.temperature) {
    lows.push(Low { temperature: logged, is_as_logged: true, is_left_out: false })
  }

  if @coldest_left_out is some(low) and low.temperature < limit { lows.push(low) }
  lows
}

pub fn Finding.count_below(self, limit: Temperature) -> Int {
  kept = @stints.filter(stint => not stint.is_left_out)
  kept.sum(stint => stint.readings.count(it => stint.corrected(it).temperature < limit))
}

// Such readings may be left over from the shelf or the setting before. They count all the same.
pub fn Finding.is_only_below_while_settling(self, limit: Temperature) -> Bool {
  @fell_below(limit) and @stints.all(stint => {
    stint.readings.all(it => not stint.is_below(it, limit) or stint.is_settling(it))
  })
}

pub fn dials_tried(all: [Finding]) -> List<DialSetting> {
  var dials = List<DialSetting>()
  starts =
    all.flat_map(finding => finding.stints.map(stint => (stint.span().from, stint.spot.dial)))
  for (_, dial) in starts.sorted() { dials.push_unique(dial) }
  dials
}

// The findings at one setting, from the top of the fridge down.
pub fn at_dial(all: [Finding], dial: DialSetting) -> List<Finding> {
  all.filter(finding => finding.spot.dial == dial).sorted_by(finding => Int(finding.spot.place))
}
