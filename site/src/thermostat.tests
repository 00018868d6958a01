// Checks the cycles and door openings against a simulated fridge, which knows when its motor really
// stopped and its door really opened. Unlike the sample, it has a thermostat, a sensor that lags,
// and a thermometer that starts at room temperature.
import random
import ./findings
import ./helpers { at, span, tenths, thermometer, trial_of }
import ./trial { Reading }
import ./wall_clock { Span }

// `lag` is the sensor's time constant in minutes, and `leak` is how fast the room warms the fridge.
data Rig { interval: Int, lag: F64, leak: F64 }
data Run { readings: List<Reading> = [], stops: List<Int> = [], openings: List<Int> = [] }

fn run(rig: Rig) -> Run {
  var log = Run {}, rng = random.new(1), air = 5.0, draught = 0.0, sensor = 20.0, is_cooling = false
  for minutes in 0..5 * 24 * 60 {
    air += rig.leak * (20.0 - air - if is_cooling { 45.0 } else { 0.0 })
    if is_cooling and air < 4.0 { log.stops.push(minutes) }
    is_cooling = air > 6.0 or (is_cooling and air >= 4.0)

    draught *= 0.88
    if minutes % 701 == 700 {
      draught = 12.0
      log.openings.push(minutes)
    }

    sensor += (air + draught - sensor) / rig.lag
    if minutes % rig.interval == 0 {
      shown = (10.0 * sensor + 0.4 * rng.normal()).round().to_int_clamped(0, 300)
      log.readings.push(Reading { at: at(minutes), temperature: tenths(shown) })
    }
  }

  log
}

fn middle(cycle: Span) -> Int { cycle.from + cycle.length() / 2 }

test "the cycles and door openings that are found are the ones that happened" {
  log = run(Rig { interval: each(1, 2, 5), lag: each(2.0, 8.0), leak: each(0.001, 0.003, 0.005) })
  var fridge = trial_of([thermometer("A", :middle, [])])
  fridge.add_readings("A", log.readings)
  finding = findings.gather(findings.stints_of(fridge))[0]

  spikes = finding.stints[0].pattern.spikes
  expect spikes.size == log.openings.size
  for i, opened in log.openings { expect spikes[i].has(at(opened + 5)) }

  // Each cycle that's found has the middle of exactly one real cycle in it.
  real = List.filled_by(log.stops.size - 1, i => span(log.stops[i], log.stops[i + 1]))
  for cycle in finding.cycles { expect real.count(it => cycle.has(middle(it))) == 1 }

  // Each real cycle is found, if the fall before it and the rise after it were undisturbed too.
  for cycle in real {
    around = Span { from: cycle.from - cycle.length() / 2, to: cycle.to + cycle.length() }
    is_steady = at(180) <= around.from and around.to <= finding.stints[0].span().to
    if is_steady and not spikes.any(spike => spike.overlaps(around)) {
      expect finding.cycles.any(it => it.has(middle(cycle)))
    }
  }

  // The thermostat turns at 4 and 6 degrees, and the sensor's noise can add 0.2 to that.
  expect finding.coldest is some(coldest) and coldest.temperature >= tenths(38)
  expect finding.warmest is some(warmest) and warmest.temperature <= tenths(62)
}
