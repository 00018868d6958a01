// A made-up fortnight, to show what the page does before there are any real readings.
import math { tau }
import random
import ./temperature { Limits, degree }
import ./trial { Place, Reading, Spot, Thermometer, Trial }
import ./wall_clock { Time, day, hour, minute }

// The midnight that begins Monday 2 November 2026.
const start = 1_793_577_600
const step = 5 * minute
const step_count = 14 * day / step

// The door is opened at these hours from the start, and each move or turn is made at one of them.
const door_hours = [19, 43, 56, 91, 105, 139, 163, 187, 201, 235, 259, 283, 308, 321]

// The fridge stands in a garage, and this night was frosty.
const frosty_hour = 76.0

// How warm each place is with the dial at 3, and how much a cycle and an open door move it.
data Climate { mean: F64, swing: F64, draught: F64 }

table climate_of(place: Place) -> Climate {
  :top    => Climate { mean: 6.05, swing: 1.3, draught: 3.0 }
  :bottom => Climate { mean: 4.25, swing: 1.8, draught: 2.6 }
  :drawer => Climate { mean: 5.75, swing: 0.6, draught: 1.0 }
  :door   => Climate { mean: 7.1, swing: 0.9, draught: 3.2 }
  else    => Climate { mean: 5.1, swing: 1.0, draught: 2.4 }
}

pub fn trial() -> Trial {
  var fridge = noted_trial()
  var logs = Map<Text, List<Reading>>()
  var rng = random.new(7), phase = 0.3, period = 80.0, draught = 0.0
  for i in 0..step_count {
    at: Time = start + i * step
    phase += F64(step / minute) / period
    if phase >= 1.0 { (phase, period) = (phase - 1.0, 72.0 + 18.0 * rng.float()) }
    is_door_open = door_hours.any(opened => start + opened * hour + step == at)
    draught = if is_door_open { 0.9 + 0.3 * rng.float() } else { 0.62 * draught }

    for thermometer in fridge.thermometers {
      spot = fridge.spot_of(thermometer, at)
      climate = climate_of(spot.place)
      celsius = mean_at(spot, at) + climate.swing * shape(phase) + climate.draught * draught
      tenths = (10.0 * celsius + 0.2 * rng.normal()).round().to_int_clamped(-500, 500)
      logs.get_or_insert(thermometer.name, [])
        .push(Reading { at, temperature: tenths * degree / 10 })
    }
  }

  for name, log in logs { fridge.add_readings(name, log) }
  fridge
}

fn noted_trial() -> Trial {
  var fridge = Trial()
  fridge.add_thermometer(logger("Logger A", :top, detour: :door))
  fridge.add_thermometer(logger("Logger B", :middle))
  fridge.add_thermometer(logger("Logger C", :bottom, detour: :drawer))
  fridge.dial.first = "3"
  fridge.dial.add(start + 201 * hour, "4")
  fridge.dial.add(start + 321 * hour, "2.5")
  fridge.limits = Limits { lower: 3 * degree, upper: 7 * degree }
  fridge
}

fn logger(name: Str, home: Place, detour: Place? = none) -> Thermometer {
  var thermometer = Thermometer(name, home)
  if detour is some(away) {
    thermometer.place.add(start + 105 * hour, away)
    thermometer.place.add(start + 201 * hour, home)
  }

  thermometer
}

fn mean_at(spot: Spot, at: Time) -> F64 {
  hours = F64(at - start) / F64(hour)
  dial = Str(spot.dial).to_float() else panic("the sample's settings are numbers")
  daylight = 0.12 * (tau * (hours - 9.0) / 24.0).sin()
  since_frost = (hours - frosty_hour) / 4.0
  frost = 0.3 * (-since_frost * since_frost).exp()
  climate = climate_of(spot.place)
  climate.mean - 1.6 * (dial - 3.0) + daylight - frost * climate.swing
}

// From -0.5 to 0.5 and back. The fridge warms slowly for two thirds of a cycle, and cools quickly.
fn shape(phase: F64) -> F64 {
  if phase < 0.66 { eased(phase / 0.66) - 0.5 } else { 0.5 - eased((phase - 0.66) / 0.34) }
}

fn eased(progress: F64) -> F64 { progress * (1.5 - 0.5 * progress) }
