// Made-up readings whose figures are easy to work out by hand.
import ./checks
import ./dial_setting { DialSetting }
import ./stretches { Stretch }
import ./temperature { Temperature, degree }
import ./trial { Place, Reading, Thermometer, Trial }
import ./wall_clock { Span, Time, minute }

pub fn tenths(count: Int) -> Temperature { count * degree / 10 }

// As in "4.5", for zero or more tenths.
pub fn degrees(count: Int) -> Text { "{count / 10}.{count % 10}" }

// This many minutes after the midnight that begins Monday 2 November 2026.
pub fn at(minutes: Int) -> Time { 1_793_577_600 + minutes * minute }

pub fn span(from: Int, to: Int) -> Span { Span { from: at(from), to: at(to) } }

// A reading every five minutes, each in tenths of a degree.
pub fn series(values: [Int]) -> List<Reading> {
  List.filled_by(values.size, i => Reading { at: at(5 * i), temperature: tenths(values[i]) })
}

// Hourly cycles, which are at `low` on the half hour and 1.2 degrees warmer on the hour. The first
// and last are cut in half, so `hours` of them hold one complete cycle fewer than that.
pub fn wave(hours: Int, low: Int) -> List<Int> {
  List.filled_by(12 * hours, i => low + 2 * (i % 12 - 6).abs())
}

// A week of 80-minute cycles, which start at 5.8 degrees and fall to 4.2.
pub fn steady_log() -> List<Int> { List.filled_by(7 * 288, i => 42 + 2 * (i % 16 - 8).abs()) }

// The steady log, and this many tenths of a degree more.
pub fn steady_plus(offset: Int) -> List<Int> { steady_log().map(value => value + offset) }

// The minute of the week that's this far into Wednesday 4 November.
pub fn wednesday(hours: Int, minutes: Int = 0) -> Int { (48 + hours) * 60 + minutes }

// These, except that they're 9.0 degrees from 10:00 to 14:00 on Wednesday.
pub fn with_warm_spell(take values: List<Int>) -> List<Int> {
  values[wednesday(10) / 5..wednesday(14) / 5 + 1].fill(90)
  values
}

// These, except for the one at this minute of the week.
pub fn with_dip(take values: List<Int>, minutes: Int, dip: Int) -> List<Int> {
  values[minutes / 5] = dip
  values
}

pub fn thermometer(name: Str, place: Place, values: [Int]) -> Thermometer {
  logger(name, place, series(values))
}

pub fn logger(name: Str, place: Place, readings: [Reading]) -> Thermometer {
  var made = Thermometer(name, place)
  made.add_readings(readings)
  made
}

// The dial starts at 3, and the range is 3 to 7 °C.
pub fn trial_of(thermometers: [Thermometer]) -> Trial {
  var fridge = Trial()
  fridge.dial.first = "3"
  fridge.limits = temperature.Limits { lower: tenths(30), upper: tenths(70) }
  for it in thermometers { fridge.add_thermometer(it) }
  fridge
}

// Three shelves for 30 hours at dial 3, and then 26 hours at dial 4, which is 1.5 degrees colder.
// The door is opened once, ten hours in, and the bottom shelf dips once, at 20:30.
pub fn three_shelves() -> Trial {
  var bottom = two_settings(32)
  bottom[246] = 29
  var fridge = trial_of([
    thermometer("A", :top, two_settings(54)),
    thermometer("B", :middle, two_settings(42)),
    thermometer("C", :bottom, bottom),
  ])
  fridge.dial.add(at(30 * 60), "4")
  fridge
}

fn two_settings(low: Int) -> List<Int> {
  var values = wave(30, low) + wave(26, low - 15)
  values.replace_range(121, 124, [low + 45, low + 30, low + 20])
  values
}

// Red is on the top shelf at 4.9 to 6.5 °C, and Blue is on the bottom, this far from the steady
// log.
pub fn red_over_blue(offset: Int) -> Trial {
  trial_of([
    thermometer("Red", :top, steady_plus(7)),
    thermometer("Blue", :bottom, steady_plus(offset)),
  ])
}

// Red has the steady log on the middle shelf, and Blue reads two minutes after it. For a day Blue
// is beside it, and reads these tenths more, in turn. Then it's on the bottom, and reads 1.0 less.
pub fn blue_follows_red(offsets: [Int]) -> Trial {
  red = steady_log()
  readings = List.filled_by(red.size, i => {
    offset = if i < 288 { offsets[i % offsets.size] } else { -10 }
    Reading { at: at(5 * i + 2), temperature: tenths(red[i] + offset) }
  })

  var blue = logger("Blue", :middle, readings)
  blue.place.add(at(24 * 60), :bottom)
  trial_of([thermometer("Red", :middle, red), blue])
}

// Red is alone on the middle shelf with the steady log, but has the warm spell. It reads this many
// tenths at noon, in the middle of that.
pub fn warm_wednesday(noon: Int = 90) -> Trial {
  trial_of([
    thermometer("Red", :middle, with_dip(with_warm_spell(steady_log()), wednesday(12), noon)),
  ])
}

// The dial starts at `first`, and each turn has its hour of the week. They're given as she types
// them.
pub fn dialed(take fridge: Trial, first: Str, turns: [(Int, Text)]) -> Trial {
  fridge.dial.first = setting(first)
  for (hours, typed) in turns { fridge.dial.add(at(60 * hours), setting(typed)) }
  fridge
}

fn setting(typed: Str) -> DialSetting { DialSetting.parse(typed) else panic("that's a setting") }

// The thermometer read this many tenths of a degree in ice water.
pub fn iced(take fridge: Trial, name: Str, read: Int) -> Trial {
  fridge.add_check(name, checks.in_ice(tenths(read)))
  fridge
}

// From one minute of the week to another.
pub fn leaving_out(take fridge: Trial, from: Int, to: Int) -> Trial {
  fridge.stretches.add(Stretch { from: at(from), to: at(to) })
  fridge
}
