// Everything that the owner enters: her readings, her notes, her checks and her vet's range.
import json { Json }
import ./checks { Check, Checks, Refusal }
import ./dial_setting { DialSetting }
import ./history { History }
import ./stretches { Stretches }
import ./temperature { Limits, Scale, Temperature }
import ./wall_clock { Span, Time }

// Shelves are picked from a list, so that one shelf can't go by two spellings.
pub table Place | label: Str           | phrase: Str {
  top           | "Top shelf"          | "the top shelf"
  upper         | "Upper shelf"        | "the upper shelf"
  middle        | "Middle shelf"       | "the middle shelf"
  lower         | "Lower shelf"        | "the lower shelf"
  bottom        | "Bottom shelf"       | "the bottom shelf"
  drawer        | "Salad drawer"       | "the salad drawer"
  door          | "Door rack"          | "the door rack"
  outside       | "Outside the fridge" | "outside the fridge"
}

pub Place is Json

// A shelf at a dial setting. Each spot is judged by its own readings alone.
pub data Spot { place: Place, dial: DialSetting }

pub fn Spot.label(self) -> Text { "{@place.label} at dial {@dial}" }
pub fn Spot.phrase(self) -> Text { "{@place.phrase} at dial {@dial}" }

// The names in JSON are short because a browser only stores about 5 MB.
pub data Reading { at: Time, temperature: Temperature }
pub Reading is Json { temperature as "t" }

// Other files can add readings to a thermometer, but can't drop or alter one.
pub type Thermometer {
  pub readonly key name: Text,
  pub readonly readings: List<Reading>,
  pub place: History<Place>,
}
  // A saved trial is checked against this as it's read.
  claim @readings.is_sorted_by(reading => reading.at)

pub Thermometer is Json

pub fn Thermometer.new(name: Str, first_place: Place) -> Thermometer {
  Thermometer { name, readings: [], place: History.new(first_place) }
}

// Only the methods in this file can change the thermometers, and each says what it leaves alone.
pub type Trial {
  pub readonly thermometers: List<Thermometer> = [],
  pub dial: History<DialSetting> = History<DialSetting>.new(""),
  pub limits: Limits? = none,
  pub scale: Scale = :celsius,
  pub readonly checks: Checks = Checks.new(),
  pub stretches: Stretches = Stretches.new(),
}
  // Notes and later readings find their thermometer by its name.
  // allow(slow-guard): each thermometer is added by hand, so there are few of them.
  claim every later in 0..@thermometers.size {
    every earlier in 0..later { @thermometers[earlier].name != @thermometers[later].name }
  }

pub Trial is Json

pub fn Trial.new() -> Trial { Trial {} }

pub fn Trial.spot_of(self, thermometer: Thermometer, at: Time) -> Spot {
  Spot { place: thermometer.place.value_at(at), dial: @dial.value_at(at) }
}

// When a thermometer leaves the spot that it's in at this time, if it ever does.
pub fn Trial.stays_until(self, thermometer: Thermometer, at: Time) -> Int {
  claim result > at
  claim every later: Time {
    if at <= later < result { @spot_of(thermometer, later) == @spot_of(thermometer, at) }
  }

  forever = Int.max_value()
  min(thermometer.place.held_until(at) else forever, @dial.held_until(at) else forever)
}

pub fn Trial.reading_count(self) -> Int { @thermometers.sum(it => it.readings.size) }

pub fn Trial.has_thermometer(self, name: Str) -> Bool { @thermometers.any(it => it.name == name) }

fn Trial.position_of(self, name: Str) -> Int? { @thermometers.find_where(it => it.name == name) }

// Nothing has changed, apart from the readings or the places of the thermometer with this name.
pub spec fn differs_only_in(name: Str, was: Trial, now: Trial) -> Bool {
  has_same_settings(was, now)
    and now.checks == was.checks
    and now.thermometers.size == was.thermometers.size
    and every i, before in was.thermometers {
      now.thermometers[i].name == before.name
        and (before.name == name or now.thermometers[i] == before)
    }
}

pub spec fn has_same_settings(was: Trial, now: Trial) -> Bool {
  now.dial == was.dial
    and now.limits == was.limits
    and now.scale == was.scale
    and now.stretches == was.stretches
}

pub fn Trial.add_thermometer(edit self, thermometer: Thermometer) {
  require not @has_thermometer(thermometer.name)
  claim @thermometers == old @thermometers + [thermometer]
  claim has_same_settings(old self, self) and @checks == old @checks

  @thermometers.push(thermometer)
}

pub fn Trial.remove_thermometer(edit self, name: Str) {
  claim @thermometers == (old @thermometers).filter(it => it.name != name)
  claim has_same_settings(old self, self)

  // Nothing is left for a new thermometer of that name to inherit, and no other correction changes.
  claim not @checks.by_name.has(name) and not @checks.is_relied_on(name)
  claim every other: Text {
    other == name or @checks.correction(other) == (old @checks).correction(other)
  }

  @thermometers.retain(it => it.name != name)
  @checks.forget(name)
}

pub fn Trial.add_check(edit self, name: Str, check: Check) fails Refusal {
  // A check never alters a reading, a note or another thermometer's check.
  claim identical(self, Trial { ..old self, checks: @checks })
  claim checks.differs_only_for(name, old @checks, @checks)
  claim if fails {
    identical(self, old self)
  } else {
    @has_thermometer(name) and @checks.by_name.get(name) == check
  }

  if not @has_thermometer(name) { fail Refusal.gone(name) }
  if check.relies_on() is some(other) and not @has_thermometer(other) { fail Refusal.gone(other) }
  @checks.add(name, check)
}

pub fn Trial.remove_check(edit self, name: Str) {
  claim identical(self, Trial { ..old self, checks: @checks })
  claim not @checks.by_name.has(name) and checks.differs_only_for(name, old @checks, @checks)

  @checks.remove(name)
}

pub fn Trial.add_readings(edit self, name: Str, more: [Reading]) {
  require @has_thermometer(name)
  claim differs_only_in(name, old self, self)
  claim every i, was in old @thermometers {
    now = @thermometers[i]
    now.place == was.place and every reading: Reading {
      now.readings.has(reading)
        == (was.readings.has(reading) or (was.name == name and more.has(reading)))
    }
  }

  position = @position_of(name) else never
  @thermometers[position].add_readings(more)
}

// Replaces the record of where a thermometer has been.
pub fn Trial.set_places(edit self, name: Str, places: History<Place>) {
  claim differs_only_in(name, old self, self)
  claim every i, was in old @thermometers {
    now = @thermometers[i]
    now.readings == was.readings and if was.name == name { now.place == places }
  }

  position = @position_of(name) else return
  @thermometers[position].place = places
}

pub fn Trial.places_of(self, name: Str) -> History<Place>? {
  claim (result is none) == not @has_thermometer(name)
  claim every it in @thermometers {
    if it.name == name { result == it.place }
  }

  @thermometers[try @position_of(name)].place
}

// From the first reading to the last.
pub fn Trial.span(self) -> Span? {
  claim every thermometer in @thermometers {
    every reading in thermometer.readings { result is some(whole) and whole.has(reading.at) }
  }

  Span {
    from: try @thermometers.filter_map(it => it.readings.first()?.at).min(),
    to: try @thermometers.filter_map(it => it.readings.last()?.at).max(),
  }
}

// Keeps the readings in order of time. One that's pasted twice is kept once, but two that differ
// are both kept even if their times are the same, as they are when the clocks go back.
pub fn Thermometer.add_readings(edit self, more: [Reading]) {
  claim every reading in old @readings { @readings.has(reading) }
  claim every reading in more { @readings.has(reading) }
  claim every reading in @readings { (old @readings).has(reading) or more.has(reading) }
  claim @name == old @name and @place == old @place

  @readings.extend(more)
  @readings.sort_by(reading => (reading.at, reading.temperature))
  @readings.dedup()
}
