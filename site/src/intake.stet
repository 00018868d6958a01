// Adds pasted readings to a trial. The owner has to say where each series belongs, since two
// loggers of one make have the same headings, and guessing could pool two shelves.
import unicode
import ./dial_setting { DialSetting }
import ./paste { Series }
import ./trial { Place, Reading, Thermometer, Trial }
import ./wall_clock { hour }

pub type Destination = new(Place) | more_from(Text) | skipped

pub data Entry {
  // It's used only for a new thermometer.
  name: Text,
  series: Series,
  destination: Destination?,
  // The owner has said that the series is just one thermometer.
  is_confirmed: Bool = false,
}

pub type Refusal =
  | nothing_to_add
  | no_destination(Text)
  | no_dial
  | no_name
  | name_taken(Text)
  | other_thermometer(Text)
  | below_scale(name: Text, line: Int)
  | mixed(name: Text, hint: Text)

pub fn Refusal.message(self) -> Text {
  match self {
    :nothing_to_add => "There are no readings to add."
    :no_destination(name) => "Say where {name} was."
    :no_dial => "Say what the dial was set to at the start."
    :no_name => "Give each thermometer a name."
    :name_taken(name) => "There's already a thermometer called {name}."
    :other_thermometer(name) =>
      "{name} already has different readings for those times. Is this another thermometer?"
    :below_scale(name, line) => "Line {line} says that {name} went below its scale. "
      + "Replace that cell with a number, or delete it if it's a glitch."
    :mixed(name, hint) =>
      "{name} may be several thermometers. Confirm that it's just one, or leave it out. {hint}"
  }
}

pub fn Destination.label(self) -> Text {
  match self {
    :new(place) => place.label
    :more_from(name) => "More readings from {name}"
    :skipped => "Leave this one out"
  }
}

pub fn destinations(fridge: Trial) -> List<Destination> {
  var all = fridge.thermometers.map(it => Destination.more_from(it.name))
  for place in Place.all { all.push(:new(place)) }
  all.push(:skipped)
  all
}

spec fn is_for(entry: Entry, name: Str) -> Bool {
  match entry.destination {
    some(:new(_)) => unicode.trim(entry.name) == name
    some(:more_from(owner)) => owner == name
    else => false
  }
}

spec fn has_reading(fridge: Trial, name: Str, reading: Reading) -> Bool {
  any it in fridge.thermometers { it.name == name and it.readings.has(reading) }
}

spec fn keeps_places(was: Trial, now: Trial) -> Bool {
  was.thermometers.size <= now.thermometers.size and every i, before in was.thermometers {
    now.thermometers[i].name == before.name and now.thermometers[i].place == before.place
  }
}

// A new thermometer is where the owner said that it was, and hasn't been moved.
spec fn is_placed(entry: Entry, fridge: Trial) -> Bool {
  if entry.destination is some(:new(place)) {
    any it in fridge.thermometers {
      is_for(entry, it.name) and it.place.first == place and it.place.changes.is_empty()
    }
  } else {
    true
  }
}

// Returns the trial with all of the entries, or fails. `dial` is needed for its first readings.
pub fn with_entries(take fridge: Trial, entries: [Entry], dial: Str) -> Trial fails Refusal {
  // Each thermometer has the readings that it had, those that were given for it, and no others.
  claim if succeeds {
    every name: Text {
      every reading: Reading {
        has_reading(result, name, reading)
          == (has_reading(old fridge, name, reading)
            or any entry in entries { is_for(entry, name) and entry.series.readings.has(reading) })
      }
    }
  }

  claim if succeeds {
    every entry in entries { entry.destination is not none and is_placed(entry, result) }
  }

  // A shelf is never judged without the cold that its thermometer couldn't put a number to.
  claim if succeeds {
    every entry in entries {
      entry.destination == :skipped or entry.series.low_lines.is_empty()
    }
  }

  // What may be several shelves is never added as one without the owner's word.
  claim if succeeds {
    every entry in entries {
      entry.destination == :skipped or entry.is_confirmed or not looks_mixed(entry.series)
    }
  }

  // The notes, the checks and the range stay as they were, as does any earlier reading's setting.
  claim if succeeds {
    keeps_places(old fridge, result)
      and result.dial.changes == old fridge.dial.changes
      and result.stretches == old fridge.stretches
      and result.limits == old fridge.limits
      and result.checks == old fridge.checks
      and if old fridge.thermometers.is_empty() {
        DialSetting.parse(dial) == result.dial.first
      } else {
        result.dial.first == old fridge.dial.first
      }
  }

  if entries.all(entry => entry.destination == :skipped) { fail Refusal.nothing_to_add }
  is_first = fridge.thermometers.is_empty()
  for entry in entries {
    destination = entry.destination else fail Refusal.no_destination(entry.name)
    if destination != :skipped { check_series(entry) }
    match destination {
      :new(place) => add_thermometer(edit fridge, entry, place)
      :more_from(name) => add_more(edit fridge, entry, name)
      :skipped => {}
    }
  }

  if is_first {
    fridge.dial.first = DialSetting.parse(dial) else fail Refusal.no_dial
  }

  fridge
}

fn check_series(entry: Entry) {
  if entry.series.low_lines.min() is some(line) { fail Refusal.below_scale(entry.name, line) }
  if not entry.is_confirmed and looks_mixed(entry.series) {
    fail Refusal.mixed(entry.name, how_to_separate(entry.series))
  }
}

fn add_thermometer(edit fridge: Trial, entry: Entry, place: Place) {
  spec trimmed = unicode.trim(entry.name)
  claim fails == (trimmed.is_empty() or has_name(old fridge, trimmed))

  name = unicode.trim(entry.name)
  if name.is_empty() { fail Refusal.no_name }
  if has_name(fridge, name) { fail Refusal.name_taken(name) }

  var thermometer = Thermometer(name, place)
  thermometer.add_readings(entry.series.readings)
  fridge.add_thermometer(thermometer)
}

// A later export may repeat an earlier one. If it contradicts it, it's from another thermometer.
fn add_more(edit fridge: Trial, entry: Entry, name: Str) {
  // Readings that it already has, or that are for new times, are never refused.
  claim every it in old fridge.thermometers {
    agrees = every pasted in entry.series.readings {
      it.readings.has(pasted) or it.readings.all(earlier => earlier.at != pasted.at)
    }

    if it.name == name and agrees { succeeds }
  }

  thermometer = fridge.thermometers.first_where(it => it.name == name)
    else fail Refusal.no_destination(entry.name)

  known = thermometer.readings.group_by(reading => reading.at)
  for at, pasted in entry.series.readings.group_by(reading => reading.at) {
    if known.get(at) is some(earlier) and not pasted.any(reading => earlier.has(reading)) {
      fail Refusal.other_thermometer(name)
    }
  }

  fridge.add_readings(name, entry.series.readings)
}

fn has_name(fridge: Trial, name: Str) -> Bool {
  fridge.thermometers.any(it => unicode.name_key(it.name) == unicode.name_key(name))
}

// Fills in the names that the paste didn't give.
pub fn suggested_names(fridge: Trial, given: [Text]) -> List<Text> {
  var number = 0
  given.map(name => {
    if not name.is_empty() { return name }
    number += 1
    while has_name(fridge, "Thermometer {number}") { number += 1 }
    "Thermometer {number}"
  })
}

pub fn looks_mixed(series: Series) -> Bool {
  not series.naming_suspects.is_empty() or covers_same_times(series.readings)
}

// For a series that looks mixed.
pub fn how_to_separate(series: Series) -> Text {
  if series.naming_suspects.is_empty() {
    return "Many of these cover the same times. If they're from several thermometers, give each its "
      + "own column, or paste each by itself."
  }

  columns = series.naming_suspects.join(" or ")
  "If the words in {columns} name the thermometers, head that column “Sensor”."
}

// One thermometer seldom has several readings for one time, or goes back over the same hours, but a
// list of several does.
fn covers_same_times(readings: [Reading]) -> Bool {
  var times = List<Int>(), seen = Set<Reading>()
  for reading in readings {
    if seen.add(reading) { times.push(reading.at) }
  }

  3 * Set.of(times).size < 2 * times.size or (goes_back(times) and goes_back(times.reversed()))
}

// By more than the clocks do in the autumn.
fn goes_back(times: [Int]) -> Bool {
  var latest = 0
  for at in times {
    if at < latest - hour { return true }
    latest = max(latest, at)
  }

  false
}
