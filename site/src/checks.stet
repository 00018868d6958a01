// What's known of each thermometer's error, and the correction that follows from it. Corrections
// are kept apart from the readings, which always stay as they were logged.
import json { Json }
import ./temperature { Temperature, degree }
import ./wall_clock { Time }

// A thermometer that seems further out than this was misread, or is no use.
pub const most_error = 2 * degree

pub type Offset = Int where -most_error <= it <= most_error

// With no chains, a correction has at most two parts.
pub type Correction = Int where -2 * most_error <= it <= 2 * most_error

// Temperatures are counted from freezing, so what it read in ice water is also its error.
pub type Check = ice(read: Offset) | beside(SideBySide)
pub Check is Json

// `difference` is how much more the other read, from one time to the other.
pub data SideBySide {
  other: Text,
  from: Time,
  to: Time,
  difference: Offset,
  removed: Removed? = none,
}

pub SideBySide is Json

// What's kept of the other once it's removed. Its name may be used again, so it's known by a
// number.
pub data Removed { number: Int, ice: Offset? }
pub Removed is Json

pub type Refusal =
  | gone(Text)
  | already_checked(Text)
  | no_reading
  | far_from_freezing
  | no_other
  | other_is_beside(Text)
  | relied_on(Text)
  | no_times
  | backwards
  | apart(at: Time)
  | outside(at: Time)
  | moved(name: Text, at: Time)
  | turned(at: Time)
  | too_few_pairs(Int)
  | too_short(first: Time, last: Time)
  | too_different(Int)

pub fn in_ice(read: Temperature) -> Check fails Refusal {
  claim succeeds == (read.abs() <= 2 * degree)
  claim if succeeds { result is :ice(kept) and kept == read }

  :ice(Offset.of(read) else fail Refusal.far_from_freezing)
}

pub type Checks { pub readonly by_name: Map<Text, Check> }
  // There are no chains, and nothing is checked beside itself.
  // allow(slow-guard): each check is added by hand, so there are few of them.
  claim every _, check in @by_name {
    if check.relies_on() is some(other) { @by_name.get(other) is not some(:beside(_)) }
  }

pub Checks is Json

pub fn Checks.new() -> Checks { Checks { by_name: Map() } }

// The thermometer that it was made beside, for as long as that's in the trial.
pub fn Check.relies_on(self) -> Text? {
  if self is :beside(pair) and pair.removed is none { pair.other } else { none }
}

pub fn Checks.is_relied_on(self, name: Str) -> Bool {
  @by_name.any((_, check) => check.relies_on() == name)
}

fn Checks.read_in_ice(self, name: Str) -> Offset? {
  if @by_name.get(name) is some(:ice(read)) { read } else { none }
}

// What the other thermometer read in ice water, if it was checked there.
pub fn Checks.others_ice(self, pair: SideBySide) -> Offset? {
  if pair.removed is some(removed) { removed.ice } else { @read_in_ice(pair.other) }
}

// What's added to each of this thermometer's readings.
pub fn Checks.correction(self, name: Str) -> Correction {
  claim match @by_name.get(name) {
    none => result == 0
    some(:ice(read)) => read + result == 0
    some(:beside(pair)) => match pair.removed {
      none => result == pair.difference + ice_correction(self, pair.other)
      some(kept) => result + (kept.ice else 0) == pair.difference
    }
  }

  match @by_name.get(name) {
    none => 0
    some(:ice(read)) => -read
    some(:beside(pair)) => pair.difference - (@others_ice(pair) else 0)
  }
}

spec fn ice_correction(all: Checks, name: Str) -> Int {
  if all.by_name.get(name) is some(:ice(read)) { -read } else { 0 }
}

// What a thermometer's corrected readings agree with.
pub type Standard = ice_water | thermometer(Text) | removed(number: Int)

pub fn Checks.traces_to(self, name: Str) -> Standard {
  match @by_name.get(name) {
    none => :thermometer(name)
    some(:ice(_)) => :ice_water
    some(:beside(pair)) => {
      if @others_ice(pair) is not none { return :ice_water }
      if pair.removed is some(removed) {
        :removed(removed.number)
      } else {
        :thermometer(pair.other)
      }
    }
  }
}

pub fn Checks.add(edit self, name: Str, check: Check) fails Refusal {
  spec makes_chain = check is :beside(pair)
    and (pair.other == name
      or (old @by_name).get(pair.other) is some(:beside(_))
      or any _, earlier in old @by_name { earlier.relies_on() == name })

  claim succeeds == not ((old @by_name).has(name) or makes_chain)
  claim if fails { identical(self, old self) } else { @by_name.get(name) == check }
  claim differs_only_for(name, old self, self)

  if @by_name.has(name) { fail Refusal.already_checked(name) }
  if check is :beside(pair) { @refuse_chain(name, pair.other) }
  @by_name[name] = check
}

pub fn Checks.refuse_chain(self, name: Str, other: Str) fails Refusal {
  if other == name { fail Refusal.no_other }
  if @by_name.get(other) is some(:beside(_)) { fail Refusal.other_is_beside(other) }
  if @is_relied_on(name) { fail Refusal.relied_on(name) }
}

pub fn Checks.remove(edit self, name: Str) {
  claim not @by_name.has(name) and differs_only_for(name, old self, self)

  _ = @by_name.swap_remove(name)
}

// For a thermometer that's being removed. Those that were checked beside it keep what it gave them.
pub fn Checks.forget(edit self, name: Str) {
  claim not @by_name.has(name) and not @is_relied_on(name)
  claim every other: Text {
    other == name or @correction(other) == (old self).correction(other)
  }

  removed = Removed { number: @unused_number(), ice: @read_in_ice(name) }
  @remove(name)
  for _, edit check in @by_name {
    if check is :beside(pair) and check.relies_on() == name {
      check = :beside(SideBySide { ..pair, removed })
    }
  }
}

fn Checks.unused_number(self) -> Int {
  var number = 0
  while @by_name.any((_, check) => check is :beside(pair) and pair.removed?.number == number) {
    number += 1
  }

  number
}

pub spec fn differs_only_for(name: Str, was: Checks, now: Checks) -> Bool {
  every other: Text {
    other == name or now.by_name.get(other) == was.by_name.get(other)
  }
}
