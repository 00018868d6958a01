// What's known of each thermometer's error, and the correction that follows from it. Corrections
// are kept apart from the readings, which always stay as they were logged.
import json { Json }
import ./temperature { Scale, Temperature, degree }

// A thermometer that seems further out than this was misread, or is no use.
pub const most_error = 2 * degree

pub type Offset = Int where -most_error <= it <= most_error

// Temperatures are counted from freezing, so what it read in ice water is also its error.
pub type Check = ice(read: Offset)
pub Check is Json

pub type Refusal = gone(Text) | already_checked(Text) | no_reading | far_from_freezing

pub fn Refusal.message(self, scale: Scale) -> Text {
  match self {
    :gone(name) => "{name} is no longer in this trial."
    :already_checked(name) => "{name} already has a check. To change it, remove it first."
    :no_reading => "Enter what it read, as a temperature."
    :far_from_freezing => "That's more than {scale.show_gap(most_error)} from freezing, which is "
      + "{scale.show(0)}. Check the reading and its unit, or use another thermometer."
  }
}

pub fn in_ice(read: Temperature) -> Check fails Refusal {
  claim succeeds == (read.abs() <= 2 * degree)
  claim if succeeds { result is :ice(kept) and kept == read }

  :ice(Offset.of(read) else fail Refusal.far_from_freezing)
}

pub type Checks { pub readonly by_name: Map<Text, Check> }
pub Checks is Json

pub fn Checks.new() -> Checks { Checks { by_name: Map() } }

// What's added to each of this thermometer's readings.
pub fn Checks.correction(self, name: Str) -> Int {
  claim match @by_name.get(name) {
    none => result == 0
    some(:ice(read)) => read + result == 0
  }

  match @by_name.get(name) {
    none => 0
    some(:ice(read)) => -read
  }
}

pub fn Checks.add(edit self, name: Str, check: Check) fails Refusal {
  claim succeeds == not (old @by_name).has(name)
  claim if fails { identical(self, old self) } else { @by_name.get(name) == check }
  claim differs_only_for(name, old self, self)

  if @by_name.has(name) { fail Refusal.already_checked(name) }
  @by_name[name] = check
}

pub fn Checks.remove(edit self, name: Str) {
  claim not @by_name.has(name) and differs_only_for(name, old self, self)

  _ = @by_name.swap_remove(name)
}

pub spec fn differs_only_for(name: Str, was: Checks, now: Checks) -> Bool {
  every other: Text {
    other == name or now.by_name.get(other) == was.by_name.get(other)
  }
}
