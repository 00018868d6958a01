// Judges each spot against the vet's range, and picks the one with the most margin.
import ./excuses
import ./findings { Finding }
import ./look_alikes { are_alike }
import ./stints
import ./temperature { Limits }
import ./trial { Spot, Trial }

// That's most of a day in a usual fridge.
pub const fewest_cycles = 20

// A shelf is ruled out if it was too cold at another setting that looks the same, or if it was too
// cold only as logged, or only in a stretch that's left out.
pub table Standing | label: Str {
  in_range         | "In range"
  too_few_cycles   | "Too few cycles"
  too_warm         | "Too warm"
  ruled_out        | "Ruled out"
  cold_as_logged   | "Ruled out"
  cold_left_out    | "Ruled out"
  too_cold         | "Too cold"
}

pub fn standing(finding: Finding, all: [Finding], limits: Limits) -> Standing {
  claim (result == :too_cold) == any stint in finding.stints {
    not stint.is_left_out
      and any reading in stint.readings { reading.temperature + stint.correction < limits.lower }
  }

  claim (result == :cold_as_logged)
    == (result != :too_cold and any stint in finding.stints {
      not stint.is_left_out and any reading in stint.readings { reading.temperature < limits.lower }
    })

  claim (result is :too_cold | :cold_as_logged | :cold_left_out) == finding.fell_below(limits.lower)

  spec is_clear_elsewhere = every other in all {
    if other.spot.place == finding.spot.place and other.spot.dial != finding.spot.dial {
      not other.fell_below(limits.lower) or not are_alike(other.spot.dial, finding.spot.dial)
    }
  }

  claim (result == :in_range)
    == (is_clear_elsewhere
      and not finding.fell_below(limits.lower)
      and finding.cycles.size >= 20
      and margin(finding, limits) is some(room)
      and room >= 0)

  claim (result == :too_warm)
    == (not finding.fell_below(limits.lower) and any stint in finding.stints {
      any reading in stint.readings {
        excuses.counts(finding.stints, stint, reading)
          and reading.temperature + stint.correction > limits.upper
      }
    })

  if finding.coldest is some(coldest) and coldest.temperature < limits.lower { return :too_cold }
  if finding.coldest_logged is some(logged) and logged < limits.lower { return :cold_as_logged }
  if finding.coldest_left_out is some(low) and low.temperature < limits.lower {
    return :cold_left_out
  }

  if finding.warmest is some(warmest) and warmest.temperature > limits.upper { return :too_warm }
  if all.any(other => rules_out(other, finding, limits)) { return :ruled_out }
  if finding.warmest is none or finding.cycles.size < fewest_cycles { return :too_few_cycles }
  :in_range
}

// `other` is the same shelf at a setting that may be the same one, and it was too cold there.
pub fn rules_out(other: Finding, finding: Finding, limits: Limits) -> Bool {
  other.spot.place == finding.spot.place
    and other.spot.dial != finding.spot.dial
    and other.fell_below(limits.lower)
    and are_alike(other.spot.dial, finding.spot.dial)
}

// Once corrected, every reading that isn't left out is this far above the lower limit, and below
// the upper too unless it's excused.
spec fn has_room(finding: Finding, limits: Limits, room: Int) -> Bool {
  every stint in finding.stints {
    stint.is_left_out or every reading in stint.readings {
      reading.temperature + stint.correction >= limits.lower + room
        and (not excuses.counts(finding.stints, stint, reading)
          or reading.temperature + stint.correction <= limits.upper - room)
    }
  }
}

// The room that was left to the nearer limit, which is negative if a limit was passed.
pub fn margin(finding: Finding, limits: Limits) -> Int? {
  claim if result is some(room) {
    has_room(finding, limits, room) and not has_room(finding, limits, room + 1)
  }

  claim (result is none) == every stint in finding.stints {
    every reading in stint.readings { not excuses.counts(finding.stints, stint, reading) }
  }

  (coldest, warmest) = (try finding.coldest, try finding.warmest)
  min(coldest.temperature - limits.lower, limits.upper - warmest.temperature)
}

// The spots that can be recommended, with the best first. Cold is the greater danger, so of two
// with the same margin, the one that stayed further from the lower limit comes first.
pub fn ranking(all: [Finding], limits: Limits) -> List<Finding> {
  claim is_permutation(result, all.filter(finding => standing(finding, all, limits) == :in_range))
  claim every finding in result { all.has(finding) }
  claim every later in 0..result.size {
    every earlier in 0..later { is_as_good(result[earlier], result[later], limits) }
  }

  suitable = all.filter(finding => standing(finding, all, limits) == :in_range)
  suitable.sorted_by(
    finding => (-(margin(finding, limits) else 0), -(finding.coldest?.temperature else 0))
  )
}

spec fn is_as_good(one: Finding, other: Finding, limits: Limits) -> Bool {
  margin(one, limits) is some(room)
    and margin(other, limits) is some(other_room)
    and one.coldest is some(low)
    and other.coldest is some(other_low)
    and (room > other_room or (room == other_room and low.temperature >= other_low.temperature))
}

// The harm that must never happen, all the way from what the owner entered to what she's advised.
pub proof fn advice_is_safe(trial: Trial, limits: Limits) {
  claim if findings.stints_of(trial) returns all {
    every advised in ranking(findings.gather(all), limits) {
      was_never_too_cold(trial, advised.spot, limits) and advised.cycles.size >= 20
    }
  }
}

// Nor may the count be made up with a cycle that wasn't seen whole at that very spot.
pub proof fn advice_rests_on_complete_cycles(trial: Trial, limits: Limits) {
  claim if findings.stints_of(trial) returns all {
    every advised in ranking(findings.gather(all), limits) {
      every cycle in advised.cycles {
        any stint in all {
          stint.spot == advised.spot
            and stint.pattern.cycles.has(cycle)
            and any it in trial.thermometers { stints.saw_whole(trial, it, cycle, stint) }
        }
      }
    }
  }
}

// On that shelf, at that setting or at any that looks like it, as logged or as corrected, and
// whatever is left out.
spec fn was_never_too_cold(trial: Trial, spot: Spot, limits: Limits) -> Bool {
  every thermometer in trial.thermometers {
    every reading in thermometer.readings {
      taken_at = trial.spot_of(thermometer, reading.at)
      if taken_at.place == spot.place and are_alike(taken_at.dial, spot.dial) {
        reading.temperature >= limits.lower
          and reading.temperature + trial.checks.correction(thermometer.name) >= limits.lower
      }
    }
  }
}
