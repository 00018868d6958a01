// Decides which readings are excused from the upper limit. A defrost looks just like a door
// opening, so each thermometer is excused only so much of them in a day.
//
// `here` is all the stints at one spot, since a thermometer may leave and come back the same day.
import ./doors
import ./stints { Stint }
import ./trial { Reading }
import ./wall_clock { Span, day, hour }

pub const daily_allowance = 3 * hour

// It isn't left out, and was taken after three hours of settling and outside every excused opening.
pub spec fn counts(here: [Stint], stint: Stint, reading: Reading) -> Bool {
  not stint.is_left_out
    and reading.at - stint.readings[0].at >= 3 * hour
    and every spike in stint.pattern.spikes {
      if spike.from < reading.at <= spike.to { not is_excused(here, stint, spike) }
    }
}

spec fn is_excused(here: [Stint], stint: Stint, spike: Span) -> Bool {
  total_on(spike.from / day, here, stint.thermometer) <= 3 * hour
}

spec fn total_on(date: Int, here: [Stint], thermometer: Str) -> Int {
  here.sum(stint => {
    if stint.thermometer == thermometer {
      stint.pattern.spikes.sum(it => time_on(date, stint, it))
    } else {
      0
    }
  })
}

// An opening belongs to the day on which it starts. Any part of it during settling is left out.
spec fn time_on(date: Int, stint: Stint, spike: Span) -> Int {
  from = max(spike.from, stint.readings[0].at + 3 * hour)
  if spike.from / day == date and from < spike.to { spike.to - from } else { 0 }
}

// The readings that count toward the warmest.
pub fn counted(here: [Stint], stint: Stint) -> List<Reading> {
  claim every reading: Reading {
    result.has(reading) == (stint.readings.has(reading) and counts(here, stint, reading))
  }

  if stint.is_left_out { return [] }
  excused = stint.pattern.spikes.filter(spike => {
    door_time(spike.from / day, here, stint.thermometer) <= daily_allowance
  })

  stint.readings.filter(it => not stint.is_settling(it) and not doors.is_during(excused, it))
}

fn door_time(date: Int, here: [Stint], thermometer: Str) -> Int {
  claim result == total_on(date, here, thermometer)

  var total = 0
  for stint in here {
    if stint.thermometer != thermometer { continue }
    settled_at = stint.settled_at()
    for spike in stint.pattern.spikes {
      if spike.from / day == date { total += max(spike.to - max(spike.from, settled_at), 0) }
    }
  }

  total
}

// The harm that must never happen: that a thermometer is let off hours of warmth in one day.
pub proof fn no_day_is_excused_for_long(here: [Stint], thermometer: Str, date: Int) {
  claim here.sum(stint => {
    if stint.thermometer == thermometer { time_excused(here, stint, date) } else { 0 }
  }) <= 3 * hour

  // On a longer day nothing is excused, and on any other, no more than the day's total is.
  if total_on(date, here, thermometer) <= 3 * hour {
    prove every stint in here {
      time_excused(here, stint, date) <= stint.pattern.spikes.sum(it => time_on(date, stint, it))
    }
  }
}

spec fn time_excused(here: [Stint], stint: Stint, date: Int) -> Int {
  stint.pattern.spikes.sum(spike => {
    if is_excused(here, stint, spike) { time_on(date, stint, spike) } else { 0 }
  })
}
