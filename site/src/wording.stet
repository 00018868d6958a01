// Puts the verdict and the checks into sentences.
import ./checks { Check, Checks, Refusal }
import ./excuses
import ./findings { Finding }
import ./side_by_side_check
import ./temperature { Limits, Scale, degree }
import ./verdict { Standing, fewest_cycles }
import ./wall_clock { show_length }

// Household thermometers often disagree by more than this.
const close_call = degree * 3 / 10

pub fn why_best(best: Finding, limits: Limits, scale: Scale) -> Text {
  coldest = best.coldest?.temperature else panic("it's in range")
  warmest = best.warmest?.temperature else panic("it's in range")
  "Over {best.cycles.size} complete cycles it never fell below {scale.show(coldest)}. "
    + "Once settled, with the door shut, it never rose above {scale.show(warmest)}. "
    + "Your range is {scale.number(limits.lower)} to {scale.show(limits.upper)}."
}

pub fn runner_up(
  best: Finding,
  second: Finding,
  all: Checks,
  limits: Limits,
  scale: Scale,
) -> Text {
  margin = margin_of(second, limits)
  next = "Next best is {second.spot.phrase()}, with a margin of {scale.show_gap(margin)}."
  standards = Set.of((best.thermometers() + second.thermometers()).map(it => all.traces_to(it)))
  if margin_of(best, limits) - margin >= close_call or standards.size == 1 { return next }
  "{next} Thermometers can differ by more than that lead, so compare yours side by side."
}

pub fn not_in_ice(best: Finding, all: Checks) -> Text? {
  names = best.thermometers().filter(name => all.traces_to(name) != :ice_water)
  if names.is_empty() { return none }
  "Not checked in ice water, directly or through another thermometer: {names.join(", ")}."
}

fn margin_of(finding: Finding, limits: Limits) -> Int {
  verdict.margin(finding, limits) else panic("a spot that's in range has a margin")
}

// A sentence for each kind of failure, with what to try next.
pub fn why_none(all: [Finding], limits: Limits, scale: Scale) -> List<Text> {
  if all.is_empty() {
    return ["By your notes, no thermometer has been inside the fridge."]
  }

  var reasons = List<Text>()
  unproven = having(:too_few_cycles, all, limits)
  if unproven.max_by(it => it.cycles.size) is some(nearest) {
    reasons.push(
      "Too few complete cycles: the nearest is {nearest.spot.phrase()}, "
        + "with {nearest.cycles.size} of the {fewest_cycles} needed. "
        + "Keep logging, with a reading every five minutes or less."
    )
  }

  reasons.append(cold_sentences("Fell below {scale.show(limits.lower)}", all, limits, scale))

  too_warm = having(:too_warm, all, limits)
  if listed(too_warm.filter(it => it.first_opening_above(limits.upper) is none)) is some(spots) {
    reasons.push("Rose above {scale.show(limits.upper)} with the door shut: {spots}.")
  }

  if listed(too_warm.filter(it => it.first_opening_above(limits.upper) is not none))
      is some(spots) {
    reasons.push(
      "Rose above {scale.show(limits.upper)} on a day with over "
        + "{show_length(excuses.daily_allowance)} of door openings or defrosts: {spots}."
    )
  }

  if not too_warm.is_empty() {
    reasons.push(
      "If that was a power cut, cleaning or a logger left on the table, you can leave out a stretch "
        + "of readings in your notes."
    )
  }

  reasons
}

// What goes beside a recommendation, about the shelves that were too cold.
pub fn cold_warnings(all: [Finding], limits: Limits, scale: Scale) -> List<Text> {
  cold_sentences("Ruled out as too cold", all, limits, scale)
}

// One for each way that cold ruled a shelf out. `too_cold` opens the one for the plainest.
fn cold_sentences(too_cold: Str, all: [Finding], limits: Limits, scale: Scale) -> List<Text> {
  openings: List<(Standing, Str)> = [
    (:too_cold, too_cold),
    (:cold_as_logged, "Ruled out as too cold as logged, which no correction can clear"),
    (:cold_left_out, "Ruled out as too cold during a stretch, which leaving it out can't clear"),
    (:ruled_out, "Too cold at a setting that looks the same"),
  ]

  openings.filter_map(((standing, opening)) => {
    spots = having(standing, all, limits).map(it => cold_spot(it, standing, limits, scale))
    if spots.is_empty() { none } else { "{opening}: {spots.join(", ")}." }
  })
}

// With the reading that ruled it out, if its figures don't show that. Only a stretch's may need to
// be marked as logged, since the other sentence has said so.
fn cold_spot(finding: Finding, standing: Standing, limits: Limits, scale: Scale) -> Text {
  if standing is not (:cold_as_logged | :cold_left_out) { return finding.spot.phrase() }
  low = finding.unseen_cold(limits.lower).first() else panic("that's what ruled it out")
  figure = if low.is_left_out { low.show(scale) } else { scale.show(low.temperature) }
  "{finding.spot.phrase()} ({figure})"
}

fn having(standing: Standing, all: [Finding], limits: Limits) -> List<Finding> {
  all.filter(it => verdict.standing(it, all, limits) == standing)
}

fn listed(chosen: [Finding]) -> Text? {
  if chosen.is_empty() { return none }
  chosen.map(it => it.spot.phrase()).join(", ")
}

// Where a thermometer's correction came from.
pub fn origin(check: Check, all: Checks, scale: Scale) -> Text {
  match check {
    :ice(read) => "Read {scale.show(read)} in ice water."
    :beside(pair) => {
      other = if pair.removed is none { pair.other } else { "{pair.other} (since removed)" }
      rest = match all.others_ice(pair) {
        some(read) => "{pair.other}'s ice-water correction adds {scale.show_correction(-read)}."
        none => "{pair.other} has no ice-water check."
      }

      "{scale.show_correction(pair.difference)} beside {other}, from {wall_clock.show(pair.from)} "
        + "to {wall_clock.show(pair.to)}. {rest}"
    }
  }
}

pub fn why_refused(refusal: Refusal, scale: Scale) -> Text {
  match refusal {
    :gone(name) => "{name} is no longer in this trial."
    :already_checked(name) => "{name} already has a check. To change it, remove it first."
    :no_reading => "Enter what it read, as a temperature."
    :far_from_freezing =>
      "That's more than {scale.show_gap(checks.most_error)} from freezing, which is "
        + "{scale.show(0)}. Check the reading and its unit, or use another thermometer."
    :no_other => "Pick another thermometer."
    :other_is_beside(other) =>
      "{other} has a side-by-side check of its own, and checks can't be chained."
    :relied_on(name) => "Another thermometer was checked beside {name}, and checks can't be "
      + "chained. Check {name} in ice water instead."
    :no_times => "Say when they were together, from and to."
    :backwards => "The second time is before the first."
    :apart(at) => "By your notes, they were in different places on {wall_clock.show(at)}."
    :outside(at) => "By your notes, they were outside the fridge on {wall_clock.show(at)}."
    :moved(name, at) => "By your notes, {name} was moved on {wall_clock.show(at)}. "
      + "They have to stay in one place throughout."
    :turned(at) => "By your notes, the dial was turned on {wall_clock.show(at)}. "
      + "It has to stay at one setting throughout."
    :too_few_pairs(count) => "Once both had settled, that gives {count} of the "
      + "{side_by_side_check.fewest_pairs} pairs of readings that are needed, each within "
      + "{show_length(side_by_side_check.pairing_reach)}."
    :too_short(first, last) => "Once both had settled, the pairs of readings run only from "
      + "{wall_clock.show(first)} to {wall_clock.show(last)}. "
      + "They have to span {show_length(side_by_side_check.shortest_span)}."
    :too_different(gap) => "They differ by {scale.show_gap(gap.abs())}, which is more than "
      + "{scale.show_gap(checks.most_error)}. Check your notes, or try each in ice water."
  }
}
