// Puts the verdict into sentences.
import ./excuses
import ./findings { Finding }
import ./temperature { Limits, Scale, degree }
import ./verdict { fewest_cycles }
import ./wall_clock { show_length }

// Household thermometers often disagree by more than this.
const close_call = degree * 3 / 10

pub fn why_best(best: Finding, limits: Limits, scale: Scale) -> Text {
  (coldest, warmest) =
    (best.coldest.temperature, best.warmest?.temperature else panic("it's in range"))
  "Over {best.cycles.size} complete cycles it never fell below {scale.show(coldest)}. "
    + "Once settled, with the door shut, it never rose above {scale.show(warmest)}. "
    + "Your range is {scale.number(limits.lower)} to {scale.show(limits.upper)}."
}

pub fn runner_up(best: Finding, second: Finding, limits: Limits, scale: Scale) -> Text {
  margin = margin_of(second, limits)
  next = "Next best is {second.spot.place.phrase} at dial {second.spot.dial}, "
    + "with a margin of {scale.show_gap(margin)}."
  if margin_of(best, limits) - margin >= close_call { return next }
  "{next} Thermometers can differ by more than that lead, so compare yours side by side."
}

fn margin_of(finding: Finding, limits: Limits) -> Int {
  verdict.margin(finding, limits) else panic("a spot that's in range has a margin")
}

// A sentence for each kind of failure, with what to try next.
pub fn why_none(all: [Finding], limits: Limits, scale: Scale) -> List<Text> {
  if all.is_empty() {
    return ["By your notes, no thermometer has been inside the fridge."]
  }

  var reasons = List<Text>()
  unproven = all.filter(it => verdict.standing(it, limits) == :too_few_cycles)
  if unproven.max_by(it => it.cycles.size) is some(nearest) {
    reasons.push(
      "Too few complete cycles: the nearest is {nearest.spot.place.phrase} at dial "
        + "{nearest.spot.dial}, with {nearest.cycles.size} of the {fewest_cycles} needed. "
        + "Keep logging, with a reading every five minutes or less."
    )
  }

  if listed(all, limits, :too_cold) is some(spots) {
    reasons.push("Fell below {scale.show(limits.lower)}: {spots}.")
  }

  shut = all.filter(it => it.first_opening_above(limits.upper) is none)
  if listed(shut, limits, :too_warm) is some(spots) {
    reasons.push("Rose above {scale.show(limits.upper)} with the door shut: {spots}.")
  }

  opened = all.filter(it => it.first_opening_above(limits.upper) is not none)
  if listed(opened, limits, :too_warm) is some(spots) {
    reasons.push(
      "Rose above {scale.show(limits.upper)} on a day with over "
        + "{show_length(excuses.daily_allowance)} of door openings or defrosts: {spots}."
    )
  }

  reasons
}

pub fn listed(all: [Finding], limits: Limits, standing: verdict.Standing) -> Text? {
  spots = all.filter(it => verdict.standing(it, limits) == standing).map(it => it.spot)
  if spots.is_empty() { return none }
  spots.map(spot => "{spot.place.phrase} at dial {spot.dial}").join(", ")
}
