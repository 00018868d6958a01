import ./doors
import ./findings
import ./verdict

test "every opening of the sample's door is found, and nothing else is taken for one" {
  spikes = findings.stints_of(trial()).flat_map(stint => stint.pattern.spikes)
  expect doors.merged(spikes).map(spike => (spike.from - start) / hour) == door_hours
}

test "the sample has a shelf for each way to pass or fail" {
  fridge = trial()
  limits = fridge.limits else panic("the sample has a range")
  all = findings.gather(findings.stints_of(fridge))
  standings = all.map(it => "{it.spot.label()}: {verdict.standing(it, all, limits).label}")
  expect standings.sorted() == [
    "Bottom shelf at dial 2.5: Too few cycles",
    "Bottom shelf at dial 3: Too cold",
    "Bottom shelf at dial 4: Too cold",
    "Door rack at dial 3: Too warm",
    "Middle shelf at dial 2.5: Too few cycles",
    "Middle shelf at dial 3: In range",
    "Middle shelf at dial 4: Too cold",
    "Salad drawer at dial 3: In range",
    "Top shelf at dial 2.5: Too warm",
    "Top shelf at dial 3: In range",
    "Top shelf at dial 4: In range",
  ]
}
