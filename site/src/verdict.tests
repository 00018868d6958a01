import ./helpers { at, tenths, thermometer, trial_of, wave }

const range = Limits { lower: 2700, upper: 6300 }

fn advice(fridge: Trial) -> List<Text> {
  ranking(findings.gather(findings.stints_of(fridge)), range).map(it => it.spot.label())
}

fn standing_of(values: [Int]) -> Standing {
  fridge = trial_of([thermometer("A", :top, values)])
  all = findings.gather(findings.stints_of(fridge))
  standing(all[0], all, range)
}

test "the margin is to the nearer limit, and a tie goes to the warmer shelf" {
  fridge = trial_of([
    thermometer("A", :bottom, wave(24, 35)),
    thermometer("B", :top, wave(24, 53)),
    thermometer("C", :middle, wave(24, 44)),
  ])
  expect advice(fridge)
    == ["Middle shelf at dial 3", "Top shelf at dial 3", "Bottom shelf at dial 3"]
}

test "a shelf may touch a limit, but not pass it" {
  expect standing_of(wave(24, 30)) == :in_range
  expect standing_of(wave(24, 29)) == :too_cold
  expect standing_of(wave(24, 58)) == :in_range
  expect standing_of(wave(24, 59)) == :too_warm
}

test "one cold reading rules a shelf out, even while it's settling" {
  var values = wave(48, 44)
  values[each(0, 10, 300, 575)] = 29
  expect standing_of(values) == :too_cold
}

test "a shelf that was too cold at one setting can be recommended at another" {
  var fridge = trial_of([thermometer("A", :top, wave(24, 20) + wave(24, 44))])
  fridge.dial.add(at(24 * 60), "2")
  expect advice(fridge) == ["Top shelf at dial 2"]
}

test "it takes twenty complete cycles" {
  expect standing_of(wave(24, 44)) == :in_range
  expect standing_of(wave(each(1, 23), 44)) == :too_few_cycles
}

test "a long warm spell counts against a shelf" {
  expect standing_of(wave(24, 44) + List.filled(36, 110) + wave(24, 44)) == :too_warm
}

test "a shelf that was too warm isn't excused because a few readings were missed" {
  var values = wave(48, 55)
  values.replace_range(300, 313, [67, 69, 71, 73, 75, 77, 79, 77, 75, 73, 71, 69, 67])
  readings = helpers.series(values).filter(it => not (at(1500) < it.at < at(1525)))
  expect advice(trial_of([helpers.logger("A", :top, readings)])) == []
}

test "a small dip in each cycle doesn't make up the twenty" {
  // Each 5.2 on the way up reads 4.3.
  values =
    List.filled_by(2 * 288, i => if i % 32 == 25 { 43 } else { 34 + 2 * (i % 32 - 16).abs() })
  fridge = trial_of([thermometer("A", :middle, values)])
  expect findings.gather(findings.stints_of(fridge))[0].cycles.size == 16
  expect advice(fridge) == []
}
