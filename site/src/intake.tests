import ./helpers { series, thermometer, trial_of, wave }

fn entry(name: Str, values: [Int], destination: Destination?) -> Entry {
  Entry { name, series: Series { name, readings: series(values) }, destination }
}

test "the first readings need a place and the dial's setting" {
  expect with_entries(Trial(), [entry("A", [40], none)], "3") fails Refusal.no_destination("A")
  expect with_entries(Trial(), [entry("A", [40], :new(:top))], " ") fails Refusal.no_dial
  expect with_entries(Trial(), [entry("A", [40], :skipped)], "3") fails Refusal.nothing_to_add
  expect with_entries(Trial(), [entry("A", [40], :new(:top))], "3.0").dial.first == "3"
}

test "a later export extends a thermometer, unless it contradicts it" {
  fridge = trial_of([thermometer("A", :top, [40, 41])])
  longer = with_entries(fridge, [entry("", [40, 41, 42], :more_from("A"))], "")
  expect longer == trial_of([thermometer("A", :top, [40, 41, 42])])
  other = entry("", [40, 55, 56], :more_from("A"))
  expect with_entries(fridge, [other], "") fails Refusal.other_thermometer("A")
}

test "each thermometer has a name of its own" {
  fridge = trial_of([thermometer("Thermometer 1", :top, [40])])
  twin = entry("thermometer 1 ", [40], :new(:door))
  expect with_entries(fridge, [twin], "") fails Refusal.name_taken("thermometer 1")
  expect with_entries(fridge, [entry(" ", [40], :new(:door))], "") fails Refusal.no_name
  expect suggested_names(fridge, ["", "Red", ""]) == ["Thermometer 2", "Red", "Thermometer 3"]
}

test "several thermometers in one column are noticed" {
  expect covers_same_times(series([40, 41]) + series([20, 21]))
  expect not covers_same_times(series([40, 41]) + series([40, 41]))
}

test "one thermometer under another is noticed, though their clocks differ" {
  later = series(wave(3, 20)).map(it => Reading { ..it, at: it.at + 7 })
  expect covers_same_times(series(wave(3, 40)) + later)
}

test "one thermometer isn't taken for several, though its exports overlap or the clocks go back" {
  log = series(wave(6, 40))
  expect not covers_same_times(log.reversed())
  expect not covers_same_times(log[..60].list() + log[12..].list())
  expect not covers_same_times(log + log[60..].map(it => Reading { ..it, temperature: 0 }))
}
