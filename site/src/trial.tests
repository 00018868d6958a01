fn reading(at: Time, temperature: Temperature) -> Reading { Reading { at, temperature } }

test "readings are put in order, and only exact repeats are dropped" {
  var thermometer = Thermometer { name: "A", readings: [], place: History.new(Place.top) }
  thermometer.add_readings([reading(20, 5), reading(10, 7)])
  thermometer.add_readings([reading(20, 5), reading(10, 2)])
  expect thermometer.readings == [reading(10, 2), reading(10, 7), reading(20, 5)]
}

test "a trial with no readings has no span" { expect Trial().span() is none }

test "every trial is read back as it was saved" (fridge: Trial) {
  expect json.try_decode<Trial>(json.encode(fridge)) == fridge
}
