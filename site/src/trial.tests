fn reading(at: Time, temperature: Temperature) -> Reading { Reading { at, temperature } }

test "readings are put in order, and only exact repeats are dropped" {
  var thermometer = Thermometer { name: "A", readings: [], place: History.new(Place.top) }
  thermometer.add_readings([reading(20, 5), reading(10, 7)])
  thermometer.add_readings([reading(20, 5), reading(10, 2)])
  expect thermometer.readings == [reading(10, 2), reading(10, 7), reading(20, 5)]
}

test "a dial setting has one spelling" {
  expect dial_setting(each("3", " 3.0 ", "03", "3,0", "Dial 3", "3 °C")) == "3"
  expect dial_setting(each("2.5", "2,50")) == "2.5"
  expect dial_setting(each("Eco  Low", "ECO LOW")) == "eco low"
  expect dial_setting("  ") is none
}

test "a trial with no readings has no span" { expect Trial {}.span() is none }
