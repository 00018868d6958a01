fn reading(at: Time, temperature: Temperature) -> Reading { Reading { at, temperature } }

test "readings are put in order, and only exact repeats are dropped" {
  var thermometer = Thermometer { name: "A", readings: [], place: History.new(Place.top) }
  thermometer.add_readings([reading(20, 5), reading(10, 7)])
  thermometer.add_readings([reading(20, 5), reading(10, 2)])
  expect thermometer.readings == [reading(10, 2), reading(10, 7), reading(20, 5)]
}

test "a dial setting has one spelling" {
  expect dial_setting(each("3", " 3.0 ", "03", "3,0", "Dial 3", "3 °C")) == "3"
  expect dial_setting(each("2.5", "2,50")) == "2.5"
  expect dial_setting(each("Eco  Low", "ECO LOW")) == "eco low"
  expect dial_setting(each("39", "39°", "39 °F", "39° Fahrenheit")) == "39"
  expect dial_setting(each("4 eco", "4°C Eco", "4.0 ° C eco")) == "4 eco"
  expect dial_setting("  ") is none
}

test "different settings stay different, and each can be typed as it's shown" {
  typed: List<Text> = [
    "3", "-3", "30", "0.3", "3.5", "3.05", "35", "3 5", "3+", "3-", "3½", "3-4", "3/4", "3a", "3c",
    "3 o'clock", "4 °C", "4 °F", "4°5", "4 °C eco", "4 °C boost", "4°C / -18°C", "4°C / -24°C",
    "39 °F", "39 °C", "eco", "eco low", "eco high", "min", "max", "*", "**", "弱", "強",
  ]
  settings = typed.filter_map(it => dial_setting(it))
  expect Set.of(settings).size == typed.size
  for setting in settings {
    expect dial_setting(setting) == setting and dial_setting(shown_dial(setting)) == setting
  }
}

test "a setting is shown with its degree sign, and gains none that would make it another" {
  typed = each("4 °F", "39 °C", "-2.5 °F eco", "eco 4 °F", "4 °F, eco", "4 c", "4f", "4 fast", "3")
  expect dial_setting(typed).map(setting => shown_dial(setting)) == typed
}

test "no two figures or modes of a digital dial are one setting" {
  unit = each("", "°", " °C", " °F")
  var seen = Set<Text?>()
  for quarters in -100..=200 {
    for mode in ["", " eco", " boost"] {
      expect seen.add(dial_setting("{F64(quarters) / 4.0}{unit}{mode}"))
    }
  }
}

test "a trial with no readings has no span" { expect Trial().span() is none }

test "every trial is read back as it was saved" (fridge: Trial) {
  expect json.try_decode<Trial>(json.encode(fridge)) == fridge
}
