test "a dial setting has one spelling" {
  expect DialSetting.parse(each("3", " 3.0 ", "03", "3,0", "Dial 3", "3 °C")) == "3"
  expect DialSetting.parse(each("2.5", "2,50")) == "2.5"
  expect DialSetting.parse(each("Eco  Low", "ECO LOW")) == "eco low"
  expect DialSetting.parse(each("39", "39°", "39 °F", "39° Fahrenheit")) == "39"
  expect DialSetting.parse(each("4 eco", "4°C Eco", "4.0 ° C eco")) == "4 eco"
  expect DialSetting.parse("  ") is none
}

test "different settings stay different, and each can be typed as it's shown" {
  typed: List<Text> = [
    "3", "-3", "30", "0.3", "3.5", "3.05", "35", "3 5", "3+", "3-", "3½", "3-4", "3/4", "3a", "3c",
    "3 o'clock", "4 °C", "4 °F", "4°5", "4 °C eco", "4 °C boost", "4°C / -18°C", "4°C / -24°C",
    "39 °F", "39 °C", "eco", "eco low", "eco high", "min", "max", "*", "**", "弱", "強",
  ]
  settings = typed.filter_map(it => DialSetting.parse(it))
  expect Set.of(settings).size == typed.size
  for setting in settings {
    expect DialSetting.parse(Str(setting)) == setting and DialSetting.parse("{setting}") == setting
  }
}

test "a setting is shown with its degree sign, and gains none that would make it another" {
  typed = each("4 °F", "39 °C", "-2.5 °F eco", "eco 4 °F", "4 °F, eco", "4 c", "4f", "4 fast", "3")
  expect DialSetting.parse(typed).map(setting => "{setting}") == typed
}

test "no two figures or modes of a digital dial are one setting" {
  unit = each("", "°", " °C", " °F")
  var seen = Set<DialSetting?>()
  for quarters in -100..=200 {
    for mode in ["", " eco", " boost"] {
      expect seen.add(DialSetting.parse("{F64(quarters) / 4.0}{unit}{mode}"))
    }
  }
}

test "a setting is saved by its spelling, and not as it's shown" {
  setting = DialSetting.parse("4 °F") else panic("that's a setting")
  expect json.encode(setting) == `"4 f"` and json.try_decode<DialSetting>(`"4 f"`) == setting
}
