const celsius = Scale.celsius
const fahrenheit = Scale.fahrenheit

test "a temperature is read as people and loggers write it" {
  expect celsius.parse(" 4.5 ") == 4050
  expect celsius.parse("4,5°C") == 4050
  expect celsius.parse("−0.1") == -90
  expect celsius.parse("41 °F") == 5 * degree
  expect fahrenheit.parse("5c") == 5 * degree
  expect fahrenheit.parse("37.4") == celsius.parse("3")
}

test "words and error codes aren't temperatures" {
  expect celsius.parse(each("", "LO", "C", "nan", "inf", "1e300", "-127", "45%", "4.5.6")) is none
}

test "a reading just under a limit stays under it, and looks it" {
  reading = celsius.parse("2.9999") else panic("that's a number")
  expect reading < 3 * degree
  expect celsius.show(reading) == "2.99 °C"
  expect fahrenheit.show(reading) == "37.39 °F"
}

test "a gap is converted without the 32 degrees" {
  expect fahrenheit.show_gap(degree) == "1.8 °F"
  expect celsius.show_gap(-degree / 2) == "−0.5 °C"
}

type Hundredths = Int where -9999 <= it <= 9999

test "what's typed is shown again unchanged" (scale: Scale, hundredths: Hundredths) {
  typed = decimal(hundredths)
  expect scale.parse(typed).map(it => scale.number(it)) == typed
}
