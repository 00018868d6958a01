import ./paste
import ./paste_helpers { found }

test "a heading may give the scale, but a thermometer's letter doesn't" {
  title = each("Temperature_Fahrenheit", "Temp (°F)", "Temperature(F)", "Temp ℉")
  expect found("Time,{title},Logger F\n2026-11-02 10:00,41,4") == [": 5.0", "Logger F: 4.0"]
}

test "a thermometer named after a tortoise isn't a dew point" {
  expect found("Time,Dewey,Dew point\n2026-11-02 10:00,4,1") == ["Dewey: 4.0"]
}

test "row numbers and humidity aren't temperatures" {
  text = "No.,Time,Temperature(°C),Humidity(%RH),Status\n1,2026-11-02 10:00,4.5,61,ok"
  expect found(text) == [": 4.5"]
  expect paste.parse(text, :celsius, none).ignored_columns == ["No.", "Humidity(%RH)", "Status"]
}
