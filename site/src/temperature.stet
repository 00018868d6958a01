// Temperatures, and the range that the vet advised.
import json { Json }

// A temperature is counted in 900ths of a degree Celsius. A hundredth of a degree is then a whole
// number on both scales, so no conversion can round a reading up to the lower limit.
pub const degree = 900

// No fridge is outside these bounds, but a logger's error code, such as -127, often is.
pub type Temperature = Int where -100 * degree <= it <= 100 * degree

pub table Scale | symbol: Str | per_degree: Int | freezing: Int {
  celsius       | "°C"        | 900             | 0
  fahrenheit    | "°F"        | 500             | 32
}

pub Scale is Json

pub data Limits { lower: Temperature, upper: Temperature } where lower < upper
pub Limits is Json

const million = 1_000_000

// Reads a number such as "4.5", "-0,25" or "39.2 °F". A symbol in the text overrides this scale.
pub fn Scale.parse(self, text: Str) -> Temperature? {
  lower = text.replace("−", "-").replace("°", "").replace("º", "").trim().lower_ascii()
  if lower.strip_suffix("c") is some(number) { return Scale.celsius.parse_number(number) }
  if lower.strip_suffix("f") is some(number) { return Scale.fahrenheit.parse_number(number) }
  @parse_number(lower)
}

fn Scale.parse_number(self, text: Str) -> Temperature? {
  number = try text.trim().replace(",", ".").to_float()
  millionths = try (number * F64(million)).round().to_int()
  Temperature.of(@from_millionths(try i32.of(millionths)))
}

fn Scale.from_millionths(self, millionths: i32) -> Int {
  // Rounding never changes whether a reading is below a limit.
  claim every limit: Temperature {
    (result < limit) == ((millionths - @freezing * million) * @per_degree < limit * million)
  }

  ((Int(millionths) - @freezing * million) * @per_degree).floor_div(million)
}

// The temperature that's a whole number of degrees on this scale.
pub fn Scale.whole(self, degrees: Int) -> Int { (degrees - @freezing) * @per_degree }

// The nearest tenth of a degree, for a figure that's worked out and not read from a thermometer.
pub fn Scale.rounded(self, temperature: Int) -> Int {
  tenth = @per_degree / 10
  (temperature + tenth / 2).floor_div(tenth) * tenth
}

// As in "4.5". It's rounded down, so that a reading under a limit never looks as if it met it.
pub fn Scale.number(self, temperature: Int) -> Text {
  decimal((temperature * 100).floor_div(@per_degree) + @freezing * 100)
}

// As in "4.5 °C".
pub fn Scale.show(self, temperature: Int) -> Text { "{@number(temperature)} {@symbol}" }

// Shows the difference between two temperatures, which doesn't depend on where a scale starts.
pub fn Scale.show_gap(self, gap: Int) -> Text {
  "{decimal((gap * 100).floor_div(@per_degree))} {@symbol}"
}

// As in "+0.3 °C".
pub fn Scale.show_correction(self, correction: Int) -> Text {
  "{if correction > 0 { "+" } else { "" }}{@show_gap(correction)}"
}

// Has a second decimal place only if that isn't zero.
fn decimal(hundredths: Int) -> Text {
  sign = if hundredths < 0 { "−" } else { "" }
  (whole, part) = (hundredths.abs() / 100, hundredths.abs() % 100)
  if part % 10 == 0 { "{sign}{whole}.{part / 10}" } else { "{sign}{whole}.{part.zero_pad(2)}" }
}
