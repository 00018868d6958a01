// A setting of the fridge's dial: how what she types is spelled, and how that's shown.
import json { Json }
import unicode

// It's compared and saved by its spelling, in which 4 °F is "4 f". In a string, it's shown as she
// would write it.
pub type DialSetting = distinct Text
pub DialSetting is Json

// Gives each setting one spelling, so that "3.0" is "3", and "MAX" is "max". Whatever might tell
// two settings apart is kept, since their readings would be pooled without it.
pub fn DialSetting.parse(typed: Str) -> DialSetting? {
  var words = unicode.lower(unicode.trim(typed)).words().list().map(word => Text(word))
  words.retain(word => word != "dial")
  plain = words.join(" ")
  if plain.is_empty() { return none }

  // A digital dial shows a temperature, which may be typed with or without its symbol.
  (figure, after_symbol) = plain.cut_text("°")
  DialSetting(spell_degrees(figure, after_symbol else "") else plain)
}

// Spells a number one way, and drops the usual scale from the words after it. It's none if `figure`
// isn't a number.
pub fn spell_degrees(figure: Str, after: Str) -> Text? {
  number = try figure.trim().replace(",", ".").to_float()
  spelled = if number == number.round() { number.to_fixed(0) } else { "{number}" }
  var words = after.words().list().map(word => Text(word))
  if not words.is_empty() and is_usual_scale(words[0], number) { words.remove(0) }
  words.insert(0, spelled)
  words.join(" ")
}

// On a fridge, a bare 4 means 4 °C and a bare 39 means 39 °F. But 4 °F is a freezer's setting.
fn is_usual_scale(word: Str, number: F64) -> Bool {
  if number < 20.0 { word is "c" | "celsius" } else { word is "f" | "fahrenheit" }
}

pub DialSetting is Shown {
  // The sign goes back only where typing it would give that very setting: "4 c" is another one than
  // 4 °C.
  fn text(self) -> Text {
    shown = Str(self).replace("°c", "°C").replace("°f", "°F")
    (number, after) = shown.cut(' ')
    rest = after else return shown
    letter = rest.first_bytes(rest.bytes.skip(0, word_marks))
    signed = "{number} °{letter.upper_ascii()}{rest[letter.size..]}"
    if letter is "c" | "f" and DialSetting.parse(signed) == self { signed } else { shown }
  }
}

const word_marks = ascii_set_where(byte => byte is 'a'..='z' | '0'..='9')
