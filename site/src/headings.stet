// What a column's heading says about it.
import ./temperature { Scale }

const naming_words: List<Text> = [
  "thermometer", "sensor", "logger", "probe", "device", "channel", "name", "entity", "serial",
  "shelf", "location", "position", "place",
]

// These may go with a naming word, as in "Sensor ID".
const label_words: List<Text> = ["id", "no", "no.", "number", "#", "label", "friendly"]

const counting_headings: List<Text> = ["#", "no", "no.", "index", "id"]
const other_measures = ["humid", "%", "battery", "dew point", "dewpoint", "pressure", "vpd"]

pub fn heads_names(title: Str) -> Bool {
  words = words_in(title.lower_ascii())
  words.any(word => naming_words.has(word))
    and words.all(word => naming_words.has(word) or label_words.has(word))
}

pub fn heads_ids(title: Str) -> Bool { words_in(title.lower_ascii()) == ["id"] }

pub fn heads_units(title: Str) -> Bool { title.lower_ascii() is "unit" | "units" | "scale" }

pub fn is_other_figure(title: Str) -> Bool {
  lower = title.lower_ascii()
  counting_headings.has(lower) or other_measures.any(word => lower.contains(word))
}

fn words_in(title: Str) -> List<Text> {
  var spaced = title.replace("°", " °")
  for mark in ["(", ")", "[", "]"] { spaced = spaced.replace(mark, " ") }
  spaced.replace("_", " ").words().list().map(word => Text(word))
}

// A bare C or F may be a thermometer's letter, so it's a scale only in brackets or after "temp".
pub fn scale_in(title: Str) -> Scale? {
  squeezed = title.lower_ascii()
    .replace(" ", "")
    .replace("_", "")
    .replace("º", "°")
    .replace("℃", "°c")
    .replace("℉", "°f")
  Scale.all.first_where(scale => {
    letter = scale.name.first_bytes(1)
    ["°{letter}", "({letter})", "[{letter}]", "{scale.name}"].any(sign => squeezed.contains(sign))
      or ["temp", "temperature"].any(word => squeezed.ends_with("{word}{letter}"))
  })
}

const generic_words: List<Text> = [
  "temperature", "temp", "celsius", "fahrenheit", "°c", "°f", "℃", "℉",
]

// What's left of a heading without the words that any thermometer's could have.
pub fn name_in(title: Str) -> Text {
  words = words_in(title.replace("(C)", "").replace("(F)", ""))
  words.filter(word => not generic_words.has(word.lower_ascii())).join(" ")
}
