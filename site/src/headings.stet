// What a column's heading says about it.
import unicode
import ./temperature { Scale }
import ./trial { Place }

const naming_words: List<Text> = [
  "thermometer", "sensor", "logger", "probe", "device", "channel", "name", "entity", "serial",
  "shelf", "location", "position", "place",
]

// These may go with a naming word, as in "Sensor ID".
const label_words: List<Text> = ["id", "no", "no.", "number", "#", "label", "friendly"]

const counting_headings: List<Text> = ["#", "no", "no.", "index", "id"]
const other_measures = ["humid", "%", "battery", "dew point", "dewpoint", "pressure", "vpd"]

const remark_words: List<Text> = [
  "note", "notes", "comment", "comments", "remark", "remarks", "event", "events", "alarm", "status",
]

const clock_words: List<Text> = [
  "time", "timestamp", "datetime", "stamp", "clock", "hour", "hours", "when", "recorded", "logged",
  "am",
  "pm", "utc", "gmt", "zeit", "uhr", "uhrzeit", "zeitstempel", "heure", "horodatage", "hora",
  "ora", "tijd", "tid", "klockan", "aika", "kello", "czas", "godzina", "čas", "время", "时间",
  "時間", "時刻",
]

const date_words: List<Text> = ["date", "period", "datum", "fecha", "дата", "日期", "日付"]

// These may go with a word for the time, as in "Time of reading".
const time_fillers: List<Text> = [
  "and", "at", "of", "day", "reading", "record", "log", "sample", "measurement", "created", "local",
]

// All of it has to be about the time, so "Time zone" and "Invalid date" don't head times. It may
// have a number, as "Time 2" does, but not a time, as "10:00 PM" does.
pub fn heads_times(title: Str) -> Bool {
  words = plain_words(title)
  words.any(is_time_word)
    and words.all(word => is_time_word(word) or time_fillers.has(word))
    and not title.words().list().any(word => word[0].is_digit() and word.size > 3)
}

// It heads the time of day, with the date or without it.
pub fn heads_clock(title: Str) -> Bool {
  heads_times(title) and plain_words(title).any(word => clock_words.has(word))
}

pub fn ends_with_time(title: Str) -> Bool { plain_words(title).last_items(1).any(is_time_word) }

pub fn mentions_time(title: Str) -> Bool {
  plain_words(title).any(word => is_time_word(word) or word == "hh")
}

const kinds_of_time: List<Text> = [
  "utc", "gmt", "local", "start", "end", "last", "sent", "received", "load", "sync", "export",
]

// They say that `other` is another time for the same readings, as "Uploaded" does beside "Time".
pub fn tell_times_apart(one: Str, other: Str) -> Bool {
  kinds_of_time.any(kind => one.lower_ascii().contains(kind) != other.lower_ascii().contains(kind))
    or not (mentions_time(other) or plain_words(other).all(word => plain_words(one).has(word)))
}

fn is_time_word(word: Text) -> Bool { clock_words.has(word) or date_words.has(word) }

// It says so, or it's the name of a shelf. Many a thermometer's heading does neither.
pub fn heads_temperatures(title: Str) -> Bool {
  words = plain_words(title)
  is_shelf = Place.all.any(place => words == [place.name] or words == plain_words(place.label))
  not mentions_time(title)
    and (is_shelf or words.any(word => generic_words.has(word)) or scale_in(title) is not none)
}

pub fn heads_remarks(title: Str) -> Bool { remark_words.has(title.lower_ascii()) }

const fault_words: List<Text> = ["invalid", "error", "err", "nan", "null", "unknown"]

// It's what a logger writes in place of a time that it hasn't got.
pub fn is_fault(cell: Str) -> Bool { plain_words(cell).any(word => fault_words.has(word)) }

// The words before any bracket, without capitals, figures or punctuation.
fn plain_words(title: Str) -> List<Text> {
  (outside, _) = title.cut_in(brackets)
  unicode.lower(outside).split_in(non_letters).filter(it => not it.is_empty()).map(it => Text(it))
}

const brackets = ascii_set("([")
const non_letters = ascii_set_where(byte => byte is not 'a'..='z')

pub fn heads_names(title: Str) -> Bool {
  words = words_in(title.lower_ascii())
  words.any(word => naming_words.has(word))
    and words.all(word => naming_words.has(word) or label_words.has(word))
}

pub fn heads_ids(title: Str) -> Bool { words_in(title.lower_ascii()) == ["id"] }

pub fn heads_units(title: Str) -> Bool { title.lower_ascii() is "unit" | "units" | "scale" }

pub fn is_other_figure(title: Str) -> Bool {
  lower = title.lower_ascii()
  counting_headings.has(lower) or other_measures.any(word => lower.contains(word))
}

fn words_in(title: Str) -> List<Text> {
  var spaced = title.replace("°", " °")
  for mark in ["(", ")", "[", "]"] { spaced = spaced.replace(mark, " ") }
  spaced.replace("_", " ").words().list().map(word => Text(word))
}

// A bare C or F may be a thermometer's letter, so it's a scale only in brackets or after "temp".
pub fn scale_in(title: Str) -> Scale? {
  squeezed = title.lower_ascii()
    .replace(" ", "")
    .replace("_", "")
    .replace("º", "°")
    .replace("℃", "°c")
    .replace("℉", "°f")
  Scale.all.first_where(scale => {
    letter = scale.name.first_bytes(1)
    ["°{letter}", "({letter})", "[{letter}]", "{scale.name}"].any(sign => squeezed.contains(sign))
      or ["temp", "temperature"].any(word => squeezed.ends_with("{word}{letter}"))
  })
}

const generic_words: List<Text> = [
  "temperature", "temp", "celsius", "fahrenheit", "°c", "°f", "℃", "℉",
]

// It gives a scale and nothing else, as "(°C)" does.
pub fn is_scale(title: Str) -> Bool { scale_in(title) is not none and name_in(title).is_empty() }

// What's left of a heading without the words that any thermometer's could have.
pub fn name_in(title: Str) -> Text {
  words = words_in(title.replace("(C)", "").replace("(F)", ""))
  words.filter(word => not generic_words.has(word.lower_ascii())).join(" ")
}
