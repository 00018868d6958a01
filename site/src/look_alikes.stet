// Finds dial settings that may be one setting, written two ways. Their readings aren't pooled,
// since "4C" may also be a second dial's letter, but a shelf that was too cold at one is ruled out
// at the other.
import ./trial

const plainer = [("℃", "c"), ("℉", "f"), ("º", " "), ("°", " "), ("#", " "), ("−", "-"), (",", ".")]

const filler: List<Text> = ["deg", "degree", "degrees", "level", "mark", "position", "setting"]

const counting: List<Text> = [
  "zero", "one", "two", "three", "four", "five", "six", "seven", "eight", "nine",
]

const number_marks = ascii_set("-.0123456789")

pub fn pairs(settings: [Text]) -> List<(Text, Text)> {
  var found = List<(Text, Text)>()
  for i, setting in settings {
    if settings[..i].first_where(it => are_alike(it, setting)) is some(earlier) {
      found.push((earlier, setting))
    }
  }

  found
}

pub fn are_alike(one: Str, other: Str) -> Bool { one == other or gist(one) == gist(other) }

fn gist(setting: Str) -> Text? {
  var text = Text(setting)
  for (mark, plain) in plainer { text = text.replace(mark, plain) }
  words = text.words().list().map(word => Text(word)).filter(word => not filler.has(word))
  plain = words.map(word => counting.find(word).map(it => "{it}") else word).join(" ")

  // With a degree sign after it, a leading number is spelled one way, and loses its usual scale.
  end = plain.bytes.skip(0, number_marks)
  trial.dial_setting("{plain[..end]}°{plain[end..]}")
}
