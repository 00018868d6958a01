// Finds dial settings that may be one setting, written two ways. Their readings aren't pooled,
// since "4C" may also be a second dial's letter, but a shelf that was too cold at one is ruled out
// at the other.
import unicode
import ./dial_setting { DialSetting }

const plainer = [("℃", "c"), ("℉", "f"), ("º", " "), ("°", " "), ("#", " "), ("−", "-"), (",", ".")]

const filler: List<Text> = ["deg", "degree", "degrees", "level", "mark", "position", "setting"]

const counting: List<Text> = [
  "zero", "one", "two", "three", "four", "five", "six", "seven", "eight", "nine",
]

const number_marks = ascii_set("-.0123456789")

pub fn pairs(settings: [DialSetting]) -> List<(DialSetting, DialSetting)> {
  var found = List<(DialSetting, DialSetting)>()
  for i, setting in settings {
    if settings[..i].first_where(it => are_alike(it, setting)) is some(earlier) {
      found.push((earlier, setting))
    }
  }

  found
}

pub fn are_alike(one: DialSetting, other: DialSetting) -> Bool {
  one == other or gist(one) == gist(other)
}

// A leading number is taken for degrees, so it's spelled one way and loses its usual scale.
fn gist(setting: DialSetting) -> Text {
  plain = without_leftovers(in_plain_words(setting))
  end = plain.bytes.skip(0, number_marks)
  dial_setting.spell_degrees(plain[..end], plain[end..]) else plain
}

fn in_plain_words(setting: DialSetting) -> Text {
  var text = Text(setting)
  for (mark, plain) in plainer { text = text.replace(mark, plain) }
  words = text.words().list().map(word => Text(word)).filter(word => not filler.has(word))
  words.map(word => counting.find(word).map(it => "{it}") else word).join(" ")
}

// Taking out a mark can leave a no-break space at the end, or free a later "dial", as in "4 °dial".
fn without_leftovers(text: Str) -> Text {
  (trimmed, _) = unicode.split_suffix_where(text, it => it.is_space() or it == '\u{feff}')
  var kept = List<Text>()
  for word in trimmed.words() {
    if kept.is_empty() or word != "dial" { kept.push(word) }
  }

  kept.join(" ")
}
