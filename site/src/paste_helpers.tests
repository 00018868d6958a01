// Made-up pastes, and what's read from them.
import ./paste
import ./temperature { Scale }

// Each line begins with a time, and is dated 2 November.
pub fn dated(headings: Str, lines: [Text]) -> Text {
  "{headings}\n{lines.map(line => "2026-11-02 {line}").join("\n")}"
}

// Each thermometer's name, and its readings in °C.
pub fn found(text: Str) -> List<Text> {
  paste.parse(text, :celsius, none).series.map(series => {
    "{series.name}: {series.readings.map(it => Scale.celsius.number(it.temperature)).join(" ")}"
  })
}

pub fn low_lines(text: Str) -> List<List<Int>> {
  paste.parse(text, :celsius, none).series.map(series => series.low_lines)
}

pub table Mark | text: Str {
  comma        | ","
  semicolon    | ";"
  tab          | "\t"
  space        | " "
}

pub type Written = tenths(i8) | blank | garbled

pub fn Written.text(self) -> Text {
  match self {
    :tenths(count) => (F64(count) / 10.0).to_fixed(1)
    :blank => ""
    :garbled => "Err"
  }
}
