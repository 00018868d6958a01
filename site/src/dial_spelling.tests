// A setting is shown as a person would write it, wherever it appears.
import test_tabs { BrowserTab, css }
import ./helpers { iced, leaving_out, steady_log, steady_plus, thermometer, trial_of, with_dip }
import ./page_helpers { downloaded, headline, note_turn, open_with, set_first_dial, table_rows }

with test_tabs

fn open_at(setting: Str, log: [Int]) -> BrowserTab {
  tab = open_with(trial_of([thermometer("Red", :middle, log)]))
  set_first_dial(tab, setting)
  tab
}

test "a dial at 4 °F is shown and downloaded as that" {
  tab = open_at("4 °F", steady_log())
  expect headline(tab) == "Middle shelf at dial 4 °F"
  expect table_rows(tab) == ["Middle shelf 4 °F 4.2 °C 5.8 °C 1.2 °C 123 – In range"]
  expect downloaded(tab).contains("Middle shelf,4 °F,In range,123,")
}

test "cold at 4 °F doesn't count at 4, but does at 4f" {
  set_time_limit(120s)
  (later, advice, verdict) = each(
    ("4", "Middle shelf at dial 4", "In range"),
    ("4f", "No shelf has passed the trial", "Ruled out Too cold at dial 4 °F"),
  )
  tab = open_at("4 °F", with_dip(steady_log(), 12 * 60, 20))
  note_turn(tab, "2026-11-04T00:00", later)
  expect headline(tab) == advice
  rows = table_rows(tab)
  expect rows.any(row => row.starts_with("Middle shelf 4 °F 2.0 °C") and row.contains("Too cold"))
  expect rows.any(row => row.starts_with("Middle shelf {later} 4.2 °C") and row.ends_with(verdict))
}

test "a trial that was saved with \"4 f\" opens at 4 °F, which is still one setting" {
  var fridge = trial_of([thermometer("Red", :middle, steady_log())])
  fridge.dial.first = "4 f"
  tab = open_with(fridge)
  note_turn(tab, "2026-11-04T00:00", "4 °F")
  expect table_rows(tab) == ["Middle shelf 4 °F 4.2 °C 5.8 °C 1.2 °C 123 – In range"]
}

// Everything that she can read, hear or download.
fn all_text(tab: BrowserTab, garbled: Str) -> Text {
  expect tab.count(css("[aria-label*='{garbled}'], [title*='{garbled}']")) == 0
  "{tab.screen()} {tab.value("First dial setting")} {downloaded(tab)}"
}

// With the wider range one shelf is best and one is next, and with the other none will do.
test "no verdict, note or chart drops the degree sign of a setting" {
  set_time_limit(120s)
  (typed, garbled) = each(("13.5 °F", "13.5 f"), ("39 °C eco", "39 c eco"))
  var fridge = trial_of([
    thermometer("Best", :middle, steady_log()),
    thermometer("Next", :top, steady_plus(5)),
    thermometer("Cold", :bottom, with_dip(steady_log(), 12 * 60, 20)),
    thermometer("Corrected", :lower, steady_plus(-15)),
    thermometer("Warm", :door, steady_plus(30)),
    thermometer("Brief", :drawer, [45, 45]),
  ])
  fridge = iced(fridge, "Corrected", -10)
  if each(false, true) { fridge = leaving_out(fridge, 700, 730) }
  tab = open_with(fridge)
  set_first_dial(tab, typed)
  for (when, setting) in [("03", typed.replace(" °", "")), ("04", "max"), ("05", Text(typed))] {
    note_turn(tab, "2026-11-{when}T00:00", setting)
  }

  for upper in ["7", "5"] {
    tab.type("Upper limit", upper)
    tab.click("Use this range")
    text = all_text(tab, garbled)
    expect text.contains(typed) and text.count(garbled) == 0
  }
}
