// A setting is shown as a person would write it, wherever it appears.
import test_tabs { BrowserTab, css }
import ./helpers { headline, open_with, steady_log, thermometer, trial_of }

with test_tabs

fn open_at(setting: Str, log: [Int]) -> BrowserTab {
  tab = open_with(trial_of([thermometer("Red", :middle, log)]))
  tab.type("First dial setting", setting)
  tab.press("enter")
  tab
}

fn turn_on_wednesday(tab: BrowserTab, setting: Str) {
  tab.type("When", "2026-11-04T00:00")
  tab.type("New setting", setting)
  tab.click("Add note")
}

fn downloaded(tab: BrowserTab) -> Text {
  tab.click("Download for your vet")
  tab.downloads().last()?.text() else panic("it was just downloaded")
}

// The steady log, with 2.0 at noon on Monday.
fn dipped() -> List<Int> {
  var log = steady_log()
  log[144] = 20
  log
}

test "a dial at 4 °F is shown and downloaded as that" {
  tab = open_at("4 °F", steady_log())
  expect headline(tab) == "Middle shelf at dial 4 °F"
  expect tab.texts(css("tbody tr")) == ["Middle shelf 4 °F 4.2 °C 5.8 °C 1.2 °C 123 – In range"]
  expect downloaded(tab).contains("Middle shelf,4 °F,In range,123,")
}

test "cold at 4 °F doesn't count at 4, but does at 4f" {
  set_time_limit(120s)
  (later, advice, verdict) = each(
    ("4", "Middle shelf at dial 4", "In range"),
    ("4f", "No shelf has passed the trial", "Ruled out Too cold at dial 4 °F"),
  )
  tab = open_at("4 °F", dipped())
  turn_on_wednesday(tab, later)
  expect headline(tab) == advice
  rows = tab.texts(css("tbody tr"))
  expect rows.any(row => row.starts_with("Middle shelf 4 °F 2.0 °C") and row.contains("Too cold"))
  expect rows.any(row => row.starts_with("Middle shelf {later} 4.2 °C") and row.ends_with(verdict))
}

test "a trial that was saved with \"4 f\" opens at 4 °F, which is still one setting" {
  var fridge = trial_of([thermometer("Red", :middle, steady_log())])
  fridge.dial.first = "4 f"
  tab = open_with(fridge)
  turn_on_wednesday(tab, "4 °F")
  expect tab.texts(css("tbody tr")) == ["Middle shelf 4 °F 4.2 °C 5.8 °C 1.2 °C 123 – In range"]
}
