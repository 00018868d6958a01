import json
import test_tabs { BrowserTab, css, open_tab, role }
import ./helpers { iced, red_over_blue, steady_plus, thermometer, trial_of }
import ./page_helpers {
  check_in_ice, checks_shown, headline, open_with, paste_in, paste_more, table_rows,
}
import ./temperature
import ./wall_clock

with test_tabs

test "each thermometer shows its correction and where that came from" {
  tab = open_with(red_over_blue(-6))
  expect checks_shown(tab) == ["Red Not checked", "Blue Not checked"]
  check_in_ice(tab, "Blue", "0.7")
  expect checks_shown(tab) == ["Red Not checked", "Blue −0.7 °C Read 0.7 °C in ice water."]
  expect headline(tab) == "Top shelf at dial 3" and tab.count(role(:dialog)) == 0
  check_in_ice(tab, "Red", "-0,25")
  expect checks_shown(tab)[0] == "Red +0.25 °C Read −0.25 °C in ice water."
}

test "an ice reading is typed in the scale that's shown" {
  tab = open_with(trial_of([thermometer("Red", :top, steady_plus(15))]))
  expect table_rows(tab)[0].ends_with("Too warm")
  tab.click("°F")
  check_in_ice(tab, "Red", each("0", "35.7"))
  expect tab.has_text(role(:alert), "That's more than 3.6 °F from freezing, which is 32.0 °F.")

  tab.type("What it read", "33.8")
  tab.click("Add this check")
  expect checks_shown(tab) == ["Red −1.8 °F Read 33.8 °F in ice water."]
  tab.click("°C")
  expect table_rows(tab) == ["Top shelf 3 4.7 °C 6.3 °C 0.7 °C 123 – In range"]
  expect headline(tab) == "Top shelf at dial 3"
}

test "an ice reading of 2 °C either way is accepted" {
  (typed, correction) = each(("2.0", "−2.0 °C"), ("−2.0", "+2.0 °C"))
  tab = open_with(trial_of([thermometer("Red", :top, [50])]))
  check_in_ice(tab, "Red", typed)
  expect tab.texts(css(".check b")) == [correction]
}

test "a refusal says why, and changes nothing" {
  (typed, reason) =
    each(("2.1", "from freezing"), ("−2.1", "from freezing"), ("", "Enter what it read"))
  fridge = trial_of([thermometer("Red", :top, [50])])
  tab = open_with(fridge)
  check_in_ice(tab, "Red", typed)
  expect tab.has_text(role(:alert), reason)
  tab.click("Cancel")
  expect checks_shown(tab) == ["Red Not checked"]
  expect tab.stored(:local, "trial") == json.encode(fridge)
}

test "a check is saved, corrects later pastes, and goes only with a yes" {
  set_time_limit(120s)
  tab = open_with(red_over_blue(-6))
  check_in_ice(tab, "Blue", "0.7")
  (shown, figures) = (checks_shown(tab), table_rows(tab))
  tab.reload()
  expect checks_shown(tab) == shown and table_rows(tab) == figures

  export = helpers.series(steady_plus(-6))
    .map(it => "{wall_clock.field_text(it.at)},{temperature.Scale.celsius.number(it.temperature)}")
  paste_more(tab, "Blue", export)
  expect tab.is_visible("Added 0 new readings.") and table_rows(tab) == figures

  paste_more(tab, "Blue", ["2026-11-09 00:00,3.4"])
  tab.click("2.7 °C, coldest on the bottom shelf at dial 3")
  expect tab.texts(css(".readout"))[1].starts_with("2.7 °C (logged 3.4 °C) Mon 9 Nov, 00:00")

  saved = tab.stored(:local, "trial")
  tab.click("Remove the check of Blue")
  tab.click("Cancel")
  expect checks_shown(tab) == shown and tab.stored(:local, "trial") == saved

  tab.click("Remove the check of Blue")
  tab.click("Remove")
  expect checks_shown(tab) == ["Red Not checked", "Blue Not checked"]
  expect headline(tab) == "Top shelf at dial 3"
  expect table_rows(tab) == [
    "Top shelf 3 4.9 °C 6.5 °C 0.5 °C 123 – In range",
    "Bottom shelf 3 3.4 °C 5.2 °C 0.4 °C 123 – In range",
  ]
}

test "the sample's checks don't pass to her trial" {
  tab = open_tab("/")
  check_in_ice(tab, "Logger A", "0.5")
  expect tab.texts(css(".check b")) == ["−0.5 °C"] and tab.stored(:local, "trial") is none

  paste_in(tab, "Time,Logger A\n2026-11-02 09:00,5.1")
  tab.type("Where Logger A started", "Top shelf")
  tab.type(css("input.dial"), "3")
  tab.click("Add these readings")
  expect checks_shown(tab) == ["Logger A Not checked"]
}

test "what was begun for the sample doesn't reach a trial that's pasted in another tab" {
  own = trial_of([thermometer("Logger A", :top, [50])])
  tab = open_tab("/")
  tab.click("Check Logger A")
  expect tab.count(role(:dialog)) == 1
  tab.store(:local, "trial", json.encode(own))
  expect tab.count(role(:dialog)) == 0

  other = open_tab("/", browser: "other")
  check_in_ice(other, "Logger A", "0.5")
  other.click("Remove the check of Logger A")
  other.store(:local, "trial", json.encode(iced(own, "Logger A", 3)))
  other.click("Remove")
  expect other.texts(css(".check b")) == ["−0.3 °C"]
}

test "of two tabs that check one thermometer at once, the later is refused" {
  first = open_with(trial_of([thermometer("Red", :top, [50])]))
  second = open_tab("/")
  second.click("Check Red")
  second.type("What it read", "0.2")
  check_in_ice(first, "Red", "0.5")
  second.click("Add this check")
  expect second.has_text(role(:alert), "Red already has a check.")
  expect first.texts(css(".check b")) == ["−0.5 °C"]
}
