import json
import test_tabs { css }
import ./helpers { three_shelves }
import ./page_helpers { headline, open_with, set_first_dial }

with test_tabs

test "the first setting and shelves can be corrected, but not left blank" {
  tab = open_with(three_shelves())
  tab.type("First place of B", "Upper shelf")
  for setting in ["2.50", " "] {
    set_first_dial(tab, setting)
    expect headline(tab) == "Upper shelf at dial 2.5" and tab.value("First dial setting") == "2.5"
  }
}

test "thermometers that are outside the fridge count for no shelf" {
  tab = open_with(three_shelves())
  for name in ["A", "B", "C"] { tab.type("First place of {name}", "Outside the fridge") }
  expect tab.is_visible("By your notes, no thermometer has been inside the fridge.")
}

test "a thermometer is removed only once that's confirmed" {
  tab = open_with(three_shelves())
  tab.click("Remove B")
  tab.click("Cancel")
  expect tab.count(css(".lane")) == 3
  tab.click("Remove B")
  tab.click("Remove")
  expect tab.texts(css(".item")) == ["The dial", "A 672 readings", "C 672 readings"]
  expect headline(tab) == "Top shelf at dial 4"
}

test "starting over erases the readings, the notes and the range" {
  tab = open_with(three_shelves())
  tab.click("Start over")
  tab.click("Erase")
  expect tab.count(css(".sample")) == 1
  expect tab.stored(:local, "trial") == json.encode(trial.Trial())
}
