import json
import test_tabs { BrowserTab, css, open_tab }
import ./helpers { headline, open_with, three_shelves }

with test_tabs

fn note_turn(tab: BrowserTab, when: Str, setting: Str) {
  tab.type("When", when)
  tab.type("New setting", setting)
  tab.click("Add note")
}

test "a move gives a thermometer's later readings to its new shelf" {
  tab = open_with(three_shelves())
  tab.type("When", "2026-11-02T20:30")
  tab.type("What you did", "Moved C")
  tab.type("New place", "Middle shelf")
  tab.click("Add note")
  expect tab.texts(css(".note"))
    == ["Moved C to the middle shelf Mon 2 Nov, 20:30", "Turned the dial to 4 Tue 3 Nov, 06:00"]

  // C's one dip, at 20:30, now counts against the middle shelf.
  expect headline(tab) == "Top shelf at dial 4"
}

test "removing a note changes the advice, and Undo brings both back" {
  tab = open_with(three_shelves())
  expect tab.count(css(".reminder")) == 0
  tab.click("Remove: Turned the dial to 4, Tue 3 Nov, 06:00")
  expect headline(tab) == "Top shelf at dial 3" and tab.count(css(".reminder")) == 1
  tab.click("Undo")
  tab.reload()
  expect headline(tab) == "Middle shelf at dial 3"
}

test "a note that's half filled, or made twice, is refused" {
  tab = open_with(three_shelves())
  tab.click("Add note")
  expect tab.is_visible("Say when it was.")
  note_turn(tab, "2026-11-03T06:00", " ")
  expect tab.is_visible("Say which setting or shelf it went to.")
  note_turn(tab, "2026-11-03T06:00", "5")
  expect tab.is_visible("That already has a note at that time.")
  expect tab.count(css(".note")) == 1
}

test "a note in the wrong year is pointed out" {
  tab = open_with(three_shelves())
  note_turn(tab, "2027-11-03T06:00", "5")
  expect tab.has_text(css(".note"), "which is after the last reading")
}

test "a click on the timeline offers to start a note at that time" {
  tab = open_with(three_shelves())
  tab.click("Next door opening")
  tab.point_at(css(".lane:first-child svg"), 501.5, 50.0)
  tab.pointer_down()
  tab.pointer_up()
  tab.click("Note a change at Mon 2 Nov, 10:00")
  expect tab.value("When") == "2026-11-02T10:00" and tab.is_focused("When")
}

test "Undo doesn't put one of the sample's notes into her own trial" {
  tab = open_tab("/")
  tab.click("Remove: Turned the dial to 4, Tue 10 Nov, 09:00")
  tab.store(:local, "trial", json.encode(three_shelves()))
  tab.click("Undo")
  expect tab.count(css(".note")) == 1
}
