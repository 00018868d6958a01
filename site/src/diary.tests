import json
import test_tabs { BrowserTab, css, open_tab, role }
import ./helpers { three_shelves }
import ./page_helpers { headline, leave_out, note_move, note_turn, open_with, paste_in }
import ./paste_helpers { dated }

with test_tabs

test "a move gives a thermometer's later readings to its new shelf" {
  tab = open_with(three_shelves())
  note_move(tab, "2026-11-02T20:30", "C", "Middle shelf")
  expect tab.texts(css(".note"))
    == ["Moved C to the middle shelf Mon 2 Nov, 20:30", "Turned the dial to 4 Tue 3 Nov, 06:00"]

  // C's one dip, at 20:30, now counts against the middle shelf.
  expect headline(tab) == "Top shelf at dial 4"
}

test "removing a note changes the advice, and Undo brings both back" {
  tab = open_with(three_shelves())
  expect tab.count(css(".reminder")) == 0
  tab.click("Remove: Turned the dial to 4, Tue 3 Nov, 06:00")
  expect headline(tab) == "Top shelf at dial 3" and tab.count(css(".reminder")) == 1
  tab.click("Undo")
  tab.reload()
  expect headline(tab) == "Middle shelf at dial 3"
}

test "a note that's half filled, or made twice, is refused" {
  tab = open_with(three_shelves())
  expect tab.is_visible("New setting")
  tab.click("Add note")
  expect tab.is_visible("Say when it was.")
  note_turn(tab, "2026-11-03T06:00", " ")
  expect tab.is_visible("Say which setting or shelf it went to.")
  note_turn(tab, "2026-11-03T06:00", "5")
  expect tab.is_visible("That already has a note at that time.")
  expect tab.count(css(".note")) == 1
}

test "a note in the wrong year is pointed out" {
  tab = open_with(three_shelves())
  note_turn(tab, "2027-11-03T06:00", "5")
  expect tab.has_text(css(".note"), "which is after the last reading")
}

test "a click on the timeline offers to start a note at that time" {
  tab = open_with(three_shelves())
  tab.click("Next door opening")
  tab.point_at(css(".lane:first-child svg"), 501.5, 50.0)
  tab.pointer_down()
  tab.pointer_up()
  tab.click("Note a change at Mon 2 Nov, 10:00")
  expect tab.value("When") == "2026-11-02T10:00" and tab.is_focused("When")
}

test "Undo doesn't put one of the sample's notes into her own trial" {
  tab = open_tab("/")
  tab.click("Remove: Turned the dial to 4, Tue 10 Nov, 09:00")
  tab.store(:local, "trial", json.encode(three_shelves()))
  tab.click("Undo")
  expect tab.count(css(".note")) == 1
}

test "a stretch that lacks a time, or ends before it starts, is refused with the reason" {
  tab = open_with(helpers.warm_wednesday())
  tab.click("Leave out this stretch")
  expect tab.texts(role(:alert)) == ["Say when the stretch started."]
  tab.type("Leave out from", "2026-11-04T14:00")
  tab.click("Leave out this stretch")
  expect tab.texts(role(:alert)) == ["Say when the stretch ended."]
  tab.type("Leave out to", "2026-11-04T10:00")
  tab.click("Leave out this stretch")
  expect tab.texts(role(:alert)) == ["The end is before the start."]
  expect tab.count(css(".note")) == 0

  tab.type("Leave out to", "2026-11-04T14:00")
  tab.click("Leave out this stretch")
  expect tab.count(role(:alert)) == 0 and tab.value("Leave out from") == ""
  expect tab.texts(css(".note")) == ["Left out a stretch Wed 4 Nov, 14:00 to Wed 4 Nov, 14:00"]
}

test "stretches are listed by their starts, and one that misses all the readings is pointed out" {
  tab = open_with(three_shelves())
  for (from, to) in [(3360, 3400), (1700, 1900), (-60, 0), (-120, -1), (1700, 1900)] {
    leave_out(tab, from, to)
  }

  expect tab.texts(css(".note")) == [
    "Left out a stretch Sun 1 Nov, 22:00 to Sun 1 Nov, 23:59, which is before the first reading",
    "Left out a stretch Sun 1 Nov, 23:00 to Mon 2 Nov, 00:00",
    "Left out a stretch Tue 3 Nov, 04:20 to Tue 3 Nov, 07:40",
    "Turned the dial to 4 Tue 3 Nov, 06:00",
    "Left out a stretch Wed 4 Nov, 08:00 to Wed 4 Nov, 08:40, which is after the last reading",
  ]
  tab.click("Tue 3 Nov, 04:20 to Tue 3 Nov, 07:40")
  expect tab.texts(css(".in-view")) == ["Tue 3 Nov, 01:20 to Tue 3 Nov, 07:20"]
}

test "a stretch doesn't silence the reminder to note moves and turns" {
  tab = open_with(helpers.warm_wednesday())
  leave_out(tab, 60, 120)
  expect tab.count(css(".note")) == 1 and tab.count(css(".reminder")) == 1
}

test "the sample's stretches never pass to her trial, even by Undo" {
  tab = open_tab("/")
  leave_out(tab, 0, 59)
  leave_out(tab, 0, 119)
  expect tab.is_visible("72 readings are left out.") and tab.stored(:local, "trial") is none
  tab.click("Remove: Left out a stretch, Mon 2 Nov, 00:00 to Mon 2 Nov, 01:59")

  paste_in(tab, dated("Time,Red", ["00:00,5.0", "00:05,5.1"]))
  tab.type("Where Red started", "Top shelf")
  tab.type(css("input.dial"), "3")
  tab.click("Add these readings")
  tab.click("Undo")
  expect tab.is_visible("That note no longer fits this trial.")
  expect tab.count(css(".note")) == 0 and not tab.has_text(css(".advice"), "left out")
}

test "two tabs each keep the other's stretches" {
  (one, other) = (open_with(helpers.warm_wednesday()), open_tab("/"))
  leave_out(one, 0, 59)
  leave_out(other, 120, 179)
  one.click("Remove: Left out a stretch, Mon 2 Nov, 00:00 to Mon 2 Nov, 00:59")
  leave_out(other, 0, 59)
  one.click("Undo")
  for tab in [one, other] {
    expect tab.count(css(".note")) == 2 and tab.is_visible("24 readings are left out.")
  }
}
