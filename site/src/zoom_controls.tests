import test_tabs { BrowserTab, css, open_tab }
import ./helpers { thermometer, three_shelves, trial_of, wave }
import ./page_helpers { open_with }
import ./trial

with test_tabs

fn in_view(tab: BrowserTab) -> Text { tab.texts(css(".in-view")).join("") }

// From one midnight to the next, zoomed in to the hours from 06:00 to 18:00.
fn open_zoomed_day() -> BrowserTab {
  tab = open_with(trial_of([thermometer("A", :top, wave(24, 40) + [52])]))
  tab.click("Zoom in")
  tab
}

test "the buttons zoom about the middle, as far as an hour" {
  tab = open_zoomed_day()
  expect in_view(tab) == "Mon 2 Nov, 06:00 to Mon 2 Nov, 18:00"
  tab.click("6 h")
  expect in_view(tab) == "Mon 2 Nov, 09:00 to Mon 2 Nov, 15:00"
  for _ in 0..3 { tab.click("Zoom in") }
  expect in_view(tab) == "Mon 2 Nov, 11:30 to Mon 2 Nov, 12:30" and tab.is_disabled("Zoom in")
  tab.click("All")
  expect in_view(tab) == "Mon 2 Nov, 00:00 to Tue 3 Nov, 00:00" and tab.is_disabled("Zoom out")
}

test "the keys and the slider move the same window" {
  tab = open_zoomed_day()
  tab.press_in(css(".surface"), "right")
  expect in_view(tab) == "Mon 2 Nov, 07:12 to Mon 2 Nov, 19:12"
  expect tab.value("Start of view") == "432"
  tab.type("Start of view", "600")
  expect in_view(tab) == "Mon 2 Nov, 10:00 to Mon 2 Nov, 19:12"
}

test "a drag pans, and stops when it's let go" {
  tab = open_zoomed_day()
  chart = css(".lane svg")
  tab.point_at(chart, 900.0, 50.0)
  tab.pointer_down()
  tab.point_at(chart, 100.0, 50.0)
  tab.pointer_up()
  tab.point_at(chart, 700.0, 50.0)
  expect in_view(tab) == "Mon 2 Nov, 12:00 to Tue 3 Nov, 00:00"
}

test "a touch that's interrupted doesn't make a pinch of the next one" {
  tab = open_zoomed_day()
  chart = css(".lane svg")
  tab.finger_down(chart, 500.0, 50.0)
  tab.cancel_touch()
  tab.finger_down(chart, 100.0, 50.0, finger: 2)
  tab.finger_move(chart, 900.0, 50.0, finger: 2)
  tab.finger_up(finger: 2)
  expect in_view(tab) == "Mon 2 Nov, 00:00 to Mon 2 Nov, 12:00"
}

test "pointing gives each thermometer's reading, and what it was part of" {
  tab = open_with(three_shelves())
  tab.click("Next door opening")
  tab.point_at(css(".lane:first-child svg"), 514.0, 50.0)
  expect tab.texts(css(".readout b")) == ["9.9 °C", "8.7 °C", "7.7 °C"]
  expect tab.texts(css(".readout"))[0] == "9.9 °C Mon 2 Nov, 10:05 · door opening"
  tab.point_at(css(".lane:first-child svg"), 250.0, 50.0)
  expect tab.texts(css(".readout"))[1] == "4.2 °C Mon 2 Nov, 08:30 · 1 h cycle"
}

test "the keyboard can read the timeline too, and start a note there" {
  tab = open_zoomed_day()
  tab.press_in(css(".surface"), "shift+right")
  expect tab.texts(css(".readout")) == ["5.0 °C Mon 2 Nov, 12:05 · 1 h cycle"]
  expect in_view(tab) == "Mon 2 Nov, 06:00 to Mon 2 Nov, 18:00"
  tab.click("Note a change at Mon 2 Nov, 12:05")
  expect tab.value("When") == "2026-11-02T12:05"
}

test "the keys reach every reading of every thermometer, and keep it in view" {
  // Red reads on the hour and Blue at twenty past, for longer than the closest zoom shows.
  minutes = [0, 20, 60, 80, 120, 140, 180, 200]
  readings = minutes.map(it => trial.Reading { at: helpers.at(it), temperature: 4500 })
  tab = open_with(trial_of([
    helpers.logger("Red", :top, readings.filter(it => it.at % 3600 == 0)),
    helpers.logger("Blue", :middle, readings.filter(it => it.at % 3600 != 0)),
  ]))
  for _ in 0..each(0, 2) { tab.click("Zoom in") }
  for _ in minutes { tab.press_in(css(".surface"), "shift+left") }
  for reading in readings {
    when = wall_clock.show(reading.at)
    part = if reading.at < helpers.at(180) { "settling" } else { "no complete cycle" }
    expect tab.texts(css(".readout")).has("5.0 °C {when} · {part}")
    expect tab.is_visible("Note a change at {when}")
    expect in_view(tab).cut_text(" to ") is (from, some(to)) and from <= when[..] <= to
    tab.press_in(css(".surface"), "shift+right")
  }
}

test "the door openings can be stepped through, to the last" {
  tab = open_tab("/")
  for _ in 0..14 { tab.click("Next door opening") }
  expect tab.is_disabled("Next door opening")
  tab.click("Previous door opening")
  expect in_view(tab) == "Sat 14 Nov, 17:00 to Sat 14 Nov, 23:00"
}

test "a double click and a pinch zoom in, but the wheel alone doesn't" {
  tab = open_with(trial_of([thermometer("A", :top, wave(24, 40) + [52])]))
  chart = css(".lane svg")
  tab.double_click(chart)
  expect tab.attribute("6 h", "aria-pressed") == "true"
  tab.click("All")
  tab.scroll_by(chart, 0.0, -40.0)
  expect tab.is_disabled("Zoom out")
  tab.finger_down(chart, 400.0, 50.0)
  tab.finger_down(chart, 600.0, 50.0, finger: 2)
  tab.finger_move(chart, 800.0, 50.0, finger: 2)
  expect tab.is_enabled("Zoom out")
}
