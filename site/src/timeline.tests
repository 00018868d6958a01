import test_tabs { css }
import ./helpers {
  iced, leaving_out, steady_log, steady_plus, thermometer, three_shelves, trial_of, wednesday,
  with_dip,
}
import ./page_helpers { headline, open_with }

with test_tabs

test "the totals count an opening once, and each lane names its spots" {
  tab = open_with(three_shelves())
  expect tab.texts(css(".totals")) == ["2,016 readings over 2 days 8 h, with 1 door opening."]
  expect tab.texts(css(".lane h3")) == ["A", "B", "C"]
  expect tab.texts(css(".stint"))[2..4] == ["Middle shelf at dial 3", "Middle shelf at dial 4"]
}

// The axis runs from 2.0 to 10.0, which is half a degree past the readings.
test "the line, the limits and the cold readings are drawn where they belong" {
  tab = open_with(trial_of([thermometer("A", :top, [60, 25, 30, 40, 95])]))
  line = "M0.0 50.0L250.0 93.8L500.0 87.5L750.0 75.0L1000.0 6.3h0"
  expect tab.attribute(css(".trace"), "d") == line
  expect tab.attribute(css(".too-cold"), "d") == "M250.0 93.8h0"
  expect tab.attribute(css(".lane .limit.lower"), "y1") == "87.5"
  expect tab.attribute(css(".lane .limit.upper"), "y1") == "37.5"
}

// The readings last 3,355 minutes. The door is open from 600 to 620, and a cycle starts at 210.
test "settling, the door and the cycles are shaded at their times" {
  tab = open_with(three_shelves())
  first = ".lane:first-child g:first-of-type"
  expect tab.attribute(css("{first} .settling"), "d") == "M0.0 0H53.7V100H0.0Z"
  expect tab.attribute(css("{first} .spikes"), "d") == "M178.8 0H184.8V100H178.8Z"
  cycles = tab.attribute(css("{first} .cycles"), "d") else ""
  expect cycles.starts_with("M62.6 95H80.5") and cycles.bytes.count(it => it == 'M') == 24
}

test "a single reading can be drawn" {
  tab = open_with(trial_of([thermometer("A", :top, [50])]))
  expect tab.attribute(css(".trace"), "d") == "M0.0 50.0h0"
}

// The axis runs from 2.5 to 7.5, so 3 degrees is a tenth of the way up.
test "the degrees are labeled at their own heights, on the chosen scale" {
  tab = open_with(trial_of([thermometer("A", :top, [50, 50])]))
  expect tab.texts(css(".lane .degrees")) == ["3°", "4°", "5°", "6°", "7°"]
  label = tab.bounding_box(css(".lane .degrees", text: "3°"))
  chart = tab.bounding_box(css(".lane svg"))
  expect (100.0 * (label.y + label.height / 2.0 - chart.y) / chart.height).round() == 90.0
  tab.click("°F")
  expect tab.texts(css(".lane .degrees")) == ["38°", "40°", "42°", "44°"]
}

test "the degrees make no room for a thermometer that's in the room, or still cooling from it" {
  tab = open_with(trial_of([
    thermometer("Red", :middle, List.filled(6, 200) + steady_log()[6..]),
    thermometer("Room", :outside, List.filled(2016, 200)),
  ]))
  expect headline(tab) == "Middle shelf at dial 3"
  expect tab.texts(css(".lane:first-child .degrees")) == ["3°", "4°", "5°", "6°", "7°"]
}

// Once corrected, these are the readings of the test above that draws the line.
test "the line is of corrected readings, and those that are cold either way are marked" {
  (read, dots) = each((10, "M250.0 93.8h0"), (-10, "M250.0 93.8h0M500.0 87.5h0"))
  logged = [60, 25, 30, 40, 95].map(it => it + read)
  tab = open_with(iced(trial_of([thermometer("A", :top, logged)]), "A", read))
  line = "M0.0 50.0L250.0 93.8L500.0 87.5L750.0 75.0L1000.0 6.3h0"
  expect tab.attribute(css(".trace"), "d") == line
  expect tab.attribute(css(".too-cold"), "d") == dots
  expect tab.attribute(css(".lane .limit.lower"), "y1") == "87.5"
  expect tab.texts(css(".for-cold")) == ["Below your lower limit, as logged or as corrected"]
}

test "the readout gives a corrected reading as it was logged too" {
  tab = open_with(iced(three_shelves(), "C", 7))
  tab.click("2.2 °C, coldest on the bottom shelf at dial 3")
  expect tab.texts(css(".readout"))[1..] == [
    "4.2 °C Mon 2 Nov, 20:30 · 1 h cycle",
    "2.2 °C (logged 2.9 °C) Mon 2 Nov, 20:30 · 1 h cycle",
  ]
}

test "the readout gives nothing for a thermometer that had stopped by then" {
  tab = open_with(trial_of([
    thermometer("Red", :middle, with_dip(steady_log(), 3 * 1440 + 12 * 60, 20)),
    thermometer("Blue", :top, steady_plus(7)[..288]),
  ]))
  tab.click("2.0 °C, coldest on the middle shelf at dial 3")
  readouts = tab.texts(css(".readout"))
  expect readouts[0].starts_with("2.0 °C Thu 5 Nov, 12:00") and readouts[1] == "No reading here"
}

// The axis runs from 2.0 to 10.0, and the stretch ends at 00:15:59.
test "left-out readings are still drawn, in grey, and a cold one is still marked" {
  fridge = trial_of([thermometer("A", :top, [60, 25, 30, 95, 40])])
  expect open_with(fridge).count(css(".for-left-out")) == 0

  tab = open_with(leaving_out(fridge, 5, 15))
  grey = `g[data-place="left-out"]`
  expect tab.attribute(css("{grey} .trace"), "d") == "M250.0 93.8L500.0 87.5L750.0 6.3h0"
  expect tab.attribute(css("{grey} .too-cold"), "d") == "M250.0 93.8h0"
  expect tab.attribute(css(".left-out"), "d") == "M250.0 0H799.2V100H250.0Z"
  expect tab.count(css("{grey} .settling")) == 0 and tab.count(css(".settling")) == 2
  expect tab.count(css(".for-left-out")) == 1
}

test "the readout says that a reading is left out, wherever its thermometer was" {
  var fridge = leaving_out(helpers.warm_wednesday(), wednesday(10), wednesday(14))
  fridge.add_thermometer(thermometer("Room", :outside, List.filled(2016, 200)))
  tab = open_with(fridge)
  tab.click("Wed 4 Nov, 10:00 to Wed 4 Nov, 14:00")
  tab.focus(css(".surface"))
  tab.press("shift+left")
  expect tab.texts(css(".readout")) == [
    "4.4 °C Wed 4 Nov, 09:55 · no complete cycle",
    "20.0 °C Wed 4 Nov, 09:55 · outside the fridge",
  ]

  for _ in 0..25 { tab.press("shift+right") }
  expect tab.texts(css(".readout"))
    == ["9.0 °C Wed 4 Nov, 12:00 · Left out", "20.0 °C Wed 4 Nov, 12:00 · Left out"]
}
