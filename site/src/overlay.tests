import test_tabs { css }
import ./helpers { iced, thermometer, three_shelves, trial_of, wave }
import ./page_helpers { open_with }

with test_tabs

test "each setting has its own shelves' typical cycles" {
  tab = open_with(three_shelves())
  expect tab.texts(css(".key")) == [
    "Top shelf 5.4 to 6.6 °C in 1 h",
    "Middle shelf 4.2 to 5.4 °C in 1 h",
    "Bottom shelf 3.2 to 4.4 °C in 1 h",
    "Top shelf 3.9 to 5.1 °C in 1 h",
    "Middle shelf 2.7 to 3.9 °C in 1 h",
    "Bottom shelf 1.7 to 2.9 °C in 1 h",
  ]

  // The axis runs from 1.2 to 7.5, so 5.4 is a third of the way down, and 6.6 is a seventh.
  line = tab.attribute(css(".setting:first-child [data-place=top] .median"), "d") else ""
  expect line.starts_with("M0.0 33.3L") and line.contains("L500.0 14.3L")
  expect line.ends_with("L1000.0 33.3")
}

test "a shelf can be taken off the overlay, and put back" {
  tab = open_with(three_shelves())
  tab.click("Overlay the top shelf at dial 3")
  expect tab.count(css(".median")) == 4 and tab.count(css("[data-place=top] .median")) == 0
  tab.click("Overlay the top shelf at dial 4")
  expect tab.count(css(".median")) == 6
}

// The axis runs from 2.5 to 7.5, and the cycles peak at 5.2, apart from one at 5.1 and one at 5.4.
test "the band spreads to the warmer and the cooler cycles" {
  var values = wave(12, 40)
  (values[72], values[96]) = (51, 54)
  tab = open_with(trial_of([thermometer("A", :top, values)]))
  band = tab.attribute(css(".band"), "d") else ""
  expect band.split('L').list().filter(it => it.starts_with("500.0"))
    == ["500.0 42.0", "500.0 48.0"]
}

test "a setting with no cycles says so, in place of an empty chart" {
  tab = open_with(trial_of([thermometer("A", :top, wave(4, 40))]))
  expect tab.is_visible("There's no complete cycle at this setting yet.")
  expect tab.texts(css(".key")) == ["Top shelf no complete cycle"]
}

test "a typical cycle is of corrected readings" {
  expect open_with(iced(three_shelves(), "B", -4)).texts(css(".key"))[..2]
    == ["Top shelf 5.4 to 6.6 °C in 1 h", "Middle shelf 4.6 to 5.8 °C in 1 h"]
}
