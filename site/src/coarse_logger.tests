// A logger that reads in half degrees, in a fridge whose cycles take six hours.
import test_tabs { BrowserTab, css }
import ./helpers { thermometer, trial_of, wednesday }
import ./page_helpers { headline, open_with, table_rows }

with test_tabs

// A week that holds each of these for half an hour, over and over.
fn week_of(levels: [Int]) -> List<Int> { List.filled_by(7 * 288, i => levels[i / 6 % levels.size]) }

// Its cycles reach 7.0 degrees, but it reads this from 02:30 on Wednesday.
fn open_with_peak(peak: Int, readings: Int) -> BrowserTab {
  var log = week_of([50, 55, 60, 65, 70, 70, 70, 70, 65, 60, 55, 50])
  from = wednesday(2, minutes: 30) / 5
  log[from..from + readings].fill(peak)
  open_with(trial_of([thermometer("Red", :middle, log)]))
}

test "a cycle that goes one step higher than the rest is too warm, and isn't the door" {
  tab = open_with_peak(75, 12)
  expect tab.has_text(css(".totals"), "with 0 door openings.")
  expect headline(tab) == "No shelf has passed the trial"
  expect table_rows(tab) == ["Middle shelf 3 5.0 °C 7.5 °C −0.5 °C 26 – Too warm"]
}

test "a real opening is still excused" {
  tab = open_with_peak(120, 2)
  expect tab.has_text(css(".totals"), "with 1 door opening.")
  expect headline(tab) == "Middle shelf at dial 3"
  expect table_rows(tab) == ["Middle shelf 3 5.0 °C 7.0 °C 0.0 °C 25 12.0 °C In range"]
}

test "the peak of each cycle isn't the door, so the cycles count" {
  log = week_of([50, 55, 60, 65, 70, 70, 65, 60, 55, 50, 45, 45])
  tab = open_with(trial_of([thermometer("Red", :middle, log)]))
  expect tab.has_text(css(".totals"), "with 0 door openings.")
  expect headline(tab) == "Middle shelf at dial 3"
  expect table_rows(tab) == ["Middle shelf 3 4.5 °C 7.0 °C 0.0 °C 26 – In range"]
}
