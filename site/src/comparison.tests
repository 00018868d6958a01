import csv
import json
import test_tabs { css }
import ./helpers {
  iced, red_over_blue, steady_log, thermometer, three_shelves, trial_of, wave, with_dip,
}
import ./page_helpers { can_leave_out, headline, open_with, table_rows }

with test_tabs

test "every spot is listed with its own figures, the best first" {
  expect table_rows(open_with(three_shelves())) == [
    "Middle shelf 3 4.2 °C 5.4 °C 1.2 °C 24 8.7 °C In range",
    "Top shelf 4 3.9 °C 5.1 °C 0.9 °C 22 – In range",
    "Top shelf 3 5.4 °C 6.6 °C 0.4 °C 24 9.9 °C In range",
    "Bottom shelf 3 2.9 °C 4.4 °C −0.1 °C 24 7.7 °C Too cold: 1 reading",
    "Middle shelf 4 2.7 °C 3.9 °C −0.3 °C 22 – Too cold: 78 readings",
    "Bottom shelf 4 1.7 °C 2.9 °C −1.3 °C 22 – Too cold: 312 readings",
  ]
}

test "with no range there are figures, but no margins or verdicts" {
  var fridge = three_shelves()
  fridge.limits = none
  tab = open_with(fridge)
  expect table_rows(tab)[0] == "Top shelf 3 5.4 °C 6.6 °C – 24 9.9 °C –"
}

test "cold that was only seen while settling still rules a shelf out, and is pointed out" {
  var fridge = three_shelves()
  fridge.add_readings("B", helpers.series([0]))
  tab = open_with(fridge)
  expect tab.count(css(".excuse")) == 1
  expect tab.texts(css("tr:has(.excuse) :is(.place, .badge)"))
    == ["Middle shelf", "Too cold: 1 reading"]
}

test "a bar covers the shelf's readings, against the range" {
  tab = open_with(three_shelves())
  (range, bar) = (tab.bounding_boxes(css(".allowed"))[0], tab.bounding_boxes(css(".measured"))[0])
  expect [bar.x - range.x, bar.width].map(it => (100.0 * it / range.width).round()) == [30.0, 30.0]
}

test "the reading that ruled a shelf out can be found on the timeline" {
  tab = open_with(three_shelves())
  tab.click("2.9 °C, coldest on the bottom shelf at dial 3")
  expect tab.texts(css(".in-view")) == ["Mon 2 Nov, 17:30 to Mon 2 Nov, 23:30"]
  expect tab.texts(css(".readout b")) == ["5.4 °C", "4.2 °C", "2.9 °C"]
}

test "the download has the same figures, and the range" {
  tab = open_with(three_shelves())
  tab.click("Download for your vet")
  text = tab.downloads()[0].text()
  expect text.lines().size == 7
  expect text.lines()[1]
    == "Middle shelf,3,In range,24,1.2 °C,4.2 °C,5.4 °C,8.7 °C,3.0 °C,7.0 °C,B: not checked,0"
}

test "the download lists every spot in the table's order, under the right headings" {
  tab = open_with(three_shelves())
  tab.click("°F")
  tab.click("Download for your vet")
  expect csv.rows(tab.downloads()[0].text(), ',').map(cells => cells.join("|")) == [
    "Shelf|Dial|Verdict|Complete cycles|Margin|Coldest|Warmest|Door spike|Lower limit|Upper limit"
      + "|Thermometers and corrections|Left out",
    "Middle shelf|3|In range|24|2.16 °F|39.56 °F|41.72 °F|47.66 °F|37.4 °F|44.6 °F|B: not checked|0",
    "Top shelf|4|In range|22|1.62 °F|39.02 °F|41.18 °F||37.4 °F|44.6 °F|A: not checked|0",
    "Top shelf|3|In range|24|0.72 °F|41.72 °F|43.88 °F|49.82 °F|37.4 °F|44.6 °F|A: not checked|0",
    "Bottom shelf|3|Too cold|24|−0.18 °F|37.22 °F|39.92 °F|45.86 °F|37.4 °F|44.6 °F|C: not checked|0",
    "Middle shelf|4|Too cold|22|−0.54 °F|36.86 °F|39.02 °F||37.4 °F|44.6 °F|B: not checked|0",
    "Bottom shelf|4|Too cold|22|−2.34 °F|35.06 °F|37.22 °F||37.4 °F|44.6 °F|C: not checked|0",
  ]
}

test "the table agrees with the advice in a tie, and a wide margin can't make up for few cycles" {
  tab = open_with(trial_of([
    thermometer("A", :middle, wave(8, 44)),
    thermometer("B", :drawer, wave(24, 29)),
    thermometer("C", :door, wave(24, 70)),
    thermometer("D", :bottom, wave(24, 35)),
    thermometer("E", :top, wave(24, 53)),
  ]))
  expect headline(tab) == "Top shelf at dial 3"
  expect tab.texts(css("tbody .place"))
    == ["Top shelf", "Bottom shelf", "Middle shelf", "Door rack", "Salad drawer"]
}

// The steady log reads 12.0 from each of these hours of the week, for this many readings.
fn warm_at(hours: [Int], count: Int) -> List<Int> {
  var values = steady_log()
  for start in hours { values[12 * start..12 * start + count].fill(120) }
  values
}

test "an hour of warmth in every six isn't excused as the door" {
  values = warm_at(List.filled_by(28, i => 4 + 6 * i), 12)
  tab = open_with(trial_of([thermometer("A", :middle, values)]))
  remark = "Over 3 h of door openings on Mon 2 Nov"
  expect table_rows(tab) == ["Middle shelf 3 4.2 °C 12.0 °C −5.0 °C 54 12.0 °C Too warm {remark}"]
  expect headline(tab) == "No shelf has passed the trial"
  expect tab.texts(css(".reason")) == [
    "Rose above 7.0 °C on a day with over 3 h of door openings or defrosts: "
      + "the middle shelf at dial 3.",
    can_leave_out,
  ]

  tab.click("Download for your vet")
  expect tab.downloads()[0].text().contains("Middle shelf,3,Too warm. {remark},54,")
}

test "exactly three hours of openings in a day are excused, for each thermometer" {
  values = warm_at([48 + 10, 48 + 16], 17)
  names = each(["A"][..], ["A", "B"][..])
  tab = open_with(trial_of(names.map(name => thermometer(name, :middle, values))))
  expect headline(tab) == "Middle shelf at dial 3"
  expect tab.texts(css("tbody b")) == ["1.2 °C"]
}

test "one more opening that day makes them all count" {
  var values = warm_at([48 + 10, 48 + 16], 17)
  values[12 * (48 + 20)] = 120
  tab = open_with(trial_of([thermometer("A", :middle, values)]))
  expect tab.texts(css("tbody b")) == ["−5.0 °C"]
  expect tab.texts(css("tbody td:last-child"))
    == ["Too warm Over 3 h of door openings on Wed 4 Nov"]
}

test "the day that a row names isn't cut off" {
  tab = open_with(trial_of([thermometer("A", :middle, warm_at([4, 10, 16, 22], 12))]))
  tab.resize(1200, 800)
  (remark, card) = (tab.bounding_box(css(".remark")), tab.bounding_box(css(".card:has(.remark)")))
  expect remark.x + remark.width < card.x + card.width - 28.0
}

test "a correction can rule a shelf out, and leaves its cycles as they were" {
  expect table_rows(open_with(red_over_blue(-6)))[0]
    == "Bottom shelf 3 3.6 °C 5.2 °C 0.6 °C 123 – In range"

  tab = open_with(iced(red_over_blue(-6), "Blue", 7))
  expect table_rows(tab) == [
    "Top shelf 3 4.9 °C 6.5 °C 0.5 °C 123 – In range",
    "Bottom shelf 3 2.9 °C 4.5 °C −0.1 °C 123 – Too cold: 126 readings",
  ]
  expect headline(tab) == "Top shelf at dial 3"
  expect tab.texts(css(".shelf .reach"))[2] == "2.9 to 4.5 °C"

  expect open_with(iced(red_over_blue(-6), "Blue", 6))
    .is_visible("Next best is the bottom shelf at dial 3, with a margin of 0.0 °C.")
}

test "a correction never clears a shelf of cold" {
  tab = open_with(iced(red_over_blue(-13), "Blue", -10))
  expect table_rows(tab)[1]
    == "Bottom shelf 3 3.9 °C 5.5 °C 0.9 °C 123 – Ruled out Fell to 2.9 °C as logged"
  expect headline(tab) == "Top shelf at dial 3"
  expect tab.is_visible(
    "Ruled out as too cold as logged, which no correction can clear: "
      + "the bottom shelf at dial 3 (2.9 °C)."
  )
  expect not tab.has_text(css(".advice"), "Next best")
  expect tab.texts(css(".shelf .standing")) == ["Ruled out"]
  tab.click("Download for your vet")
  expect tab.downloads()[0]
    .text()
    .contains("Bottom shelf,3,Ruled out. Fell to 2.9 °C as logged,123,0.9 °C,3.9 °C,5.5 °C,")

  tab.type("Lower limit", "2.9")
  tab.click("Use this range")
  expect headline(tab) == "Bottom shelf at dial 3" and tab.has_text(css(".advice"), "Next best")
  expect table_rows(tab)[0] == "Bottom shelf 3 3.9 °C 5.5 °C 1.0 °C 123 – In range"
}

test "cold as logged is given even if the shelf is too warm or too cold as corrected" {
  (dip, read, verdict) = each(
    (29, -15, "Ruled out Fell to 2.9 °C as logged"),
    (20, -5, "Too cold: 1 reading Fell to 2.0 °C as logged"),
    (29, 5, "Too cold: 1 reading"),
  )
  values = with_dip(steady_log(), 10 * 60, dip)
  tab = open_with(iced(trial_of([thermometer("A", :top, values)]), "A", read))
  expect tab.texts(css("tbody td:last-child")) == [verdict]
}

test "cold isn't put down to settling if there was more later, as logged" {
  var values = steady_log()
  (values[8], values[120]) = (20, 29)
  tab = open_with(iced(trial_of([thermometer("A", :top, values)]), "A", -5))
  expect tab.texts(css("tbody td:last-child")) == ["Too cold: 1 reading Fell to 2.0 °C as logged"]
}

test "the door spike, and the day of too many openings, go by corrected readings" {
  var values = steady_log()
  for start in [4, 10, 16, 22] { values[12 * start..12 * start + 12].fill(69) }
  tab = open_with(iced(trial_of([thermometer("A", :middle, values)]), "A", -2))
  expect table_rows(tab)[0].ends_with(" 7.1 °C Too warm Over 3 h of door openings on Mon 2 Nov")
}

test "the download gives each row's thermometers once, with their corrections" {
  var fridge = iced(red_over_blue(-6), "Blue", 7)
  tab = open_with(fridge)
  tab.click("Download for your vet")
  expect tab.downloads()[0].text().lines()[1..] == [
    "Top shelf,3,In range,123,0.5 °C,4.9 °C,6.5 °C,,3.0 °C,7.0 °C,Red: not checked,0",
    "Bottom shelf,3,Too cold,123,−0.1 °C,2.9 °C,4.5 °C,,3.0 °C,7.0 °C,Blue: −0.7 °C,0",
  ]

  var green = thermometer("Green", :top, steady_log())
  green.place.add(helpers.at(600), :bottom)
  green.place.add(helpers.at(900), :top)
  fridge.add_thermometer(green)
  tab.store(:local, "trial", json.encode(iced(iced(fridge, "Green", -5), "Red", 0)))
  tab.click("°F")
  tab.click("Download for your vet")
  expect csv.rows(tab.downloads()[1].text(), ',')[1..].map(cells => cells[10])
    == ["Red: 0.0 °F; Green: +0.9 °F", "Blue: −1.26 °F; Green: +0.9 °F"]
}
