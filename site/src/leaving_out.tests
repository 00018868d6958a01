// What the page makes of a trial that has stretches left out.
import csv
import test_tabs { BrowserTab, css }
import ./helpers {
  at, dialed, iced, leaving_out, steady_log, steady_plus, thermometer, trial_of, warm_wednesday,
  wednesday, with_dip, with_warm_spell,
}
import ./page_helpers {
  can_leave_out, check_beside, downloaded, headline, leave_out, open_with, paste_more, table_rows,
}
import ./trial { Trial }
import ./notes
import ./wall_clock

with test_tabs

const none_passed = "No shelf has passed the trial"

// What the advice says of how many readings are left out.
fn counts(tab: BrowserTab) -> List<Text> {
  tab.texts(css(".aside")).filter(it => it.ends_with(" left out."))
}

fn last_column(tab: BrowserTab) -> List<Text> {
  lines = csv.rows(downloaded(tab), ',')
  expect lines[0].last() == "Left out"
  lines[1..].map(cells => cells[cells.size - 1])
}

fn without_spell(fridge: Trial) -> Trial { leaving_out(fridge, wednesday(10), wednesday(14)) }

test "leaving out the loggers' time on the table clears both shelves, and that's saved" {
  on_table = List.filled(9, 200)
  tab = open_with(trial_of([
    thermometer("Red", :middle, steady_log()[..2007] + on_table),
    thermometer("Blue", :top, steady_plus(7)[..2007] + on_table),
  ]))
  expect tab.texts(css("tbody .badge")) == ["Too warm", "Too warm"]
  expect tab.texts(css(".reason")).last() == can_leave_out

  leave_out(tab, 7 * 1440 - 45, 7 * 1440 - 5)
  if each(false, true) { tab.reload() }
  expect headline(tab) == "Middle shelf at dial 3"
  expect tab.has_text(
    css(".aside"),
    "Next best is the top shelf at dial 3, with a margin of 0.5 °C.",
  )
  expect table_rows(tab) == [
    "Middle shelf 3 4.2 °C 5.8 °C 1.2 °C 122 – In range",
    "Top shelf 3 4.9 °C 6.5 °C 0.5 °C 122 – In range",
  ]
  expect counts(tab) == ["18 readings are left out."] and last_column(tab) == ["9", "9"]
  expect tab.texts(css(".note")) == ["Left out a stretch Sun 8 Nov, 23:15 to Sun 8 Nov, 23:55"]
}

test "removing a stretch puts the whole page back as it was, and Undo brings the stretch back" {
  tab = open_with(warm_wednesday())
  (page, saved) = (tab.texts(css("main > :is(section, .notes)")), tab.stored(:local, "trial"))
  expect table_rows(tab) == ["Middle shelf 3 4.2 °C 9.0 °C −2.0 °C 120 – Too warm"]

  leave_out(tab, wednesday(10), wednesday(14))
  expect headline(tab) == "Middle shelf at dial 3" and counts(tab) == ["49 readings are left out."]
  expect table_rows(tab) == ["Middle shelf 3 4.2 °C 5.8 °C 1.2 °C 116 – In range"]

  tab.click("Remove: Left out a stretch, Wed 4 Nov, 10:00 to Wed 4 Nov, 14:00")
  expect tab.texts(css("main > :is(section, .notes)")) == page
  expect tab.stored(:local, "trial") == saved and last_column(tab) == ["0"]

  tab.click("Undo")
  expect table_rows(tab) == ["Middle shelf 3 4.2 °C 5.8 °C 1.2 °C 116 – In range"]
  expect last_column(tab) == ["49"]
}

test "a stretch covers readings that are pasted later, to the end of its last minute" {
  fridge = without_spell(warm_wednesday())
  tab = open_with(fridge)
  before = table_rows(tab)
  paste_more(tab, "Red", fridge.thermometers[0].readings.map(it => {
    "{wall_clock.field_text(it.at)},{fridge.scale.number(it.temperature)}"
  }))

  expect tab.count(css("dialog[open]")) == 0 and tab.has_text(css(".totals"), "2,016 readings")
  expect counts(tab) == ["49 readings are left out."]

  paste_more(tab, "Red", ["2026-11-04 14:00:30,15.0"])
  expect table_rows(tab) == before and counts(tab) == ["50 readings are left out."]
}

test "a new side-by-side check skips a stretch, and one that's already made stays as it is" {
  (is_check_first, correction, margin) =
    each((false, "−0.4 °C", "1.2 °C"), (true, "−1.0 °C", "0.6 °C"))
  tab = open_with(trial_of([
    thermometer("Red", :middle, steady_log()),
    thermometer("Blue", :middle, with_warm_spell(steady_plus(4))),
  ]))
  if not is_check_first { leave_out(tab, wednesday(10), wednesday(14)) }
  check_beside(tab, "Blue", "Red", from: "2026-11-04T00:00", to: "2026-11-04T23:59")
  if is_check_first { leave_out(tab, wednesday(10), wednesday(14)) }
  expect tab.texts(css(".check b")) == [correction] and tab.texts(css("tbody b")) == [margin]

  tab.click("Remove: Left out a stretch, Wed 4 Nov, 10:00 to Wed 4 Nov, 14:00")
  expect tab.texts(css(".check b")) == [correction]
}

test "warmth in the three hours of readings after a stretch is settling" {
  expect table_rows(open_with(leaving_out(warm_wednesday(), wednesday(10), wednesday(11))))
    == ["Middle shelf 3 4.2 °C 5.8 °C 1.2 °C 118 – In range"]

  // Now 14:00 has settled, and the fall from it makes a low point of 14:05.
  expect table_rows(open_with(leaving_out(warm_wednesday(), wednesday(10), wednesday(10, 55))))
    == ["Middle shelf 3 4.2 °C 9.0 °C −2.0 °C 119 – Too warm"]
}

test "a left-out reading that's at the lower limit is no part of the figures" {
  expect table_rows(open_with(without_spell(warm_wednesday(noon: 30))))
    == ["Middle shelf 3 4.2 °C 5.8 °C 1.2 °C 116 – In range"]
}

test "one that's below it is no part of them either, but still rules its shelf out" {
  var fridge = without_spell(warm_wednesday(noon: 29))
  why = "Ruled out as too cold during a stretch, which leaving it out can't clear: "
    + "the middle shelf at dial 3 (2.9 °C)."
  tab = open_with(fridge)
  expect table_rows(tab)
    == ["Middle shelf 3 4.2 °C 5.8 °C 1.2 °C 116 – Ruled out Fell to 2.9 °C while left out"]
  expect headline(tab) == none_passed and tab.texts(css(".reason")) == [why]

  fridge.add_thermometer(thermometer("Blue", :top, steady_plus(7)))
  beside = open_with(fridge)
  expect headline(beside) == "Top shelf at dial 3" and beside.texts(css(".aside")).has(why)
}

test "that goes for it as logged, and as corrected" {
  (dip, read, figure) = each((29, -3, "2.9 °C as logged"), (32, 3, "2.9 °C"))
  tab = open_with(without_spell(iced(warm_wednesday(noon: dip), "Red", read)))
  expect headline(tab) == none_passed
  expect tab.texts(css("tbody td:last-child")) == ["Ruled out Fell to {figure} while left out"]
}

test "the number of cold readings doesn't include it, and it wasn't settling" {
  var fridge = without_spell(warm_wednesday(noon: 20))
  fridge.add_readings("Red", helpers.series([29]))
  expect table_rows(open_with(fridge)) == [
    "Middle shelf 3 2.9 °C 5.8 °C −0.1 °C 116 – Too cold: 1 reading Fell to 2.0 °C while left out",
  ]
}

test "cold rules out a setting that looks the same, even if all of its own readings are left out" {
  var fridge = without_spell(warm_wednesday(noon: 29))
  fridge.dial.add(at(wednesday(11)), "three")
  fridge.dial.add(at(wednesday(13)), "3")
  tab = open_with(fridge)
  expect headline(tab) == none_passed and tab.count(css(".alike")) == 1
  expect table_rows(tab) == [
    "Middle shelf 3 4.2 °C 5.8 °C 1.2 °C 116 – Ruled out Too cold at dial three (2.9 °C while left out)",
    "Middle shelf three – – – 0 – Ruled out Fell to 2.9 °C while left out",
  ]
  expect tab.texts(css(".shelf .reach")).has("All left out")
}

test "cold doesn't count if the thermometer was noted as outside the fridge within the stretch" {
  var fridge = without_spell(warm_wednesday(noon: 0))
  for (hours, place) in [(11, trial.Place.outside), (13, trial.Place.middle)] {
    expect notes.add(edit fridge, notes.Note {
      at: at(wednesday(hours)),
      deed: :moved("Red", place),
    })
  }

  expect table_rows(open_with(fridge)) == ["Middle shelf 3 4.2 °C 5.8 °C 1.2 °C 116 – In range"]
}

test "a door opening in a stretch isn't counted, and doesn't use up the day's three hours" {
  var values = steady_log()
  for hours in [4, 10] { values[wednesday(hours) / 5..][..17].fill(110) }
  values[wednesday(20) / 5] = 120
  fridge = trial_of([thermometer("Red", :middle, values)])
  before = open_with(fridge)
  expect headline(before) == none_passed and before.has_text(css(".totals"), "3 door openings")

  tab = open_with(leaving_out(fridge, wednesday(20), wednesday(20)))
  expect tab.texts(css(".totals")) == ["2,016 readings over 7 days, with 2 door openings."]
  expect tab.texts(css(".figures dd")) == ["1.2 °C", "1.2 °C", "11.0 °C"]
}

test "the typical cycle is of the cycles outside a stretch" {
  fridge =
    trial_of([thermometer("Red", :middle, steady_plus(7)[..5 * 288] + steady_log()[5 * 288..])])
  expect open_with(fridge).texts(css(".key")) == ["Middle shelf 4.9 to 6.5 °C in 1 h 20 min"]
  expect open_with(leaving_out(fridge, 0, 5 * 1440 - 1)).texts(css(".key"))
    == ["Middle shelf 4.2 to 5.8 °C in 1 h 20 min"]
}

test "a reading that's in two stretches is counted once" {
  first = leaving_out(warm_wednesday(), wednesday(10), wednesday(13))
  tab = open_with(leaving_out(first, wednesday(12), wednesday(14)))
  expect table_rows(tab) == ["Middle shelf 3 4.2 °C 5.8 °C 1.2 °C 116 – In range"]
  expect counts(tab) == ["49 readings are left out."] and last_column(tab) == ["49"]
}

test "a turn that's noted within a stretch still applies" {
  var fridge = without_spell(warm_wednesday())
  fridge.dial.add(at(wednesday(12)), "4")
  tab = open_with(fridge)
  expect table_rows(tab) == [
    "Middle shelf 3 4.2 °C 5.8 °C 1.2 °C 40 – In range",
    "Middle shelf 4 4.2 °C 5.8 °C 1.2 °C 76 – In range",
  ]
  expect last_column(tab) == ["24", "25"]
}

test "with most of the trial left out, or all of it, there's no recommendation" {
  (days, figures, cycles, count) =
    each((6, "4.2 °C 5.8 °C 1.2 °C", 15, "1,728"), (7, "– – –", 0, "2,016"))
  tab = open_with(leaving_out(warm_wednesday(), 0, days * 1440 - 1))
  expect headline(tab) == none_passed
  expect table_rows(tab) == ["Middle shelf 3 {figures} {cycles} – Too few cycles"]
  expect counts(tab) == ["{count} readings are left out."]
  expect tab.texts(css(".reason")) == [
    "Too few complete cycles: the nearest is the middle shelf at dial 3, with {cycles} of the 20 "
      + "needed. Keep logging, with a reading every five minutes or less.",
  ]
}

test "the advice gives no number for a stretch that has no reading" {
  expect counts(open_with(leaving_out(warm_wednesday(), 1, 4))) == []
  expect counts(open_with(leaving_out(warm_wednesday(), 1, 5))) == ["1 reading is left out."]
}

test "its number is of every thermometer, wherever it was, even before there's a range" {
  var fridge = without_spell(warm_wednesday())
  fridge.add_thermometer(thermometer("Room", :outside, steady_plus(150)))
  fridge.limits = none
  tab = open_with(fridge)
  expect counts(tab) == ["98 readings are left out."] and last_column(tab) == ["49"]
}

// The dial starts at "4C", and is turned to "4" on Tuesday. Noon on Monday is left out.
fn respelled_after_stretch(thermometers: [trial.Thermometer]) -> Trial {
  leaving_out(dialed(trial_of(thermometers), "4C", [(24, "4")]), 12 * 60, 12 * 60)
}

test "cold as logged and cold in a stretch are both given, here and at a look-alike setting" {
  log = with_dip(with_dip(steady_log(), 10 * 60, 29), 12 * 60, 20)
  tab = open_with(iced(respelled_after_stretch([thermometer("Red", :middle, log)]), "Red", -3))
  expect headline(tab) == none_passed
  rows = table_rows(tab)
  expect rows[0]
    == "Middle shelf 4 4.5 °C 6.1 °C 0.9 °C 105 – Ruled out "
      + "Too cold at dial 4c (2.9 °C as logged, 2.0 °C as logged while left out)"
  expect rows[1].starts_with("Middle shelf 4c 3.2 °C 6.1 °C ")
  expect csv.rows(downloaded(tab), ',')[2][1..3]
    == ["4c", "Ruled out. Fell to 2.9 °C as logged. Fell to 2.0 °C as logged while left out"]
}

test "beside a recommendation, each way of being too cold has its own sentence" {
  fridge = respelled_after_stretch([
    thermometer("Red", :middle, steady_log()),
    thermometer("Blue", :bottom, with_dip(steady_log(), 10 * 60, 20)),
    thermometer("Green", :lower, with_dip(steady_log(), 10 * 60, 29)),
    thermometer("Pink", :drawer, with_dip(steady_log(), 12 * 60, 25)),
  ])
  tab = open_with(iced(fridge, "Green", -3))
  expect headline(tab) == "Middle shelf at dial 4"
  expect tab.texts(css(".aside")) == [
    "Not checked in ice water, directly or through another thermometer: Red.",
    "Ruled out as too cold: the bottom shelf at dial 4c.",
    "Ruled out as too cold as logged, which no correction can clear: "
      + "the lower shelf at dial 4c (2.9 °C).",
    "Ruled out as too cold during a stretch, which leaving it out can't clear: "
      + "the salad drawer at dial 4c (2.5 °C).",
    "Too cold at a setting that looks the same: the bottom shelf at dial 4, "
      + "the lower shelf at dial 4, the salad drawer at dial 4.",
    "4 readings are left out.",
  ]
}
