import test_tabs { BrowserTab, css }
import ./helpers {
  dialed, iced, red_over_blue, steady_log, steady_plus, thermometer, three_shelves, trial_of, wave,
  with_dip,
}
import ./page_helpers { can_leave_out, headline, open_with, set_first_dial, table_rows }
import ./side_by_side_check
import ./trial

with test_tabs

const not_in_ice = "Not checked in ice water, directly or through another thermometer:"

// Of the 26 cycles after settling, the door spoils one, and hides the fall to the next one's start.
test "the best shelf is given with its figures, the next best and those ruled out" {
  tab = open_with(three_shelves())
  expect headline(tab) == "Middle shelf at dial 3"
  expect tab.texts(css(".reason")) == [
    "Over 24 complete cycles it never fell below 4.2 °C. Once settled, with the door shut, it "
      + "never rose above 5.4 °C. Your range is 3.0 to 7.0 °C.",
  ]
  expect tab.texts(css(".figures dd")) == ["1.2 °C", "1.6 °C", "8.7 °C"]
  expect tab.texts(css(".aside")) == [
    "Next best is the top shelf at dial 4, with a margin of 0.9 °C.",
    "{not_in_ice} B.",
    "Ruled out as too cold: the middle shelf at dial 4, the bottom shelf at dial 3, "
      + "the bottom shelf at dial 4.",
  ]

  tab.click("°F")
  expect tab.texts(css(".figures dd")) == ["2.16 °F", "2.88 °F", "47.66 °F"]
}

test "a narrow lead comes with a warning" {
  shelves = [thermometer("A", :top, wave(24, 44)), thermometer("B", :lower, wave(24, 42))]
  expect open_with(trial_of(shelves)).has_text(css(".aside"), "compare yours side by side")
}

test "with no shelf to recommend, the page says why" {
  tab = open_with(trial_of([
    thermometer("A", :top, wave(30, 60)),
    thermometer("B", :middle, wave(23, 44)),
    thermometer("C", :lower, wave(8, 44)),
    thermometer("D", :bottom, wave(30, 29)),
  ]))
  expect headline(tab) == "No shelf has passed the trial"
  reasons = tab.texts(css(".reason"))
  expect reasons[0].contains("the middle shelf at dial 3, with 19 of the 20 needed")
  expect reasons[1..] == [
    "Fell below 3.0 °C: the bottom shelf at dial 3.",
    "Rose above 7.0 °C with the door shut: the top shelf at dial 3.",
    can_leave_out,
  ]
}

test "one setting that's written two ways doesn't quietly clear a shelf that was too cold" {
  var fridge = trial_of([thermometer("A", :top, wave(10, 25) + wave(5, 60) + wave(30, 40))])
  fridge.dial.first = "4c"
  fridge.dial.add(helpers.at(600), "2")
  fridge.dial.add(helpers.at(900), "4")
  tab = open_with(fridge)
  expect tab.has_text(css(".advice .alike"), "Dial 4c and dial 4 are judged separately.")

  set_first_dial(tab, "4")
  expect tab.count(css(".alike")) == 0 and headline(tab) == "No shelf has passed the trial"
}

// The dial is turned to this setting after an hour.
fn open_turned_to(setting: Str) -> BrowserTab {
  open_with(dialed(trial_of([thermometer("A", :top, wave(2, 40))]), "3", [(1, setting)]))
}

fn is_same_or_queried(tab: BrowserTab, first_setting: Str) -> Bool {
  set_first_dial(tab, first_setting)
  tab.count(css("tbody tr")) == 1 or tab.count(css(".alike")) == 1
}

test "however a setting is respelled, it's the same one or she's asked about it" {
  mode = each("", " eco")
  (figure, word, letter) = each(("4", "four", "C"), ("39", "39,0", "F"))
  tab = open_turned_to("{figure}{mode}")
  for unit in ["{letter}", " {letter}", "º", "º{letter}", " degrees", " deg {letter}"] {
    expect is_same_or_queried(tab, "{figure}{unit}{mode}")
  }

  for spelling in [word[..], "Setting {figure}", "#{figure}", "{figure}.0"] {
    expect is_same_or_queried(tab, "{spelling}{mode}")
  }
}

test "she isn't asked about settings that plainly differ" {
  tab = open_turned_to("4")
  for other in ["5", "-4", "4.5", "40", "4 °F", "4 eco", "4+", "4b", "max"] {
    expect not is_same_or_queried(tab, other)
  }
}

// Blue is on the middle shelf, and dips once, at 10:00 on Monday.
fn cold_monday(dip: Int, first: Str = "4C", turns: [(Int, Text)] = [(24, "4")]) -> trial.Trial {
  dialed(
    trial_of([thermometer("Blue", :middle, with_dip(steady_log(), 10 * 60, dip))]),
    first,
    turns,
  )
}

fn with_top_shelf(take fridge: trial.Trial) -> trial.Trial {
  fridge.add_thermometer(thermometer("B", :top, steady_plus(5)))
  fridge
}

test "a shelf that was too cold isn't advised at a setting that looks the same" {
  tab = open_with(with_top_shelf(cold_monday(20)))
  expect headline(tab) == "Top shelf at dial 4"
  expect tab.texts(css(".aside")) == [
    "{not_in_ice} B.",
    "Ruled out as too cold: the middle shelf at dial 4c.",
    "Too cold at a setting that looks the same: the middle shelf at dial 4.",
  ]
  expect tab.has_text(css(".alike"), "If they really differ, rename one.")

  rows = table_rows(tab)
  expect rows.size == 4 and rows[0] == "Top shelf 4 4.7 °C 6.3 °C 0.7 °C 105 – In range"
  expect rows[2] == "Middle shelf 4 4.2 °C 5.8 °C 1.2 °C 105 – Ruled out Too cold at dial 4c"
  tab.click("Download for your vet")
  expect tab.downloads()[0].text().contains("Middle shelf,4,Ruled out. Too cold at dial 4c,105,")
}

test "it's ruled out at every spelling, whichever came first" {
  tab = open_with(with_top_shelf(cold_monday(20, first: "four", turns: [(5, "4C"), (24, "4")])))
  expect headline(tab) == "Top shelf at dial 4"
  expect tab.texts(css(".remark")) == ["Too cold at dial 4c", "Too cold at dial 4c"]
}

test "it's still advised at a setting that plainly differs" {
  tab = open_with(with_top_shelf(cold_monday(20, first: "4A", turns: [(24, "4B")])))
  expect headline(tab) == "Middle shelf at dial 4b"
}

test "cold at a later spelling rules out the earlier one, and the advice and the fridge say so" {
  var fridge = trial_of([thermometer("A", :top, wave(30, 40) + wave(2, 25))])
  fridge.dial.add(helpers.at(30 * 60), "three")
  tab = open_with(fridge)
  expect tab.texts(css(".reason")) == [
    "Fell below 3.0 °C: the top shelf at dial three.",
    "Too cold at a setting that looks the same: the top shelf at dial 3.",
  ]
  tab.click("Dial 3")
  expect tab.texts(css(".shelf .standing")) == ["Ruled out"]

  set_first_dial(tab, "3 eco")
  expect headline(tab) == "Top shelf at dial 3 eco"
}

test "a shelf that was too warm still names the look-alike at which it was too cold" {
  var fridge = trial_of([thermometer("A", :top, wave(30, 60) + wave(2, 25))])
  fridge.dial.add(helpers.at(30 * 60), "three")
  expect open_with(fridge).texts(css("tbody td:last-child"))[0] == "Too warm Too cold at dial three"
}

test "cold as corrected rules a shelf out at a setting that looks the same" {
  expect headline(open_with(cold_monday(32))) == "Middle shelf at dial 4"
  tab = open_with(iced(cold_monday(32), "Blue", 3))
  expect headline(tab) == "No shelf has passed the trial"
  expect tab.texts(css("tbody td:last-child"))
    == ["Ruled out Too cold at dial 4c", "Too cold: 1 reading"]
  expect tab.is_visible("2.9 °C, coldest on the middle shelf at dial 4c")
}

test "so does cold as logged" {
  tab = open_with(iced(cold_monday(29), "Blue", -3))
  expect headline(tab) == "No shelf has passed the trial"
  expect tab.texts(css(".reason")) == [
    "Ruled out as too cold as logged, which no correction can clear: "
      + "the middle shelf at dial 4c (2.9 °C).",
    "Too cold at a setting that looks the same: the middle shelf at dial 4.",
  ]
  expect tab.texts(css("tbody td:last-child"))
    == ["Ruled out Too cold at dial 4c (2.9 °C as logged)", "Ruled out Fell to 2.9 °C as logged"]
}

test "the advice names what wasn't checked in ice water, and stops asking once both were" {
  fridge = red_over_blue(-6)
  next = "Next best is the top shelf at dial 3, with a margin of 0.5 °C."
  compare = "{next} Thermometers can differ by more than that lead, so compare yours side by side."
  expect asides(fridge) == [compare, "{not_in_ice} Blue."]
  expect asides(iced(fridge, "Blue", 0)) == [compare]
  expect asides(iced(fridge, "Red", 0)) == [compare, "{not_in_ice} Blue."]
  expect asides(iced(fridge, "Blue", 7))[0] == "{not_in_ice} Red."

  both = iced(iced(fridge, "Blue", 0), "Red", 0)
  expect asides(both) == [next]
  expect table_rows(open_with(both)) == table_rows(open_with(fridge))
}

fn asides(fridge: trial.Trial) -> List<Text> { open_with(fridge).texts(css(".aside")) }

// Red is on the top shelf throughout. Blue and Green read the same, and leave it after 8 hours.
fn three_alike() -> trial.Trial {
  var fridge = trial_of([thermometer("Red", :top, wave(8, 44))])
  for (name, place) in [("Blue", trial.Place.middle), ("Green", trial.Place.bottom)] {
    var moved = thermometer(name, :top, wave(34, 44))
    moved.place.add(helpers.at(8 * 60), place)
    fridge.add_thermometer(moved)
  }

  fridge
}

fn put_beside(edit fridge: trial.Trial, name: Str, other: Str) {
  fridge.add_check(
    name,
    :beside(side_by_side_check.compare(fridge, name, other, helpers.span(0, 479))),
  )
}

fn is_told_to_compare(fridge: trial.Trial) -> Bool { asides(fridge)[0].contains("compare yours") }

test "thermometers that trace to one needn't be compared, even once it's removed" {
  var fridge = three_alike()
  put_beside(edit fridge, "Blue", "Red")
  expect is_told_to_compare(fridge)
  put_beside(edit fridge, "Green", "Red")
  (was_iced, is_removed) = (each(false, true), each(false, true))
  if was_iced { fridge = iced(fridge, "Red", 0) }
  if is_removed { fridge.remove_thermometer("Red") }
  expect not is_told_to_compare(fridge)
  expect asides(fridge).has("{not_in_ice} Blue.") == not was_iced
}

test "nor need one and the thermometer that it lay beside, or one that was on both shelves" {
  var fridge = three_alike()
  put_beside(edit fridge, "Blue", "Green")
  expect not is_told_to_compare(fridge)

  var alone = thermometer("A", :top, wave(48, 44))
  alone.place.add(helpers.at(24 * 60), :middle)
  expect not is_told_to_compare(trial_of([alone]))
}

test "a second thermometer of a removed one's name isn't the same one" {
  var fridge = three_alike()
  put_beside(edit fridge, "Blue", "Red")
  fridge.remove_thermometer("Red")
  fridge.add_thermometer(thermometer("Red", :top, wave(8, 44)))
  put_beside(edit fridge, "Green", "Red")
  if each(false, true) { fridge.remove_thermometer("Red") }
  expect is_told_to_compare(fridge)
}

test "every thermometer on the two shelves has to trace, and no other" {
  var fridge = iced(iced(three_alike(), "Blue", 0), "Green", 0)
  expect not is_told_to_compare(fridge)
  for name in ["Pink", "Gray"] { fridge.add_thermometer(thermometer(name, :middle, [50])) }
  expect is_told_to_compare(fridge) and asides(fridge)[1] == "{not_in_ice} Pink, Gray."
}
