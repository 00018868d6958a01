import test_tabs { css, open_tab, role }
import ./helpers { three_shelves }
import ./page_helpers { headline, open_with, paste_in, table_rows }
import ./paste_helpers { dated }

with test_tabs

test "a first visit shows the sample, says so, and saves none of it" {
  tab = open_tab("/")
  expect headline(tab) == "Middle shelf at dial 3"
  expect tab.has_text(css(".sample"), "made-up sample")
  tab.click("°F")
  expect tab.stored(:local, "trial") is none
}

test "the example in README.md runs as it's shown" {
  tab = open_tab("/")
  lines: List<Text> = [
    "09:00,5.8,4.1", "10:00,5.2,3.4", "11:00,4.6,2.8", "12:00,5.1,3.3", "13:00,5.7,3.9",
  ]
  paste_in(tab, dated("Time,Red,Blue", lines))
  tab.type("Where Red started", "Top shelf")
  tab.type("Where Blue started", "Bottom shelf")
  tab.type(css("input.dial"), "3")
  tab.click("Add these readings")
  expect headline(tab) == "What range did your vet advise?"

  tab.type("Lower limit", "3")
  tab.type("Upper limit", "7")
  tab.click("Use this range")
  expect headline(tab) == "No shelf has passed the trial"
  expect tab.texts(css(".reason")) == [
    "Too few complete cycles: the nearest is the top shelf at dial 3, with 0 of the 20 needed. "
      + "Keep logging, with a reading every five minutes or less.",
    "Fell below 3.0 °C: the bottom shelf at dial 3.",
  ]
  expect table_rows(tab)[0] == "Top shelf 3 4.6 °C 5.7 °C 1.3 °C 0 – Too few cycles"

  tab.click("Start over")
  tab.click("Erase")
  expect headline(tab) == "Middle shelf at dial 3"
}

test "a save that fails is reported" {
  tab = open_with(three_shelves())
  expect tab.count(css(".sample")) == 0
  tab.set_storage_full(true)
  tab.click("°F")
  expect tab.has_text(role(:alert), "couldn't save")
  expect tab.value("Lower limit") == "37.4"
}

test "a damaged save is reported" {
  tab = open_with(three_shelves())
  tab.store(:local, "trial", "[oops")
  expect tab.is_visible("The trial that was saved here can't be read.")
}

test "a save with readings out of order, or two thermometers of one name, isn't judged" {
  (right, wrong) = each(("{helpers.at(5)}", "{helpers.at(11)}"), (`"B"`, `"A"`))
  tab = open_with(three_shelves())
  saved = tab.stored(:local, "trial") else panic("it was just stored")
  tab.store(:local, "trial", saved.replace(right, wrong))
  tab.reload()
  expect tab.is_visible("The trial that was saved here can't be read.")
}

test "the page fits a phone, and its dialog is in the middle of the window" {
  tab = open_tab("/")
  tab.resize(360, 740)
  expect not tab.overflows_horizontally(css("html"))
  tab.resize(1200, 800)
  tab.click("Paste readings")
  box = tab.bounding_box(role(:dialog))
  expect (box.x + box.width / 2.0).round() == 600.0
}

test "random use never breaks the page" {
  set_time_limit(120s)
  open_with(three_shelves()).run_random_steps(80)
}

test "the method explains corrections" {
  expect open_tab("/").has_text(css(".method"), "either as logged or as corrected")
}

test "a save with a stretch that's backwards, or there twice, isn't judged" {
  tab = open_with(helpers.leaving_out(helpers.leaving_out(three_shelves(), 1, 2), 1, 3))
  saved = tab.stored(:local, "trial") else panic("it was just stored")
  tab.store(:local, "trial", saved.replace("{helpers.at(3)}", "{helpers.at(each(0, 2))}"))
  tab.reload()
  expect tab.is_visible("The trial that was saved here can't be read.")
}
