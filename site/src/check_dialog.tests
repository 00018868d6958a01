import json
import test_tabs { BrowserTab, css, open_tab, role }
import ./helpers { blue_follows_red, steady_log, thermometer }
import ./page_helpers {
  check_beside, check_in_ice, checks_shown, fill_in_beside, headline, open_with,
}
import ./trial { Trial }

with test_tabs

fn refusal(tab: BrowserTab, name: Str, other: Str, to: Str = "2026-11-02T23:59") -> Text {
  saved = tab.stored(:local, "trial")
  check_beside(tab, name, other, to: to)
  reason = tab.texts(role(:alert)).join("")
  tab.click("Cancel")
  expect tab.stored(:local, "trial") == saved
  reason
}

fn corrections(tab: BrowserTab) -> List<Text> { tab.texts(css(".check b")) }
fn margins(tab: BrowserTab) -> List<Text> { tab.texts(css("tbody b")) }

test "a side-by-side check takes on the other's ice water, and outlasts the other" {
  set_time_limit(120s)
  tab = open_with(blue_follows_red([4]))
  expect margins(tab) == ["0.8 °C", "0.2 °C"]

  check_beside(tab, "Blue", "Red")
  origin = "−0.4 °C beside Red, from Mon 2 Nov, 00:00 to Mon 2 Nov, 23:59."
  expect checks_shown(tab)[1] == "Blue −0.4 °C {origin} Red has no ice-water check."
  expect margins(tab) == ["1.2 °C", "−0.2 °C"]
  expect tab.is_visible("2.8 °C, coldest on the bottom shelf at dial 3")
  expect tab.texts(css("tbody .badge"))[1].starts_with("Too cold")

  check_in_ice(tab, "Red", "-0.3")
  expect checks_shown(tab) == [
    "Red +0.3 °C Read −0.3 °C in ice water.",
    "Blue −0.1 °C {origin} Red's ice-water correction adds +0.3 °C.",
  ]
  expect tab.texts(css(".shelf .reach"))[1..3] == ["4.5 to 6.1 °C", "3.1 to 4.7 °C"]
  expect headline(tab) == "Middle shelf at dial 3" and margins(tab) == ["0.9 °C", "0.1 °C"]
  expect tab.has_text(css(".advice"), "Next best is the bottom shelf")

  tab.click("Remove the check of Red")
  expect tab.has_text(css("dialog"), "checked beside it will lose this part")
  tab.click("Cancel")
  tab.click("Remove Red")
  tab.click("Remove")
  tab.reload()
  expect corrections(tab) == ["−0.1 °C"] and tab.has_text(css(".check"), "Red (since removed)")
}

test "a later note doesn't change the difference" {
  tab = open_with(blue_follows_red([4]))
  check_beside(tab, "Blue", "Red")
  tab.type("First place of Red", "Door rack")
  expect corrections(tab) == ["−0.4 °C"]
}

test "times that won't do are refused, with the reason" {
  tab = open_with(blue_follows_red([4]))
  expect refusal(tab, "Blue", "Red", to: "2026-11-02T06:01")
    == "Once both had settled, the pairs of readings run only from Mon 2 Nov, 03:02 to "
      + "Mon 2 Nov, 05:57. They have to span 3 h."
  expect refusal(tab, "Blue", "Red", to: "2026-11-03T01:00")
    .starts_with("By your notes, Blue was moved on Tue 3 Nov, 00:00.")
  expect refusal(tab, "Blue", "Red", to: "2026-11-02T04:00").contains("12 of the 24 pairs")
  expect refusal(tab, "Blue", "Red", to: "") == "Say when they were together, from and to."
  expect refusal(tab, "Blue", "Choose…") == "Pick another thermometer."

  check_beside(tab, "Blue", "Red", to: "2026-11-02T06:02")
  expect corrections(tab) == ["−0.4 °C"]
}

test "a difference of over 2 °C is refused" {
  expect refusal(open_with(blue_follows_red([21])), "Blue", "Red")
    .starts_with("They differ by 2.1 °C, which is more than 2.0 °C.")
}

fn with_green() -> Trial {
  var fridge = blue_follows_red([4])
  fridge.add_thermometer(thermometer("Green", :middle, steady_log()))
  fridge
}

test "a chain is refused from either end" {
  tab = open_with(with_green())
  check_beside(tab, "Blue", "Red")
  expect refusal(tab, "Green", "Blue").starts_with("Blue has a side-by-side check of its own")
  expect refusal(tab, "Red", "Green").starts_with("Another thermometer was checked beside Red")
  check_beside(tab, "Green", "Red")
  expect corrections(tab) == ["−0.4 °C", "0.0 °C"]
}

test "two tabs can't make a chain between them" {
  first = open_with(with_green())
  second = open_tab("/")
  fill_in_beside(second, "Red", "Green")
  check_beside(first, "Blue", "Red")
  second.click("Add this check")
  expect second.has_text(role(:alert), "checks can't be chained")
  expect corrections(first) == ["−0.4 °C"]
}

test "with every check removed, the page and what's saved are as they were" {
  tab = open_with(with_green())
  before = tab.screen()
  check_beside(tab, "Blue", "Red")
  check_in_ice(tab, "Red", "-0.3")
  check_in_ice(tab, "Green", "1.5")
  for name in ["Red", "Green", "Blue"] {
    expect tab.screen() != before
    tab.click("Remove the check of {name}")
    tab.click("Remove")
  }

  expect tab.screen() == before and tab.stored(:local, "trial") == json.encode(with_green())
}

test "the forms fit a phone" {
  tab = open_with(blue_follows_red([4]))
  tab.resize(360, 740)
  fill_in_beside(tab, "Blue", "Red")
  expect not tab.overflows_horizontally(role(:dialog))
  tab.click("Add this check")
  expect corrections(tab) == ["−0.4 °C"] and not tab.overflows_horizontally(css("html"))
}
