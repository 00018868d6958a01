import test_tabs { css, role }
import ./helpers { three_shelves }
import ./page_helpers { headline, open_with }

with test_tabs

test "a new range changes the advice once it's used, and is kept" {
  tab = open_with(three_shelves())
  tab.type("Lower limit", "4,3")
  expect tab.is_visible("This range isn't in use yet.")
  expect headline(tab) == "Middle shelf at dial 3"
  tab.click("Use this range")
  expect not tab.is_visible("This range isn't in use yet.")
  expect headline(tab) == "Top shelf at dial 3"
  tab.reload()
  expect headline(tab) == "Top shelf at dial 3" and tab.value("Lower limit") == "4.3"
}

test "a range that's half filled or upside down is refused" {
  tab = open_with(three_shelves())
  tab.type("Upper limit", "")
  tab.click("Use this range")
  expect tab.has_text(role(:alert), "Enter both limits")
  tab.type("Upper limit", "3")
  tab.click("Use this range")
  expect tab.has_text(role(:alert), "has to be below")
  expect tab.has_text(css(".reason"), "Your range is 3.0 to 7.0 °C.")
}

test "a Celsius figure that's typed as Fahrenheit gets a warning" {
  tab = open_with(three_shelves())
  tab.click("°F")
  tab.type("Lower limit", "3")
  tab.click("Use this range")
  expect tab.has_text(css(".range"), "at or below freezing")
}

test "changing one limit on another scale doesn't round the other" {
  tab = open_with(three_shelves())
  tab.click("°F")
  tab.type("Lower limit", "38")
  tab.click("Use this range")
  tab.click("°C")
  tab.type("Upper limit", "8")
  tab.click("Use this range")
  tab.click("°F")
  expect tab.value("Lower limit") == "38.0" and tab.value("Upper limit") == "46.4"
}
