import test_tabs { css }
import ./helpers { thermometer, three_shelves, trial_of, wave }
import ./page_helpers { open_with }

with test_tabs

test "the fridge shows each shelf at the chosen setting, with the tortoise on the best alone" {
  tab = open_with(three_shelves())
  reach = css(".shelf .reach")
  expect tab.texts(reach) == ["5.4 to 6.6 °C", "4.2 to 5.4 °C", "2.9 to 4.4 °C", "Not tested"]
  expect tab.count(css(".advised")) == 1 and tab.count(css("[data-place=middle] .advised")) == 1

  tab.click("Dial 4")
  expect tab.texts(reach) == ["3.9 to 5.1 °C", "2.7 to 3.9 °C", "1.7 to 2.9 °C", "Not tested"]
  expect tab.texts(css(".shelf .standing")) == ["In range", "Too cold", "Too cold"]
  expect tab.count(css(".advised")) == 0
}

test "the drawer and the door have their own figures" {
  tab = open_with(trial_of([
    thermometer("A", :door, wave(24, 44)),
    thermometer("B", :drawer, [51]),
  ]))
  expect tab.texts(css(".shelf .reach"))[3..] == ["Down to 5.1 °C", "4.4 to 5.6 °C"]
  expect tab.count(css(".rack .advised")) == 1
}
