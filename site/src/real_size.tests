import test_tabs { css, open_tab }
import ./helpers { at }
import ./page_helpers { check_beside, check_in_ice, headline, leave_out, table_rows }
import ./wall_clock

with test_tabs

// Hourly cycles of 1.5 degrees, which are lowest on the half hour.
fn fortnight() -> Text {
  var text = "Time,A,B,C,D"
  for i in 0..14 * 24 * 60 {
    text.add("\n{wall_clock.field_text(at(i))}")
    for low in [54, 42, 32, 70] { text.add(",{F64(low + (i % 60 - 30).abs() / 2) / 10.0}") }
  }

  text
}

test "four thermometers that read every minute for two weeks fit, and are saved" {
  set_time_limit(300s)
  tab = open_tab("/")
  tab.add_file("log.csv", "text/csv", fortnight())
  tab.click("Paste readings")
  tab.drop_files(css(".source"), ["log.csv"])
  places = [("A", "Top shelf"), ("B", "Middle shelf"), ("C", "Bottom shelf"), ("D", "Door rack")]
  for (name, place) in places { tab.type("Where {name} started", place) }
  tab.type(css("input.dial"), "3")
  tab.click("Add these readings")
  tab.reload()
  tab.type("Lower limit", "3")
  tab.type("Upper limit", "7")
  tab.click("Use this range")
  expect tab.texts(css(".totals")) == ["80,640 readings over 14 days, with 0 door openings."]
  expect headline(tab) == "Middle shelf at dial 3"
  expect tab.has_text(css(".reason"), "Over 332 complete cycles")
  tab.click("Zoom in")

  // A reads 1.2 degrees more than B, and here they're side by side for the whole fortnight.
  tab.type("First place of A", "Middle shelf")
  check_beside(tab, "A", "B", to: "2026-11-16T00:00")
  check_in_ice(tab, "B", "-0.1")
  expect tab.texts(css(".check b")) == ["−1.1 °C", "+0.1 °C"]
  expect table_rows(tab)[0] == "Middle shelf 3 4.3 °C 5.8 °C 1.2 °C 332 – In range"

  // Each of these spoils five cycles: two that it overlaps, and three more as it settles.
  for date in 0..14 { leave_out(tab, date * 1440 + 720, date * 1440 + 779) }
  tab.reload()
  expect tab.is_visible("3,360 readings are left out.")
  expect table_rows(tab)[0] == "Middle shelf 3 4.3 °C 5.8 °C 1.2 °C 262 – In range"
}

test "four such exports can be side by side, each with its own times" {
  set_time_limit(300s)
  var text = "Time,A,Time,B,Time,C,Time,D"
  for i in 0..14 * 24 * 60 {
    cells = List.filled_by(4, day => Text("{wall_clock.field_text(at(1440 * day + i))},{day + 3}"))
    text.add("\n{cells.join(",")}")
  }

  tab = open_tab("/")
  tab.add_file("log.csv", "text/csv", text)
  tab.click("Paste readings")
  tab.drop_files(css(".source"), ["log.csv"])
  expect tab.texts(css(".summary")).size == 4
    and tab.texts(css(".summary"))[3]
      == "20,160 readings from Thu 5 Nov, 00:00 to Wed 18 Nov, 23:59, between 6.0 and 6.0 °C"
}
