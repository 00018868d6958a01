// What an owner does on the page, and what she reads there.
import json
import test_tabs { BrowserTab, css, open_blank_tab }
import ./helpers { at }
import ./trial { Trial }
import ./wall_clock

pub fn open_with(fridge: Trial) -> BrowserTab {
  tab = open_blank_tab()
  tab.store(:local, "trial", json.encode(fridge))
  tab.visit("/")
  tab
}

pub fn paste_in(tab: BrowserTab, text: Str) {
  tab.click("Paste readings")
  tab.paste("Readings", text)
}

// Each line has a time and a temperature, for a thermometer that's already in the trial.
pub fn paste_more(tab: BrowserTab, name: Str, lines: [Text]) {
  paste_in(tab, "Time,New\n{lines.join("\n")}")
  tab.type("Where New started", "More readings from {name}")
  tab.click("Add these readings")
}

pub fn set_first_dial(tab: BrowserTab, typed: Str) {
  tab.type("First dial setting", typed)
  tab.press("enter")
}

pub fn note_turn(tab: BrowserTab, when: Str, setting: Str) {
  add_note(tab, when, "Turned the dial", "New setting", setting)
}

pub fn note_move(tab: BrowserTab, when: Str, name: Str, place: Str) {
  add_note(tab, when, "Moved {name}", "New place", place)
}

fn add_note(tab: BrowserTab, when: Str, deed: Str, field: Str, value: Str) {
  tab.type("When", when)
  tab.type("What you did", deed)
  tab.type(field, value)
  tab.click("Add note")
}

// From one minute of the week to another.
pub fn leave_out(tab: BrowserTab, from: Int, to: Int) {
  tab.type("Leave out from", wall_clock.field_text(at(from)))
  tab.type("Leave out to", wall_clock.field_text(at(to)))
  tab.click("Leave out this stretch")
}

pub fn check_in_ice(tab: BrowserTab, name: Str, typed: Str) {
  tab.click("Check {name}")
  tab.type("What it read", typed)
  tab.click("Add this check")
}

const monday_begins = "2026-11-02T00:00"
const monday_ends = "2026-11-02T23:59"

pub fn fill_in_beside(
  tab: BrowserTab,
  name: Str,
  other: Str,
  from: Str = monday_begins,
  to: Str = monday_ends,
) {
  tab.click("Check {name}")
  tab.click("Side by side")
  tab.type("The other thermometer", other)
  tab.type("Together from", from)
  tab.type("Together to", to)
}

pub fn check_beside(
  tab: BrowserTab,
  name: Str,
  other: Str,
  from: Str = monday_begins,
  to: Str = monday_ends,
) {
  fill_in_beside(tab, name, other, from: from, to: to)
  tab.click("Add this check")
}

pub fn headline(tab: BrowserTab) -> Text { tab.texts(css(".advice h2")).join("") }
pub fn table_rows(tab: BrowserTab) -> List<Text> { tab.texts(css("tbody tr")) }
pub fn checks_shown(tab: BrowserTab) -> List<Text> { tab.texts(css(".check")) }

// Each thermometer's name in the paste dialog, and what's said of its readings.
pub fn preview(tab: BrowserTab) -> List<Text> {
  summaries = tab.texts(css(".summary"))
  List.filled_by(summaries.size, i => "{tab.value("Name of thermometer {i + 1}")}: {summaries[i]}")
}

pub fn downloaded(tab: BrowserTab) -> Text {
  tab.click("Download for your vet")
  tab.downloads().last()?.text() else panic("it was just downloaded")
}

pub const can_leave_out =
  "If that was a power cut, cleaning or a logger left on the table, you can "
    + "leave out a stretch of readings in your notes."
