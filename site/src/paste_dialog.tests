import test_tabs { BrowserTab, css, open_tab, role }
import ./helpers { at, thermometer, trial_of, wave }
import ./page_helpers { headline, open_with, paste_in, preview }
import ./paste_helpers { dated }
import ./trial

with test_tabs

// Red cycles from 5.4 to 6.6, and Blue from 4.2 to 5.4.
fn export_of(hours: Int) -> Text {
  var text = "Time,Red,Blue"
  for i, tenths in wave(hours, 42) {
    text.add("\n{wall_clock.field_text(at(5 * i))},{F64(tenths + 12) / 10.0},{F64(tenths) / 10.0}")
  }

  text
}

test "her own readings replace the sample, and don't inherit its range" {
  tab = open_tab("/")
  tab.click("6 h")
  paste_in(tab, export_of(24))
  summary = "288 readings from Mon 2 Nov, 00:00 to Mon 2 Nov, 23:55, between 5.4 and 6.6 °C"
  expect tab.texts(css(".summary"))[0] == summary
  tab.type("Where Red started", "Top shelf")
  tab.click("Add these readings")
  expect tab.is_visible("Say where Blue was.")
  tab.type("Where Blue started", "Salad drawer")
  tab.click("Add these readings")
  expect tab.is_visible("Say what the dial was set to at the start.")
  tab.type(css("input.dial"), "2")
  tab.click("Add these readings")

  expect tab.is_visible("Added 576 new readings.")
  expect tab.texts(css(".lane h3")) == ["Red", "Blue"] and tab.is_disabled("Zoom out")
  expect headline(tab) == "What range did your vet advise?" and tab.value("Lower limit") == ""
  tab.type("Lower limit", "3")
  tab.type("Upper limit", "7")
  tab.click("Use this range")
  tab.reload()
  expect headline(tab) == "Salad drawer at dial 2"
}

test "a longer export adds only what's new, however often it's pasted" {
  tab = open_with(trial_of([thermometer("Blue", :lower, wave(12, 42))]))
  for added in [144, 0] {
    paste_in(tab, export_of(24))
    tab.type("Where Red started", "Leave this one out")
    tab.type("Where Blue started", "More readings from Blue")
    tab.click("Add these readings")
    expect tab.is_visible("Added {added} new readings.")
    expect tab.has_text(css(".reason"), "Over 20 complete cycles")
  }
}

test "what couldn't be read is shown before anything is added" {
  tab = open_tab("/")
  paste_in(tab, "Time,A,Humidity\n2026-11-02 10:00,4,60\n2026-11-02 10:05,LO,61")
  expect tab.texts(css(".unread li")) == ["Line 3: “LO” isn't a temperature"]
  expect tab.is_visible("Not read as temperatures: Humidity")
  expect tab.is_enabled("Add the rest anyway")
  tab.type("Readings", "hello")
  expect tab.has_text(role(:dialog), "No readings were found")
    and tab.is_disabled("Add these readings")
}

test "a cold reading can be seen, though five other lines couldn't be read before it" {
  tab = open_tab("/")
  notes = "\nbattery low".repeat(5)
  paste_in(tab, "Time,A\n2026-11-02 10:00,4{notes}\n2026-11-02 10:05,0.5,ALARM")
  tab.click("Show 1 more")
  expect tab.texts(css(".unread li")).last() == "Line 8: more values than headings in “0.5 | ALARM”"
}

test "whatever is reported can be read in the dialog, however much there is" {
  count = each(1, 5, 6, 300)
  var text = "Time,Sensor,Temp"
  for i in 0..count {
    time = wall_clock.field_text(at(i))
    unread = ["{time},A,LO{i}", ",A,LO{i}", "{time},A,1,LO{i}", "{time},,LO{i}"][i % 4]
    text.add("\n{time},A,4\n{unread}")
  }

  tab = open_tab("/")
  paste_in(tab, text)
  if count > 5 { tab.click("Show {count - 5} more") }
  shown = tab.texts(css(".unread li"))
  expect shown.size == count
  for i, line in shown {
    expect line.starts_with("Line {2 * i + 3}: ") and line.contains("LO{i}”")
  }
}

test "a thermometer that only says \"LO\" is listed, and its lines can be shown and hidden again" {
  tab = open_tab("/")
  paste_in(
    tab,
    dated("Time,Red,Blue", List.filled_by(7, i => Text("09:{(5 * i).zero_pad(2)},4.5,LO"))),
  )
  expect preview(tab) == [
    "Red: 7 readings from Mon 2 Nov, 09:00 to Mon 2 Nov, 09:30, between 4.5 and 4.5 °C",
    "Blue: No readings, since it stayed below its scale",
  ]

  reported = List.filled_by(7, i => Text("Line {i + 2}: “LO” isn't a temperature"))
  expect tab.texts(css(".unread li")) == reported[..5]
  tab.click("Show 2 more")
  expect tab.texts(css(".unread li")) == reported
  tab.click("Show fewer")
  expect tab.texts(css(".unread li")) == reported[..5]
}

test "readings that seem to be from several thermometers come with a warning" {
  tab = open_tab("/")
  paste_in(tab, "2026-11-02 10:00,4\n2026-11-02 15:00,5")
  expect tab.count(css(".series .warning")) == 0
  tab.type("Readings", "2026-11-02 10:00,4\n2026-11-02 15:00,5\n2026-11-02 10:01,1")
  expect tab.has_text(css(".series .warning"), "from several thermometers")
}

test "the unit and the order of dates can be corrected" {
  tab = open_tab("/")
  paste_in(tab, "11/02/2026 10:00,41")
  tab.type("Unit of unmarked readings", "In °F unless marked")
  tab.type("Order of dates", "Month first (10/31)")
  tab.type("Where Thermometer 1 started", "Top shelf")
  tab.type(css("input.dial"), "2")
  tab.click("Add these readings")
  tab.click("°C")
  tab.click("5.0 °C, coldest on the top shelf at dial 2")
  expect tab.texts(css(".readout")) == ["5.0 °C Mon 2 Nov, 10:00 · settling"]
}

test "one more day's readings, with the month first, count at that day's setting" {
  tab = open_with(helpers.three_shelves())
  paste_in(tab, "Time,A\n11/03/2026 12:01,1")
  tab.type("Where A started", "More readings from A")
  tab.click("Add these readings")
  expect tab.is_visible("1.0 °C, coldest on the top shelf at dial 4")
}

test "a date that could be read both ways is taken to be near the trial's own" {
  (month, is_month_first) = (each(1, 2, 11, 12), each(false, true))
  at_start = wall_clock.parse("2026-{month}-01 00:00") else panic("that's a date")
  reading = trial.Reading { at: at_start, temperature: 0 }
  tab = open_with(trial_of([helpers.logger("A", :top, [reading])]))
  tab.click("Paste readings")
  for day in 1..=13 {
    date = if is_month_first { "{month}/{day}" } else { "{day}/{month}" }
    tab.type("Readings", "{date}/2026 00:00,4")
    when = wall_clock.show(at_start + (day - 1) * wall_clock.day)
    expect tab.has_text(css(".summary"), "from {when}")
  }
}

test "Escape keeps a half-filled paste, and Cancel drops it" {
  tab = open_tab("/")
  paste_in(tab, export_of(1))
  tab.type("Where Red started", "Top shelf")
  tab.press("escape")
  tab.click("Paste readings")
  expect tab.value("Where Red started") == "Top shelf"
  tab.click("Cancel")
  tab.click("Paste readings")
  expect tab.value("Readings") == ""
}

test "one file can be dropped, even in Latin-1" {
  tab = open_tab("/")
  tab.add_file("a.csv", "text/csv", concat(["Time,Temp ", [0xb0], "F\n2026-11-02 10:00,41"]))
  tab.add_file("b.csv", "text/csv", "")
  tab.click("Paste readings")
  tab.drop_files(css(".source"), ["a.csv", "b.csv"])
  expect tab.has_text(role(:dialog), "one file at a time")
  tab.drop_files(css(".source"), ["a.csv"])
  expect tab.has_text(css(".summary"), "between 5.0 and 5.0 °C")
}

test "two tabs that paste at the same time both keep their readings" {
  (first, second) = (open_tab("/"), open_tab("/"))
  for (tab, name) in [(first, "Red"), (second, "Blue")] {
    paste_in(tab, "Time,{name}\n2026-11-02 10:00,4")
    tab.type("Where {name} started", "Top shelf")
    tab.type(css("input.dial"), "2")
  }

  first.click("Add these readings")
  second.click("Add these readings")
  expect first.texts(css(".lane h3")) == ["Red", "Blue"]
}

test "a refused paste adds nothing, and can be added under another name" {
  tab = open_with(trial_of([thermometer("Blue", :lower, wave(1, 30))]))
  paste_in(tab, export_of(1))
  tab.type("Where Red started", "Top shelf")
  tab.type("Where Blue started", "More readings from Blue")
  tab.click("Add these readings")
  expect tab.has_text(role(:dialog), "Blue already has different readings for those times.")
  expect tab.texts(css(".lane h3")) == ["Blue"]

  tab.type("Name of thermometer 2", "Green")
  tab.type("Where Green started", "Door rack")
  tab.click("Add these readings")
  expect tab.texts(css(".item"))
    == ["The dial", "Blue 12 readings", "Red 12 readings", "Green 12 readings"]
  expect tab.is_visible("4.2 °C, coldest on the door rack at dial 3")
}

// The trial has one thermometer already, so the dial isn't asked for.
fn open_dialog() -> BrowserTab {
  tab = open_with(trial_of([thermometer("Old", :door, [50])]))
  tab.click("Paste readings")
  tab
}

fn replace_text(tab: BrowserTab, text: Str) {
  tab.type("Readings", "")
  tab.paste("Readings", text)
}

fn refusal_of(tab: BrowserTab) -> Text {
  tab.click(css("dialog button.primary"))
  tab.texts(css("dialog [role=alert]")).join("")
}

test "a paste is refused while a thermometer was below its scale" {
  tab = open_dialog()
  low = each("LO", "low", "<0")
  replace_text(tab, dated("Time,Middle", ["09:00,4.1", "09:05,{low}", "09:10,4.2"]))
  tab.type("Where Middle started", "Middle shelf")
  expect refusal_of(tab)
    == "Line 3 says that Middle went below its scale. "
      + "Replace that cell with a number, or delete it if it's a glitch."
  expect tab.texts(css(".lane h3")) == ["Old"]

  replace_text(tab, dated("Time,Middle", ["09:00,4.1", "09:05,ERR", "09:10,4.2"]))
  tab.type("Where Middle started", "Middle shelf")
  tab.click("Add the rest anyway")
  expect tab.is_visible("Added 2 new readings.")
}

test "a low battery isn't a low temperature" {
  tab = open_dialog()
  replace_text(tab, dated("Time,Middle,Battery", ["09:00,4.1,OK", "09:05,4.2,LOW"]))
  tab.type("Where Middle started", "Middle shelf")
  tab.click("Add these readings")
  expect tab.is_visible("Added 2 new readings.")
}

// Wherever Blue's cell is on line 3. It may be its only kind of cell, or be on a damaged line.
fn pastes_with(cell: Str) -> List<Text> {
  (wide, long) = ("Time,Red,Blue", "Time,Sensor,Temp")
  [
    dated(wide, ["09:00,4,5", "09:05,4,{cell}"]),
    dated(wide, ["09:00,4,", "09:05,4,{cell}", "09:10,4,{cell}"]),
    dated(wide, ["09:00,4,5", "09:05,4,{cell},ALARM"]),
    dated(wide, ["09:00,4,5", "##:##,4,{cell}", "09:10,4,5"]),
    dated(long, ["09:00,Red,4", "09:00,Blue,{cell}", "09:05,Blue,5"]),
    dated(long, ["09:00,Red,4", "09:00,Blue,{cell}"]),
    dated(long, ["09:00,Red,4", "##:##,Blue,{cell}", "09:05,Blue,5"]),
  ]
}

test "a thermometer that was below its scale can only be left out, however that's written" {
  set_time_limit(120s)
  (low, separator) = each(("LO", ","), ("Lo", ";"), ("lOW", "\t"), ("<0", ","), ("< -2.5 °C", ";"))
  tab = open_dialog()
  for text in pastes_with(low) {
    replace_text(tab, text.replace(",", separator))
    tab.type("Where Red started", "More readings from Old")
    for destination in ["Top shelf", "More readings from Old"] {
      tab.type("Where Blue started", destination)
      expect refusal_of(tab).starts_with("Line 3 says that Blue went below its scale.")
    }

    tab.type("Where Blue started", "Leave this one out")
    expect refusal_of(tab) == "" and tab.texts(css(".lane h3")) == ["Old"]
    tab.click("Paste readings")
  }
}

const staggered: List<Text> = [
  "09:00,top,6.0", "09:02,bottom,3.5", "09:05,top,6.1", "09:07,bottom,3.6",
]

test "a column that may name two shelves is refused, until she says that it's one thermometer" {
  tab = open_dialog()
  replace_text(tab, dated("Time,Tag,Temp", staggered))
  tab.type("Where Thermometer 1 started", "Top shelf")
  hint = "If the words in Tag name the thermometers, head that column “Sensor”."
  expect refusal_of(tab)
    == "Thermometer 1 may be several thermometers. Confirm that it's just one, or leave it out. {hint}"
  expect tab.has_text(css(".series .warning"), hint) and tab.texts(css(".lane h3")) == ["Old"]

  tab.click("Thermometer 1 is just one thermometer")
  expect refusal_of(tab) == "" and tab.is_visible("Added 4 new readings.")
}

test "once that column is headed Sensor, there are two thermometers and no question" {
  tab = open_dialog()
  replace_text(tab, dated("Time,Sensor,Temp", staggered))
  tab.type("Where top started", "Top shelf")
  tab.type("Where bottom started", "Bottom shelf")
  expect tab.count(css(".series :is(.warning, [type=checkbox])")) == 0
  expect refusal_of(tab) == "" and tab.texts(css(".lane h3")) == ["Old", "top", "bottom"]
}

test "two readings for each time are refused, until she confirms the text as it now is" {
  tab = open_dialog()
  replace_text(tab, dated("Time,Temp", ["09:00,6.0", "09:00,3.5", "09:05,6.1", "09:05,3.6"]))
  tab.type("Where Thermometer 1 started", "Top shelf")
  expect refusal_of(tab).starts_with("Thermometer 1 may be several thermometers.")

  tab.click("Thermometer 1 is just one thermometer")
  tab.paste("Readings", "\n2026-11-02 09:05,3.7")
  expect refusal_of(tab).starts_with("Thermometer 1 may be several thermometers.")
  tab.click("Thermometer 1 is just one thermometer")
  expect refusal_of(tab) == "" and tab.is_visible("Added 5 new readings.")
}

// Each has a series called Mixed, with readings from more than one shelf.
fn mixed_pastes(one: Str, other: Str) -> List<Text> {
  tagged = List.filled_by(6, i => Text("09:0{i},{if i % 2 == 0 { one } else { other }},{i}"))
  stacked = List.filled_by(4, i => Text("09:0{i},{if i < 2 { one } else { other }},{i}"))
  [
    dated("Time,Tag,Mixed", tagged),
    dated("Time,Fach,Mixed", stacked + ["09:09,,5"]),
    dated("Time,Where,Mixed,Humidity", tagged.map(line => "{line},60")),
    dated("Time,Zone,Temp,Device", tagged.map(line => "{line},Mixed")),
    dated("Time,Mixed", ["09:00,6", "09:00,3", "09:05,6", "09:05,3"]),
    dated("Time,Mixed", ["09:00,6", "15:00,6", "09:01,3", "15:01,3"]),
  ]
}

test "readings from several shelves are never added as one thermometer unasked" {
  set_time_limit(120s)
  (one, other) = each(("top", "bottom"), ("T1", "T2"), ("#1", "#2"), ("верх", "низ"))
  tab = open_dialog()
  for text in mixed_pastes(one, other) {
    replace_text(tab, "{text}\n{dated("Time,Plain", ["09:00,4"])}")
    tab.type("Where Plain started", "More readings from Old")
    for destination in ["Top shelf", "More readings from Old"] {
      tab.type("Where Mixed started", destination)
      expect refusal_of(tab).starts_with("Mixed may be several thermometers.")
    }

    tab.type("Where Mixed started", "Leave this one out")
    expect refusal_of(tab) == "" and tab.texts(css(".lane h3")) == ["Old"]
    tab.click("Paste readings")
  }
}

test "confirming one thermometer doesn't confirm another" {
  tab = open_dialog()
  replace_text(tab, dated("Time,A,B", ["09:00,6,6", "09:00,3,3", "09:05,6,6", "09:05,3,3"]))
  tab.type("Where A started", "Top shelf")
  tab.type("Where B started", "Bottom shelf")
  tab.click("A is just one thermometer")
  expect refusal_of(tab).starts_with("B may be several thermometers.")
}

test "a column of units gives each line's scale, and raises no question" {
  tab = open_dialog()
  replace_text(tab, dated("Date/Time,Unit,Value", ["09:00,F,39.2", "09:05,F,41.0"]))
  expect tab.has_text(css(".summary"), "between 4.0 and 5.0 °C")
  expect tab.count(css(".series .warning, .ignored")) == 0

  tab.paste("Readings", "\n2026-11-02 09:10,C,4.5")
  tab.type("Where Value started", "Top shelf")
  expect tab.has_text(css(".summary"), "09:10, between 4.0 and 5.0 °C")
  expect refusal_of(tab) == "" and tab.is_visible("4.0 °C, coldest on the top shelf at dial 3")
}
