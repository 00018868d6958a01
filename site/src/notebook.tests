// The proofs stop short of the controls and the views. So this works the page as an owner would,
// and compares what it shows with plain lists of what she entered.
import random
import test_tabs { BrowserTab, css }
import ./helpers { at, degrees, thermometer, trial_of, wave }
import ./page_helpers {
  headline, leave_out, note_move, note_turn, open_with, paste_more, table_rows,
}

with test_tabs

// There are few of each, so that steps often meet at the same thermometer, spot or minute.
type Name = red | blue
type Dial = low | high

table Shelf | label: Str {
  top       | "Top shelf"
  middle    | "Middle shelf"
  room      | "Outside the fridge"
}

table When   | minutes: Int {
  early      | 61
  just_after | 62
  late       | 1622
}

fn When.typed(self) -> Text { wall_clock.field_text(at(@minutes)) }

type Step =
  | paste_cold(Name, When)
  | turn(When, Dial)
  | move(Name, When, Shelf)
  | unturn
  | unmove
  | first_dial(Dial)
  | first_shelf(Name, Shelf)
  | check(Name, read: Int)
  | uncheck(Name)
  | leave_out(from: When, to: When)
  | put_back
  | raise_limit
  | reload

data Taken { name: Name, minutes: Int, tenths: Int }

// The first setting and shelves are notes at minute 0.
data Model {
  taken: List<Taken> = [],
  turns: List<(Int, Dial)> = [(0, :low)],
  moves: List<(Int, Name, Shelf)> = [(0, :red, :top), (0, :blue, :middle)],
  read_in_ice: Map<Name, Int> = Map(),
  stretches: List<(Int, Int)> = [],
  lower: Int = 30,
}

data Seen { logged: Int, corrected: Int, is_left_out: Bool }

fn Model.is_left_out(self, reading: Taken) -> Bool {
  @stretches.any(((from, to)) => from <= reading.minutes <= to)
}

fn Model.temperatures_by_spot(self) -> Map<(Shelf, Dial), List<Seen>> {
  var found = Map<(Shelf, Dial), List<Seen>>()
  for reading in @taken {
    turns = @turns.filter(it => it.0 <= reading.minutes)
    moves = @moves.filter(it => it.0 <= reading.minutes and it.1 == reading.name)
    (_, dial) = turns.max_by(it => it.0) else panic("there's a first setting")
    (_, _, shelf) = moves.max_by(it => it.0) else panic("there's a first shelf")
    corrected = reading.tenths - (@read_in_ice.get(reading.name) else 0)
    seen = Seen { logged: reading.tenths, corrected, is_left_out: @is_left_out(reading) }
    if shelf != :room { found.get_or_insert((shelf, dial), []).push(seen) }
  }

  found
}

fn Model.apply(edit self, step: Step, tab: BrowserTab) {
  match step {
    :paste_cold(name, when) => {
      tenths = 20 + 3 * Int(name) + Int(when)
      paste_more(tab, name.name, ["{when.typed()},{degrees(tenths)}"])
      @taken.push_unique(Taken { name, minutes: when.minutes, tenths })
    }
    :turn(when, dial) => {
      note_turn(tab, when.typed(), dial.name)
      if not @turns.any(it => it.0 == when.minutes) { @turns.push((when.minutes, dial)) }
    }
    :move(name, when, shelf) => {
      note_move(tab, when.typed(), name.name, shelf.label)
      if not @moves.any(it => it.0 == when.minutes and it.1 == name) {
        @moves.push((when.minutes, name, shelf))
      }
    }
    :unturn => if @turns.size > 1 {
      (minutes, dial) = @turns.remove(1)
      tab.click("Remove: Turned the dial to {dial.name}, {wall_clock.show(at(minutes))}")
    }
    :unmove => if @moves.size > 2 {
      (minutes, name, shelf) = @moves.remove(2)
      deed = if shelf == :room {
        "Took {name.name} out of the fridge"
      } else {
        "Moved {name.name} to the {shelf.name} shelf"
      }

      tab.click("Remove: {deed}, {wall_clock.show(at(minutes))}")
    }
    :first_dial(dial) => {
      page_helpers.set_first_dial(tab, dial.name)
      @turns[0].1 = dial
    }
    :first_shelf(name, shelf) => {
      tab.type("First place of {name.name}", shelf.label)
      @moves[Int(name)].2 = shelf
    }
    :check(name, read) => if not @read_in_ice.has(name) {
      page_helpers.check_in_ice(tab, name.name, "{F64(read) / 10.0}")
      @read_in_ice[name] = read
    }
    :uncheck(name) => if @read_in_ice.swap_remove(name) is not none {
      tab.click("Remove the check of {name.name}")
      tab.click("Remove")
    }
    :leave_out(from, to) => {
      leave_out(tab, from.minutes, to.minutes)
      if from.minutes <= to.minutes { @stretches.push_unique((from.minutes, to.minutes)) }
    }
    :put_back => if @stretches.pop() is some((from, to)) {
      when = "{wall_clock.show(at(from))} to {wall_clock.show(at(to))}"
      tab.click("Remove: Left out a stretch, {when}")
    }
    :raise_limit => {
      @lower = 43
      tab.type("Lower limit", degrees(@lower))
      tab.click("Use this range")
    }
    :reload => tab.reload()
  }
}

fn Model.compare_with(self, tab: BrowserTab) {
  rows = table_rows(tab)
  spots = @temperatures_by_spot()
  expect rows.size == spots.size
  left_out = @taken.count(it => @is_left_out(it))
  counts = tab.texts(css(".aside")).filter(it => it.ends_with(" left out."))
  expect counts.map(it => it.cut(' ').0.to_int() else -1) == [left_out].filter(it => it > 0)

  for (shelf, dial), all_seen in spots {
    seen = all_seen.filter(it => not it.is_left_out)
    temperatures = seen.map(it => it.corrected)
    coldest = temperatures.min().map(it => "{degrees(it)} °C") else "–"
    start = "{shelf.label} {dial.name} {coldest} "
    row = rows.first_where(it => it.starts_with(start)) else panic("no row starts with {start}")
    cold = temperatures.count(it => it < @lower)
    expect row.contains("Too cold") == (cold > 0)
    expect cold == 0 or row.contains("Too cold: {cold} reading")

    var remarks = List<Text>()
    if seen.map(it => it.logged).min() is some(logged) and cold == 0 and logged < @lower {
      remarks.push("Fell to {degrees(logged)} °C as logged")
    }

    dips = all_seen.filter(it => it.is_left_out and min(it.logged, it.corrected) < @lower)
    expect row.ends_with("while left out") == not dips.is_empty()
    if dips.min_by(it => min(it.logged, it.corrected)) is some(dip) {
      how = if dip.logged < dip.corrected { " as logged" } else { "" }
      remarks.push("Fell to {degrees(min(dip.logged, dip.corrected))} °C{how} while left out")
    }

    if cold == 0 and not remarks.is_empty() {
      // The model doesn't know when a thermometer is settling.
      verdict = row.replace(" All while settling", "")
      expect verdict.ends_with("Ruled out {remarks.join(" ")}")
    }

    is_best = row == rows[0] and row.ends_with("In range")
    expect (headline(tab) == "{shelf.label} at dial {dial.name}") == is_best
  }
}

fn follow(steps: [Step]) {
  (red, blue) = (wave(30, 54), wave(30, 42))
  var fridge = trial_of([thermometer("red", :top, red), thermometer("blue", :middle, blue)])
  fridge.dial.first = "low"
  tab = open_with(fridge)

  var model = Model {}
  for i, tenths in red {
    model.taken.push(Taken { name: :red, minutes: 5 * i, tenths })
  }

  for i, tenths in blue {
    model.taken.push(Taken { name: :blue, minutes: 5 * i, tenths })
  }

  model.compare_with(tab)
  for step in steps {
    model.apply(step, tab)
    model.compare_with(tab)
  }
}

test "a cold reading follows every kind of change to the notes" {
  set_time_limit(120s)
  follow([
    :paste_cold(:blue, :early), :paste_cold(:red, :just_after), :turn(:just_after, :high), :reload,
    :move(:red, :just_after, :middle), :move(:blue, :just_after, :top), :unmove, :raise_limit,
    :first_shelf(:blue, :room), :unturn, :first_dial(:high), :reload,
  ])
}

test "a correction follows its thermometer's readings wherever they're filed" {
  set_time_limit(120s)
  follow([
    :check(:blue, -13), :paste_cold(:blue, :late), :move(:blue, :late, :top), :check(:red, 13),
    :reload, :raise_limit, :uncheck(:blue), :check(:blue, 13), :unmove, :uncheck(:red),
  ])
}

test "a stretch covers whatever is pasted, noted or corrected within it" {
  set_time_limit(120s)
  follow([
    :leave_out(:early, :just_after), :paste_cold(:blue, :early), :check(:blue, -13),
    :move(:blue, :early, :top), :turn(:just_after, :high), :leave_out(:just_after, :late), :reload,
    :turn(:late, :low), :raise_limit, :check(:red, 13), :put_back, :unmove, :put_back,
  ])
}

fn every_step() -> List<Step> {
  var steps: List<Step> = [:raise_limit, :reload, :first_dial(:low), :first_dial(:high)]
  for when in When.all {
    steps.extend([:leave_out(:just_after, when), :put_back])
    for dial in Dial.all { steps.extend([:turn(when, dial), :unturn, :unmove]) }
  }

  for name in Name.all {
    steps.extend([:check(name, 13), :check(name, -13), :uncheck(name)])
    for when in When.all { steps.push(:paste_cold(name, when)) }
    for shelf in Shelf.all {
      steps.push(:first_shelf(name, shelf))
      for when in When.all { steps.push(:move(name, when, shelf)) }
    }
  }

  steps
}

// Opening the page is the slow part, so there are a few long runs and not many short ones.
test "the table and the advice follow what was entered, in whatever order that's done" {
  set_time_limit(120s)
  var steps = every_step(), rng = random.new(each(0..6))
  rng.shuffle(edit steps)
  follow(steps)
}
