// The turns of the dial, the moves of the thermometers and the stretches left out, as one diary.
import ./dial_setting { DialSetting }
import ./history { Change }
import ./stretches { Stretch }
import ./trial { Place, Trial, differs_only_in }
import ./wall_clock { Span, Time }

pub type Deed = turned(dial: DialSetting) | moved(thermometer: Text, to: Place) | left_out(to: Time)
pub data Note { at: Time, deed: Deed }

pub fn Deed.describe(self) -> Text {
  match self {
    :turned(dial) => "Turned the dial to {dial}"
    :moved(name, :outside) => "Took {name} out of the fridge"
    :moved(name, place) => "Moved {name} to {place.phrase}"
    :left_out(_) => "Left out a stretch"
  }
}

// A move or a turn takes no time.
pub fn Note.span(self) -> Span {
  if @deed is :left_out(to) {
    Stretch { from: @at, to }.span()
  } else {
    Span { from: @at, to: @at }
  }
}

pub fn Note.when(self) -> Text {
  start = wall_clock.show(@at)
  if @deed is :left_out(to) { "{start} to {wall_clock.show(to)}" } else { start }
}

spec fn is_noted(fridge: Trial, note: Note) -> Bool {
  match note.deed {
    :turned(dial) => fridge.dial.changes.has(Change { at: note.at, to: dial })
    :moved(name, place) => any it in fridge.thermometers {
      it.name == name and it.place.changes.has(Change { at: note.at, to: place })
    }
    :left_out(to) => any it in fridge.stretches.all { it.from == note.at and it.to == to }
  }
}

// Both are about the dial, or about one thermometer, at the same time, or they're the same stretch.
spec fn clash(one: Note, other: Note) -> Bool {
  one.at == other.at and match one.deed {
    :turned(_) => other.deed is :turned(_)
    :moved(name, _) => other.deed is :moved(other_name, _) and other_name == name
    :left_out(_) => other.deed == one.deed
  }
}

spec fn differs_only_in_notes(was: Trial, now: Trial) -> Bool {
  (now.dial.first, now.limits, now.scale) == (was.dial.first, was.limits, was.scale)
    and now.checks == was.checks
    and now.thermometers.size == was.thermometers.size
    and every i, before in was.thermometers {
      after = now.thermometers[i]
      after.name == before.name
        and after.readings == before.readings
        and after.place.first == before.place.first
    }
}

// Leaving out never deletes or alters a reading, or anything else, so it can always be undone.
spec fn differs_only_in_stretches(was: Trial, now: Trial) -> Bool {
  var restored = now
  restored.stretches = was.stretches
  identical(restored, was)
}

pub fn in_order(fridge: Trial) -> List<Note> {
  claim every note: Note { result.has(note) == is_noted(fridge, note) }
  claim result.is_sorted_by(note => note.at)

  var all = fridge.dial.changes.map(turn => Note { at: turn.at, deed: :turned(turn.to) })
  for thermometer in fridge.thermometers {
    for move in thermometer.place.changes {
      all.push(Note { at: move.at, deed: :moved(thermometer.name, move.to) })
    }
  }

  for it in fridge.stretches.all { all.push(Note { at: it.from, deed: :left_out(it.to) }) }
  all.sorted_by(note => note.at)
}

// Returns false if the thermometer has gone, the same thing already has a note for that time, or a
// stretch ends before it starts.
pub fn add(edit fridge: Trial, note: Note) -> Bool {
  claim result == match note.deed {
    :turned(_) => old fridge.dial.changes.all(turn => turn.at != note.at)
    :moved(name, _) => any it in old fridge.thermometers {
      it.name == name and it.place.changes.all(move => move.at != note.at)
    }
    :left_out(to) => note.at <= to
  }

  claim every other: Note {
    is_noted(fridge, other) == (is_noted(old fridge, other) or (result and other == note))
  }

  claim differs_only_in_notes(old fridge, fridge)
  claim if note.deed is :left_out(_) { differs_only_in_stretches(old fridge, fridge) }

  match note.deed {
    :turned(dial) => fridge.dial.add(note.at, dial)
    :moved(name, place) => {
      var places = fridge.places_of(name) else return false
      if not places.add(note.at, place) { return false }
      fridge.set_places(name, places)
      true
    }
    :left_out(to) => {
      if to < note.at { return false }
      fridge.stretches.add(Stretch { from: note.at, to })
      true
    }
  }
}

pub fn remove(edit fridge: Trial, note: Note) {
  claim every other: Note {
    is_noted(fridge, other) == (is_noted(old fridge, other) and not clash(note, other))
  }

  claim differs_only_in_notes(old fridge, fridge)
  claim if note.deed is :left_out(_) { differs_only_in_stretches(old fridge, fridge) }

  match note.deed {
    :turned(_) => fridge.dial.remove(note.at)
    :moved(name, _) => {
      var places = fridge.places_of(name) else return
      places.remove(note.at)
      fridge.set_places(name, places)
    }
    :left_out(to) => if note.at <= to { fridge.stretches.remove(Stretch { from: note.at, to }) }
  }
}

// Corrects where a thermometer was before its first move.
pub fn set_first_place(edit fridge: Trial, name: Str, place: Place) {
  claim differs_only_in(name, old fridge, fridge)
  claim every i, was in old fridge.thermometers {
    now = fridge.thermometers[i]
    now.readings == was.readings and now.place.changes == was.place.changes
  }

  claim every it in fridge.thermometers {
    if it.name == name { it.place.first == place }
  }

  var places = fridge.places_of(name) else return
  places.first = place
  fridge.set_places(name, places)
}
