// The turns of the dial and the moves of the thermometers, as one diary.
import ./trial { Place, Trial }
import ./wall_clock { Time }

pub type Deed = turned(dial: Text) | moved(thermometer: Text, to: Place)
pub data Note { at: Time, deed: Deed }

pub fn Deed.describe(self) -> Text {
  match self {
    :turned(dial) => "Turned the dial to {dial}"
    :moved(name, :outside) => "Took {name} out of the fridge"
    :moved(name, place) => "Moved {name} to {place.phrase}"
  }
}

pub fn in_order(fridge: Trial) -> List<Note> {
  var all = fridge.dial.changes.map(turn => Note { at: turn.at, deed: :turned(turn.to) })
  for thermometer in fridge.thermometers {
    for move in thermometer.place.changes {
      all.push(Note { at: move.at, deed: :moved(thermometer.name, move.to) })
    }
  }

  all.sorted_by(note => note.at)
}

// Returns false if the thermometer has gone, or the same thing already has a note for that time.
pub fn add(edit fridge: Trial, note: Note) -> Bool {
  match note.deed {
    :turned(dial) => fridge.dial.add(note.at, dial)
    :moved(name, place) => {
      var places = fridge.places_of(name) else return false
      if not places.add(note.at, place) { return false }
      fridge.set_places(name, places)
      true
    }
  }
}

pub fn remove(edit fridge: Trial, note: Note) {
  match note.deed {
    :turned(_) => fridge.dial.remove(note.at)
    :moved(name, _) => {
      var places = fridge.places_of(name) else return
      places.remove(note.at)
      fridge.set_places(name, places)
    }
  }
}

// Corrects where a thermometer was before its first move.
pub fn set_first_place(edit fridge: Trial, name: Str, place: Place) {
  var places = fridge.places_of(name) else return
  places.first = place
  fridge.set_places(name, places)
}
