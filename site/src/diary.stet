// The owner's notes of when she moved a thermometer or turned the dial, and of what to leave out.
import icons { Icon }
import widgets/toasts
import ./dial_setting { DialSetting }
import ./notebook
import ./notes { Deed, Note }
import ./trial { Place }
import ./viewing
import ./wall_clock

var draft_time = ""

pub fn begin_note(at: wall_clock.Time) {
  @draft_time = wall_clock.field_text(at)
  Window.focus("note-time")
}

action remove(note: Note) {
  overlap if running

  was_sample = copy notebook.is_sample
  notebook.remove_note(note)
  is_undone = await toasts.show_with_button("Note removed.", "Undo")

  // One of the sample's notes mustn't come back into a trial that was pasted meanwhile.
  if is_undone and not (notebook.is_sample == was_sample and notebook.add_note(note)) {
    toasts.show("That note no longer fits this trial.", kind: :warning)
  }
}

pub view Diary() {
  <section id="diary" class="card stack" tabindex="-1">
    <hgroup>
      <h2>"Moves, turns and stretches"</h2>
      <p>"Each move or turn splits the readings, so that shelves and settings are never mixed."</p>
    </hgroup>
    if notebook.diary.is_empty() {
      <p class="muted">"No notes yet, so everything is taken to have stayed as it started."</p>
    } else {
      <ul class="list">
        for note in notebook.diary key note { <Entry note={note}/> }
      </ul>
    }
    <NoteForm key={notebook.current.thermometers.map(it => it.name).join("\n")}/>
    <StretchForm key={notebook.is_sample}/>
  </section>
}

fn icon_of(deed: Deed) -> icons.Drawing {
  match deed {
    :turned(_) => icons.circle_gauge
    :moved(_, _) => icons.thermometer
    :left_out(_) => icons.scissors
  }
}

view Entry(note: Note) {
  (when, span) = (note.when(), note.span())

  <li>
    <Icon name={icon_of(note.deed)}/>
    <div class="note">
      "{note.deed.describe()} "
      <small>
        if notebook.span.from <= span.to and span.from <= notebook.span.to {
          <button class="link" on.click={viewing.scroll_to(note.at)}>{when}</button>
        } else {
          side = if note.at < notebook.span.from { "before the first" } else { "after the last" }
          <span class="warning">"{when}, which is {side} reading"</span>
        }
      </small>
    </div>
    <button
      class="ghost icon"
      aria-label="Remove: {note.deed.describe()}, {when}"
      on.click={remove(note)}
    >
      <Icon name={icons.trash_2}/>
    </button>
  </li>
}

view NoteForm() {
  // It's empty for a turn of the dial.
  var thermometer = ""
  var dial = ""
  var place: Place? = none
  var problem: Text? = none

  fn deed() -> Deed? {
    if @thermometer.is_empty() { return :turned(try DialSetting.parse(@dial)) }
    :moved(@thermometer, try @place)
  }

  // Returns what's wrong, if anything is. The time stays, since moves often come together.
  fn try_to_add() -> Text? {
    at = wall_clock.parse(@draft_time) else return "Say when it was."
    done = deed() else return "Say which setting or shelf it went to."
    if not notebook.add_note(Note { at, deed: done }) {
      return "That already has a note at that time."
    }

    (@dial, @place) = ("", none)
    none
  }

  <form aria-label="Add a note" on.submit={@problem = try_to_add()}>
    <label>
      "When"
      <input type="datetime-local" value={edit @draft_time} id="note-time"/>
    </label>
    <label>
      "What you did"
      <select value={edit @thermometer}>
        <option value="">"Turned the dial"</option>
        for it in notebook.current.thermometers {
          <option value={it.name}>"Moved {it.name}"</option>
        }
      </select>
    </label>
    if @thermometer.is_empty() {
      <label>"New setting" <input value={edit @dial}/></label>
    } else {
      <label>
        "New place"
        <select value={edit @place}><option value="">"Choose…"</option><PlaceOptions/></select>
      </label>
    }
    <div class="row last">
      <button>"Add note"</button>
      <small class="muted">
        "Go by your loggers' clock, which may be in UTC. "
        "If one went on logging in the room, note it as moved outside the fridge."
      </small>
    </div>
    if @problem is some(problem) { <p class="danger last" role="alert">{problem}</p> }
  </form>
}

view StretchForm() {
  var from = ""
  var to = ""
  var problem: Text? = none

  // Returns what's wrong, if anything is.
  fn try_to_add() -> Text? {
    start = wall_clock.parse(@from) else return "Say when the stretch started."
    end = wall_clock.parse(@to) else return "Say when the stretch ended."
    if not notebook.add_note(Note { at: start, deed: :left_out(end) }) {
      return "The end is before the start."
    }

    (@from, @to) = ("", "")
    none
  }

  <form aria-label="Leave out a stretch" on.submit={@problem = try_to_add()}>
    <label>"Leave out from" <input type="datetime-local" value={edit @from}/></label>
    <label>"Leave out to" <input type="datetime-local" value={edit @to}/></label>
    <div class="row last">
      <button>"Leave out this stretch"</button>
      <small class="muted">
        "For a power cut, cleaning, or loggers left on the table. It covers every thermometer, and "
        "both minutes. A reading that's too cold still rules its shelf out."
      </small>
    </div>
    if @problem is some(problem) { <p class="danger last" role="alert">{problem}</p> }
  </form>
}

pub view PlaceOptions() {
  for place in Place.all { <option value={place.name}>{place.label}</option> }
}
