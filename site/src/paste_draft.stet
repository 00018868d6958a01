// The paste that's being prepared. It outlasts its dialog, so a stray Escape loses nothing.
import widgets/toasts
import ./intake { Entry }
import ./notebook
import ./paste
import ./temperature { Scale }
import ./viewing
import ./wall_clock { DateOrder }

// What the owner has said about one series. `destination` is a label, or empty until she picks one.
pub data Choice { name: Text, destination: Text = "", is_confirmed: Bool = false }

pub var is_open = false
pub var text = ""
pub var dial = ""
pub var choices = List<Choice>()
pub var problem: Text? = none
var chosen_scale: Scale? = none
var chosen_order: DateOrder? = none

pub live scale = @chosen_scale else notebook.scale
live latest = notebook.own.span()?.to
pub live parsed = paste.parse(@text, @scale, @chosen_order, near: @latest)
pub live destinations = intake.destinations(notebook.own)
live names = intake.suggested_names(notebook.own, @parsed.series.map(series => series.name))

task start_choices {
  restart on @names

  @choices = @names.map(name => Choice { name })
}

task forget_problem {
  restart on @choices, @dial

  @problem = none
}

pub fn open() { @is_open = true }
pub fn close() { @is_open = false }
pub fn set_dial(typed: Str) { @dial = typed }
pub fn set_scale(chosen: Scale) { @chosen_scale = chosen }
pub fn set_order(chosen: DateOrder) { @chosen_order = chosen }
pub fn set_name(series: Int, name: Str) { @choices[series].name = name }
pub fn set_destination(series: Int, label: Str) { @choices[series].destination = label }

pub fn set_confirmed(series: Int, is_confirmed: Bool) {
  @choices[series].is_confirmed = is_confirmed
}

pub fn set_text(pasted: Str) {
  (@text, @chosen_order, @problem) = (pasted, none, none)

  // She confirmed only the text that she saw.
  for edit choice in @choices { choice.is_confirmed = false }
}

pub fn discard() {
  set_text("")
  (@is_open, @dial, @chosen_scale) = (false, "", none)
}

pub action load(files: List<File>) {
  restart if running

  [file] = files else {
    @problem = "Add one file at a time, so that you can say where each thermometer was."
    return
  }

  bytes = await Files.read_bytes(file) else {
    @problem = "That file couldn't be read."
    return
  }

  // Older loggers write their degree signs in Latin-1.
  set_text(bytes.utf8() else bytes.map(byte => "{Char(byte)}").join(""))
}

pub fn submit() {
  entries = List.filled_by(@choices.size, i => Entry {
    name: @choices[i].name,
    series: @parsed.series[i],
    destination: @destinations.first_where(it => it.label() == @choices[i].destination),
    is_confirmed: @choices[i].is_confirmed,
  })

  added = notebook.add_readings(entries, copy @dial, @scale) catch refusal {
    @problem = refusal.message()
    return
  }

  toasts.show("Added {added.with_noun("new reading", "new readings")}.", kind: :success)
  viewing.show(none)
  discard()
}
