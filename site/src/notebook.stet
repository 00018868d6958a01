// The trial that's on the page, and all that follows from it. Until the owner has readings of her
// own, that's the sample, which is never saved or mixed with hers.
import storage
import ./checks
import ./dial_setting { DialSetting }
import ./doors
import ./findings
import ./intake
import ./notes { Note }
import ./sample
import ./side_by_side_check
import ./temperature { Limits, Scale, Temperature }
import ./trial { Place, Trial }
import ./verdict
import ./wall_clock

live saved = storage.slot("trial", Trial(), shows_notice: false)
var sample_trial = sample.trial()

pub live own = @saved.value
pub live is_sample = @own.thermometers.is_empty()
pub live has_save_failed = @saved.has_failed
pub live is_unreadable = @saved.is_unreadable

pub live current = if @is_sample { @sample_trial } else { @own }
pub live scale = @current.scale
pub live limits = @current.limits
pub live stints = findings.stints_of(@current)
pub live all_findings = findings.gather(@stints)
pub live ranking = if @limits is some(limits) { verdict.ranking(@all_findings, limits) } else { [] }
pub live advised = @ranking.first()?.spot

pub live diary = notes.in_order(@current)
pub live span = @current.span() else wall_clock.Span { from: 0, to: 0 }
pub live reading_count = @current.reading_count()
pub live left_out_count = findings.count_left_out(@stints)
pub live openings = doors.merged(@stints.flat_map(stint => stint.pattern.spikes))

// The settings that have readings, in the order that they were first tried.
pub live dials = findings.dials_tried(@all_findings)

// Returns how many of the readings were new. The first ones also set the scale that's shown.
pub fn add_readings(entries: [intake.Entry], dial: Str, pasted_in: Scale) -> Int
    fails intake.Refusal {
  @saved.change(it => {
    before = it.reading_count()
    it = intake.with_entries(copy it, entries, dial)
    if before == 0 { it.scale = pasted_in }
    it.reading_count() - before
  })
}

pub fn set_limits(chosen: Limits) { change(it => it.limits = chosen) }
pub fn set_scale(chosen: Scale) { change(it => it.scale = chosen) }

pub fn add_note(note: Note) -> Bool { change(it => notes.add(edit it, note)) }
pub fn remove_note(note: Note) { change(it => notes.remove(edit it, note)) }

pub fn set_first_dial(setting: DialSetting) { change(it => it.dial.first = setting) }

pub fn set_first_place(name: Str, place: Place) {
  change(it => notes.set_first_place(edit it, name, place))
}

pub fn check_in_ice(name: Str, read: Temperature) fails checks.Refusal {
  change(it => it.add_check(name, checks.in_ice(read)))
}

pub fn check_beside(name: Str, other: Str, during: wall_clock.Span) fails checks.Refusal {
  change(it => it.add_check(name, :beside(side_by_side_check.compare(it, name, other, during))))
}

pub fn remove_check(name: Str) { change(it => it.remove_check(name)) }

pub fn remove_thermometer(name: Str) { @saved.change(it => it.remove_thermometer(name)) }

pub fn erase() { @saved.set(Trial()) }

fn change<R: Owned, E>(make_change: pure fn(edit Trial) -> R fails E) -> R fails E {
  if @is_sample { make_change(edit @sample_trial) } else { @saved.change(make_change) }
}
