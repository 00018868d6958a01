import ./helpers { at, leaving_out, span, thermometer, trial_of, wave }
import ./notes { Deed, Note }

test "a move or a turn of the dial starts a new stint, which has to settle" {
  var fridge = trial_of([thermometer("A", :top, wave(18, 40))])
  expect notes.add(edit fridge, Note { at: at(360), deed: :moved("A", :bottom) })
  fridge.dial.add(at(720), "4")

  stints = split(fridge, fridge.thermometers[0])
  labels = stints.map(stint => stint.spot.label())
  expect labels == ["Top shelf at dial 3", "Bottom shelf at dial 3", "Bottom shelf at dial 4"]
  expect stints.map(stint => stint.span()) == [span(0, 355), span(360, 715), span(720, 1075)]
  expect stints[1].pattern.cycles == [span(570, 630), span(630, 690)]
  expect stints[1].readings_in(:settling).size == 36
}

test "a note that changes nothing doesn't cut the readings" {
  var fridge = trial_of([thermometer("A", :top, wave(6, 40))])
  fridge.dial.add(at(100), "3")
  expect split(fridge, fridge.thermometers[0]).size == 1
}

test "a move or a turn that's undone before the next reading still has to settle" {
  (away, back) =
    each((Deed.turned("5"), Deed.turned("3")), (Deed.moved("A", :outside), Deed.moved("A", :top)))
  var fridge = trial_of([thermometer("A", :top, wave(12, 40))])
  expect notes.add(edit fridge, Note { at: at(361), deed: away })
  expect notes.add(edit fridge, Note { at: at(364), deed: back })
  expect split(fridge, fridge.thermometers[0]).map(stint => stint.pattern.cycles)
    == [[span(210, 270), span(270, 330)], [span(570, 630), span(630, 690)]]
}

test "a room's warming and cooling isn't a fridge's cycle" {
  room = trial_of([thermometer("A", :outside, wave(12, 180))])
  expect split(room, room.thermometers[0])[0].pattern.cycles == []
}

test "two readings for each time are both kept, and don't hide the cycles" {
  var fridge = trial_of([thermometer("A", :top, wave(12, 40))])
  fridge.add_readings("A", helpers.series(wave(12, 46)))
  stint = split(fridge, fridge.thermometers[0])[0]
  expect stint.readings.size == 288 and stint.pattern.cycles.size == 8
}

test "a cycle isn't complete if the timeline shows a gap in it" {
  // Most of the readings are a minute apart, but only while it's settling.
  early = List.filled_by(180, i => Reading { at: at(i), temperature: helpers.tenths(52) })
  later = helpers.series(wave(7, 40)).filter(it => it.at >= at(180) and it.at != at(295))
  fridge = trial_of([helpers.logger("A", :top, early + later)])
  pattern = split(fridge, fridge.thermometers[0])[0].pattern
  expect pattern.longest_step == 300 and pattern.cycles == [span(210, 270), span(330, 390)]
}

test "a stretch is a stint with no pattern, however many make it up, and what follows settles" {
  var values = wave(18, 40)
  values.replace_range(85, 89, [85, 70, 60, 52])
  whole = trial_of([thermometer("A", :top, values)])
  expect split(whole, whole.thermometers[0])[0].pattern.spikes.size == 1

  fridge = leaving_out(leaving_out(whole, each(400, 501), 715), 360, 500)
  stints = split(fridge, fridge.thermometers[0])
  expect stints.map(stint => (stint.span(), stint.is_left_out))
    == [(span(0, 355), false), (span(360, 715), true), (span(720, 1075), false)]
  expect stints[1].pattern == Pattern { longest_step: 750 }
  expect stints[1].readings_in(:left_out).size == 72
  expect stints[2].readings_in(:settling).size == 36
  expect stints[2].pattern.cycles == [span(930, 990), span(990, 1050)]
}

test "a stretch between two readings spoils its cycle, and has to settle, as an undone move does" {
  fridge = leaving_out(trial_of([thermometer("A", :top, wave(12, 40))]), 361, 364)
  expect split(fridge, fridge.thermometers[0]).map(stint => stint.pattern.cycles)
    == [[span(210, 270), span(270, 330)], [span(570, 630), span(630, 690)]]
}

test "a stretch before the first reading, or after the last, changes nothing" {
  whole = trial_of([thermometer("A", :top, wave(12, 40))])
  fridge = leaving_out(leaving_out(whole, -60, -1), 716, 99_999)
  expect split(fridge, fridge.thermometers[0]) == split(whole, whole.thermometers[0])
}
