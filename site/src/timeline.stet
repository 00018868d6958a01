// Every reading against time, with a lane for each thermometer.
import ./chart { TimeAxis }
import ./diary
import ./lane { Lane }
import ./notebook
import ./plot { Axis, Frame }
import ./stints { Stint }
import ./viewing
import ./wall_clock
import ./zoom_controls { Surface, Toolbar, WindowSlider }

pub view Timeline() {
  live up = Axis.around(notebook.stints.flat_map(extremes), notebook.limits)
  live frame = Frame { across: Axis.of_time(viewing.window), up: @up }

  <section id="timeline" class="card stack">
    <header>
      <hgroup><h2>"The readings"</h2><Totals/></hgroup>
      <Toolbar/>
    </header>
    <Surface class="lanes" class.close={viewing.window.length() <= 3 * wall_clock.day}>
      for thermometer in notebook.current.thermometers {
        <Lane name={thermometer.name} frame={@frame}/>
      }
      <TimeAxis axis={@frame.across} ticks={plot.clock_ticks(@frame.across)}/>
    </Surface>
    <WindowSlider/>
    <div class="caption muted">
      <p class="in-view">
        "{wall_clock.show(viewing.window.from)} to {wall_clock.show(viewing.window.to)}"
      </p>
      if viewing.picked is some(at) {
        <button class="link" on.click={diary.begin_note(at)}>
          "Note a change at {wall_clock.show(at)}"
        </button>
      } else {
        <p>
          "Drag to pan. Double-click, pinch or Ctrl-scroll to zoom. Click to note a change. "
          "Shift and the arrow keys step through the readings."
        </p>
      }
    </div>
    <Legend/>
  </section>
}

view Totals() {
  <p class="totals">
    "{notebook.reading_count.with_noun("reading", "readings")} over "
    "{wall_clock.show_length(notebook.span.length())}, with "
    "{notebook.openings.size.with_noun("door opening", "door openings")}."
  </p>
}

// What the chart has to have room for. A thermometer that's in the room, or still cooling down from
// it, runs off the top, where it would otherwise flatten the cycles. Left-out readings never
// settle, so they're all in sight, and she can see what she has left out.
fn extremes(stint: Stint) -> List<Int> {
  if stint.spot.place == :outside { return [] }
  settled = stint.readings.filter(it => stint.is_left_out or it.at >= stint.settling().to)
  [
    stint.readings.map(it => stint.corrected(it).temperature).min(),
    settled.map(it => stint.corrected(it).temperature).max(),
  ].filter_map(it => it)
}

view Legend() {
  <ul class="legend">
    <li class="for-range">"Your vet's range"</li>
    <li class="for-cycle">"Complete cycle"</li>
    <li class="for-door">"Door opening"</li>
    <li class="for-settling">"Settling after a change"</li>
    if not notebook.current.stretches.all.is_empty() { <li class="for-left-out">"Left out"</li> }
    <li class="for-cold">
      "Below your lower limit"
      if notebook.stints.any(stint => stint.correction != 0) { ", as logged or as corrected" }
    </li>
  </ul>
}
