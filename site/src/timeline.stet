// Every reading against time, with a lane for each thermometer.
import ./chart { TimeAxis }
import ./lane { Lane }
import ./notebook
import ./plot { Axis, Frame }
import ./stints { Stint }
import ./wall_clock

pub view Timeline() {
  live up = Axis.around(notebook.stints.flat_map(extremes), notebook.limits)
  live frame = Frame { across: Axis.of_time(notebook.span), up: @up }

  <section id="timeline" class="card stack">
    <hgroup>
      <h2>"The readings"</h2>
      <p class="totals">
        "{notebook.reading_count.with_noun("reading", "readings")} over "
        "{wall_clock.show_length(notebook.span.length())}, with "
        "{notebook.openings.size.with_noun("door opening", "door openings")}."
      </p>
    </hgroup>
    <div class="lanes">
      for thermometer in notebook.current.thermometers {
        <Lane name={thermometer.name} frame={@frame}/>
      }
      <TimeAxis axis={@frame.across} ticks={plot.clock_ticks(@frame.across)}/>
    </div>
    <Legend/>
  </section>
}

// What the chart has to have room for. A thermometer that's in the room, or still cooling down from
// it, runs off the top, where it would otherwise flatten the cycles.
fn extremes(stint: Stint) -> List<Int> {
  if stint.spot.place == :outside { return [] }
  settled = stint.readings.filter(it => it.at >= stint.settling().to)
  [
    stint.readings.map(it => Int(it.temperature)).min(),
    settled.map(it => Int(it.temperature)).max(),
  ].filter_map(it => it)
}

view Legend() {
  <ul class="legend">
    <li class="for-range">"Your vet's range"</li>
    <li class="for-cycle">"Complete cycle"</li>
    <li class="for-door">"Door opening"</li>
    <li class="for-settling">"Settling after a change"</li>
    <li class="for-cold">"Below your lower limit"</li>
  </ul>
}
