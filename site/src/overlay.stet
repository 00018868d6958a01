// Each shelf's typical cycle, with a chart for each dial setting. The charts share their axes.
import ./chart { Chart, TimeAxis }
import ./dial_setting { DialSetting }
import ./findings
import ./notebook
import ./plot { Axis, Frame, Tick }
import ./trial { Place }
import ./typical { Typical }
import ./wall_clock { minute }

var hidden = List<Place>()

live cycles = notebook.all_findings.filter_map(typical.cycle_of)

live frame = Frame {
  across: Axis { low: 0, high: @cycles.map(it => it.length).max() else wall_clock.hour },
  up: Axis.around(
    @cycles.flat_map(it => it.points.flat_map(point => [point.low, point.high])),
    notebook.limits,
  ),
}

fn toggle(place: Place) {
  if @hidden.has(place) { @hidden.retain(it => it != place) } else { @hidden.push(place) }
}

pub view Overlay() {
  <section class="card stack">
    <hgroup>
      <h2>"A typical cycle on each shelf"</h2>
      <p>
        "From one low point to the next. The line is the median of a shelf's complete cycles, "
        "and at each moment eight in ten of them are inside its band."
      </p>
    </hgroup>
    <div class="settings">
      for dial in notebook.dials { <Setting dial={dial}/> }
    </div>
  </section>
}

view Setting(dial: DialSetting) {
  live shown = @cycles.filter(it => it.spot.dial == dial and not @hidden.has(it.spot.place))
  live ticks =
    plot.round_times(@frame.across, 5).map(it => Tick { value: it, label: "{it / minute} min" })

  <div class="setting">
    <h3>"Dial {dial}"</h3>
    if @cycles.any(it => it.spot.dial == dial) {
      <div class="plot">
        <Chart class="curves" frame={@frame} label="Typical cycles at dial {dial}" most_ticks={9}>
          for cycle in @shown { <Curve cycle={cycle}/> }
        </Chart>
        <TimeAxis axis={@frame.across} ticks={@ticks}/>
      </div>
    } else {
      <p class="empty">"There's no complete cycle at this setting yet."</p>
    }
    for finding in findings.at_dial(notebook.all_findings, dial) key finding.spot.place {
      <Key spot={finding.spot}/>
    }
  </div>
}

view Curve(cycle: Typical) {
  line = cycle.points.map(it => @frame.point(it.after, it.median))
  highs = cycle.points.map(it => @frame.point(it.after, it.high))
  lows = cycle.points.reversed().map(it => @frame.point(it.after, it.low))

  <g data-place={cycle.spot.place.name}>
    <path class="band" d="M{(highs + lows).join("L")}Z"/>
    <path class="median" d="M{line.join("L")}"/>
  </g>
}

view Key(spot: trial.Spot) {
  <label class="key" data-place={spot.place.name}>
    <input
      type="checkbox"
      aria-label="Overlay {spot.phrase()}"
      checked={not @hidden.has(spot.place)}
      on.change={toggle(spot.place)}
    />
    "{spot.place.label} "
    <span class="muted">{describe(@cycles.first_where(it => it.spot == spot))}</span>
  </label>
}

fn describe(cycle: Typical?) -> Text {
  found = cycle else return "no complete cycle"
  (low, high) = found.reach()
  scale = notebook.scale
  reach = "{scale.number(scale.rounded(low))} to {scale.show(scale.rounded(high))}"
  "{reach} in {wall_clock.show_length(found.length)}"
}
