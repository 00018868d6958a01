// One thermometer's row of the timeline.
import ./chart { Chart }
import ./notebook
import ./plot { Axis, Frame }
import ./stints { Stint }
import ./wall_clock { Span }

pub view Lane(name: Str, frame: Frame) {
  live own = notebook.stints.filter(stint => stint.thermometer == name)

  <div class="lane">
    <div class="heading">
      <h3>{name}</h3>
    </div>
    <div class="strip">
      for i, stint in @own key i {
        <Stretch axis={frame.across} span={stint.span()} data-place={stint.spot.place.name}>
          {stint.spot.label()}
        </Stretch>
      }
    </div>
    <Chart class="readings" frame={frame} label="Readings from {name}" most_ticks={6}>
      for i, stint in @own key i { <Marks stint={stint} frame={frame}/> }
    </Chart>
  </div>
}

view Stretch(axis: Axis, span: Span, children: view(), ...div) {
  (left, right) = (max(axis.percent(span.from), 0.0), min(axis.percent(span.to), 100.0))
  if left < right {
    <div class="stretch" style.left="{left}%" style.width="{right - left}%" ...>children()</div>
  }
}

view Marks(stint: Stint, frame: Frame) {
  live is_inside = stint.spot.place != :outside
  live too_cold =
    stint.readings.filter(it => notebook.limits is some(limits) and it.temperature < limits.lower)

  <g data-place={stint.spot.place.name}>
    if @is_inside {
      <path class="settling" d={frame.boxes([stint.settling()])}/>
    }
    <path class="spikes" d={frame.boxes(stint.pattern.spikes)}/>
    <path class="cycles" d={frame.boxes(stint.pattern.cycles, top: 95)}/>
    <path class="trace" d={frame.trace(stint.readings, stint.pattern.longest_step)}/>
    if @is_inside { <path class="too-cold" d={frame.dots(@too_cold)}/> }
  </g>
}
