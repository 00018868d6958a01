// One thermometer's row of the timeline.
import ./chart { Chart }
import ./notebook
import ./plot { Axis, Frame }
import ./stints { Stint }
import ./trial { Reading }
import ./viewing
import ./wall_clock { Span }

pub view Lane(name: Str, frame: Frame) {
  live own = notebook.stints.filter(stint => stint.thermometer == name)

  <div class="lane">
    <div class="heading" class.corrected={@own.any(stint => stint.correction != 0)}>
      <h3>{name}</h3>
      <Readout own={@own}/>
    </div>
    <div class="strip">
      for i, stint in @own key i {
        <StintLabel axis={frame.across} span={stint.span()} data-place={color_of(stint)}>
          {stint.spot.label()}
        </StintLabel>
      }
    </div>
    <Chart class="readings" frame={frame} label="Readings from {name}" most_ticks={6}>
      <path class="left-out" d={frame.boxes(notebook.current.stretches.all.map(it => it.span()))}/>
      for i, stint in @own key i { <Marks stint={stint} frame={frame}/> }
      if viewing.pointed is some(at) {
        <line class="pointer" x1={frame.x(at)} x2={frame.x(at)} y2="100"/>
      }
    </Chart>
  </div>
}

fn color_of(stint: Stint) -> Text {
  if stint.is_left_out { "left-out" } else { stint.spot.place.name }
}

view StintLabel(axis: Axis, span: Span, children: view(), ...div) {
  (left, right) = (max(axis.percent(span.from), 0.0), min(axis.percent(span.to), 100.0))
  if left < right {
    <div class="stint" style.left="{left}%" style.width="{right - left}%" ...>children()</div>
  }
}

view Marks(stint: Stint, frame: Frame) {
  live is_inside = stint.spot.place != :outside
  live too_cold = stint.readings.filter(
    it => notebook.limits is some(limits) and stint.is_below(it, limits.lower)
  )
  live corrected = frame.raised_by(stint.correction)

  <g data-place={color_of(stint)}>
    if @is_inside and not stint.is_left_out {
      <path class="settling" d={frame.boxes([stint.settling()])}/>
    }
    <path class="spikes" d={frame.boxes(stint.pattern.spikes)}/>
    <path class="cycles" d={frame.boxes(stint.pattern.cycles, top: 95)}/>
    <path class="trace" d={@corrected.trace(stint.readings, stint.pattern.longest_step)}/>
    if @is_inside { <path class="too-cold" d={@corrected.dots(@too_cold)}/> }
  </g>
}

view Readout(own: [Stint]) {
  at = viewing.pointed else return
  stint = own.min_by(it => (it.nearest(at).at - at).abs()) else return
  reading = stint.nearest(at)

  <p class="readout muted">
    if (reading.at - at).abs() > stint.pattern.longest_step {
      "No reading here"
    } else {
      <b>{notebook.scale.show(stint.corrected(reading).temperature)}</b>
      if stint.correction != 0 { " (logged {notebook.scale.show(reading.temperature)})" }
      " {wall_clock.show(reading.at)} · {part_played(stint, reading)}"
    }
  </p>
}

fn part_played(stint: Stint, reading: Reading) -> Text {
  if stint.spot.place == :outside and not stint.is_left_out { return stint.spot.place.phrase }
  match (stint.phase_of(reading), stint.pattern.cycles.first_where(it => it.has(reading.at))) {
    (:left_out, _) => "Left out"
    (:door_open, _) => "door opening"
    (:settling, _) => "settling"
    (:steady, some(cycle)) => "{wall_clock.show_length(cycle.length())} cycle"
    (:steady, none) => "no complete cycle"
  }
}
