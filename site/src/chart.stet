// What the timeline and the typical cycles share: the axes, and the vet's range behind the lines.
import ./notebook
import ./plot { Axis, Frame, Tick }

pub view Chart(frame: Frame, label: Str, most_ticks: Int, children: view(), ...div) {
  live ticks = plot.degree_ticks(frame.up, notebook.scale, most_ticks)

  <div class="chart" ...>
    for tick in @ticks {
      <span class="degrees" aria-hidden="true" style.top="{frame.y(tick.value)}%">
        {tick.label}
      </span>
    }
    <svg viewBox="0 0 1000 100" preserveAspectRatio="none" role="img" aria-label={label}>
      if notebook.limits is some(limits) {
        (top, bottom) = (frame.y(limits.upper), frame.y(limits.lower))
        <rect class="vets-range" y={top} width="1000" height={bottom - top}/>
        <line class="limit upper" x2="1000" y1={top} y2={top}/>
        <line class="limit lower" x2="1000" y1={bottom} y2={bottom}/>
      }
      for tick in @ticks {
        <line class="rule" x2="1000" y1={frame.y(tick.value)} y2={frame.y(tick.value)}/>
      }
      children()
    </svg>
  </div>
}

pub view TimeAxis(axis: Axis, ticks: [Tick]) {
  <div class="time-axis" aria-hidden="true">
    for tick in ticks {
      <span style.left="{axis.percent(tick.value)}%">{tick.label}</span>
    }
  </div>
}
