// The table of every shelf at every setting.
import icons { Icon }
import extra/data_table { column }
import ./notebook
import ./plot { Axis }
import ./scorecard { Row }
import ./verdict { Standing }
import ./viewing
import ./wall_clock { Time }

live rows = scorecard.rows(notebook.all_findings, notebook.limits)

live axis =
  Axis.around(@rows.flat_map(it => [it.coldest, it.warmest]).filter_map(it => it), notebook.limits)

live columns = [
  column("place", "Shelf"),
  column("dial", "Dial"),
  column("reach", "Against your range", cell_class: "wide-only", has_data: false),
  column("coldest", "Coldest"),
  column("warmest", "Warmest"),
  column("margin", "Margin"),
  column("cycles", "Cycles"),
  column("door_peak", "Door spike"),
  column("standing", "Verdict"),
]

fn download() {
  text = scorecard.to_csv(@rows, notebook.current.checks, notebook.limits, notebook.scale)
  Files.download(Files.from_bytes("fridge-trial.csv", "text/csv", text))
}

pub view Comparison() {
  live table = data_table.table(@rows, row => "{row.place.name} {Str(row.dial)}", @columns)

  <section class="card stack">
    <header>
      <hgroup>
        <h2>"Every shelf at every setting"</h2>
        <p>
          "The margin is the room to your nearer limit. Click a reading to see it on the timeline."
        </p>
      </hgroup>
      <button on.click={download()}><Icon name={icons.download}/>"Download for your vet"</button>
    </header>
    <data_table.Table table={@table} label="Shelves">
      view cell(row, field) { <Cell row={row} field={field}/> }
    </data_table.Table>
    if @table.page_count > 1 { <data_table.Footer table={@table}/> }
  </section>
}

view Cell(row: Row, field: Str) {
  match field {
    "place" => <span class="place" data-place={row.place.name}>{row.place.label}</span>
    "dial" => "{row.dial}"
    "reach" => <Reach row={row}/>
    "coldest" => <Jump row={row} what="coldest" temperature={row.coldest} at={row.coldest_at}/>
    "warmest" => <Jump row={row} what="warmest" temperature={row.warmest} at={row.warmest_at}/>
    "margin" => <b>{row.margin.map(it => notebook.scale.show_gap(it)) else "–"}</b>
    "cycles" => "{row.cycles}"
    "door_peak" => "{row.door_peak.map(it => notebook.scale.show(it)) else "–"}"
    else => <Verdict row={row}/>
  }
}

view Jump(row: Row, what: Str, temperature: Int?, at: Time?) {
  if temperature is some(degrees) and at is some(time) {
    figure = notebook.scale.show(degrees)
    <button
      class="link"
      aria-label="{figure}, {what} on {row.spot().phrase()}"
      on.click={viewing.scroll_to(time)}
    >
      {figure}
    </button>
  } else {
    "–"
  }
}

table tone_of(standing: Standing) -> Literal {
  :in_range       => "success"
  :too_few_cycles => "unproven"
  :too_warm       => "warning"
  :ruled_out      => "cold"
  :cold_as_logged => "cold"
  :cold_left_out  => "cold"
  :too_cold       => "cold"
}

view Verdict(row: Row) {
  if row.standing is some(standing) {
    <span class="badge {tone_of(standing)}">
      {standing.label}
      if standing == :too_cold { ": {row.cold_readings.with_noun("reading", "readings")}" }
    </span>
    if row.is_cold_only_settling { <small class="muted excuse">"All while settling"</small> }
    for remark in row.remarks(notebook.scale) { <small class="muted remark">{remark}</small> }
  } else {
    "–"
  }
}

view Reach(row: Row) {
  <div class="reach" aria-hidden="true" data-place={row.place.name}>
    if notebook.limits is some(limits) {
      <Bar class="allowed" from={limits.lower} to={limits.upper}/>
    }
    if row.coldest is some(coldest) {
      <Bar class="measured" from={coldest} to={row.warmest else coldest}/>
    }
  </div>
}

view Bar(from: Int, to: Int, ...div) {
  (left, right) = (@axis.percent(from), @axis.percent(to))
  <div style.left="{left}%" style.width="{right - left}%" ...></div>
}
