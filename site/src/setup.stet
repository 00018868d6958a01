// How things stood before the first note, and the ways to remove readings.
import icons { Icon }
import widgets/dialog
import ./dial_setting { DialSetting }
import ./diary { PlaceOptions }
import ./notebook
import ./trial { Thermometer }
import ./viewing

action remove(name: Text) {
  skip if running

  detail =
    "Its readings, moves and check will go, including any cold readings that ruled a shelf out."
  if await dialog.confirm(
    "Remove {name}?",
    detail: detail,
    accept: "Remove",
    is_destructive: true,
  ) {
    notebook.remove_thermometer(name)
  }
}

action start_over() {
  skip if running

  detail = "Your readings, notes, checks and range will be erased from this browser."
  if await dialog.confirm("Start over?", detail: detail, accept: "Erase", is_destructive: true) {
    notebook.erase()
    viewing.show(none)
  }
}

pub view Setup() {
  <section class="card stack" tabindex="-1">
    <hgroup>
      <h2>"At the start"</h2>
      <p>"How things stood before your first note."</p>
    </hgroup>
    <ul class="list">
      <li>
        <div class="item">"The dial"</div>
        <input
          aria-label="First dial setting"
          value="{notebook.current.dial.first}"
          on.change={notebook.set_first_dial(DialSetting.parse(value) else return)}
        />
      </li>
      for thermometer in notebook.current.thermometers { <Placement thermometer={thermometer}/> }
    </ul>
    if not notebook.is_sample {
      <div>
        <button on.click={start_over()}><Icon name={icons.rotate_ccw}/>"Start over"</button>
      </div>
    }
  </section>
}

view Placement(thermometer: Thermometer) {
  name = thermometer.name

  <li>
    <div class="item">
      "{name} "
      <small>{thermometer.readings.size.with_noun("reading", "readings")}</small>
    </div>
    // The last one goes by starting over, so that no notes are left behind unseen.
    if notebook.own.thermometers.size > 1 {
      <button class="ghost icon" aria-label="Remove {name}" on.click={remove(name)}>
        <Icon name={icons.trash_2}/>
      </button>
    }
    <select
      aria-label="First place of {name}"
      value={thermometer.place.first}
      on.change={notebook.set_first_place(name, value)}
    >
      <PlaceOptions/>
    </select>
  </li>
}
