// Each thermometer's correction, and where that came from.
import icons { Icon }
import widgets/dialog
import ./check_dialog { CheckDialog }
import ./notebook
import ./wording

action remove(name: Text) {
  skip if running

  was_sample = copy notebook.is_sample
  var detail = "Its readings will be judged as they were logged, which may bring back a shelf."
  if notebook.current.checks.is_relied_on(name) {
    detail.add(" Those that were checked beside it will lose this part of their corrections.")
  }

  is_confirmed = await dialog.confirm(
    "Remove the check of {name}?",
    detail: detail,
    accept: "Remove",
    is_destructive: true,
  )

  // A yes about the sample says nothing about a trial that was pasted meanwhile.
  if is_confirmed and notebook.is_sample == was_sample { notebook.remove_check(name) }
}

pub view CheckList() {
  var checking: Text? = none

  <section class="card stack">
    <hgroup>
      <h2>"Check your thermometers"</h2>
      <p>"They're often half a degree out, which is enough to pick a shelf that's too cold."</p>
    </hgroup>
    <ul class="list">
      for thermometer in notebook.current.thermometers {
        <Entry name={thermometer.name} on.check={@checking = thermometer.name}/>
      }
    </ul>
  </section>
  if @checking is some(name) { <CheckDialog name={name} on.close={@checking = none}/> }
}

view Entry(name: Str, on.check) {
  live all = notebook.current.checks

  <li>
    <div class="check">
      "{name} "
      if @all.by_name.get(name) is some(check) {
        <b>{notebook.scale.show_correction(@all.correction(name))}</b>
        " "
        <small>{wording.origin(check, @all, notebook.scale)}</small>
      } else {
        <small>"Not checked"</small>
      }
    </div>
    if @all.by_name.has(name) {
      <button class="ghost icon" aria-label="Remove the check of {name}" on.click={remove(name)}>
        <Icon name={icons.trash_2}/>
      </button>
    } else {
      <button aria-label="Check {name}" on.click={on.check()}>"Check"</button>
    }
  </li>
}
