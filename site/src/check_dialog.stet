// Where one thermometer is given its check.
import widgets/dialog
import ./checks { Refusal }
import ./notebook
import ./wording

pub view CheckDialog(name: Str, on.close) {
  <dialog.Dialog class="checking stack" aria-label="The check of {name}" on.close={on.close()}>
    <h2>"Check {name}"</h2>
    <IceForm name={name} on.close={on.close()}/>
  </dialog.Dialog>
}

view IceForm(name: Str, on.close) {
  var typed = ""
  var refusal: Refusal? = none

  fn submit() {
    {
      read = notebook.scale.parse(@typed) else fail Refusal.no_reading
      notebook.check_in_ice(name, read)
      on.close()
    } catch reason {
      @refusal = reason
    }
  }

  <form on.submit={submit()}>
    <p>
      "Fill a glass with crushed ice, top it up with cold water, and stir. Hold the sensor in the "
      "middle, in a bag if it isn't waterproof, until its reading stops falling. If it's a logger "
      "that's still running, note it as moved outside the fridge for that time."
    </p>
    <label>
      "What it read"
      <span class="input">
        // A phone's keypad for decimals may have no minus sign, so this asks for none.
        <input aria-label="What it read" autofocus value={edit @typed}/>
        <span>{notebook.scale.symbol}</span>
      </span>
    </label>
    <Ending refusal={@refusal} on.cancel={on.close()}/>
  </form>
}

view Ending(refusal: Refusal?, on.cancel) {
  if refusal is some(reason) {
    <p class="danger" role="alert">{wording.why_refused(reason, notebook.scale)}</p>
  }
  <footer>
    <button type="button" on.click={on.cancel()}>"Cancel"</button>
    <button class="primary">"Add this check"</button>
  </footer>
}
