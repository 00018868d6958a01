// Where one thermometer is given its check.
import widgets/dialog
import widgets/tabs
import ./checks { Refusal }
import ./notebook
import ./side_by_side_check
import ./stints
import ./wall_clock { Span, show_length }
import ./wording

table Kind | label: Str {
  ice      | "Ice water"
  beside   | "Side by side"
}

pub view CheckDialog(name: Str, on.close) {
  var kind = Kind.ice

  <dialog.Dialog class="checking stack" aria-label="The check of {name}" on.close={on.close()}>
    <h2>"Check {name}"</h2>
    <tabs.Tabs
      id="kinds"
      aria-label="Kind of check"
      items={Kind.all}
      selected={@kind}
      on.select={@kind = value}
    >
      view label(choice) { {choice.label} }
    </tabs.Tabs>
    <tabs.Panel id="kinds">
      match @kind {
        :ice => <IceForm name={name} on.close={on.close()}/>
        :beside => <SideBySideForm name={name} on.close={on.close()}/>
      }
    </tabs.Panel>
  </dialog.Dialog>
}

view IceForm(name: Str, on.close) {
  var typed = ""
  var refusal: Refusal? = none

  fn submit() {
    {
      read = notebook.scale.parse(@typed) else fail Refusal.no_reading
      notebook.check_in_ice(name, read)
      on.close()
    } catch reason {
      @refusal = reason
    }
  }

  <form on.submit={submit()}>
    <p>
      "Fill a glass with crushed ice, top it up with cold water, and stir. Hold the sensor in the "
      "middle, in a bag if it isn't waterproof, until its reading stops falling. If it's a logger "
      "that's still running, note it as moved outside the fridge for that time."
    </p>
    <label>
      "What it read"
      <span class="input">
        // A phone's keypad for decimals may have no minus sign, so this asks for none.
        <input aria-label="What it read" autofocus value={edit @typed}/>
        <span>{notebook.scale.symbol}</span>
      </span>
    </label>
    <Ending refusal={@refusal} on.cancel={on.close()}/>
  </form>
}

view SideBySideForm(name: Str, on.close) {
  var other = ""
  var from = ""
  var to = ""
  var refusal: Refusal? = none

  fn submit() {
    {
      if @other.is_empty() { fail Refusal.no_other }
      during = Span {
        from: wall_clock.parse(@from) else fail Refusal.no_times,
        to: wall_clock.parse(@to) else fail Refusal.no_times,
      }

      notebook.check_beside(name, copy @other, during)
      on.close()
    } catch reason {
      @refusal = reason
    }
  }

  <form on.submit={submit()}>
    <p>
      "Leave the two together on one shelf, at one setting, and note any move that brought them "
      "there. They need {show_length(stints.settling_time)} to settle, and then at least "
      "{show_length(side_by_side_check.shortest_span)} more. A stretch that's left out is skipped, "
      "and they have to settle again after it."
    </p>
    <label>
      "The other thermometer"
      <select value={edit @other}>
        <option value="">"Choose…"</option>
        for it in notebook.current.thermometers {
          if it.name != name { <option value={it.name}>{it.name}</option> }
        }
      </select>
    </label>
    <div class="times">
      <label>"Together from" <input type="datetime-local" value={edit @from}/></label>
      <label>"Together to" <input type="datetime-local" value={edit @to}/></label>
    </div>
    <Ending refusal={@refusal} on.cancel={on.close()}/>
  </form>
}

view Ending(refusal: Refusal?, on.cancel) {
  if refusal is some(reason) {
    <p class="danger" role="alert">{wording.why_refused(reason, notebook.scale)}</p>
  }
  <footer>
    <button type="button" on.click={on.cancel()}>"Cancel"</button>
    <button class="primary">"Add this check"</button>
  </footer>
}
