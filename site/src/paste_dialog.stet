// Where readings are pasted, checked and given their shelves.
import uploads
import widgets/dialog
import ./intake
import ./notebook
import ./paste { Series }
import ./paste_draft { Choice }
import ./temperature { Scale }
import ./wall_clock { DateOrder }

const example = "Time, Red, Blue\n2026-11-02 09:00, 5.1, 4.2\n2026-11-02 09:05, 5.3, 4.4"
const problems_listed = 5

pub view PasteDialog() {
  <dialog.Dialog class="paste" aria-label="Add readings" on.close={paste_draft.close()}>
    <form on.submit={paste_draft.submit()}>
      <hgroup>
        <h2>"Paste your readings"</h2>
        <p>
          "From a logger's export or a spreadsheet. Each line needs a date, a time and one or more "
          "temperatures. A reading every five minutes or less shows the cycles best."
        </p>
      </hgroup>
      <Source/>
      <Unread/>
      <Preview/>
      if paste_draft.problem is some(problem) { <p class="danger" role="alert">{problem}</p> }
      <footer>
        <button type="button" on.click={paste_draft.discard()}>"Cancel"</button>
        <button class="primary" disabled={paste_draft.parsed.series.is_empty()}>
          if paste_draft.parsed.problems.is_empty() {
            "Add these readings"
          } else {
            "Add the rest anyway"
          }
        </button>
      </footer>
    </form>
  </dialog.Dialog>
}

view Source() {
  <uploads.DropZone class="stack source" on.files={paste_draft.load(value)}>
    <textarea
      aria-label="Readings"
      autofocus
      spellcheck="false"
      placeholder={example}
      value={paste_draft.text}
      on.input={paste_draft.set_text(value)}
    ></textarea>
    <div class="row">
      <uploads.FileButton
        accept=".csv,.tsv,.txt"
        multiple={false}
        on.files={paste_draft.load(value)}
      >
        "Or open a file"
      </uploads.FileButton>
      <select
        aria-label="Unit of unmarked readings"
        value={paste_draft.scale}
        on.change={paste_draft.set_scale(value)}
      >
        for scale in Scale.all {
          <option value={scale.name}>"In {scale.symbol} unless marked"</option>
        }
      </select>
      if paste_draft.parsed.order is some(order) {
        <select aria-label="Order of dates" value={order} on.change={paste_draft.set_order(value)}>
          for choice in DateOrder.all { <option value={choice.name}>{choice.label}</option> }
        </select>
      }
    </div>
  </uploads.DropZone>
}

view Preview() {
  for i, choice in paste_draft.choices key i {
    series = paste_draft.parsed.series.get(i) else continue
    <SeriesFields index={i} series={series} choice={choice}/>
  }
  if paste_draft.parsed.refusal is some(refusal) {
    <p class="danger refusal" role="alert">{refusal.message()}</p>
  } else if paste_draft.parsed.series.is_empty() {
    if not paste_draft.text.is_blank() {
      <p class="warning">"No readings were found. A line should look like 2026-11-02 09:00, 5.1"</p>
    }
  } else if notebook.is_sample {
    <label>
      "Dial at the start"
      <input class="dial" value={paste_draft.dial} on.input={paste_draft.set_dial(value)}/>
      <small>"A number or a word. You can note later turns and moves next."</small>
    </label>
  }
}

view SeriesFields(index: Int, series: Series, choice: Choice) {
  <div class="series">
    <label>
      "Thermometer"
      <input
        aria-label="Name of thermometer {index + 1}"
        value={choice.name}
        on.input={paste_draft.set_name(index, value)}
      />
    </label>
    <label>
      "Where it started"
      <select
        aria-label="Where {choice.name} started"
        value={choice.destination}
        on.change={paste_draft.set_destination(index, value)}
      >
        <option value="">"Choose…"</option>
        for label in paste_draft.destinations.map(it => it.label()) {
          <option value={label}>{label}</option>
        }
      </select>
    </label>
    <p class="muted summary">{summary(series)}</p>
    if intake.looks_mixed(series) {
      <p class="warning">"This may be several thermometers. {intake.how_to_separate(series)}"</p>
      <label class="confirm">
        <input
          type="checkbox"
          checked={choice.is_confirmed}
          on.change={paste_draft.set_confirmed(index, checked)}
        />
        "{choice.name} is just one thermometer"
      </label>
    }
  </div>
}

// Enough to notice a wrong unit, or days and months that are the wrong way round.
fn summary(series: Series) -> Text {
  if series.readings.is_empty() { return "No readings, since it stayed below its scale" }
  times = series.readings.map(it => it.at).sorted()
  temperatures = series.readings.map(it => it.temperature).sorted()
  (scale, last) = (paste_draft.scale, times.size - 1)
  "{times.size.with_noun("reading", "readings")} from {wall_clock.show(times[0])} "
    + "to {wall_clock.show(times[last])}, "
    + "between {scale.number(temperatures[0])} and {scale.show(temperatures[last])}"
}

view Unread() {
  var shows_all = false

  (ignored, problems) = (paste_draft.parsed.ignored_columns, paste_draft.parsed.problems)

  if not ignored.is_empty() {
    <p class="muted ignored">"Not read as temperatures: {ignored.join(", ")}"</p>
  }
  if not problems.is_empty() {
    <div class="unread">
      <p>"Some of this couldn't be read. Check that it doesn't hide a cold reading."</p>
      <ul tabindex="0" aria-label="What couldn't be read">
        listed = if @shows_all { problems.size } else { problems_listed }
        for i, problem in problems.first_items(listed) key i {
          <li>"Line {problem.line}: {problem.reason}"</li>
        }
      </ul>
      if problems.size > problems_listed {
        <button type="button" class="link" on.click={@shows_all = not @shows_all}>
          if @shows_all {
            "Show fewer"
          } else {
            "Show {(problems.size - problems_listed).with_commas()} more"
          }
        </button>
      }
    </div>
  }
}
