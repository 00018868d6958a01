import ./notebook
import ./temperature { Limits, Temperature }

pub view RangeForm() {
  var lower = ""
  var upper = ""
  var problem: Text? = none

  live saved_lower = field_text(notebook.limits?.lower)
  live saved_upper = field_text(notebook.limits?.upper)
  live is_edited = @lower != @saved_lower or @upper != @saved_upper

  task show_saved_range {
    restart on @saved_lower, @saved_upper

    (@lower, @upper, @problem) = (@saved_lower, @saved_upper, none)
  }

  fn submit() {
    (some(low), some(high)) = (
      limit_from(@lower, notebook.limits?.lower),
      limit_from(@upper, notebook.limits?.upper),
    ) else {
      @problem = "Enter both limits as temperatures."
      return
    }

    if low >= high {
      @problem = "The lower limit has to be below the upper one."
      return
    }

    notebook.set_limits(Limits { lower: low, upper: high })
    (@lower, @upper, @problem) = (field_text(low), field_text(high), none)
  }

  <form class="range" aria-label="Your vet's range" on.submit={submit()}>
    <h3>"The range your vet advised"</h3>
    <div class="row">
      <Limit label="Lower limit" text={edit @lower}/>
      <Limit label="Upper limit" text={edit @upper}/>
      <button>"Use this range"</button>
    </div>
    if @problem is some(problem) {
      <p class="danger" role="alert">{problem}</p>
    } else if @is_edited {
      <p class="warning">"This range isn't in use yet."</p>
    } else if notebook.limits is some(limits) and limits.lower <= 0 {
      <p class="danger">"That lower limit is at or below freezing. Check it, and its unit."</p>
    }
  </form>
}

view Limit(label: Str, edit text: Text) {
  <label>
    {label}
    <span class="input">
      <input inputmode="decimal" aria-label={label} value={edit @text}/>
      <span>{notebook.scale.symbol}</span>
    </span>
  </label>
}

fn field_text(limit: Temperature?) -> Text { notebook.scale.number(limit else return "") }

// A field shows its limit rounded, so one that wasn't touched keeps the exact limit.
fn limit_from(typed: Str, saved: Temperature?) -> Temperature? {
  if typed == field_text(saved) { saved } else { notebook.scale.parse(typed) }
}
