// The answer that the owner came for.
import icons { Icon }
import ./findings { Finding }
import ./look_alikes
import ./notebook
import ./temperature { Limits }
import ./wording

pub view Advice() {
  <div class="advice stack" aria-live="polite">
    match notebook.limits {
      none => {
        <p class="eyebrow">"One more thing"</p>
        <h2>"What range did your vet advise?"</h2>
        <p>"No shelf can be judged without it, and this page never guesses one."</p>
      }
      some(limits) if notebook.ranking.is_empty() => {
        <p class="eyebrow">"No recommendation"</p>
        <h2>"No shelf has passed the trial"</h2>
        for reason in wording.why_none(notebook.all_findings, limits, notebook.scale) {
          <p class="reason">{reason}</p>
        }
      }
      some(limits) => <Recommendation best={notebook.ranking[0]} limits={limits}/>
    }
    if notebook.left_out_count > 0 {
      <p class="aside">
        <Icon name={icons.scissors}/>
        "{notebook.left_out_count.with_noun("reading is", "readings are")} left out."
      </p>
    }
    for (one, other) in look_alikes.pairs(notebook.dials) key other {
      <p class="alert warning alike">
        "Dial {one} and dial {other} are judged separately. "
        "They look alike, so a shelf that was too cold at one is ruled out at both. "
        "If they're the same setting, write them the same way. If they really differ, rename one."
      </p>
    }
  </div>
}

view Recommendation(best: Finding, limits: Limits) {
  (scale, checks) = (notebook.scale, notebook.current.checks)
  coldest = best.coldest?.temperature else panic("a spot that's in range has a coldest reading")
  warmest = best.warmest?.temperature else panic("a spot that's in range has a warmest reading")

  <p class="eyebrow success">"Most margin"</p>
  <h2>{best.spot.label()}</h2>
  <p class="reason">{wording.why_best(best, limits, scale)}</p>
  <dl class="figures">
    <div>
      <dt>"above your lower limit"</dt>
      <dd>{scale.show_gap(coldest - limits.lower)}</dd>
    </div>
    <div><dt>"below your upper limit"</dt><dd>{scale.show_gap(limits.upper - warmest)}</dd></div>
    if best.door_peak() is some(peak) {
      <div><dt>"at the worst door spike"</dt><dd>{scale.show(peak)}</dd></div>
    }
  </dl>
  if notebook.ranking.get(1) is some(second) {
    <p class="aside">
      <Icon name={icons.medal}/>{wording.runner_up(best, second, checks, limits, scale)}
    </p>
  }
  if wording.not_in_ice(best, checks) is some(warning) {
    <p class="aside"><Icon name={icons.thermometer}/>{warning}</p>
  }
  for warning in wording.cold_warnings(notebook.all_findings, limits, scale) {
    <p class="aside"><Icon name={icons.snowflake}/>{warning}</p>
  }
}
