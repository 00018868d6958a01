// Explains how the figures are reached, with the same constants that the rules use.
import ./doors
import ./excuses
import ./stints
import ./verdict
import ./wall_clock { show_length }

pub view Method() {
  <section class="card stack">
    <h2>"How a shelf is judged"</h2>
    <div class="columns method">
      <Rule title="One cold reading is enough">
        "A shelf that fell below your lower limit even once is ruled out at that setting, and at any "
        "that looks like it. Every reading counts for this, even one taken just after a move or a turn, "
        "or one that's left out."
      </Rule>
      <Rule title="It takes {verdict.fewest_cycles} complete cycles">
        "A cycle runs from one low point to the next, with no gap or door opening in it. "
        "The first {show_length(stints.settling_time)} at each shelf and setting are left to settle."
      </Rule>
      <Rule title="Only brief warmth is excused">
        "Settling doesn't count against your upper limit, and nor does a sharp spike that's over in "
        "{show_length(doors.longest_spike)}. But if a day's spikes add up to over "
        "{show_length(excuses.daily_allowance)}, they all count. If you see spikes when nobody "
        "opened the door, the fridge may be defrosting itself."
      </Rule>
      <Rule title="A correction never clears cold">
        "A thermometer's check gives a correction, which is added to all of its readings. The "
        "figures, the margin and your upper limit go by corrected readings, and the cycles stay as "
        "they were. But a reading that's below your lower limit rules its shelf out either as "
        "logged or as corrected, so a mistyped sign can't hide it."
      </Rule>
      <Rule title="A stretch can be left out">
        "Its readings are kept, but don't count toward the figures, the door openings or the cycles. "
        "The first {show_length(stints.settling_time)} of readings after it are left to settle."
      </Rule>
    </div>
  </section>
}

view Rule(title: Str, children: view()) {
  <div><h3>{title}</h3><p class="muted">children()</p></div>
}
