// Which part of the timeline is in view, and which time is pointed at.
import ./notebook
import ./wall_clock { Span, Time, hour }
import ./zoom

// Enough to see a few cycles on each side of something.
pub const close_up = 6 * hour

var chosen: Span? = none
var centered_on: Time? = none

pub var pointed: Time? = none

// The time that was last clicked, which is offered for a note.
pub var picked: Time? = none

pub live window = match @chosen {
  some(span) => zoom.fit(span.from, span.length(), notebook.span)
  none => notebook.span
}

pub live is_whole = @window == notebook.span

// These go on from the last thing that was jumped to, or else begin with what's in view.
pub live next_opening =
  notebook.openings.first_where(it => it.from > (@centered_on else (@window.from - 1)))

pub live previous_opening =
  notebook.openings.last_where(it => it.from < (@centered_on else @window.to))

pub fn show(window: Span?) {
  (@chosen, @centered_on, @pointed, @picked) = (window, none, none, none)
}

pub fn show_length(length: Int) { center(zoom.time_at(@window, 0.5), length) }

pub fn jump_to(at: Time) {
  center(at, close_up)
  (@centered_on, @pointed) = (at, at)
}

// For a link from elsewhere on the page.
pub fn scroll_to(at: Time) {
  jump_to(at)
  Window.scroll_to("timeline")
}

fn center(at: Int, length: Int) { show(zoom.fit(at - length / 2, length, notebook.span)) }

pub fn move(grabbed: F64, dropped: F64, scale: F64) {
  show(zoom.moved(@window, notebook.span, grabbed, dropped, scale))
}

pub fn point_at(share: F64) {
  @pointed = if 0.0 <= share <= 1.0 { Time.of(zoom.time_at(@window, share)) } else { none }
}

pub fn pick(share: F64) {
  point_at(share)
  @picked = @pointed
}

// Picks the next reading of any thermometer, or the one before. It starts from the view's middle.
pub fn step(is_forward: Bool) {
  from = @pointed else zoom.time_at(@window, 0.5)
  nearest = notebook.current.thermometers.filter_map(it => {
    if is_forward {
      it.readings.first_where(reading => reading.at > from)?.at
    } else {
      it.readings.last_where(reading => reading.at < from)?.at
    }
  })

  at = nearest.min_by(time => (time - from).abs()) else return
  if not @window.has(at) { center(at, @window.length()) }
  (@pointed, @picked) = (at, at)
}

pub fn stop_pointing() { @pointed = none }
