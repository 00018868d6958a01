// The arithmetic of zooming and panning through time.
import ./wall_clock { Span, hour }

pub const closest = hour

// The nearest window to the one asked for that has only the trial's own time in it.
pub fn fit(from: Int, length: Int, whole: Span) -> Span {
  claim if whole.from <= whole.to { whole.from <= result.from <= result.to <= whole.to }
  claim result.length() == min(max(length, closest), whole.length())
  claim if whole.from <= from and from + result.length() <= whole.to { result.from == from }

  fitted = min(max(length, closest), whole.length())
  start = from.clamp(whole.from, whole.to - fitted)
  Span { from: start, to: start + fitted }
}

// The time that's a share of the way across the window, from 0 to 1.
pub fn time_at(window: Span, share: F64) -> Int { window.from + part_of(window.length(), share) }

// Magnifies the window, and carries the time that was at one share of its width to another.
pub fn moved(window: Span, whole: Span, grabbed: F64, dropped: F64, scale: F64) -> Span {
  wanted = if scale > 0.0 { part_of(window.length(), 1.0 / scale) } else { whole.length() }
  length = fit(window.from, wanted, whole).length()
  fit(time_at(window, grabbed) - part_of(length, dropped), length, whole)
}

fn part_of(length: Int, share: F64) -> Int {
  (F64(length) * share).round().to_int_clamped(-(1 << 50), 1 << 50)
}
