// The times that the owner has left out, such as a power cut. They're kept apart from the readings,
// which always stay as they were logged.
import json { Json }
import ./wall_clock { Span, Time, minute }

pub data Stretch { from: Time, to: Time } where from <= to
pub Stretch is Json

// Both of its minutes are included whole.
pub fn Stretch.span(self) -> Span {
  claim every at: Time { result.has(at) == (@from / 60 <= at / 60 <= @to / 60) }

  Span { from: @from - @from % minute, to: @to - @to % minute + minute - 1 }
}

// They may overlap, but none is there twice.
pub type Stretches { pub readonly all: List<Stretch> }
  // allow(slow-guard): each stretch is added by hand, so there are few of them.
  claim every later in 0..@all.size {
    every earlier in 0..later { @all[earlier] != @all[later] }
  }

pub Stretches is Json

pub fn Stretches.new() -> Stretches { Stretches { all: [] } }

pub fn Stretches.cover(self, at: Time) -> Bool {
  claim result == any it in @all { it.from / 60 <= at / 60 <= it.to / 60 }

  @all.any(it => it.span().has(at))
}

// When the time after this one begins to be left out, or stops being, if it ever does.
pub fn Stretches.same_until(self, at: Time) -> Int {
  claim result > at
  claim every later: Time {
    if at <= later < result { @cover(later) == @cover(at) }
  }

  claim if Time.of(result) is some(end) { @cover(end) != @cover(at) }

  spans = @all.map(it => it.span())
  var until: Int = at
  while spans.first_where(it => it.has(until)) is some(covering) { until = covering.to + 1 }
  if until > at { return until }
  spans.map(it => it.from).filter(from => from > at).min() else Int.max_value()
}

pub fn Stretches.add(edit self, stretch: Stretch) {
  claim every it: Stretch { @all.has(it) == ((old @all).has(it) or it == stretch) }

  @all.push_unique(stretch)
}

pub fn Stretches.remove(edit self, stretch: Stretch) {
  claim @all == (old @all).filter(it => it != stretch)

  @all.retain(it => it != stretch)
}
