import ./helpers { at, series, span, tenths, wave }
import ./temperature { Scale }

test "a fridge's own warming isn't a door, however large it is" {
  expect find(series(wave(12, 40))) == []
  expect find(series(wave(12, 0).map(value => 5 * value))) == []
}

test "a spike runs from before the jump until the shelf is back to normal" {
  var values = wave(12, 40)
  values.replace_range(50, 54, [85, 70, 60, 52])
  expect find(series(values)) == [span(245, 265)]
}

test "the climb back from a cold dip isn't a door" {
  var values = wave(12, 40)
  values[54] = 25
  expect find(series(values)) == []
}

test "a jump is found when a logger sees it a minute at a time" {
  values = List.filled(600, 40) + [43, 46, 49, 52, 55, 50, 45] + List.filled(600, 40)
  readings = List.filled_by(values.size, i => Reading { at: at(i), temperature: tenths(values[i]) })
  expect find(readings) == [span(596, 607)]
}

test "warmth that lasts over an hour and a half isn't a door" {
  var values = wave(12, 40)
  values.replace_range(50, 67, List.filled(17, 90))
  expect find(series(values)) == [span(245, 335)]
  values[67] = 90
  expect find(series(values)) == []
}

test "a spike that the readings end in is a door only if it has just begun" {
  expect find(series(wave(12, 40) + [90, 80])) == [span(715, 725)]
  expect find(series(wave(12, 40) + [90, 90, 90, 90, 90])) == []
}

test "one opening is counted once, however many thermometers saw it" {
  expect merged([span(100, 120), span(5, 40), span(0, 30)]) == [span(0, 40), span(100, 120)]
}

test "no spike lasts too long" (values: List<i8>) {
  spikes = find(series(values.map(value => Int(value))))
  expect spikes.all(spike => 0 < spike.length() <= 90 * minute)
}

test "a door's jump is at least half a degree" {
  level = List.filled(72, 41)
  expect find(series(level + [46] + level)) == [span(355, 365)]
  expect find(series(level + [45] + level)) == []
}

test "a door's jump is twice as steep as the fridge's own" {
  // This fridge warms by 0.6 degrees from one reading to the next.
  var values = wave(12, 10).map(value => 3 * value)
  values[49] = values[48] + 12
  expect find(series(values)) == [span(240, 250)]
  values[49] -= 1
  expect find(series(values)) == []
}

test "missed readings never make a door of the fridge's own warming" (gaps: List<(u8, u8)>) {
  // One cycle goes higher than the rest, but no faster.
  var values = wave(24, 40)
  values.replace_range(144, 157, List.filled_by(13, i => 64 - 2 * (i - 6).abs()))
  var readings = series(values)
  for (start, length) in gaps {
    from = 5 * (132 + Int(start % 36))
    readings.retain(it => not (at(from) < it.at <= at(from + 5 * Int(length % 12))))
  }

  expect find(readings) == []
}

test "a door is still found if the first readings of its jump were missed" {
  var values = wave(12, 40)
  values.replace_range(50, 56, [70, 90, 95, 80, 60, 50])
  expect find(series(values).filter(it => not (at(245) < it.at < at(260)))) == [span(245, 275)]
}

test "a door that's opened again as soon as the shelf is back to normal is another opening" {
  // The second comes two minutes after the first is over, and each lasts an hour.
  opening = List.filled_by(60, i => 100 - i)
  values = List.filled(600, 40) + opening + [40, 40] + opening + List.filled(600, 40)
  readings = List.filled_by(values.size, i => Reading { at: at(i), temperature: tenths(values[i]) })
  expect find(readings) == [span(595, 660), span(660, 722)]
}

table Logger       | step: Int {
  half_celsius     | degree / 2
  whole_celsius    | degree
  whole_fahrenheit | Scale.fahrenheit.per_degree
}

// The fridge stays at one level for so many readings, and then goes up or down by a step.
data Hold { readings: u8, then_rises: Bool }
type Holds = List<Hold> where it.size <= 60

fn walk(holds: [Hold], step: Int, minutes_apart: Int) -> List<Reading> {
  var readings = List<Reading>(), level = 5
  for hold in holds {
    for _ in 0..=hold.readings % 48 {
      readings.push(Reading { at: at(minutes_apart * readings.size), temperature: level * step })
    }

    level += if hold.then_rises { 1 } else { -1 }
  }

  readings
}

test "however a fridge wanders, a step at a time, the door wasn't opened" (
  holds: Holds,
  logger: Logger,
) {
  expect find(walk(holds, logger.step, each(5, 10, 30))) == []
}

test "in such a log, a jump of two steps or more is the door" (logger: Logger, more: u8) {
  // Its cycles take twelve hours, and the door is opened at the top of the third.
  cycle = List.filled_by(4, i => Hold { readings: 35, then_rises: i < 2 })
  var readings = walk(cycle.repeat(4), logger.step, 5)
  readings[2 * 144 + 80].temperature += (2 + Int(more % 20)) * logger.step
  expect find(readings) == [span(1835, 1845)]
}

test "a reading that was typed in by hand doesn't hide that a logger reads in halves" {
  var values = [50, 55, 60, 55].list().repeat(8).flat_map(value => List.filled(36, value))
  values[40] = 53
  values[36 * 6 + 30] = 65
  expect find(series(values)) == []
}
