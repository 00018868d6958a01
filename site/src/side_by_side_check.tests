import random
import ./helpers { at, blue_follows_red, iced, leaving_out, logger, span, tenths, trial_of }
import ./notes

// In tenths of a degree, from one minute of the week to another.
fn blue_beside_red(fridge: Trial, from: Int, to: Int) -> Int {
  compare(fridge, "Blue", "Red", span(from, to)).difference / 90
}

test "the pairs must span three hours once both have settled, and both ends are included" {
  fridge = blue_follows_red([4])
  expect blue_beside_red(fridge, 0, 361) fails Refusal.too_short(at(182), at(357))
  expect blue_beside_red(fridge, 0, 362) == -4
  expect blue_beside_red(fridge, 183, 362) fails Refusal.too_short(at(187), at(362))
  expect blue_beside_red(fridge, 182, 362) == -4
  expect blue_beside_red(fridge, 362, 0) fails Refusal.backwards
}

test "they must have been together in the fridge, at one setting, to the last minute" {
  var fridge = blue_follows_red([4])
  expect blue_beside_red(fridge, 0, 1439) == -4
  expect blue_beside_red(fridge, 0, each(1440, 1500)) fails Refusal.moved("Blue", at(1440))
  expect compare(fridge, "Red", "Blue", span(0, 1440)) fails Refusal.moved("Blue", at(1440))
  expect blue_beside_red(fridge, 1440, 2000) fails Refusal.apart(at(1440))

  fridge.dial.add(at(600), "3")
  fridge.dial.add(at(700), "4")
  fridge.dial.add(at(701), "3")
  expect blue_beside_red(fridge, 0, 699) == -4
  expect blue_beside_red(fridge, 0, 1439) fails Refusal.turned(at(700))

  for name in ["Red", "Blue"] { notes.set_first_place(edit fridge, name, :outside) }
  expect blue_beside_red(fridge, 0, 699) fails Refusal.outside(at(0))
}

test "a half goes to the lower number, and over 2 °C is refused" {
  expect blue_beside_red(blue_follows_red([4, 5]), 0, 1439) == -5
  expect blue_beside_red(blue_follows_red([-4, -5]), 0, 1439) == 4
  sign = each(1, -1)
  expect blue_beside_red(blue_follows_red([20 * sign]), 0, 1439) == -20 * sign
  expect blue_beside_red(blue_follows_red([21 * sign]), 0, 1439) fails Refusal.too_different(
    tenths(-21 * sign)
  )
}

test "it goes by the other's readings as logged" {
  expect blue_beside_red(iced(blue_follows_red([4]), "Red", -3), 0, 1439) == -4
}

test "readings that are left out are skipped, and so is the settling after them" {
  // Blue is 1.5 degrees further out from 10:00 to 14:55.
  offsets = List.filled_by(288, i => if 120 <= i < 180 { 19 } else { 4 })
  expect blue_beside_red(blue_follows_red(offsets), 0, 1439) == -8

  fridge = leaving_out(blue_follows_red(offsets), 600, 719)
  expect blue_beside_red(fridge, 0, 1439) == -4
  expect blue_beside_red(fridge, 600, 901) fails Refusal.too_few_pairs(0)
}

// Each is a minute of the week and a temperature in tenths.
fn both_on_top(blue: [(Int, Int)], red: [(Int, Int)]) -> Trial {
  trial_of([("Blue", blue), ("Red", red)].map(((name, log)) => {
    logger(name, :top, log.map(it => Reading { at: at(it.0), temperature: tenths(it.1) }))
  }))
}

// Its first reading is at midnight, so it has settled by the rest, which are 20 minutes apart.
fn sparse(first: Int, count: Int, value: Int) -> List<(Int, Int)> {
  [(0, 90)] + List.filled_by(count, i => (first + 20 * i, value))
}

test "it takes 24 pairs, each within five minutes" {
  blue = sparse(200, 24, 50)
  expect blue_beside_red(both_on_top(blue, sparse(each(195, 205), 24, 53)), 0, 999) == 3
  expect blue_beside_red(
    both_on_top(blue, sparse(200, 23, 53)),
    0,
    999,
  ) fails Refusal.too_few_pairs(23)
  expect blue_beside_red(
    both_on_top(blue, sparse(each(194, 206), 24, 53)),
    0,
    999,
  ) fails Refusal.too_few_pairs(0)
}

test "a tie goes to the other's earlier reading, and then to its colder" {
  red = sparse(198, 24, 53) + sparse(198, 24, 55) + sparse(202, 24, 51)
  expect blue_beside_red(both_on_top(sparse(200, 24, 50), red), 0, 999) == 3
}

// Follows README.md's rule, for two that lay together and were last disturbed at `turn`.
fn plain_difference(blue: [Reading], red: [Reading], turn: Int, during: Span) -> Int? {
  [own, others] = [blue, red].map(log => {
    since = log.filter(it => it.at >= turn)
    since.filter(it => it.at >= since[0].at + 10_800 and during.from <= it.at <= during.to)
  }) else panic("there are two")

  var times = List<Int>(), total = 0
  for reading in own {
    other = others.min_by(it => ((it.at - reading.at).abs(), it.at)) else continue
    if (other.at - reading.at).abs() > 300 { continue }
    times.push(reading.at)
    total += other.temperature - reading.temperature
  }

  if times.size < 24 or times[times.size - 1] - times[0] < 10_800 { return none }
  candidates = List.filled_by(201, i => i - 100)
  best = try candidates.min_by(it => (90 * it * times.size - total).abs())
  if best.abs() > 20 { none } else { best }
}

// Some of its readings share a minute, and some are too far from the next to be paired.
fn uneven(edit rng: random.Rng, base: Int) -> List<(Int, Int)> {
  var minutes = 0
  List.filled_by(120, _ => {
    minutes += rng.below(14)
    (minutes, base + rng.below(40))
  })
}

test "uneven logs give what a plain working-out does" {
  var rng = random.new(1), accepted = 0
  for _ in 0..300 {
    base = 5 + rng.below(50)
    var fridge = both_on_top(uneven(edit rng, 30), uneven(edit rng, base))
    turn = rng.below(120)
    fridge.dial.add(at(turn), "4")
    (from, to) = (turn + rng.below(250), 400 + rng.below(500))

    found: Int? = blue_beside_red(fridge, from, to) catch _ { none }
    (blue, red) = (fridge.thermometers[0].readings, fridge.thermometers[1].readings)
    expect found == plain_difference(blue, red, at(turn), span(from, to))
    if found is not none { accepted += 1 }
  }

  // Both outcomes are well tried.
  expect 50 <= accepted <= 250
}
