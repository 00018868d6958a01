import ./helpers { tenths, thermometer, trial_of, wave }

fn typical_of(values: [Int]) -> Typical? {
  cycle_of(findings.gather(findings.stints_of(trial_of([thermometer("A", :top, values)])))[0])
}

test "the typical cycle has the shape of most, and one odd cycle only widens its band" {
  var values = wave(12, 40)
  values[96] = 54
  usual = typical_of(values) else panic("there are cycles")
  expect usual.length == 3600 and usual.reach() == (tenths(40), tenths(52))
  expect usual.points[1].median == tenths(40) + tenths(2) / 3
  expect usual.points[18] == Point { after: 1800, low: 4680, median: 4680, high: tenths(54) }
}

test "with no complete cycle there's no typical one" { expect typical_of(wave(4, 40)) is none }
