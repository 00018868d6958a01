import ./helpers { at, series, span, tenths }

// From 0 to 10 °C, so a reading of 4.0 is drawn at a height of 60.
fn frame(from: Int, to: Int) -> Frame {
  Frame { across: Axis.of_time(span(from, to)), up: Axis { low: 0, high: tenths(100) } }
}

test "a line goes through each reading, and breaks at a gap" {
  var readings = series([40, 50, 0, 0, 30])
  readings.remove_range(2, 4)
  expect frame(0, 20).trace(readings, 600) == "M0.0 60.0L250.0 50.0h0M1000.0 70.0h0"
}

test "a line reaches the edges of the frame" {
  expect frame(6, 8).trace(series([0, 40, 50, 0]), 600) == "M-500.0 60.0L2000.0 50.0h0"
}

test "zooming out never hides a dip or a spike" {
  var values = List.filled(20_000, 50)
  (values[7001], values[7002]) = (11, 93)
  path = frame(0, 100_000).trace(series(values), 600)
  expect path.contains(" 89.0") and path.contains(" 7.0")
  expect path.split('L').list().size <= 2002
}

test "boxes stop at the edge of the frame" {
  expect frame(10, 20).boxes([span(0, 5), span(5, 15)]) == "M0.0 0H500.0V100H0.0Z"
}

test "ticks fall on round numbers" {
  axis = Axis { low: tenths(-5), high: tenths(75) }
  expect degree_ticks(axis, :celsius, 5).map(it => it.label) == ["0°", "2°", "4°", "6°"]
  expect degree_ticks(axis, :fahrenheit, 5)[0] == Tick { value: 1500, label: "35°" }
  labels = clock_ticks(Axis.of_time(span(-70, 250))).map(it => it.label)
  expect labels == ["23:00", "Mon 2 Nov", "01:00", "02:00", "03:00", "04:00"]
}
