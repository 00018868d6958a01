import ./helpers { span }

test "what's under the pointer stays under it" {
  whole = span(0, 1000)
  expect moved(whole, whole, 0.2, 0.2, 2.0) == span(100, 600)
  expect moved(span(100, 600), whole, 0.5, 0.3, 1.0) == span(200, 700)
}

test "zooming and panning stop at their limits" {
  whole = span(0, 1000)
  expect moved(span(100, 160), whole, 0.5, 0.5, 2.0) == span(100, 160)
  expect moved(span(100, 600), whole, 0.0, 0.9, 1.0) == span(0, 500)
  expect moved(span(100, 600), whole, 0.5, 0.5, 0.0) == whole
}
