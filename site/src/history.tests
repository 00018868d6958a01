test "changes apply from their own time on, in whatever order they were noted" {
  var dial = History.new(3)
  dial.add(200, 5)
  dial.add(100, 4)
  expect [99, 100, 199, 200].map(at => dial.value_at(at)) == [3, 4, 4, 5]

  dial.remove(100)
  expect [100, 200].map(at => dial.value_at(at)) == [3, 5]
}

test "a second change at the same time is refused" {
  var dial = History.new(3)
  expect dial.add(100, 4)
  expect not dial.add(100, 5)
  expect dial.value_at(100) == 4
}
