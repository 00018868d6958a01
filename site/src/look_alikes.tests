test "each respelling is paired with the first way that it was written" {
  expect pairs(["4 ℃", "5", "4", "eco", "four"]) == [("4 ℃", "4"), ("4 ℃", "four")]
  expect pairs(["*", "**", "min", "max", "3", "3+", "3-4", "3-5"]) == []
}

test "no setting makes it panic" (settings: List<Text>) { _ = pairs(settings) }
