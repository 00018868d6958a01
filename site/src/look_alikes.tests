test "each respelling is paired with the first way that it was written" {
  expect pairs(["4 ℃", "5", "4", "eco", "four"]) == [("4 ℃", "4"), ("4 ℃", "four")]
  expect pairs(["*", "**", "min", "max", "3", "3+", "3-4", "3-5"]) == []
}

test "a number is spelled one way and loses its usual scale, whatever marks were around it" {
  expect are_alike("4", DialSetting(each("04c", "4,0 celsius", "#4", "4 dial", "4\u{a0} degrees")))
  expect not are_alike("4", DialSetting(each("4f", "4 f", "4dial", "dial#4")))
}

test "no setting makes it panic" (settings: List<DialSetting>) { _ = pairs(settings) }
