import ./helpers { at, leaving_out, three_shelves }
import ./notes { Note }
import ./trial { Trial }

test "both minutes are included whole, and they may be the same" {
  last = each(10, 20)
  all = leaving_out(Trial(), 10, last).stretches
  expect [at(10) - 1, at(10), at(last) + 59, at(last + 1)].map(it => all.cover(it))
    == [false, true, true, false]
}

test "stretches are listed among the notes by their starts, and one that's given twice is kept once" {
  var fridge = three_shelves()
  for (from, to) in [(1900, 1950), (60, 2000), (60, 70), (1900, 1950)] {
    fridge = leaving_out(fridge, from, to)
  }

  expect notes.in_order(fridge) == [
    Note { at: at(60), deed: :left_out(at(2000)) },
    Note { at: at(60), deed: :left_out(at(70)) },
    Note { at: at(1800), deed: :turned("4") },
    Note { at: at(1900), deed: :left_out(at(1950)) },
  ]
}

test "one that ends before it starts is refused" {
  var fridge = three_shelves()
  expect not notes.add(edit fridge, Note { at: at(60), deed: :left_out(at(59)) })
  expect fridge == three_shelves()
}

test "removing one leaves another with the same start, and removing both leaves no trace" {
  var fridge = leaving_out(leaving_out(three_shelves(), 1800, 1810), 1800, 1900)
  notes.remove(edit fridge, Note { at: at(1800), deed: :left_out(at(1810)) })
  expect fridge == leaving_out(three_shelves(), 1800, 1900)
  notes.remove(edit fridge, Note { at: at(1800), deed: :left_out(at(1900)) })
  expect fridge == three_shelves()
}

test "a trial that was saved before there were stretches opens with none" {
  saved = json.encode(three_shelves()).replace(`,"stretches":{"all":[]}`, "")
  expect not saved.contains("stretches") and json.try_decode<Trial>(saved) == three_shelves()
}
