import json
import ./helpers { at, iced, tenths, thermometer, trial_of }
import ./trial { Trial }

fn red_and_blue() -> Trial {
  trial_of([thermometer("Red", :top, [50]), thermometer("Blue", :top, [54])])
}

test "an ice reading may be up to 2 °C from freezing" {
  sign = each(1, -1)
  expect in_ice(tenths(20 * sign)) == :ice(tenths(20 * sign))
  expect in_ice(tenths(21 * sign)) fails Refusal.far_from_freezing
}

test "a thermometer has one check, which corrects it alone" {
  var fridge = red_and_blue()
  fridge.add_check("Blue", in_ice(tenths(7)))
  expect fridge.add_check("Blue", in_ice(0)) fails Refusal.already_checked("Blue")
  expect fridge.add_check("Green", in_ice(0)) fails Refusal.gone("Green")
  expect ["Red", "Blue"].map(name => fridge.checks.correction(name)) == [0, tenths(-7)]

  fridge.remove_check("Blue")
  expect fridge == red_and_blue()
}

test "a check doesn't pass to a new thermometer of the same name" {
  var fridge = red_and_blue()
  fridge.add_check("Blue", in_ice(tenths(7)))
  fridge.remove_thermometer("Blue")
  fridge.add_thermometer(thermometer("Blue", :top, [54]))
  expect fridge == red_and_blue()
}

test "a trial that was saved before there were checks opens with none" {
  saved = `{"thermometers":[{"name":"Red","readings":[{"at":1793577600,"t":4500}],`
    + `"place":{"first":"top","changes":[]}}],"dial":{"first":"3","changes":[]},`
    + `"limits":{"lower":2700,"upper":6300},"scale":"celsius"}`
  expect json.try_decode<Trial>(saved) == trial_of([thermometer("Red", :top, [50])])
}

fn beside(other: Str, difference: Int) -> Check {
  :beside(SideBySide { other, from: at(0), to: at(600), difference: tenths(difference) })
}

test "a side-by-side correction follows the other's ice-water check, whenever that's made" {
  var fridge = red_and_blue()
  fridge.add_check("Blue", beside("Red", -4))
  expect fridge.checks.correction("Blue") == tenths(-4)
  fridge = iced(fridge, "Red", -3)
  expect ["Red", "Blue"].map(name => fridge.checks.correction(name)) == [tenths(3), tenths(-1)]
  fridge.remove_check("Red")
  expect fridge.checks.correction("Blue") == tenths(-4)
}

test "there are no chains" {
  var fridge = red_and_blue()
  fridge.add_thermometer(thermometer("Green", :top, [50]))
  fridge.add_check("Blue", beside("Red", -4))
  before = copy fridge
  expect fridge.add_check("Green", beside("Blue", 0)) fails Refusal.other_is_beside("Blue")
  expect fridge.add_check("Red", beside("Green", 0)) fails Refusal.relied_on("Red")
  expect fridge.add_check("Green", beside("Green", 0)) fails Refusal.no_other
  expect fridge.add_check("Green", beside("Pink", 0)) fails Refusal.gone("Pink")
  expect fridge == before

  fridge.remove_check("Blue")
  fridge.add_check("Red", beside("Green", 0))
}

test "a saved trial with a chain, or a check of over 2 °C, can't be read" {
  var fridge = red_and_blue()
  fridge.add_check("Blue", beside("Red", -4))
  saved = json.encode(fridge)
  expect json.try_decode<Trial>(saved) == fridge
  expect json.try_decode<Trial>(saved.replace(`"other":"Red"`, `"other":"Blue"`)) is none
  expect json.try_decode<Trial>(saved.replace("-360", "-1801")) is none
}

test "a correction outlasts the other, and a new thermometer of that name doesn't change it" {
  (was_iced, correction) = each((true, -1), (false, -4))
  var fridge = red_and_blue()
  fridge.add_check("Blue", beside("Red", -4))
  if was_iced { fridge = iced(fridge, "Red", -3) }
  fridge.remove_thermometer("Red")
  expect fridge.checks.correction("Blue") == tenths(correction)

  for name in ["Red", "Green"] { fridge.add_thermometer(thermometer(name, :top, [50])) }
  fridge.add_check("Red", each(in_ice(tenths(9)), beside("Green", 9)))
  expect fridge.checks.correction("Blue") == tenths(correction)
  fridge.remove_thermometer("Red")
  expect fridge.checks.correction("Blue") == tenths(correction)
}
