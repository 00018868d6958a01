import json
import ./helpers { tenths, thermometer, trial_of }
import ./trial { Trial }

fn red_and_blue() -> Trial {
  trial_of([thermometer("Red", :top, [50]), thermometer("Blue", :top, [54])])
}

test "an ice reading may be up to 2 °C from freezing" {
  sign = each(1, -1)
  expect in_ice(tenths(20 * sign)) == :ice(tenths(20 * sign))
  expect in_ice(tenths(21 * sign)) fails Refusal.far_from_freezing
}

test "a thermometer has one check, which corrects it alone" {
  var fridge = red_and_blue()
  fridge.add_check("Blue", in_ice(tenths(7)))
  expect fridge.add_check("Blue", in_ice(0)) fails Refusal.already_checked("Blue")
  expect fridge.add_check("Green", in_ice(0)) fails Refusal.gone("Green")
  expect ["Red", "Blue"].map(name => fridge.checks.correction(name)) == [0, tenths(-7)]

  fridge.remove_check("Blue")
  expect fridge == red_and_blue()
}

test "a check doesn't pass to a new thermometer of the same name" {
  var fridge = red_and_blue()
  fridge.add_check("Blue", in_ice(tenths(7)))
  fridge.remove_thermometer("Blue")
  fridge.add_thermometer(thermometer("Blue", :top, [54]))
  expect fridge == red_and_blue()
}

test "a trial that was saved before there were checks opens with none" {
  saved = `{"thermometers":[{"name":"Red","readings":[{"at":1793577600,"t":4500}],`
    + `"place":{"first":"top","changes":[]}}],"dial":{"first":"3","changes":[]},`
    + `"limits":{"lower":2700,"upper":6300},"scale":"celsius"}`
  expect json.try_decode<Trial>(saved) == trial_of([thermometer("Red", :top, [50])])
}
