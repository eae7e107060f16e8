import ../helpers { area_of, corner_lot, expect_drawn, expect_refused }

test "a word that ends in ward gives a curve's concavity, but makes no offset" {
  facing = each("southeastward", "southeastwardly", "SEly")
  curve = "along a curve concave {facing} having a radius of 25 feet and a central angle of 90°"
  expect area_of(corner_lot(curve)) == "9,866 sq ft"
  expect_drawn("thence North 120 feet to a pin 25 feet southeasterly of an oak", ["due North 120"])
  expect_refused("thence North 120 feet to a pin 25 feet {facing} of an oak")
}

test "two compass words that are run together make an offset, but give no concavity" {
  expect_drawn("thence North 120 feet to a pin 25 feet northnw of an oak", ["due North 120"])
  expect concavity("northnw") is none
}
