import ../helpers { area_of, corner_lot, plain_lot_with, reviewed }

test "a course that's perpendicular to a street, or leaves a curve, keeps its bearing" {
  way = each("perpendicular to Elm Street", "leaving the aforesaid curve")
  expect area_of(plain_lot_with("{way}, North 120 feet")) == "9,600 sq ft"
}

test "a course doesn't take the bearing of a wall that it's adjacent to" {
  found = reviewed(plain_lot_with("North adjacent to a wall which bears N 10 E, 120 feet"))
  expect found.description.calls[0].problem() == :two_directions
}

test "a course that's adjacent or contiguous to a curve is that curve" {
  curve = "{each("adjacent", "contiguous")} to a curve to the right, R=25', CB=N 45 E 35.36'"
  expect area_of(corner_lot(curve)) == "9,866 sq ft"
}
