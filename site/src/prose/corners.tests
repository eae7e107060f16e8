import ../helpers { area_of, corner_lot, expect_drawn, expect_refused, plain_lot_with, reviewed }

test "a course that's perpendicular to a street, or leaves a curve, keeps its bearing" {
  way = each("perpendicular to Elm Street", "leaving the aforesaid curve")
  expect area_of(plain_lot_with("{way}, North 120 feet")) == "9,600 sq ft"
}

test "a course doesn't take the bearing of a wall that it's adjacent to" {
  found = reviewed(plain_lot_with("North adjacent to a wall which bears N 10 E, 120 feet"))
  expect found.description.calls[0].problem() == :two_directions
}

test "a course that's adjacent or contiguous to a curve is that curve" {
  curve = "{each("adjacent", "contiguous")} to a curve to the right, R=25', CB=N 45 E 35.36'"
  expect area_of(corner_lot(curve)) == "9,866 sq ft"
}

test "only a parallel course takes the bearing of what its to names" {
  text = "thence northerly # to a wall which bears N 2 E 120 feet"
  expect_drawn(text.replace("#", "parallel"), ["N 2 E 120"])
  expect_refused(text.replace("#", each("adjacent", "perpendicular", "next", "tangent")))
}

test "an offset places the corner after any to but a parallel, square or adjacent one" {
  text = "thence # to the road N 10 E 12 feet from an oak, 120 feet"
  way = each("parallel", "adjacent", "perpendicular", "at right angles")
  expect_drawn(text.replace("#", way), ["N 10 E 120"])
  expect_refused(text.replace("#", each("next", "contiguous", "tangent")))
}

test "after a course's length, any to ends the words that could name its own curve" {
  expect_drawn("thence N 42 E 120 feet parallel to the chord", ["N 42 E 120"])
  expect_refused("thence parallel to the chord, N 42 E 120 feet")
}
