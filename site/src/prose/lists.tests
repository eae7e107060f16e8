import ./description
import ../helpers { drawn, expect_drawn }

test "a direction after a colon may be the same course's, unlike one after a semicolon" {
  expect_drawn("thence North along the wall: N 2 E 120 feet", ["N 2 E 120"])
  expect drawn("thence North along the wall; N 2 E 120 feet") == [none, "N 2 E 120"]
}

test "an item after a colon can open by going along a curve" {
  text = "Beginning at a pin as follows: along a curve, N 45 E 35 feet"
  expect drawn(text) == [none]
  expect_drawn(text.replace(":", ""), ["N 45 E 35"])
}

test "a unit just after an item's semicolon is taken for the end of its length" {
  text = "30; feet N 10 E\n40 feet S 80 E"
  expect description.read(text).calls[0].problem() == :length_first
}
