import ../helpers { expect_drawn, expect_refused }

test "a witness tree's name begins as a new thing's does, and not as one that's known" {
  text = "thence North 50 feet to a pin witnessed by an oak N 10 E 12 feet, and # wall East 70 feet"
  expect_drawn(text.replace("#", each("a", "the", "said", "another", "Smith's")), ["due North 50"])
  expect_drawn(text.replace("#", each("this", "aforesaid")), ["due North 50", "due East 70"])
}

test "a curve's name begins as a known thing's does, and not as a new one's" {
  text = "thence leaving # curve, North 120 feet"
  expect_drawn(text.replace("#", each("a", "the", "said", "this", "aforesaid")), ["due North 120"])
  expect_refused(text.replace("#", each("another", "Smith's")))
}
