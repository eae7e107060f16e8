import ../helpers { area_of, expect_drawn, expect_refused, plain_lot_with, reviewed }

test "a length in words with a figure on each side of its unit has to agree with both" {
  expect area_of(plain_lot_with("North one hundred twenty (120) feet [120']")) == "9,600 sq ft"
  figures = each("(120) feet (210')", "(210) feet (120')")
  found = reviewed(plain_lot_with("North one hundred twenty {figures}"))
  expect found.description.calls[0].problem() == :unclear_number
}

test "words that disagree with a round figure may still be a piece of the length after them" {
  expect_refused("thence N 42 E along the wall two hundred (300) and 50 feet")
  expect_drawn("thence N 42 E along Lot two (3) and 50 feet", ["N 42 E 50"])
}
