import ../helpers { area_in, plain_lot, reviewed }

test "Commence opens a description that has ties, and Start one that has an offset" {
  (opening, ties) = each(
    ("Commence at a bound; thence East 500 feet to the point of beginning", 1),
    ("Start at a point North 100 feet and East 50 feet from the SW corner", 0),
  )
  found = reviewed(plain_lot.replace("Beginning at a pin", opening))
  expect (found.description.ties.size, found.description.calls.size) == (ties, 4)
  expect area_in(found) == "9,600 sq ft"
}
