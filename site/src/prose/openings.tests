import ../helpers { area_in, area_of, drawn, plain_lot, reviewed }

test "Commence opens a description that has ties, and Start one that has an offset" {
  (opening, ties) = each(
    ("Commence at a bound; thence East 500 feet to the point of beginning", 1),
    ("Start at a point North 100 feet and East 50 feet from the SW corner", 0),
  )
  found = reviewed(plain_lot.replace("Beginning at a pin", opening))
  expect (found.description.ties.size, found.description.calls.size) == (ties, 4)
  expect area_in(found) == "9,600 sq ft"
}

test "each rule knows its own words for opening a description" {
  (opening, has_offset, opens_list, opens_second, has_ties) = each(
    ("Commencing at", true, true, true, true),
    ("Beginning at", true, true, true, false),
    ("Beginning on", true, true, false, false),
    ("Starting at", true, true, false, false),
    ("Commence at", true, false, false, true),
    ("Begin at", true, false, false, false),
    ("Start at", true, false, false, false),
    ("From", true, false, false, false),
    ("Commenced at", false, false, false, true),
  )
  offset = "{opening} a point North 100 feet and East 50 feet from the corner"
  expect (area_of(plain_lot.replace("Beginning at a pin", offset)) is not none) == has_offset
  expect (drawn("{opening} a pin east of the road 5 feet\nNorth 9 feet").size == 1) == opens_list

  second = reviewed("{plain_lot} {opening} a pipe; thence North 9 feet")
  expect (second.status is :two_parcels) == opens_second
  tied = "{opening} an oak; thence East 7 feet to the point of beginning; thence North 9 feet"
  expect (reviewed(tied).description.ties.size == 1) == has_ties
}
