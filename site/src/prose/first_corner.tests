import ../helpers { area_in, plain_lot, reviewed }

fn expect_plain_lot(text: Str) {
  found = reviewed(text)
  expect (text, found.description.ties.size, found.description.calls.size, area_in(found))
    == (text, 0, 4, some("9,600 sq ft"))
}

test "the offset that places the first corner is no course" {
  offset = each(
    "North 100 feet and East 50 feet from the SW corner of Section 12",
    "located North 10 degrees East 200 feet and East 50 feet from the corner",
    "N 10 E 100 feet, more or less, from the SW corner",
    "N 10 E 100 feet along the section line from the SW corner",
  )
  expect_plain_lot(plain_lot.replace("a pin", "a point {offset}"))
}

test "a list's line that comes to its length by way of an offset is still a course" {
  (first, second) = each(
    ("N 0 E, 5 feet from the wall, along Main Street East, 50 feet wide, 120 feet", "East 80 feet"),
    ("North 120 feet", "East, 25 feet from the wall, 80 feet"),
  )
  expect_plain_lot("Beginning at a pin,\n{first},\n{second},\nSouth 120 feet,\nWest 80 feet")
}

test "an offset doesn't lend its bearing to the first course" {
  opening = "a point which is North 9 feet and S 80 E along the line 50 feet from the corner"
  expect_plain_lot(plain_lot.replace("a pin; thence", "{opening} and running"))
}

test "a first course with no thence is still a course, though it has a from" {
  way = each(" and running", ",")
  expect_plain_lot(
    plain_lot.replace("; thence North 120 feet", "{way} North 120 feet to a pin 5 feet from an oak")
  )
  expect_plain_lot(
    "Beginning at a pin\nNorth 120 feet\nEast 80 feet to a pin 5 feet from an oak\nSouth 120 feet\nWest 80 feet"
  )
}
