import ../helpers { plain_lot }
import ../review { Review }

fn expect_plain_lot(text: Str) {
  found = Review(text, 30_480)
  area = if found.status is :closed(it) { some(found.system.area(it)) } else { none }
  expect (text, found.description.ties.size, found.description.calls.size, area)
    == (text, 0, 4, some("9,600 sq ft"))
}

test "the offset that places the first corner is no course" {
  offset = each(
    "North 100 feet and East 50 feet from the SW corner of Section 12",
    "located North 10 degrees East 200 feet and East 50 feet from the corner",
    "N 10 E 100 feet, more or less, from the SW corner",
    "N 10 E 100 feet along the section line from the SW corner",
  )
  expect_plain_lot(plain_lot.replace("a pin", "a point {offset}"))
}

test "a first course with no thence is still a course, though it has a from" {
  way = each(" and running", ",")
  expect_plain_lot(
    plain_lot.replace("; thence North 120 feet", "{way} North 120 feet to a pin 5 feet from an oak")
  )
  expect_plain_lot(
    "Beginning at a pin\nNorth 120 feet\nEast 80 feet to a pin 5 feet from an oak\nSouth 120 feet\nWest 80 feet"
  )
}
