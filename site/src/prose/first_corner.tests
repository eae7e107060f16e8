import ../helpers { area_in, calls_in, closes_exactly, plain_lot, reviewed }

fn expect_plain_lot(text: Str) {
  found = reviewed(text)
  expect (text, found.description.ties.size, found.description.calls.size, area_in(found))
    == (text, 0, 4, some("9,600 sq ft"))
}

test "the offset that places the first corner is no course" {
  offset = each(
    "North 100 feet and East 50 feet from the SW corner of Section 12",
    "located North 10 degrees East 200 feet and East 50 feet from the corner",
    "N 10 E 100 feet, more or less, from the SW corner",
    "N 10 E 100 feet along the section line from the SW corner",
  )
  expect_plain_lot(plain_lot.replace("a pin", "a point {offset}"))
}

test "a list's line that comes to its length by way of an offset is still a course" {
  (first, second) = each(
    ("N 0 E, 5 feet from the wall, along Main Street East, 50 feet wide, 120 feet", "East 80 feet"),
    ("North 120 feet", "East, 25 feet from the wall, 80 feet"),
  )
  expect_plain_lot("Beginning at a pin,\n{first},\n{second},\nSouth 120 feet,\nWest 80 feet")
}

test "an offset doesn't lend its bearing to the first course" {
  opening = "a point which is North 9 feet and S 80 E along the line 50 feet from the corner"
  expect_plain_lot(plain_lot.replace("a pin; thence", "{opening} and running"))
}

test "a first course with no thence is still a course, though it has a from" {
  way = each(" and running", ",")
  expect_plain_lot(
    plain_lot.replace("; thence North 120 feet", "{way} North 120 feet to a pin 5 feet from an oak")
  )
  expect_plain_lot(
    "Beginning at a pin\nNorth 120 feet\nEast 80 feet to a pin 5 feet from an oak\nSouth 120 feet\nWest 80 feet"
  )
}

test "a first course with no thence isn't left out" {
  (first, meant) = each(
    ("North along the wall 30 feet", "due North 30"),
    ("on a bearing of N 95 E 30 feet", "refused"),
    ("northerly 30 feet", "no direction"),
  )
  expect calls_in("Beginning at a pin and running {first}; thence East 40 feet")
    == [meant, "due East 40"]
}

const square = "thence East 9 feet; thence South 9 feet; thence West 9 feet; thence North 9 feet"

test "a course that leaves the outline open isn't passed over to give an area" {
  set_time_limit(120s)
  course = each(
    "North 30 feet",
    "North along the wall 30 feet",
    "due North by the wall, 30 feet",
    "30 feet North",
    "northerly 30 feet",
    "Nroth 30 feet",
    "along the shore 30 feet",
    "on a bearing of N 5 E 30 feet",
    "on a line bearing N 95 E 30 feet",
  )
  text = each(
    "Beginning at a pin and running {course}; {square}",
    "Begin at a pin; run {course}; {square}",
    "{square}, and {course}",
    "{square}\n{course}",
  )
  expect not closes_exactly(text)
}

test "what's said of the first corner still isn't a course" {
  opening = each(
    "Beginning at a pin 50 feet along the road and running",
    "Beginning on a road 50 feet wide and running north and south;",
    "Beginning on a wall running north 5 feet from the road;",
    "Beginning at a pin 50 feet\nnorth from the church and 20 feet along the wall;",
    "Beginning at a pin that's found by going\nNorth along the road 50 feet;",
    "North Street lot\nBeginning at a pin 50 feet along the road;",
  )
  expect closes_exactly("{opening} {square}")
}
