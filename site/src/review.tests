// Whole descriptions, and the figures that are given for them.
import ./closing
import ./helpers { area_in, area_of, gap_in, plain_lot_with, reviewed, tenth_of_a_foot }
import ./prose/corrections

test "a triangle that begins at a sharp corner has an area" {
  text = "Beginning at a pin; thence S 16°16' W 612.87 feet; thence N 55°09' E 247.39 feet; thence N 4°01' W 448.10 feet to the point of beginning."
  expect gap_in(reviewed(text)) == "0.05 ft"
  expect area_of(text) == "47,588 sq ft"
}

// These cut the first course 0.83 and 1.23 feet from the start.
test "the last course may cut the first up to ten times the tolerance from the start" {
  first = "Beginning at a pin; thence North 100 feet; thence East"
  near = `6 feet; thence S 3°27'44" W 100.18 feet to the point of beginning.`
  far = `4 feet; thence S 2°19'09" W 100.08 feet to the point of beginning.`
  expect area_of("{first} {near}") == "300 sq ft"
  expect reviewed("{first} {far}").status is :crossed(_)
}

test "a boundary that ends at its starting point or its point of commencement is finished" {
  (opening, ending) = each(("Commencing", "point of commencement"), ("Starting", "starting point"))
  text = plain_lot_with("North 210 feet")
    .replace("Beginning", opening)
    .replace("point of beginning", ending)
  found = reviewed(text)
  expect found.status is :misses and gap_in(found) == "90.00 ft"
  best = corrections.find(text, tenth_of_a_foot)[0]
  expect (best.changed.of(text), best.replacement) == ("210", "120")
  expect closing.propose(text, found, tenth_of_a_foot) is none
}

test "102 for 12 is an extra digit" {
  text = plain_lot_with("North 102 feet").replace("South 120", "South 12")
  best = corrections.find(text, tenth_of_a_foot)[0]
  expect (best.changed.of(text), best.replacement, best.slip) == ("102", "12", :extra_digit)
}

test "a lot whose courses are in four old units has its area in square feet and acres" {
  found = reviewed(
    "Beginning at a pin; thence North 8 perches; thence East 2 chains 50 lks; thence South 44 yds; thence West 10 poles to the point of beginning."
  )
  expect area_in(found) == "21,780 sq ft"
  expect found.status is :closed(area) and found.system.plots(area) == "0.500 acres"
}

test "the area is in square meters only if over half of the courses are in meters" {
  (east, area) = each(("25 metres", "1,000.0 sq m"), ("82.02 feet", "10,764 sq ft"))
  expect area_of(
    "Beginning at a pin; thence North 40 metres; thence East {east}; thence South 40 metres; thence West 82.02 feet to the point of beginning."
  ) == area
}

fn balanced_area(courses: Str) -> Text? {
  found =
    Review("Beginning at a pin; thence {courses} to the point of beginning.", 50 * tenth_of_a_foot)
  expect found.status is :closed(_)
  found.system.area(try found.balance()?.square_meters)
}

// The corners enclose 9,998.05 square feet, and the segment has 1,426.99.
test "a balanced area has a curve's segment added or taken away, at its unbalanced size" {
  (side, expected) = each(("right", "11,425 sq ft"), ("left", "8,571 sq ft"))
  bend = "along a curve to the {side}, radius 70.7107 feet, delta 90°, chord bearing East"
  expect balanced_area("North 102 ft; thence {bend}; thence South 98 ft; thence West 100 ft")
    == expected
}

test "two courses have a balanced area if one is a curve" {
  bend = "along a curve to the right, radius 50 feet, delta 180°, chord bearing East"
  expect balanced_area("{bend}; thence West 96 ft") == "3,927 sq ft"
}

test "there's no balanced area if balancing pushes an arc across a course, though not its chord" {
  (depth, has_area) = each(("89.5", false), ("87.5", true))
  notch = "West {depth} ft; thence along a curve to the left, radius 10 feet, delta 180°; thence East {depth} ft"
  found = balanced_area(
    "North 100 ft; thence East 100 ft; thence South 40 ft; thence {notch}; thence South 40 ft; thence West 96 ft"
  )
  expect (found is not none) == has_area
}
