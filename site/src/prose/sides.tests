import ./corrections
import ./phrase { Reading }
import ../helpers {
  corner_lot, expect_corner_lot, expect_curve_refused, gap_and_area, problems, reviewed,
  tenth_of_a_foot,
}
import ../survey/course { Course }

const concave = "concave southeasterly having a radius of 25 feet, a central angle of 90° and a chord bearing N 45 E"

test "a place that's called the left doesn't turn a curve" {
  place = each(
    "the left margin of Elm Street",
    "the left right-of-way line of Route 1",
    "the left descending bank of Mill Creek",
    "a point where the road turns to the left",
  )
  expect_corner_lot("along a curve {concave} to {place}")
  side = each("to the right", "concave southeasterly")
  expect_corner_lot(
    "along a curve {side} having a radius of 25 feet and a central angle of 90° to {place}"
  )
}

// Each has "left" or "right" in place of the #.
const places: List<Str> = [
  "the # margin of Elm Street",
  "the #\nmargin of Elm Street",
  "the #-hand abutment",
  "the # right of way line",
  "the # R/W line",
  "the # descending bank",
  "the # or north bank",
  "the # westerly line of Lot 5",
  "the # wing wall",
  "the # landing",
  "the # of the gate",
  "a gate on the lane to the #",
  "a pin where the road turns to the #",
]

test "naming the place where a curve ends changes no course, gap, area or correction" {
  set_time_limit(120s)
  place = each(places).replace("#", each("left", "right"))
  for side in ["to the right", "to the left", "concave easterly", "concave westerly", ""] {
    for bearing in ["", ", chord bearing N 45 E"] {
      for curve in [
        "along a curve {side} having a radius of 25 feet and a delta of 90°{bearing} to #",
        "along a curve {side} to #, radius 25 feet, delta 90°{bearing}",
      ] {
        (named, plain) =
          (corner_lot(curve.replace("#", place)), corner_lot(curve.replace("#", "a pin")))
        expect (named, all_found(named)) == (named, all_found(plain))
      }
    }
  }
}

// Each course, and each correction as the words that it replaces and what it puts there.
fn all_found(text: Str) -> (List<Reading<Course>>, List<(Text, Text)>) {
  offered = corrections.find(text, tenth_of_a_foot)
  (
    reviewed(text).description.calls.map(it => it.reading),
    offered.map(it => (Text(it.changed.of(text)), it.replacement)),
  )
}

test "a side is still the curve's, whatever goes on from it" {
  rest = each(
    "having a radius of 25 feet, delta 90°",
    "whose radius is 25 feet, delta 90°",
    "that has a radius of 25 feet, delta 90°",
    "containing a central angle of 90°, radius 25 feet",
    "subtended by a central angle of 90°, radius 25 feet",
    "consisting of a radius of 25 feet, delta 90°",
    "of 25 foot radius, delta 90°",
    "northeasterly 39.27 feet, radius 25 feet",
    "tangent to the last course, radius 25 feet, delta 90°",
    "concave southeasterly, radius 25 feet, delta 90°",
    "following Elm Street, radius 25 feet, delta 90°",
    "central angle 90°, radius 25 feet",
    "length 39.27 feet, radius 25 feet",
    "R=25' L=39.27'",
    "D=90° R=25'",
    "\nRadius: 25 feet\nDelta: 90°",
    ". Said curve has a radius of 25 feet and a delta of 90°",
  )
  expect_corner_lot("along a {each("curve to the right", "line curving right")} {rest}")
}

test "a curve with a chord bearing is refused if its side and its concavity disagree" {
  expect_curve_refused("along a curve to the left, {concave}", :flawed(:against_concavity))
  (side, facing, area) = each(
    ("right", "southeasterly", "9,866"),
    ("right", "southerly", "9,866"),
    ("left", "northwesterly", "9,509"),
  )
  curve = "along a curve to the {side}, {concave.replace("southeasterly", facing)}"
  expect gap_and_area(corner_lot(curve)) == "0.00 ft, {area} sq ft"
}

const facings: List<Str> = [
  "northerly", "northeasterly", "easterly", "southeasterly", "southerly", "southwesterly",
  "westerly", "northwesterly",
]

test "a curve with a chord bearing is drawn unless it would bend away from a concavity" {
  set_time_limit(120s)
  (chord, degrees) = each(("N 45 E", 45), ("due North", 0), ("S 1 E", 179), ("N 46 W", 314))
  (side, to_center) = each(("left", -90), ("right", 90))
  here = each(0..8)
  for at_corner in 0..8 {
    text = "thence North 9 feet to a curve concave {facings[at_corner]}; thence along said curve to the {side}, concave {facings[here]}, radius 25 feet, delta 90°, chord bearing {chord}"
    is_sound =
      [here, at_corner].all(it => F64(45 * it - degrees - to_center).to_radians().cos() > -1e-9)
    expect (text, problems(text)[1] is none) == (text, is_sound)
  }
}
