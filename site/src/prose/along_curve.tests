// The harm to rule out is a curve that's drawn as a straight line.
import ./description
import ../helpers {
  calls_in, drawn, expect_corner_lot, expect_curve_refused, expect_drawn, expect_refused,
  gap_and_area, problems,
}

test "a course that says in any of the four ways that it goes along a curve is refused" {
  text = each(
    "N 45 E 35 feet, a curved line, to a pin",
    "N 45 E 35 feet to a pin, following a curve",
    "along a curve, N 45 E 35 feet",
    "a chord, N 45 E 35 feet",
  )
  expect description.read(text).calls.map(it => it.problem()) == [:curve_without_thence]
  expect drawn(text.replace("curved", "ditch").replace("curve", "wall").replace("chord", "course"))
    != [none]
}

test "a curve with no thence is refused" {
  expect calls_in("North 9 feet\nN 42 E 30 feet along a curve to the left, radius 25 feet")
    == ["due North 9", "curve"]
}

test "a course that's curving, and has a plain bearing, is refused" {
  expect description.read("thence curving to the left N 42 E 120 feet").calls
      .map(call => call.problem())
    == [some(:unplaced)]
}

test "a curve in a list is never drawn as its chord" {
  text = "North 100 feet to a pin\nalong a curve to the right, radius 25 feet, chord N 45 E 35.36 feet\nEast 55 feet"
  expect problems(text) == [none, :curve_without_thence, none]
}

test "a second curve in a straight course's words is never passed over for its corner" {
  way = each("then along", "and on", "; along", "\nalong", "\non")
  expect gap_and_area("thence North 9 feet to a pin {way} a curve to the right, R=25', L=39.27'")
    == "refused"
}

test "a course that's parallel to a curve, or next to a road on one, is that curve" {
  expect_corner_lot(
    each(
      "parallel to said curve to the right, R=25', CB=N 45 E 35.36'",
      "concentric to said curve to the right, R=25', CB=N 45 E 35.36'",
      "next to the road on a curve to the right, R=25', L=39.27', CB=N 45 E 35.36'",
    )
  )
}

test "a course that gives a plain bearing, and then says that it curves, is refused" {
  rest = each(
    "to a pin, along a tangent curve to the right with a radius of 25 feet",
    "to a pin, along a 25 foot radius curve to the right",
    "to a pin, following a curve to the right with a radius of 25 feet",
    "to a pin, said course being the chord of a curve to the right having a radius of 25 feet and an arc length of 39.27 feet",
    "following the curvature of the road",
  )
  expect_curve_refused("N 45 E 35.36 feet {rest}", :unplaced)
}

test "a course that's said to curve is never drawn straight, wherever that's said" {
  curve = each(
    "along a curve",
    "along a curved line",
    "along the arc",
    "along the curves of the road",
    "along a chord",
    "curving to the left",
  )
  text = each(
    "#, N 42 E 120 feet",
    "N 42 E, #, 120 feet",
    "N 42 E 120 feet #",
    "N 42 E 120 feet to a pin, #",
  )
  expect_refused("thence {text.replace("#", curve)}")
}

test "a course that mentions one curve and follows another is never drawn straight" {
  way = each(
    "tangent to said curve, along a curve",
    "tangent to the last course on a curve",
    "leaving the road on a curve",
    "leaving said curve on a radius of 25 feet",
    "to a pin along a curve",
    "to a pin, on a curve",
    "to the left on a curve",
    "to the northeast on a curve",
    "continuing to follow said curve",
    "along the arc of said curve",
  )
  expect_refused("thence {way}, N 42 E 120 feet")
}

const ways_along: List<Str> = [
  "along",
  "running along",
  "northeasterly along",
  "around",
  "following",
  "parallel to",
  "parallel with",
  "concentric to",
  "concentric with",
  "parallel with and 25 feet from",
  "concentric to and distant 25 feet easterly from",
  "along the east line of Elm Street on",
  "along Elm Street, on",
  "said course running along",
  "which course follows",
  "this line being parallel to",
  "said course being on",
  "said course being the chord of",
  "being the long chord of",
]

const curve_names: List<Str> = [
  "said curve",
  "a tangent curve to the right with a radius of 25 feet",
  "a 25 foot radius curve",
  "the arc of the last described curve",
  "the curvature of the road",
]

test "however a course says that it goes along a curve, it's never drawn straight" {
  set_time_limit(120s)
  curve = "{each(ways_along)} {each(curve_names)}"
  for text in [
    "#, N 42 E 120 feet",
    "N 42 E, #, 120 feet",
    "N 42 E 120 feet #",
    "N 42 E 120 feet\n#",
    "N 42 E 120 feet, next to the road, #",
    "N 42 E 120 feet at right angles to the wall #",
    "N 42 E 120 feet to a pin, #",
    "N 42 E 120 feet to a pin,\n#",
    "N 42 E 120 feet to a pin and #",
    "N 42 E 120 feet to a point of reverse curvature, #",
    "to a pin, #, N 42 E 120 feet",
  ] {
    expect_refused("thence {text.replace("#", curve)}")
  }

  for item in ["N 42 E 120 feet #", "N 42 E 120 feet to a pin, #", "#, N 42 E 120 feet"] {
    for between in ["\n", "; "] {
      text = "West 9 feet to a pin{between}{item.replace("#", curve)}"
      expect (text, drawn(text)[1]) == (text, none)
    }
  }
}

test "a course that goes along a curve needs no comma to say so" {
  rest = each(
    "to a pin following the curvature of the road",
    "to a pin\nparallel to said curve",
    "to a pin, running\nalong said curve",
    "to a pin along a curve to the right",
    "to a pin along a curve having a radius of 25 feet",
    "to a pin being the chord of a curve",
    "to a pin; said course being the chord of a curve",
    "to a pin. This line follows a curve",
    "to a pin in the line of Elm Street following a curve",
    "tangent to the last course on a curve",
    "to the right on a curve",
  )
  expect_refused("thence N 42 E 120 feet {rest}")
}

test "a straight course can still end at a curve" {
  corner = each(
    "a point on a curve",
    "a point along the curve of Shore Road",
    "where the road curves",
    "a curving wall",
  )
  expect_drawn("thence N 42 E 120 feet to {corner}", ["N 42 E 120"])
}

test "a course that only mentions a curve is straight" {
  mention = each(
    "tangent to said curve",
    "leaving said curve",
    "departing from the last described curve",
    "not tangent to said curve",
    "tangent to the aforementioned curve",
    "tangent to said 25 foot radius curve",
    "beyond the end of said curve",
    "along a line tangent with said arc",
    "along a radial line of said curve",
    "on a radius of said curve",
    "leaving said curve having a radius of 300 feet",
    "to the beginning of a curve",
    "to a point on a curve to the left having a radius of 300 feet",
  )
  text = each("#, N 42 E 120 feet", "N 42 E, #, 120 feet", "N 42 E 120 feet #")
  expect_drawn("thence {text.replace("#", mention)}", ["N 42 E 120"])
}

test "a curve that's only where a course ends leaves it straight, whatever is said of that curve" {
  set_time_limit(120s)
  corner = each(
    "a point of curvature",
    "a point of reverse curvature",
    "the following curve",
    "a pin, on a curve to the right",
    "a pin, said pin lying along a curve",
    "the point of beginning, containing 2 acres along the curve of the road",
    "a pin, which is along the curve of the road",
    "a wall that follows the curve of the road",
    "a point on a line parallel to said curve",
    "a point on a curve concentric with and 25 feet from said curve",
    "a curve to the right, concentric with the last curve",
    "a curve, said curve running along the curve of the road",
    "a curve, said curve being tangent to this course and having a radius of 25 feet",
    "a curve having a chord of 35.36 feet",
    "a curve, the chord of said curve being N 45 E 35.36 feet",
    "the east line of Elm Street, said line being a curve to the right",
    "the east line of Elm Street, said line following a curve",
    "a line 25 feet from and parallel to said curve",
    "a pin, said course being tangent to said curve",
    "a pin, along a radial line of said curve",
    "a pin, and along the wall to a curve",
  )
  way = each("", "along the wall", "parallel to the road", "through a point of curvature")
  expect_drawn("thence N 42 E {way} 120 feet to {corner}", ["N 42 E 120"])
  expect_drawn("thence N 42 E 120 feet {way} to {corner}", ["N 42 E 120"])
}

test "a course that's parallel to a straight line of a curve is straight" {
  line = each("the tangent of", "a radial line of", "the chord of", "a line tangent to")
  expect_drawn("thence N 42 E 120 feet parallel to {line} said curve", ["N 42 E 120"])
}

test "a curve at the first corner leaves a first course with no thence straight" {
  place = each("a point along a curve", "a point of curvature", "a line parallel to a curve")
  expect_drawn("Beginning at {place}, N 42 E 120 feet", ["N 42 E 120"])
}
