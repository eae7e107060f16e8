// Descriptions that have curves, and the figures that are given for them.
import ./description
import ./phrase { Problem }
import ../helpers {
  area_in, corner_lot, expect_corner_lot, expect_curve_refused, full_curve, gap_and_area, plain_lot,
  problems, reverse_curves, reviewed, tenth_of_a_foot,
}
import ../survey/outline { Crossing }

test "a rounded corner has its segment added or taken away, and its arc counted" {
  found = reviewed(corner_lot(full_curve))
  expect found.description.calls[1].phrase.of(corner_lot(full_curve)) == full_curve
  expect found.system.length(F64(found.outline.perimeter())) == "399.27 ft"
  expect_corner_lot(full_curve)
  expect gap_and_area(corner_lot(full_curve.replace("right", "left"))) == "0.00 ft, 9,509 sq ft"
  expect gap_and_area(
    corner_lot("along a curve to the right with a radius of 25 feet and a chord of 35.36 feet")
  ) == "0.01 ft, 9,867 sq ft"
}

test "a curve is read in each of these wordings" {
  expect_corner_lot(
    each(
      "northeasterly 39.27 feet along the arc of a 25 foot radius curve to the right",
      "along a curve to the right, delta 90°, radius 7.62 m, tangent 25.00 feet",
      "along a non-tangent curve to the right, R=25.00', L=39.27', chord bearing N 45 E",
      `along a curve right, Δ=90°00'00" R=25.00' T=25.00' A=39.27' CB=N45°00'00"E CH=35.36'`,
      "L=39.27', R=25', along a curve to the right",
      "to the northeast on a curve to the right, radius 25 feet, length of tangent 25 feet, 39.27 feet",
      "along a 25-foot radius curve to the right a distance of 39.27 feet",
      "along a right-hand curve of 25 foot radius, 39.27 feet",
      "along a curve to the right of radius 25 feet through an angle of ninety degrees",
      "along an arc of 25 feet radius, curving to the right, through an arc of 90°",
      "along a tangent curve to the right, the radius of which is 25 feet, 39.27 feet",
      "along a curve to the right with a 25' radius and a 90° central angle",
      "along a curve to the right, radius 25 feet, delta 90°, 39.27'",
      "along a curve to the right, radius 25 feet, delta 90-00-00",
      "along a curve to the right; radius: 1 rod 8.5 feet; central angle: 89 deg. 59 min. 59.9 sec.",
      "east along a curve concave to the south-east, radius twenty-five (25) feet, arc 39.27 feet",
      "along a curve concave easterly, tangent to the last course, radius 25 feet, 39.27 feet",
      "ALONG A CURVE TO THE RIGHT, RAD. 25 FT., LENGTH 39.27 FT.",
      "along a curve to the right whose center bears East 25 feet, delta 90°, chord N 45 E",
      "on a curve to the right, radius 25 feet, 39.27 feet to a pin, the chord of said arc being N 45 E 35.36 feet",
      "on a curve to the right, radius 25 feet, delta 90°, with a chord bearing and distance of N 45 E, 35.36 feet",
      "on a curve to the right, radius 25 feet, with a chord of 35.36 feet which bears N 45 E, a distance of 39.27 feet",
      "along the east line of West Street, 50 feet wide, on a curve to the right, radius 25 feet, 39.27 feet to the right of way",
      "along a curve to the right, radius 25 feet, passing a pin at 9 feet, 39.27 feet to a 5/8\" rod 3 feet north of a wall",
      "along a curve to the right, radius 25 feet, 9 feet to a pin and on for a total distance of 39.27 feet",
      "along a curve to the right, radius 25 feet, 39.27 feet to a pin, from which an oak bears N 10 E, 12 feet, and a pine S 5 W 9 feet",
      "along a curve to the right, radius 25 feet, central angle 90°\n3.",
    )
  )
}

const wordings: List<List<Str>> = [
  [
    "a radius of 25.00 feet",
    "R=25'",
    "radius 7.62 m",
    "a 25 foot radius",
    "whose radius is 25 ft.",
  ],
  ["a central angle of 90°", `Δ=90°00'00"`, "delta 90 degrees", "a 90° central angle"],
  ["an arc length of 39.27 feet", "L=39.27'", "arc 11.97 m", "an arc distance of 39.27 feet"],
  ["a chord of 35.36 feet", "C=35.36'", "a long chord of 35.36 feet", "chord length 35.36 ft"],
  ["a chord bearing of N 45 E", "CB=N45°E", "whose chord bears North 45 degrees East"],
  ["a tangent of 25 feet", "T=25'", "a tangent length of 25 feet"],
  ["to the right", "concave southeasterly", "curving to the right"],
]

// Every figure, each in one of its wordings, in the order that the picks sort them.
fn shuffled(picks: [u8; 7], separator: Str) -> Text {
  figures = List.filled_by(7, i => (picks[i], wordings[i][Int(picks[i]) % wordings[i].size]))
  "along a curve, {figures.sorted_by(it => it.0).map(it => it.1).join(separator)}"
}

test "a curve's figures come in any order and style" (picks: [u8; 7]) {
  set_time_limit(120s)
  for separator in [", ", " and ", "; ", ",\n"] { expect_corner_lot(shuffled(picks, separator)) }
}

test "whichever figure disagrees, there's no gap or area" (picks: [u8; 7]) {
  set_time_limit(120s)
  sound = shuffled(picks, ", ")
  for (right, wrong) in [("90", "91"), ("39.27", "39.72"), ("35.36", "35.63"), ("7.62", "7.26")] {
    curve = sound.replace(right, wrong)
    if curve != sound {
      expect (curve, gap_and_area(corner_lot(curve))) == (curve, "refused")
    }
  }
}

test "a stated arc has to be within the parcel's tolerance" {
  expect_corner_lot(full_curve.replace("39.27", "39.36"))
  text = corner_lot(full_curve.replace("39.27", "39.38"))
  expect gap_and_area(text) == "refused" and reviewed(text).outline.courses.size == 1
  expect gap_and_area(text, tolerance: 5 * tenth_of_a_foot) == "0.00 ft, 9,866 sq ft"
}

test "a curve that lacks something or can't exist is refused for that" {
  expect_curve_refused("along a curve to the right, 39.27 feet", :flawed(:no_radius))
  expect_curve_refused("along a curve with a radius of 25 feet, 39.27 feet", :flawed(:no_side))
  (rest, problem) = each(
    ("", Problem.flawed(:no_size)),
    ("and a chord of 60 feet", :flawed(:chord_over_diameter)),
    ("and a central angle of 89°60'", :impossible(:over_59_minutes)),
    ("and a central angle of 360°", :flawed(:angle_out_of_range)),
    ("and a central angle of -90°", :flawed(:angle_out_of_range)),
    ("and a central angle of 9O°", :unclear_number),
    ("and a central angle of l5°", :unclear_number),
    ("and a central angle of ninty degrees, 39.27 feet", :unplaced),
    ("and a central angle of 90° and an arc of fourty feet", :unplaced),
    ("and a central angle of 1.57 radians", :unclear_number),
    ("and an arc of 3 9.27 feet", :unplaced),
    ("and an arc of 39 feet 3 in.", :unclear_number),
    ("and an arc of 160 feet", :flawed(:arc_out_of_range)),
    ("and a chord of N 95 E 35.36 feet", :impossible(:over_90_degrees)),
  )
  expect_curve_refused("along a curve to the right with a radius of 25 feet {rest}", problem)
}

test "no second value, and nothing that can't be placed, is passed over" {
  (rest, problem) = each(
    ("radius 26 feet", Problem.two_values(:radius)),
    ("delta 90°01'", :two_values(:angle)),
    ("arc 39.27 feet, 39.28 feet", :two_values(:arc)),
    ("chord 35.36 feet, chord 35.35 feet", :two_values(:chord)),
    ("chord N 45 E, chord N 46 E", :two_values(:chord_bearing)),
    ("curving to the left", :two_values(:side)),
    ("N 45 E", :unplaced),
    ("due East", :unplaced),
    ("East 35.36 feet", :unplaced),
    ("whose tangent bears N 10 E", :unplaced),
    ("20 feet and 19.27 feet", :unplaced),
    ("at an angle of 45°", :unplaced),
    ("an arc length of 93.27", :unplaced),
    ("a distance of 93.27", :unplaced),
    ("E=10.36'", :unplaced),
    ("a chord that spans 39.27 feet", :unplaced),
    ("the chord across said arc being 39.27 feet", :unplaced),
    ("a middle ordinate of 7.32 feet", :unplaced),
  )
  expect_curve_refused("along a curve to the right, radius 25 feet, delta 90°, {rest}", problem)
}

test "a curve that isn't tangent needs a chord bearing" {
  said = each(
    "non-tangent",
    "nontangent",
    "not tangent to the last course",
    "with a radial bearing of N 90 W",
    "a radial line to said point bears West",
    "whose radius point bears S 80 E",
    "the center of which bears East 25 feet",
  )
  curve = "along a curve to the right, {said}, radius 25 feet, delta 90°"
  expect_curve_refused(curve, :flawed(:non_tangent))
  expect_corner_lot("{curve}, and a chord which bears N 45 E")
}

const quarter = "along a curve to the right, radius 25 feet, delta 90°"

test "a curve is tangent to the course or the tie before it, and is refused if there's none" {
  expect reviewed("Beginning at a pin; thence {quarter}").description.calls[0].problem()
    == :flawed(:nothing_before)
  found = reviewed(
    "Commencing at an oak; thence North 5 feet; thence {quarter} to the point of beginning; thence {quarter}; thence West 25 feet; thence North 25 feet"
  )
  expect found.description.ties.map(it => it.course()?.bearing.label())
    == ["due North", `N 45°00'00" E`]
  expect found.outline.courses[0].bearing.label() == `S 45°00'00" E`
  expect area_in(found) == "491 sq ft"
}

test "a curve after a refused course waits for it, unless it has a fault of its own" {
  calls =
    reviewed("thence N 95 E 9 feet; thence {quarter}; thence {quarter}, 9 feet").description.calls
  expect calls[1].problem() == :waiting and calls[2].problem() is some(:flawed(:disagrees(_)))
}

test "a list goes on from a curve after a semicolon" {
  expect gap_and_area(
    corner_lot(quarter).replace("; thence East", "; East").replace("; thence South", "; South")
  ) == "0.00 ft, 9,866 sq ft"
}

test "crossing goes by the arcs, and two courses can enclose an area" {
  dented = "Beginning at a pin; thence North 20 feet; thence East 100 feet; thence South 20 feet; thence along a curve to the left with a radius of 100 feet and a chord of West 100 feet to the point of beginning."
  expect gap_and_area(dented) == "0.00 ft, 1,094 sq ft"
  expect reviewed(dented.replace("radius of 100", "radius of 60")).status
    == :crossed(Crossing { first: 1, second: 3 })
  expect gap_and_area(
    "Beginning at a pin; thence along a curve to the right with a radius of 50 feet, a central angle of 180° and a chord bearing North; thence along a curve to the left with a radius of 100 feet and a chord of South 100 feet to the point of beginning."
  ) == "0.00 ft, 3,021 sq ft"
  expect gap_and_area(
    `Beginning at a pin; thence East 60 feet; thence along a curve to the left with a radius of 50 feet, a central angle of 286°15'37" and a chord bearing West to the point of beginning.`
  ) == "0.00 ft, 7,445 sq ft"
}

test "a reverse curve is tangent to the curve before it" {
  found = reviewed(reverse_curves)
  expect gap_and_area(reverse_curves) == "0.00 ft, 54,500 sq ft"
  expect found.system.length(F64(found.outline.perimeter())) == "984.21 ft"
  expect found.outline.courses[1..3].map(
    it => "{it.bearing.label()} {found.system.number(F64(it.length))}"
  ) == [`N 24°35'30" E 125.64`, `N 31°08'05" E 86.96`]
}

// The corner lot, with its first course ending in these words.
fn ending_at(corner: Str, curve: Str) -> Text {
  corner_lot(curve).replace("North 100 feet", "North 100 feet {corner}")
}

test "what a straight course says of the curve that it ends at is that curve's" {
  text = "Beginning at a pin; thence North 100 feet to the beginning of a tangent curve concave southeasterly and having a radius of 25 feet; thence northeasterly along said curve through a central angle of 90°, an arc distance of 39.27 feet; thence tangent to said curve, East 55 feet; thence South 125 feet; thence West 80 feet to the point of beginning."
  expect reviewed(text).description.calls.size == 5 and gap_and_area(text) == "0.00 ft, 9,866 sq ft"
  expect problems(text.replace("southeasterly", "southerly"))
    == [none, :flawed(:either_side), none, none, none]
  expect problems(text.replace("a tangent curve", "a non-tangent curve"))
    == [none, :flawed(:non_tangent), none, none, none]
}

test "the curve that a course ends at is read in each of these wordings" {
  corner = each(
    "to a curve to the right, R=25.00'",
    "to the beginning of a 25 foot radius curve to the right",
    "to a pin, being the beginning of a curve concave east, whose radius is 25 feet",
    "to a point of curvature of a curve to the right of 25-foot radius",
    `to a curve to the right having a radius of 25 feet, a delta of 90°00'00", an arc length of 39.27 feet and a chord N 45 E 35.36 feet`,
  )
  text = ending_at(corner, "along said curve 39.27 feet")
  expect (corner, gap_and_area(text)) == (corner, "0.00 ft, 9,866 sq ft")
}

test "what's said at the corner can get the curve refused, and never the straight course" {
  (corner, problem) = each(
    ("to a curve having a radius of 26 feet", Problem.two_values(:radius)),
    ("to a curve to the left", :two_values(:side)),
    ("to a curve having a central angle of 80°", :two_values(:angle)),
    ("to a point of non-tangency", :flawed(:non_tangent)),
    ("to a pin, a radial line to which bears N 80 W", :flawed(:non_tangent)),
    ("to a point on a curve whose center bears S 80 E, 25 feet", :flawed(:non_tangent)),
    ("to a curve having a radius of 2O feet", :unclear_number),
    ("to a curve having a radius of 26", :unplaced),
  )
  expect (corner, problems(ending_at(corner, quarter)))
    == (corner, [none, some(problem), none, none, none])
}

test "nothing is handed on past a straight course, or from a corner that's no curve" {
  expect problems(
    "thence North 9 feet to a curve to the right, R=25'; thence East 9 feet; thence along said curve 9 feet"
  ) == [none, none, :flawed(:no_radius)]
  expect gap_and_area(ending_at("to a gate on the lane to the left", quarter))
    == "0.00 ft, 9,866 sq ft"
}

test "a curve's words can describe the next curve" {
  text = reverse_curves
    .replace(
      "a point of reverse curvature",
      each("the beginning of a reverse curve #", "a point of reverse curvature, #"),
    )
    .replace("#", "concave northwesterly and having a radius of 450.00 feet")
    .replace("a curve to the left having a radius of 450.00 feet and", "said curve through")
  expect gap_and_area(text) == "0.00 ft, 54,500 sq ft"
}

test "a curve's own figures may follow its corner" {
  corner = each("a pin, said curve having", "a point of reverse curve,", "a point on a curve,")
  expect_corner_lot(
    "along a curve to the right, radius 25 feet, to {corner} an arc length of 39.27 feet"
  )
}

test "a parcel of two courses is never taken for the ties to a second" {
  first = "Beginning at a pin; thence East 50 feet; thence along a curve to the left, radius 25 feet, chord West 50 feet to the true point of beginning."
  expect gap_and_area(first) == "0.00 ft, 982 sq ft"
  expect reviewed("{first} Parcel 2: {corner_lot(quarter)}").status is :two_parcels
}

test "a course that only ends at a curve is straight, and hands its figures on" {
  corner =
    each("to a point of curvature", "to a pin on a curve to the right having a radius of 500 feet")
  expect gap_and_area(plain_lot.replace("North 120 feet", "North 120 feet {corner}"))
    == "0.00 ft, 9,600 sq ft"
  expect gap_and_area(
    ending_at(
      "to a pin, said pin being the beginning of a tangent curve to the right having a radius of 25 feet",
      "along said curve through a central angle of 90°",
    )
  ) == "0.00 ft, 9,866 sq ft"
}

test "a curve that lacks something is refused, and never drawn as its chord" {
  (text, problem) = each(
    ("thence along a curve of radius 50 feet", Problem.flawed(:no_side)),
    ("thence along an arc whose chord is N 42 E 30 feet", :flawed(:no_radius)),
    ("thence N 42 E 30 feet along a curve to the left", :unplaced),
  )
  expect description.read(text).calls.map(call => call.problem()) == [some(problem)]
}
