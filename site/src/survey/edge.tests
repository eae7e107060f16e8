// Outlines that have arcs.
import random
import ./bearing { Bearing, Compass, Sweep }
import ./course { Course, bearing_to }
import ./curve { Figures, Side }
import ./outline { Crossing, Outline, Verdict }

const tolerance = 30_000

fn micrometers(meters: F64) -> Int { (meters * 1e6).round().to_int_clamped() }

fn due(point: Compass, meters: F64) -> Course {
  Course { bearing: Bearing.due(point), length: micrometers(meters) }
}

fn bend(side: Side, meters: F64, degrees: F64, chord_azimuth: F64) -> Course {
  figures = Figures {
    side,
    radius: micrometers(meters),
    angle: Sweep.nearest(degrees.to_radians()),
    chord_bearing: Bearing.at_azimuth((chord_azimuth * 36e6).round().to_int_clamped()),
  }

  figures.course(none, tolerance)
}

fn judge(courses: [Course]) -> Verdict { Outline(courses).verdict(tolerance) }

fn has_area(courses: [Course], square_meters: F64) -> Bool {
  judge(courses) is :closed(area) and area.is_near(square_meters, 0.01)
}

test "a segment is added if it bulges out, and taken away if it bulges in" {
  (up, over, down) = (due(:north, 20.0), due(:east, 30.0), due(:south, 20.0))
  expect has_area([bend(:right, 10.0, 180.0, 0.0), over, down, due(:west, 30.0)], 757.08)
  expect has_area([bend(:left, 10.0, 180.0, 0.0), over, down, due(:west, 30.0)], 442.92)
  expect has_area([over, up, due(:west, 30.0), bend(:left, 10.0, 180.0, 180.0)], 757.08)
  expect has_area([over, up, due(:west, 30.0), bend(:right, 10.0, 180.0, 180.0)], 442.92)
}

test "two courses enclose an area if one is a curve, unless they lie along each other" {
  half = bend(:right, 10.0, 180.0, 0.0)
  expect has_area([half, due(:south, each(20.0, 19.98, 20.02))], 157.08)
  expect has_area([half, bend(:right, 10.0, 180.0, 180.0)], 314.16)
  expect judge([half, bend(:left, each(10.0, 10.01), 180.0, 180.0)]) is :crossed(_)
  expect judge([bend(:right, 10.0, 359.9, 0.0)]) == :open
  expect Outline([half, due(:south, 20.0)]).perimeter() == 51_415_927
}

test "a circle has an area in any number of arcs, but not if it's gone round twice" {
  count = each(3, 4, 24)
  arcs = List.filled_by(count, i => bend(:right, 10.0, 360.0 / F64(count), F64(i * 360 / count)))
  expect has_area(arcs, 314.16)
  expect judge(arcs + arcs) is :crossed(_)
}

test "an arc touches a side that comes within a tenth of a millimeter" {
  (depth, is_clear) = each((9.9, false), (10.0, false), (10.00009, false), (10.00011, true))
  lot = [due(:north, depth), due(:east, 20.0), due(:south, depth), bend(:left, 10.0, 180.0, 270.0)]
  expect (judge(lot) is :closed(_)) == is_clear

  // These two arcs bulge toward each other.
  width = due(:north, depth + 10.0)
  waist = [width, bend(:left, 10.0, 180.0, 90.0), due(:south, depth + 10.0), lot[3]]
  expect (judge(waist) is :closed(_)) == is_clear
}

test "chords that cross are no crossing if the arc goes round" {
  expect has_area(
    [
      bend(:right, 10.0, 180.0, 90.0), due(:south, 5.0), due(:west, 8.0), due(:north, 10.0),
      due(:west, 4.0), due(:south, 10.0), due(:west, 8.0), due(:north, 5.0),
    ],
    217.08,
  )
}

// This is the sliver that's cut off when a street corner is rounded.
test "a cusp is a corner, even if rounding tips the arc over its neighbor" {
  arc = bend(:left, 10.0, 90.0, 225.0 + each(0.0, 0.001, -0.001, 0.01, -0.01))
  sides = [due(:north, 10.0), due(:east, 10.0), arc]
  start = each(0, 1, 2)
  expect judge(sides[start..] + sides[..start]) is :closed(area) and area.is_near(21.46, 0.02)
}

test "an arc that comes round and cuts its neighbor is a crossing" {
  sides = [due(:east, 20.0), due(:south, 10.0), bend(:left, 10.0, 180.0, 270.0), due(:north, 10.0)]
  expect judge(sides) is :crossed(_)
  hook = [due(:north, 20.0), bend(:right, 5.0, 300.0, 210.0)]
  expect judge(hook + [course_along(plane.origin.minus(Outline(hook).end()))])
    == :crossed(Crossing { first: 0, second: 1 })
}

fn course_along(run: Point) -> Course {
  Course { bearing: bearing_to(run), length: run.reach().round().to_int_clamped() }
}

// The model knows nothing of centers. It walks each arc in short straight steps, turning a little
// after each, and the rules for straight courses judge that.
fn in_steps(course: Course, count: Int) -> List<Course> {
  it = course.curve else return [course]
  stride = 2.0 * F64(it.radius) * (it.sweep.radians() / F64(2 * count)).sin()
  List.filled_by(count, i => Course {
    bearing: Bearing.at_azimuth(
      course.bearing.azimuth() + it.turn() * (2 * i + 1 - count) / (2 * count)
    ),
    length: stride.round().to_int_clamped(),
  })
}

// From two to five courses that close, of which at least one is a curve.
fn drawn_at_random(seed: Int) -> List<Course> {
  var rng = random.new(seed)
  var corners = List.filled_by(1 + rng.below(4), _ => Point {
    east: rng.below(100_000_000) - 50_000_000,
    north: rng.below(100_000_000) - 50_000_000,
  })

  corners.push(plane.origin)
  var courses = List<Course>(), from = plane.origin
  for to in corners {
    chord = course_along(to.minus(from))
    degrees = 5.0 + rng.float() * (if rng.below(3) == 0 { 300.0 } else { 90.0 })
    meters = F64(chord.length) / 2e6 / (degrees / 2.0).to_radians().sin()
    arc = bend(Side.all[rng.below(2)], meters, degrees, F64(chord.bearing.azimuth()) / 36e6)
    courses.push(if courses.is_empty() or rng.below(2) == 0 { arc } else { chord })
    from = to
  }

  courses
}

// Steps are wrong at a corner that's sharper than they turn, so the shorter ones have the last
// word. The seeds are fixed, since a rare corner is too sharp for those too.
test "an outline has the crossing or the area that it has in short straight steps" {
  set_time_limit(120s)
  for seed in 0..700 {
    courses = drawn_at_random(seed)
    found = judge(courses)
    var model = judge(courses.flat_map(it => in_steps(it, 60)))
    if not is_like(found, model) { model = judge(courses.flat_map(it => in_steps(it, 400))) }
    expect (seed, is_like(found, model)) == (seed, true)
  }
}

fn is_like(found: Verdict, model: Verdict) -> Bool {
  match (found, model) {
    (:crossed(_), :crossed(_)) => true
    (:closed(area), :closed(near)) => area.is_near(near, near / 1000.0)
    else => false
  }
}
