import ./bearing { Bearing, Compass, Sweep, full_turn }
import ./course { Course, Length, max_length }
import ./curve { Figures, Side }

fn due(point: Compass, length: Length) -> Course { Course { bearing: Bearing.due(point), length } }

fn corners(courses: [Course]) -> List<(Int, Int)> {
  balanced_sides(Outline(courses)).map(side => (side.to.north, side.to.east))
}

test "each course gives up a share of the gap by its length" {
  expect corners([due(:north, 3100), due(:east, 2100), due(:south, 2900), due(:west, 1900)])
    == [(3038, -62), (2996, 1996), (38, 1938), (0, 0)]
}

test "an outline that closes exactly is left as it is" {
  traced = Outline([due(:north, 3000), due(:east, 4000), due(:south, 3000), due(:west, 4000)])
  expect balanced_sides(traced) == traced.sides
}

test "no courses have no corners, and one gives up all of itself" {
  expect corners([]).is_empty()
  expect corners([due(:east, 5000)]) == [(0, 0)]
}

test "a gap that doesn't divide evenly leaves nothing over" {
  expect corners([due(:north, 1000), due(:east, 1000), due(:south, 1000)])
    == [(1000, -333), (1000, 333), (0, 0)]
}

test "the longest courses don't overflow" {
  expect corners(List.filled(5000, due(:south, max_length))) == List.filled(5000, (0, 0))
}

data Leg { degrees: u16, feet: u16, bend: Side?, half_sweep: u8 }

fn Leg.course(self) -> Course {
  bearing = Bearing.at_azimuth(Int(@degrees) * full_turn / 360)
  length = (Int(@feet) + 1) * 304_800
  side = @bend else return Course { bearing, length }
  angle = Sweep.nearest(F64(Int(@half_sweep) % 179 + 1).to_radians() * 2.0)
  Figures { side, radius: length, angle, chord_bearing: bearing }.course(none, 0)
}

// An arc is in whole micrometers, like any other length.
fn along_the_ground(course: Course) -> F64 {
  bend = course.curve else return F64(course.length)
  (F64(bend.radius) * bend.sweep.radians()).round()
}

// The model corrects one course at a time, in floats, as a surveyor's sheet does.
test "the balanced courses are those of a sheet that's worked by hand" (legs: List<Leg>) {
  courses = legs.map(leg => leg.course())
  whole = courses.sum(along_the_ground)
  gap_north = courses.sum(it => F64(it.offset().north))
  gap_east = courses.sum(it => F64(it.offset().east))
  sides = balanced_sides(Outline(courses))
  for i, course in courses {
    (share, run) = (along_the_ground(course) / whole, sides[i].to.minus(sides[i].from))
    expect F64(run.north).is_near(F64(course.offset().north) - gap_north * share, 1.0)
    expect F64(run.east).is_near(F64(course.offset().east) - gap_east * share, 1.0)
  }

  expect (sides.last()?.to else origin) == origin
}
