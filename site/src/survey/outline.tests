import ./bearing { Angle, Bearing, Compass, Figure }
import ./course { bearing_to }

const centimeter = 10_000

fn due(point: Compass, centimeters: Int) -> Course {
  Course { bearing: Bearing.due(point), length: centimeters * centimeter }
}

fn slant(from: Compass, degrees: Figure, toward: Compass, centimeters: Int) -> Course {
  Course {
    bearing: Bearing { from, angle: Angle.of(degrees, 0, 0), toward },
    length: centimeters * centimeter,
  }
}

fn judge(courses: [Course]) -> Verdict { Outline(courses).verdict(3 * centimeter) }

fn rectangle(last_side: Int) -> List<Course> {
  [due(:north, 300), due(:east, 400), due(:south, 300), due(:west, last_side)]
}

test "a closed outline has its area, whichever way around it goes" {
  expect judge(rectangle(400)) == :closed(12.0)
  expect judge(rectangle(400).reversed()) == :closed(12.0)
  expect Outline(rectangle(400)).perimeter() == 1400 * centimeter
}

test "a notch is left out of the area" {
  expect judge([
    due(:north, 300), due(:east, 100), due(:south, 200), due(:east, 300), due(:south, 100),
    due(:west, 400),
  ]) == :closed(6.0)
}

test "a gap of exactly the tolerance closes, and a larger one doesn't" {
  expect judge(rectangle(397)) == :closed(12.0)
  expect judge(rectangle(396)) == :open
}

test "overshooting the start within the tolerance isn't a crossing" {
  expect judge([due(:north, 300), due(:east, 400), due(:south, 299), due(:west, 402)]) is :closed(_)
}

test "fewer than three courses never close" {
  expect judge([]) == :open
  expect judge([due(:north, 1)]) == :open
  expect judge([due(:north, 100), due(:south, 100)]) == :open
}

test "a figure of eight has no area" {
  expect judge([
    due(:north, 100), due(:east, 200), due(:north, 100), due(:west, 100), due(:south, 200),
    due(:west, 100),
  ]) == :crossed(Crossing { first: 1, second: 4 })
}

test "a slanted course that doubles back has no area, despite rounding" {
  expect judge([
    slant(:north, 42, :east, 1700), slant(:south, 42, :west, 700), slant(:south, 48, :east, 500),
    slant(:south, 42, :west, 1000), slant(:north, 48, :west, 500),
  ]) == :crossed(Crossing { first: 0, second: 1 })
}

test "a last course that doubles back to just beside the start has no area" {
  expect judge([
    due(:north, 300), due(:east, 400), due(:south, 302), due(:west, 500), due(:east, 100),
  ]) == :crossed(Crossing { first: 3, second: 4 })
}

test "going around twice has no area" {
  expect judge(rectangle(400) + rectangle(400)) is :crossed(_)
}

type Stride = Int where 1 <= it <= 3

// The model walks a grid a meter at a time, and counts the squares to the west of each step.
test "a walk on a grid has an area just when it never revisits a point" (
  moves: List<(Compass, Stride)>,
) {
  var walk = List<(Compass, Int)>()
  for (point, meters) in moves[..min(moves.size, 8)] { walk.push((point, meters)) }
  end = Outline(walk.map(((point, meters)) => due(point, meters * 100))).end()
  if end.east != 0 {
    walk.push((if end.east > 0 { :west } else { :east }, end.east.abs() / 1_000_000))
  }

  if end.north != 0 {
    walk.push((if end.north > 0 { :south } else { :north }, end.north.abs() / 1_000_000))
  }

  if walk.size < 3 { return }

  var east = 0, north = 0, squares = 0, steps = 0, visited = Set<(Int, Int)>()
  for (point, meters) in walk {
    for _ in 0..meters {
      match point {
        :north => (north, squares) = (north + 1, squares + east)
        :south => (north, squares) = (north - 1, squares - east)
        :east => east += 1
        :west => east -= 1
      }

      visited.add((east, north))
      steps += 1
    }
  }

  verdict = judge(walk.map(((point, meters)) => due(point, meters * 100)))
  if visited.size == steps {
    expect verdict == :closed(F64(squares.abs()))
  } else {
    expect verdict is :crossed(_)
  }
}

// The last course starts 2 cm east of the first, and ends 2 cm west of it, so they cross halfway.
test "a last course that crosses the first far from the start has no area" {
  expect judge([due(:north, 30_000), due(:east, 2), slant(:south, 0.0076, :west, 30_000)])
    == :crossed(Crossing { first: 0, second: 2 })
}

fn with_last_slanted(south: Int) -> List<Course> {
  [
    due(:north, 300),
    due(:east, 400),
    due(:south, south),
    due(:west, 300),
    slant(:south, 45, :west, 144),
  ]
}

// The last course starts 20 cm east of the first, and ends level with the start.
fn cut_at(centimeters: Int) -> List<Course> {
  west = 20 * centimeter * 300 / (300 - centimeters)
  [due(:north, 300), due(:east, 20), course_along(Point { east: -west, north: -300 * centimeter })]
}

test "the last course may cut across the first as far as ten tolerances from the start" {
  expect judge([due(:north, 300), due(:east, 400), due(:south, 297), due(:west, 400)])
    == :closed(11.94)

  // These come in from the northeast, and cross 2, 4, 29 and 31 cm north of the start.
  expect judge(with_last_slanted(each(198, 196))) is :closed(_)
  expect judge(cut_at(29)) is :closed(_)
  expect judge(cut_at(31)) == :crossed(Crossing { first: 0, second: 2 })
}

test "a boundary can begin partway along a straight side" {
  angle: Figure = each(0.0001, 0.001, 0.01)
  expect judge([
    due(:north, 200),
    due(:east, 400),
    due(:south, 300),
    due(:west, 400),
    slant(:north, angle, each(Compass.east, Compass.west), each(99, 100, 102)),
  ]) is :closed(_)
}

// The next tests stretch a string between pegs that are 10 cm apart, so most sides are slanted.
data Peg { x: Int, y: Int } where 0 <= x <= 3 and 0 <= y <= 3

fn judge_string(pegs: [Peg]) -> Verdict {
  courses = legs(pegs).map(((from, to)) => {
    run = Point { east: (to.x - from.x) * 100_000, north: (to.y - from.y) * 100_000 }
    Course { bearing: bearing_to(run), length: run.reach().round().to_int_clamped() }
  })

  Outline(courses).verdict(1000)
}

fn legs(pegs: [Peg]) -> List<(Peg, Peg)> {
  List.filled_by(pegs.size, i => (pegs[i], pegs[(i + 1) % pegs.size]))
}

// Two legs can only cross at a fraction of their way whose denominator is at most 18.
fn is_tangled(pegs: [Peg]) -> Bool {
  any steps in 1..=18 {
    Set.of(legs(pegs).flat_map(leg => places_on(leg, steps))).size < pegs.size * steps
  }
}

fn places_on(leg: (Peg, Peg), steps: Int) -> List<(Int, Int)> {
  (a, b) = leg
  List.filled_by(steps, i => (a.x * steps + (b.x - a.x) * i, a.y * steps + (b.y - a.y) * i))
}

// Pick's theorem: count the pegs inside, add half of those on the string, and take away one.
fn squares_inside(pegs: [Peg]) -> F64 {
  var squares = -1.0
  for x in 0..=3 {
    for y in 0..=3 {
      if legs(pegs).any(leg => places_on(leg, 6).has((x * 6, y * 6))) {
        squares += 0.5
      } else if legs(pegs).count(leg => passes_east_of(leg, x, y)) % 2 == 1 {
        squares += 1.0
      }
    }
  }

  squares
}

fn passes_east_of(leg: (Peg, Peg), x: Int, y: Int) -> Bool {
  (a, b) = leg
  (a.y > y) != (b.y > y) and F64(x - a.x) < F64((b.x - a.x) * (y - a.y)) / F64(b.y - a.y)
}

fn expect_as_model(pegs: [Peg]) {
  if legs(pegs).any(((from, to)) => from == to) { return }
  verdict = judge_string(pegs)
  expect (verdict is :crossed(_)) == is_tangled(pegs)
  expect verdict is not :open
  if verdict is :closed(area) { expect area.is_near(squares_inside(pegs) / 100.0, 1e-5) }
}

test "every string around four pegs has the area that counting pegs gives, unless it's tangled" {
  set_time_limit(120s)
  all = List.filled_by(16, i => Peg { x: i % 4, y: i / 4 })
  first = all[each(0, 1, 5)]
  for second in all {
    for third in all {
      for fourth in all { expect_as_model([first, second, third, fourth]) }
    }
  }
}

type Pegs = List<Peg> where 3 <= it.size <= 7

test "a longer string has the area that counting pegs gives, unless it's tangled" (pegs: Pegs) {
  expect_as_model(pegs)
}

// The last course ends 2 cm south of the start, and passes 1 cm from the side of a notch.
test "a crossing that's only made by drawing the last course to the start has no area" {
  courses: List<Course> = [
    due(:north, 300), due(:east, 100), due(:south, 301), due(:east, 100), due(:north, 200),
    due(:east, 100), due(:south, 201), due(:west, 300),
  ]
  expect find_crossing(Outline(courses).edges(), 3 * centimeter) is none
  expect judge(courses) is :crossed(Crossing { second: 7, .. })
}

type Corner = Int where 6 <= it <= 170
type Side = Int where 20 <= it <= 300
type Miss = Int where -18 <= it <= 18

fn course_along(run: Point) -> Course {
  Course { bearing: bearing_to(run), length: run.reach().round().to_int_clamped() }
}

fn corner_at(degrees: Int, meters: Int) -> Point {
  (radians, length) = (F64(degrees).to_radians(), F64(meters) * 1e6)
  Point {
    east: (length * radians.sin()).to_int_clamped(),
    north: (length * radians.cos()).to_int_clamped(),
  }
}

// The miss is in millimeters, and stays within the tolerance when the bearings are rounded.
test "a triangle that closes has an area, if it begins at a corner of six degrees or more" (
  heading: u8,
  corner: Corner,
  out: Side,
  home: Side,
  east: Miss,
  north: Miss,
) {
  end = Point { east: east * 1000, north: north * 1000 }
  for turn in [corner, -corner] {
    (first, last) = (corner_at(heading, out), corner_at(Int(heading) + turn, home))
    expect judge([first, last.minus(first), end.minus(last)].map(course_along)) is :closed(_)
  }
}
