import ./bearing { Angle, Bearing, Compass, Figure }

const centimeter = 10_000

fn due(point: Compass, centimeters: Int) -> Course {
  Course { bearing: Bearing.due(point), length: centimeters * centimeter }
}

fn slant(from: Compass, degrees: Figure, toward: Compass, centimeters: Int) -> Course {
  Course {
    bearing: Bearing { from, angle: Angle.of(degrees, 0, 0), toward },
    length: centimeters * centimeter,
  }
}

fn judge(courses: [Course]) -> Verdict { Outline(courses).verdict(3 * centimeter) }

fn rectangle(last_side: Int) -> List<Course> {
  [due(:north, 300), due(:east, 400), due(:south, 300), due(:west, last_side)]
}

test "a closed outline has its area, whichever way around it goes" {
  expect judge(rectangle(400)) == :closed(12.0)
  expect judge(rectangle(400).reversed()) == :closed(12.0)
  expect Outline(rectangle(400)).perimeter() == 1400 * centimeter
}

test "a notch is left out of the area" {
  expect judge([
    due(:north, 300), due(:east, 100), due(:south, 200), due(:east, 300), due(:south, 100),
    due(:west, 400),
  ]) == :closed(6.0)
}

test "a gap of exactly the tolerance closes, and a larger one doesn't" {
  expect judge(rectangle(397)) == :closed(12.0)
  expect judge(rectangle(396)) == :open
}

test "overshooting the start within the tolerance isn't a crossing" {
  expect judge([due(:north, 300), due(:east, 400), due(:south, 299), due(:west, 402)]) is :closed(_)
}

test "fewer than three courses never close" {
  expect judge([]) == :open
  expect judge([due(:north, 1)]) == :open
  expect judge([due(:north, 100), due(:south, 100)]) == :open
}

test "a figure of eight has no area" {
  expect judge([
    due(:north, 100), due(:east, 200), due(:north, 100), due(:west, 100), due(:south, 200),
    due(:west, 100),
  ]) == :crossed(Crossing { first: 1, second: 4 })
}

test "a slanted course that doubles back has no area, despite rounding" {
  expect judge([
    slant(:north, 42, :east, 1700), slant(:south, 42, :west, 700), slant(:south, 48, :east, 500),
    slant(:south, 42, :west, 1000), slant(:north, 48, :west, 500),
  ]) == :crossed(Crossing { first: 0, second: 1 })
}

test "a last course that doubles back to just beside the start has no area" {
  expect judge([
    due(:north, 300), due(:east, 400), due(:south, 302), due(:west, 500), due(:east, 100),
  ]) == :crossed(Crossing { first: 3, second: 4 })
}

test "going around twice has no area" {
  expect judge(rectangle(400) + rectangle(400)) is :crossed(_)
}

type Stride = Int where 1 <= it <= 3

// The model walks a grid a meter at a time, and counts the squares to the west of each step.
test "a walk on a grid has an area just when it never revisits a point" (
  moves: List<(Compass, Stride)>,
) {
  var walk = List<(Compass, Int)>()
  for (point, meters) in moves[..min(moves.size, 8)] { walk.push((point, meters)) }
  end = Outline(walk.map(((point, meters)) => due(point, meters * 100))).end()
  if end.east != 0 {
    walk.push((if end.east > 0 { :west } else { :east }, end.east.abs() / 1_000_000))
  }

  if end.north != 0 {
    walk.push((if end.north > 0 { :south } else { :north }, end.north.abs() / 1_000_000))
  }

  if walk.size < 3 { return }

  var east = 0, north = 0, squares = 0, steps = 0, visited = Set<(Int, Int)>()
  for (point, meters) in walk {
    for _ in 0..meters {
      match point {
        :north => (north, squares) = (north + 1, squares + east)
        :south => (north, squares) = (north - 1, squares - east)
        :east => east += 1
        :west => east -= 1
      }

      visited.add((east, north))
      steps += 1
    }
  }

  verdict = judge(walk.map(((point, meters)) => due(point, meters * 100)))
  if visited.size == steps {
    expect verdict == :closed(F64(squares.abs()))
  } else {
    expect verdict is :crossed(_)
  }
}

// The last course starts 2 cm east of the first, and ends 2 cm west of it, so they cross halfway.
test "a last course that crosses the first far from the start has no area" {
  expect judge([due(:north, 30_000), due(:east, 2), slant(:south, 0.0076, :west, 30_000)])
    == :crossed(Crossing { first: 0, second: 2 })
}

fn with_last_slanted(south: Int) -> List<Course> {
  [
    due(:north, 300),
    due(:east, 400),
    due(:south, south),
    due(:west, 300),
    slant(:south, 45, :west, 144),
  ]
}

test "the last course may cut across the first as far as the tolerance from the start" {
  expect judge([due(:north, 300), due(:east, 400), due(:south, 297), due(:west, 400)])
    == :closed(11.94)

  // These come in from the northeast, and cross 2 cm and then 4 cm north of the start.
  expect judge(with_last_slanted(198)) is :closed(_)
  expect judge(with_last_slanted(196)) == :crossed(Crossing { first: 0, second: 4 })
}

test "a boundary can begin partway along a straight side" {
  angle: Figure = each(0.0001, 0.001, 0.01)
  expect judge([
    due(:north, 200),
    due(:east, 400),
    due(:south, 300),
    due(:west, 400),
    slant(:north, angle, each(Compass.east, Compass.west), each(99, 100, 102)),
  ]) is :closed(_)
}
