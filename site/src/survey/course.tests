import ./bearing { Compass }

fn ten_meters(from: Compass, degrees: Figure, toward: Compass) -> Course {
  Course { bearing: Bearing { from, angle: Angle.of(degrees, 0, 0), toward }, length: 10_000_000 }
}

test "a course goes into the quadrant that it names" {
  expect ten_meters(:north, 30, :east).offset() == Point { east: 5_000_000, north: 8_660_254 }
  expect ten_meters(:south, 30, :east).offset() == Point { east: 5_000_000, north: -8_660_254 }
  expect ten_meters(:south, 60, :west).offset() == Point { east: -8_660_254, north: -5_000_000 }
  expect ten_meters(:north, 90, :west).offset() == Point { east: -10_000_000, north: 0 }
}

test "one second of arc moves the end of a kilometer by 4.848 millimeters" {
  bearing = Bearing { from: :north, angle: Angle.of(0, 0, 1), toward: :east }
  expect Course { bearing, length: 1_000_000_000 }.offset().east == 4848
}

test "an offset is as long as its course" (course: Course) {
  expect course.offset().reach().is_near(F64(course.length), 1.0)
}

test "the bearing to a course's end is its own" {
  bearing = Bearing { from: :south, angle: Angle.of(12, 34, 56), toward: :west }
  expect bearing_to(Course { bearing, length: 30_000_000 }.offset()) == bearing
}

test "the old units agree with each other" {
  feet = Unit.foot.times(66)
  expect [Unit.chain.times(1), Unit.link.times(100), Unit.rod.times(4)].all(it => it == feet)
  expect [Unit.yard.times(22), Unit.inch.times(792), Unit.meter.times(20.1168)].all(
    it => it == feet
  )
}

// The model has no floats. It sums the series for a sine and a cosine, in units of 10^-18.
const one: i128 = 1_000_000_000_000_000_000
const half_of_pi: i128 = 1_570_796_326_794_896_619

fn sine_and_cosine(angle: Angle) -> (i128, i128) {
  radians = half_of_pi * angle.ticks / (90 * 3600 * 10_000)
  var sine: i128 = 0, cosine: i128 = 0, term = one
  for power in 0..30 {
    signed = if power % 4 < 2 { term } else { -term }
    if power % 2 == 0 { cosine += signed } else { sine += signed }
    term = term * radians / one / (power + 1)
  }

  (sine, cosine)
}

// Floats may add a thousandth of a micrometer to the half that rounding allows.
fn expect_nearest(course: Course) {
  (sine, cosine) = sine_and_cosine(course.bearing.angle)
  offset = course.offset()
  expect (one * offset.east.abs() - sine * course.length).abs() <= one * 501 / 1000
  expect (one * offset.north.abs() - cosine * course.length).abs() <= one * 501 / 1000
}

test "a course's run north and east is right to the nearest micrometer" (course: Course) {
  expect_nearest(course)
}

test "the run is that close at every minute of arc, for the shortest and the longest course" {
  length: Length = each(1000, 36_576_000, max_length)
  for minutes in 0..=90 * 60 {
    angle = Angle.of(Figure(minutes / 60), Figure(minutes % 60), 0)
    expect_nearest(Course { bearing: Bearing { from: :north, angle, toward: :east }, length })
  }
}
