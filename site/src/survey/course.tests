import ./bearing { Compass }

fn ten_meters(from: Compass, degrees: Figure, toward: Compass) -> Course {
  Course { bearing: Bearing { from, angle: Angle.of(degrees, 0, 0), toward }, length: 10_000_000 }
}

test "a course goes into the quadrant that it names" {
  expect ten_meters(:north, 30, :east).offset() == Point { east: 5_000_000, north: 8_660_254 }
  expect ten_meters(:south, 30, :east).offset() == Point { east: 5_000_000, north: -8_660_254 }
  expect ten_meters(:south, 60, :west).offset() == Point { east: -8_660_254, north: -5_000_000 }
  expect ten_meters(:north, 90, :west).offset() == Point { east: -10_000_000, north: 0 }
}

test "one second of arc moves the end of a kilometer by 4.848 millimeters" {
  bearing = Bearing { from: :north, angle: Angle.of(0, 0, 1), toward: :east }
  expect Course { bearing, length: 1_000_000_000 }.offset().east == 4848
}

test "an offset is as long as its course" (course: Course) {
  expect course.offset().reach().is_near(F64(course.length), 1.0)
}

test "the bearing to a course's end is its own" {
  bearing = Bearing { from: :south, angle: Angle.of(12, 34, 56), toward: :west }
  expect bearing_to(Course { bearing, length: 30_000_000 }.offset()) == bearing
}

test "the old units agree with each other" {
  feet = Unit.foot.times(66)
  expect [Unit.chain.times(1), Unit.link.times(100), Unit.rod.times(4)].all(it => it == feet)
  expect [Unit.yard.times(22), Unit.inch.times(792), Unit.meter.times(20.1168)].all(
    it => it == feet
  )
}
