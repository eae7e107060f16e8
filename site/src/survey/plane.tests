// The arguments are in millimeters.
fn line(from_east: Int, from_north: Int, to_east: Int, to_north: Int) -> Line {
  Line {
    from: Point { east: from_east * 1000, north: from_north * 1000 },
    to: Point { east: to_east * 1000, north: to_north * 1000 },
  }
}

test "lines meet when they cross, touch or overlap" {
  expect line(0, 0, 10, 10).meets(line(0, 10, 10, 0))
  expect line(0, 0, 10, 0).meets(line(5, 0, 5, 9))
  expect line(0, 0, 10, 10).meets(line(5, 5, 20, 20))
}

test "lines that only come close don't meet" {
  expect not line(0, 0, 10, 10).meets(line(1, 0, 11, 10))
  expect not line(0, 0, 10, 10).meets(line(11, 11, 20, 20))
  expect not line(0, 0, 10, 10).meets(line(6, 5, 10, 0))
}

test "a corner that rounding has moved off a line still touches it" {
  base = line(0, 0, 10, 0)
  top = Point { east: 5000, north: 9000 }
  expect base.meets(Line { from: top, to: Point { east: 5000, north: 3 } })
  expect not base.meets(Line { from: top, to: Point { east: 5000, north: 101 } })
}

test "a line is retraced by a shorter or a longer one, but not by one that goes on" {
  expect line(0, 0, 10, 10).is_retraced_by(line(10, 10, 4, 4))
  expect line(0, 0, 10, 10).is_retraced_by(line(10, 10, -4, -4))
  expect not line(0, 0, 10, 10).is_retraced_by(line(10, 10, 14, 14))
  expect not line(0, 0, 10, 10).is_retraced_by(line(10, 10, 4, 5))
}

test "a radius includes its edge" {
  expect Point { east: -3, north: 4 }.is_within(5)
  expect not Point { east: 4, north: 4 }.is_within(5)
}
