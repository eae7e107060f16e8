// Points and lines on the ground. They're in whole micrometers, so that every test here is exact.
part proofs/plane

// This is far beyond any parcel, and leaves room to multiply two coordinates.
pub type Coordinate = Int where -(1 << 60) <= it <= 1 << 60

pub data Point { east: Coordinate, north: Coordinate }

pub const origin = Point { east: 0, north: 0 }

pub fn Point.plus(self, other: Point) -> Point {
  Point { east: @east + other.east, north: @north + other.north }
}

pub fn Point.minus(self, other: Point) -> Point {
  Point { east: @east - other.east, north: @north - other.north }
}

// The straight distance from the origin.
pub fn Point.reach(self) -> F64 { F64(@east).hypot(F64(@north)) }

pub fn Point.is_within(self, radius: Int) -> Bool {
  claim result == (@east * @east + @north * @north <= radius * radius)

  i128(@east) * @east + i128(@north) * @north <= i128(radius) * radius
}

pub data Line { from: Point, to: Point }

// Corners are rounded, so one that should lie on a line may miss it by a few micrometers. Anything
// this close counts as touching.
pub const hair = 100

// This is positive if the point is to the left of the line, and zero if it's in line with it.
fn Line.turn(self, point: Point) -> i128 {
  i128(@to.east - @from.east) * (point.north - @from.north)
    - i128(@to.north - @from.north) * (point.east - @from.east)
}

fn Line.has_on_one_side(self, other: Line) -> Bool {
  (first, second) = (@turn(other.from), @turn(other.to))
  (first > 0 and second > 0) or (first < 0 and second < 0)
}

fn are_ranges_near(a: Int, b: Int, c: Int, d: Int, margin: Int) -> Bool {
  min(a, b) - margin <= max(c, d) and min(c, d) - margin <= max(a, b)
}

// Whether the boxes around the two lines come within a margin of each other.
pub fn Line.is_near(self, other: Line, margin: Int = hair) -> Bool {
  are_ranges_near(@from.east, @to.east, other.from.east, other.to.east, margin)
    and are_ranges_near(@from.north, @to.north, other.from.north, other.to.north, margin)
}

pub fn Line.touches(self, point: Point) -> Bool {
  span = (@to.east - @from.east).abs() + (@to.north - @from.north).abs()
  @is_near(Line { from: point, to: point }) and @turn(point).abs() <= i128(span) * hair
}

// Whether the lines cross, touch or overlap.
pub fn Line.meets(self, other: Line) -> Bool {
  if not @is_near(other) { return false }
  if not @has_on_one_side(other) and not other.has_on_one_side(self) { return true }
  @touches(other.from) or @touches(other.to) or other.touches(@from) or other.touches(@to)
}

// Whether `next`, which starts where this line ends, runs back along it.
pub fn Line.is_retraced_by(self, next: Line) -> Bool { @touches(next.to) or next.touches(@from) }

// Whether this line crosses `first` farther than `radius` from where that starts. Two that lie
// along each other don't count.
pub fn Line.crosses_beyond(self, first: Line, radius: i128) -> Bool {
  (near, far) = (@turn(first.from), @turn(first.to))
  if near == far or @has_on_one_side(first) or first.has_on_one_side(self) { return false }

  // They cross `part / whole` of the way along `first`.
  (part, whole) = (near.abs(), near.abs() + far.abs())
  east = share_rounded_up((first.to.east - first.from.east).abs(), part, whole)
  north = share_rounded_up((first.to.north - first.from.north).abs(), part, whole)
  east * east + north * north > radius * radius
}

fn share_rounded_up(length: Int, part: i128, whole: i128) -> i128 {
  require length >= 0, 0 <= part <= whole, whole > 0
  claim never panics
  claim 0 <= result <= length and result * whole >= length * part

  i128(length).mul_div(part, whole, :ceiling) else never
}

// Whether the point that's `along_a / steps` of the way along `a` is also `along_b / steps` of the
// way along `b`. This says what it means to cross, without any of the tests above.
pub spec fn share_a_point(a: Line, b: Line, along_a: Int, along_b: Int, steps: Int) -> Bool {
  steps > 0
    and 0 <= along_a <= steps
    and 0 <= along_b <= steps
    and (steps - along_a) * a.from.east + along_a * a.to.east
      == (steps - along_b) * b.from.east + along_b * b.to.east
    and (steps - along_a) * a.from.north + along_a * a.to.north
      == (steps - along_b) * b.from.north + along_b * b.to.north
}

// Whether the point that's `along / steps` of the way along a line is farther than `radius` from
// its start.
pub spec fn is_beyond(line: Line, radius: Int, along: Int, steps: Int) -> Bool {
  east = along * (line.to.east - line.from.east)
  north = along * (line.to.north - line.from.north)
  east * east + north * north > steps * steps * radius * radius
}
