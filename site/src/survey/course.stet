// A course is one leg of a boundary: a bearing and a length, which for a curve are its chord's.
import ./bearing { Angle, Bearing, Figure }
import ./curve { Curve }
import ./plane { Point }

pub const max_length = 1_000_000_000_000

// In micrometers, from a millimeter to a thousand kilometers.
pub type Length = Int where 1000 <= it <= max_length

// The foot is the international foot, and the chain is Gunter's.
pub table Unit | micrometers: Int | plural: Str {
  foot         | 304_800          | "feet"
  inch         | 25_400           | "inches"
  yard         | 914_400          | "yards"
  rod          | 5_029_200        | "rods"
  chain        | 20_116_800       | "chains"
  link         | 201_168          | "links"
  meter        | 1_000_000        | "meters"
}

// The micrometers in so many of this unit, to the nearest one.
pub fn Unit.times(self, amount: Figure) -> i128 {
  claim if amount >= 0 {
    -5000 < result * 10_000 - amount.units * @micrometers <= 5000
  }

  (i128(amount.units) * @micrometers + 5000) / 10_000
}

pub data Course { bearing: Bearing, length: Length, curve: Curve? = none }

// How far it is along the ground, which for a curve is its arc.
pub fn Course.distance(self) -> Int { @curve?.arc() else @length }

// The azimuth that it has at its end.
pub fn Course.last_heading(self) -> Int {
  turn = @curve?.turn() else 0
  @bearing.azimuth() + turn - turn / 2
}

// How far the course goes east and north, which surveyors call its departure and its latitude.
// These are rounded to the micrometer by way of floats, as a curve's arc and chord are.
pub fn Course.offset(self) -> Point {
  claim 0 <= (if @bearing.toward == :east { result.east } else { -result.east }) <= @length
  claim 0 <= (if @bearing.from == :north { result.north } else { -result.north }) <= @length
  claim is_share_of(@length, @bearing.angle.radians().sin(), result.east.abs())
  claim is_share_of(@length, @bearing.angle.radians().cos(), result.north.abs())

  radians = @bearing.angle.radians()
  (across, along) = (share_of(@length, radians.sin()), share_of(@length, radians.cos()))
  Point {
    east: if @bearing.toward == :east { across } else { -across },
    north: if @bearing.from == :north { along } else { -along },
  }
}

// A proof can't look inside a sine or a cosine, so it doesn't know that they're from 0 to 1 here.
spec fn is_share_of(length: Length, fraction: F64, share: Int) -> Bool {
  if 0.0 <= fraction <= 1.0 { (F64(share) - F64(length) * fraction).abs() <= 0.501 }
}

fn share_of(length: Length, fraction: F64) -> Int {
  claim 0 <= result <= length and is_share_of(length, fraction, result)

  (F64(length) * fraction).round().to_int_clamped(0, length)
}

// Writing east for west, or north for south, mirrors a course exactly. So rounding never leaves a
// gap between a course and the same one run backward.
pub proof fn turning_mirrors(a: Course, b: Course) {
  require a.length == b.length, a.bearing.angle == b.bearing.angle
  claim a.offset().east
    == b.offset().east * (if a.bearing.toward == b.bearing.toward { 1 } else { -1 })
  claim a.offset().north
    == b.offset().north * (if a.bearing.from == b.bearing.from { 1 } else { -1 })
}

// The bearing from the origin to a point, to the nearest second.
pub fn bearing_to(point: Point) -> Bearing {
  Bearing {
    from: if point.north < 0 { :south } else { :north },
    angle: Angle.nearest(F64(point.east.abs()).atan2(F64(point.north.abs()))),
    toward: if point.east < 0 { :west } else { :east },
  }
}
