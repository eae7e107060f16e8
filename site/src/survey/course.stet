// A course is one leg of a boundary: a bearing and a length.
import ./bearing { Angle, Bearing, Figure }
import ./plane { Point }

pub const max_length = 1_000_000_000_000

// In micrometers, from a millimeter to a thousand kilometers.
pub type Length = Int where 1000 <= it <= max_length

// The foot is the international foot, and the chain is Gunter's.
pub table Unit | micrometers: Int | plural: Str {
  foot         | 304_800          | "feet"
  inch         | 25_400           | "inches"
  yard         | 914_400          | "yards"
  rod          | 5_029_200        | "rods"
  chain        | 20_116_800       | "chains"
  link         | 201_168          | "links"
  meter        | 1_000_000        | "meters"
}

// The micrometers in so many of this unit, to the nearest one.
pub fn Unit.times(self, amount: Figure) -> i128 {
  (i128(amount.units) * @micrometers + 5000) / 10_000
}

pub data Course { bearing: Bearing, length: Length }

// How far the course goes east and north, which surveyors call its departure and its latitude.
// This is the only place where a description is rounded by way of floats.
pub fn Course.offset(self) -> Point {
  radians = @bearing.angle.radians()
  across = (F64(@length) * radians.sin()).round().to_int_clamped(0, @length)
  along = (F64(@length) * radians.cos()).round().to_int_clamped(0, @length)
  Point {
    east: if @bearing.toward == :east { across } else { -across },
    north: if @bearing.from == :north { along } else { -along },
  }
}

// The bearing from the origin to a point, to the nearest second.
pub fn bearing_to(point: Point) -> Bearing {
  Bearing {
    from: if point.north < 0 { :south } else { :north },
    angle: Angle.nearest(F64(point.east.abs()).atan2(F64(point.north.abs()))),
    toward: if point.east < 0 { :west } else { :east },
  }
}
