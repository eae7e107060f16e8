// Circular curves, and how the figures that a description gives for one make it a course.
import ./bearing { Bearing, Sweep, full_turn, right_angle }
import ./course { Course, Length }

// The way that it turns, for someone who's walking along it.
pub table Side | clockwise: Int {
  left         | -1
  right        | 1
}

// `is_tangent` says that its direction came from the course before it, and `is_angle_stated` that
// its sweep didn't come from an arc or a chord.
pub data Curve { side: Side, radius: Length, sweep: Sweep, is_tangent: Bool, is_angle_stated: Bool }

// How far it turns clockwise, in ticks.
pub fn Curve.turn(self) -> Int { @side.clockwise * @sweep.ticks }

pub fn Curve.arc(self) -> Int { arc_of(@radius, @sweep) }

// Twice the area between the arc and its chord, in square micrometers. It's negative for a curve to
// the right, as the area of a ring that goes clockwise is.
pub fn Curve.doubled_segment(self) -> i128 {
  claim if @side == :left { result >= 0 } else { result <= 0 }

  share = ((@sweep.radians() - @sweep.radians().sin()) * 1e18).to_int_clamped(low: 0)
  area = (i128(@radius) * @radius).mul_div(share, 1_000_000_000_000_000_000, :floor)
  -@side.clockwise * (area else panic("no radius is that long"))
}

fn arc_of(radius: Length, sweep: Sweep) -> Int {
  (F64(radius) * sweep.radians()).round().to_int_clamped(0, 7 * radius)
}

fn chord_of(radius: Length, sweep: Sweep) -> Int {
  (2.0 * F64(radius) * (sweep.radians() / 2.0).sin()).round().to_int_clamped(0, 2 * radius)
}

// What's said of a curve. Each of `concave` is an azimuth from the middle of its arc toward its
// center.
pub data Figures {
  side: Side? = none,
  concave: List<Int> = [],
  radius: Length? = none,
  angle: Sweep? = none,
  arc: Length? = none,
  chord: Length? = none,
  chord_bearing: Bearing? = none,
  is_non_tangent: Bool = false,
}

// These figures, with the other's where they have none. It leaves out `concave`, which may be many.
pub fn Figures.filled_from(self, other: Figures) -> Figures {
  Figures {
    side: @side else other.side,
    radius: @radius else other.radius,
    angle: @angle else other.angle,
    arc: @arc else other.arc,
    chord: @chord else other.chord,
    chord_bearing: @chord_bearing else other.chord_bearing,
    is_non_tangent: @is_non_tangent or other.is_non_tangent,
  }
}

pub type Measure = arc | chord
pub data Mismatch { measure: Measure, stated: Int, computed: Int }

// Why some figures make no course.
pub type Flaw =
  | no_radius
  | no_side
  | no_size
  | angle_out_of_range
  | arc_out_of_range
  | chord_out_of_range
  | chord_over_diameter
  | disagrees(Mismatch)
  | non_tangent
  | nothing_before
  | either_side
  | against_concavity

// The course is a curve with every one of these figures, its arc and chord to within the tolerance.
pub spec fn Figures.agree_with(self, course: Course, tolerance: Int) -> Bool {
  course.curve is some(curve)
    and @radius == curve.radius
    and course.length == chord_of(curve.radius, curve.sweep)
    and (@side is none or @side == curve.side)
    and (@angle is none or @angle == curve.sweep)
    and (@chord_bearing is none or @chord_bearing == course.bearing)
    and (if @chord_bearing is some(chord) {
      every it in @concave { curve.side.faces(chord, it) }
    })
    and (if @arc is some(arc) { (arc - course.distance()).abs() <= tolerance })
    and (if @chord is some(chord) { (chord - course.length).abs() <= tolerance })
}

// Whether an azimuth points to this side of a chord, or else straight along it.
spec fn Side.faces(self, chord: Bearing, azimuth: Int) -> Bool {
  (@clockwise * (azimuth - chord.azimuth())).floor_mod(full_turn) <= 2 * right_angle
}

// `heading` is the azimuth at the end of the course before, if there is one.
pub fn Figures.course(self, heading: Int?, tolerance: Int) -> Course fails Flaw {
  claim if succeeds { @agree_with(result, tolerance) }
  claim if succeeds and @chord_bearing is none {
    not @is_non_tangent
      and heading is some(before)
      and result.curve is some(curve)
      and (result.last_heading() - before - curve.turn()) % full_turn == 0
  }

  radius = @radius else fail :no_radius
  if @side is none and @concave.is_empty() { fail :no_side }
  sweep = @sweep(radius)
  chord = chord_of(radius, sweep)
  compare(:arc, @arc, arc_of(radius, sweep), tolerance)
  compare(:chord, @chord, chord, tolerance)
  length = Length.of(chord) else fail :chord_out_of_range

  (left, right) = (@chord_for(:left, sweep, heading), @chord_for(:right, sweep, heading))
  side = @side else concave_side(@concave[0], left, right) else fail :either_side

  // Both sides of a chord end at the same corner, so no gap would show that one was wrong.
  if @chord_bearing is not none
      and @concave.any(it => (concave_side(it, left, right) else side) != side) {
    fail :against_concavity
  }

  (is_tangent, is_angle_stated) = (@chord_bearing is none, @angle is not none)
  Course {
    bearing: if side == :left { left } else { right },
    length,
    curve: Curve { side, radius, sweep, is_tangent, is_angle_stated },
  }
}

// How far the stated arc and chord are from the course's, together.
pub fn Figures.discrepancy(self, course: Course) -> Int {
  ((@arc else course.distance()) - course.distance()).abs()
    + ((@chord else course.length) - course.length).abs()
}

fn Figures.sweep(self, radius: Length) -> Sweep fails Flaw {
  if @angle is some(stated) { return stated }
  if @arc is some(arc) {
    return Sweep.nearest(F64(arc) / F64(radius)) else fail :arc_out_of_range
  }

  chord = @chord else fail :no_size
  if chord > 2 * radius { fail :chord_over_diameter }
  Sweep.nearest(2.0 * (F64(chord) / F64(2 * radius)).asin()) else fail :chord_out_of_range
}

fn compare(measure: Measure, given: Length?, computed: Int, tolerance: Int) fails Flaw {
  if given is some(stated) and (stated - computed).abs() > tolerance {
    fail :disagrees(Mismatch { measure, stated, computed })
  }
}

// The chord's bearing, if the curve turns to this side.
fn Figures.chord_for(self, side: Side, sweep: Sweep, heading: Int?) -> Bearing fails Flaw {
  if @chord_bearing is some(stated) { return stated }
  if @is_non_tangent { fail :non_tangent }
  Bearing.at_azimuth((heading else fail :nothing_before) + side.clockwise * sweep.ticks / 2)
}

// From the middle of an arc, its center is square to its chord, on the side that it turns to. This
// is none if both sides fit equally.
fn concave_side(concave: Int, left: Bearing, right: Bearing) -> Side? {
  left_miss = ticks_between(concave, left.azimuth() - right_angle)
  right_miss = ticks_between(concave, right.azimuth() + right_angle)
  if left_miss == right_miss { return none }
  if left_miss < right_miss { :left } else { :right }
}

fn ticks_between(first: Int, second: Int) -> Int {
  clockwise = (second - first).floor_mod(full_turn)
  min(clockwise, full_turn - clockwise)
}
