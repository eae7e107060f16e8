// A course as it lies on the ground, which is along its chord or along an arc. Unlike the tests in
// plane.stet, those for arcs are in floats.
import ./curve { Curve }
import ./plane { Line, Point, hair }

// `turn` is in radians clockwise, and no part of the edge is farther than `bulge` from its chord.
pub data Edge { chord: Line, is_arc: Bool = false, turn: F64 = 0.0, bulge: Int = 0 }

// An arc keeps its central angle, and so is stretched a little if its end has been moved.
pub fn Edge.new(chord: Line, bend: Curve?) -> Edge {
  claim result.chord == chord and result.is_arc == (bend is not none)

  it = bend else return Edge { chord }
  sweep = it.sweep.radians()
  bulge = chord.to.minus(chord.from).reach() / 2.0 * (sweep / 4.0).tan()
  turn = F64(it.side.clockwise) * sweep
  Edge { chord, is_arc: true, turn, bulge: bulge.ceil().to_int_clamped(0, 1 << 60) }
}

// A point or a direction that hasn't been rounded.
data Place { east: F64, north: F64 }

fn place_of(point: Point) -> Place { Place { east: F64(point.east), north: F64(point.north) } }

fn Place.rounded(self) -> Point {
  Point { east: @east.round().to_int_clamped(), north: @north.round().to_int_clamped() }
}

fn Place.minus(self, other: Place) -> Place {
  Place { east: @east - other.east, north: @north - other.north }
}

fn Place.length(self) -> F64 { @east.hypot(@north) }

// The place that's `ahead` steps on from here, and `aside` steps to the right.
fn Place.moved(self, step: Place, ahead: F64, aside: F64) -> Place {
  Place {
    east: @east + ahead * step.east + aside * step.north,
    north: @north + ahead * step.north - aside * step.east,
  }
}

// This undoes `moved`.
fn Place.steps_to(self, other: Place, step: Place) -> (F64, F64) {
  (way, square) = (other.minus(self), step.east * step.east + step.north * step.north)
  if square == 0.0 { return (0.0, 0.0) }
  (
    (way.east * step.east + way.north * step.north) / square,
    (way.east * step.north - way.north * step.east) / square,
  )
}

fn Edge.start(self) -> Place { place_of(@chord.from) }
fn Edge.run(self) -> Place { place_of(@chord.to.minus(@chord.from)) }
fn Edge.center(self) -> Place { @start().moved(@run(), 0.5, 0.5 / (@turn / 2.0).tan()) }
pub fn Edge.radius(self) -> F64 { @run().length() / 2.0 / (@turn / 2.0).sin().abs() }

fn Edge.place_at(self, share: F64) -> Place {
  if not @is_arc { return @start().moved(@run(), share, 0.0) }
  (center, angle) = (@center(), @turn * share)
  center.moved(@start().minus(center), angle.cos(), angle.sin())
}

// The point that's this share of the way along, from 0 to 1.
pub fn Edge.at(self, share: F64) -> Point { @place_at(share).rounded() }

// The edge in so many straight lines, or in one if it's straight.
pub fn Edge.lines(self, count: Size) -> List<Line> {
  if not @is_arc { return [@chord] }
  List.filled_by(count, i => Line {
    from: @at(F64(i) / F64(count)),
    to: @at(F64(i + 1) / F64(count)),
  })
}

// How far along the edge comes nearest to a place.
fn Edge.share_at(self, place: Place) -> F64 {
  if not @is_arc { return @start().steps_to(place, @run()).0.clamp(0.0, 1.0) }
  center = @center()
  (ahead, aside) = center.steps_to(place, @place_at(0.5).minus(center))
  (0.5 + aside.atan2(ahead) / @turn).clamp(0.0, 1.0)
}

pub fn Edge.share_to(self, point: Point) -> F64 { @share_at(place_of(point)) }

fn Edge.touches(self, place: Place) -> Bool {
  @place_at(@share_at(place)).minus(place).length() <= F64(hair)
}

// Where the whole circle of this arc meets the other's line or circle. If they don't meet, this is
// where they come nearest.
fn Edge.cuts(self, other: Edge) -> List<Place> {
  // Working from the smaller circle loses the fewest digits.
  if not @is_arc or (other.is_arc and other.radius() < @radius()) { return other.cuts(self) }
  (center, radius) = (@center(), @radius())
  step = if other.is_arc { other.center().minus(center) } else { other.run() }
  size = step.length()
  if size == 0.0 { return [] }

  if not other.is_arc {
    (ahead, aside) = other.start().steps_to(center, step)
    half = other_leg(radius / size, aside)
    return [
      other.start().moved(step, ahead - half, 0.0),
      other.start().moved(step, ahead + half, 0.0),
    ]
  }

  along = ((size - other.radius()) * (size + other.radius()) + radius * radius) / (2.0 * size)
  ahead = along.clamp(-radius, radius) / size
  half = other_leg(radius / size, ahead)
  [center.moved(step, ahead, -half), center.moved(step, ahead, half)]
}

fn other_leg(hypotenuse: F64, leg: F64) -> F64 {
  max((hypotenuse - leg) * (hypotenuse + leg), 0.0).sqrt()
}

fn Edge.shared(self, other: Edge, places: [Place]) -> List<Point> {
  places.filter(it => @touches(it) and other.touches(it)).map(it => it.rounded())
}

// Where two edges cross or touch. In this and the functions below, at least one is an arc.
pub fn Edge.contacts(self, other: Edge) -> List<Point> {
  require @is_arc or other.is_arc

  if not @chord.is_near(other.chord, margin: hair + @bulge + other.bulge) { return [] }
  ends = [@chord.from, @chord.to, other.chord.from, other.chord.to]
  @shared(other, @cuts(other) + ends.map(place_of))
}

// Where `next`, which starts where this edge ends, comes to it again. At a cusp, rounding makes the
// two cut each other, so that's a part of the corner if they're never more than a hair apart.
pub fn Edge.contacts_past_corner(self, next: Edge) -> List<Point> {
  require @is_arc or next.is_arc

  cuts = @cuts(next).filter(it => not next.touches(@place_at((@share_at(it) + 1.0) / 2.0)))
  @shared(next, cuts + [@start(), place_of(next.chord.to)])
}

// Two edges that are joined at both ends can only meet between them by lying along each other.
pub fn Edge.contacts_between_corners(self, other: Edge) -> List<Point> {
  @shared(other, [@place_at(0.5)])
}
