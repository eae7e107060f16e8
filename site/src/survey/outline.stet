// The figure that some courses trace, and whether it has an area.
import ./course { Course }
import ./edge { Edge }
import ./plane { Line, Point, origin }

// Each side is its course, or a curve's chord, laid down where the one before it ended.
pub type Outline { pub readonly courses: List<Course>, pub readonly sides: List<Line> }
  claim @sides.size == @courses.size
  claim every i, side in @sides {
    side.from == (if i == 0 { origin } else { @sides[i - 1].to })
      and side.to.east - side.from.east == @courses[i].offset().east
      and side.to.north - side.from.north == @courses[i].offset().north
  }

pub fn Outline.new(courses: [Course]) -> Outline {
  claim result.courses == courses

  var sides = List<Line>(), from = origin
  for course in courses {
    to = from.plus(course.offset())
    sides.push(Line { from, to })
    from = to
  }

  Outline { courses, sides }
}

// Where the last course ends. The first one starts at the origin, so this is also the gap.
pub fn Outline.end(self) -> Point {
  claim result.east == @courses.sum(course => course.offset().east)
  claim result.north == @courses.sum(course => course.offset().north)

  proof if not @sides.is_empty() { adds_up(self, @sides.size - 1) }
  @sides.last()?.to else origin
}

proof fn adds_up(outline: Outline, last: Size) {
  require last < outline.sides.size
  claim outline.sides[last].to.east
    == outline.courses[..last + 1].sum(course => course.offset().east)
  claim outline.sides[last].to.north
    == outline.courses[..last + 1].sum(course => course.offset().north)

  if last > 0 { adds_up(outline, last - 1) }
}

pub fn Outline.perimeter(self) -> Int { @courses.sum(course => course.distance()) }

pub fn Outline.has_curve(self) -> Bool { @courses.any(course => course.curve is not none) }

// It takes three courses to go around anything, or two if one is a curve.
pub fn Outline.could_enclose(self) -> Bool {
  @sides.size >= (if @has_curve() { 2 } else { 3 })
}

// The tolerance is in micrometers.
pub fn Outline.closes(self, tolerance: Int) -> Bool {
  @could_enclose() and @end().is_within(tolerance)
}

// The sides, with the last one drawn to the start. These are what an area is measured from.
pub fn Outline.ring(self) -> List<Line> {
  claim result.size == @sides.size
  claim every i, side in result {
    side.from == @sides[i].from
      and side.to == (if i == @sides.size - 1 { origin } else { @sides[i].to })
  }

  var ring = @sides
  if ring.pop() is some(last) { ring.push(Line { from: last.from, to: origin }) }
  ring
}

// The sides, with each curve's arc in place of its chord.
pub fn Outline.edges(self) -> List<Edge> { @edges_along(@sides) }

fn Outline.ring_edges(self) -> List<Edge> { @edges_along(@ring()) }

fn Outline.edges_along(self, chords: [Line]) -> List<Edge> {
  require chords.size == @courses.size
  claim result.size == chords.size
  claim every i, it in result {
    it.chord == chords[i] and it.is_arc == (@courses[i].curve is not none)
  }

  var edges = List<Edge>()
  for i, chord in chords { edges.push(Edge(chord, @courses[i].curve)) }
  edges
}

// Two sides that run into each other, by their positions.
pub data Crossing { first: Size, second: Size }

pub fn Crossing.involves(self, side: Size) -> Bool { side == @first or side == @second }

pub type Verdict = open | crossed(Crossing) | closed(square_meters: F64)

pub fn Outline.verdict(self, tolerance: Int) -> Verdict {
  spec miss = @end()
  spec has_enough =
    @sides.size >= 3 or (@sides.size == 2 and @courses.any(it => it.curve is not none))
  spec is_shut =
    has_enough and miss.east * miss.east + miss.north * miss.north <= tolerance * tolerance
  claim (result is :open) == not is_shut
  claim (result is :closed(_))
    == (is_shut and is_simple(@edges(), tolerance) and is_simple(@ring_edges(), tolerance))
  claim if result is :closed(area) {
    identical(area, square_meters(F64(@doubled_area(@ring()).abs())))
  }

  claim if result is :crossed(it) {
    it.first < it.second < @sides.size
      and (clash(@edges(), it.first, it.second, tolerance)
        or clash(@ring_edges(), it.first, it.second, tolerance))
  }

  if not @closes(tolerance) { return :open }

  // Drawing the last side to the start moves it a little, which could hide a crossing or make one.
  if find_crossing(@edges(), tolerance) is some(crossing) { return :crossed(crossing) }
  if find_crossing(@ring_edges(), tolerance) is some(crossing) { return :crossed(crossing) }
  :closed(square_meters(F64(@doubled_area(@ring()).abs())))
}

// The square meters that the courses enclose when they're laid along other chords, which end just
// where they begin. Such a ring needs no tolerance. It's none if they cross there.
pub fn Outline.area_along(self, ring: [Line]) -> F64? {
  proved require ring.size == @courses.size and is_ring(ring)
  claim (result is not none) == is_simple(@edges_along(ring), 0)
  claim if result is some(area) {
    identical(area, square_meters(F64(@doubled_area(ring).abs())))
  }

  if find_crossing(@edges_along(ring), 0) is not none { return none }
  square_meters(F64(@doubled_area(ring).abs()))
}

// Each side starts where the one before it ends, and they go from the origin back to it.
pub spec fn is_ring(sides: [Line]) -> Bool {
  (every i, side in sides {
    side.from == (if i == 0 { origin } else { sides[i - 1].to })
  }) and (sides.last()?.to else origin) == origin
}

// Where a crossing is, if one of its sides is an arc.
pub fn Outline.place_on_arc(self, it: Crossing, tolerance: Int) -> Point? {
  if @courses[it.first].curve is none and @courses[it.second].curve is none { return none }
  arc_clash(@edges(), it.first, it.second, tolerance)
    else arc_clash(@ring_edges(), it.first, it.second, tolerance)
}

// At a sharp corner, a small miss cuts the first side much farther from the start than it ends.
const tolerances_to_cut = 10

// Neighbors share a corner, so they only clash if one runs back along the other. The last
// side may miss its corner with the first, and so cut across that, but only close to the start.
fn clash(sides: [Edge], first: Size, second: Size, tolerance: Int) -> Bool {
  require first < second < sides.size

  if sides[first].is_arc or sides[second].is_arc {
    return arc_clash(sides, first, second, tolerance) is not none
  }

  (a, b) = (sides[first].chord, sides[second].chord)
  if second == first + 1 { return a.is_retraced_by(b) }
  if first == 0 and second == sides.size - 1 {
    return b.is_retraced_by(a) or b.crosses_beyond(a, i128(tolerance) * tolerances_to_cut)
  }

  a.meets(b)
}

// Where two sides clash, if one is an arc. An arc can also come round to cut its neighbor.
fn arc_clash(sides: [Edge], first: Size, second: Size, tolerance: Int) -> Point? {
  (a, b) = (sides[first], sides[second])
  (are_next, are_ends) = (second == first + 1, first == 0 and second == sides.size - 1)
  if are_ends and b.chord.to == origin {
    return (if are_next {
      a.contacts_between_corners(b)
    } else {
      b.contacts_past_corner(a)
    }).first()
  }

  contacts = if are_next { a.contacts_past_corner(b) } else { a.contacts(b) }
  contacts.first_where(it => not (are_ends and it.is_within(tolerance * tolerances_to_cut)))
}

spec fn is_simple(sides: [Edge], tolerance: Int) -> Bool {
  every second in 0..sides.size {
    every first in 0..second { not clash(sides, first, second, tolerance) }
  }
}

fn find_crossing(sides: [Edge], tolerance: Int) -> Crossing? {
  claim (result is none) == is_simple(sides, tolerance)
  claim if result is some(found) {
    found.first < found.second < sides.size and clash(sides, found.first, found.second, tolerance)
  }

  for second in 0..sides.size {
    for first in 0..second {
      if clash(sides, first, second, tolerance) { return Crossing { first, second } }
    }
  }

  none
}

// Twice the area of the strip between a side and the meridian through the start. Surveyors add
// these up to work out an area by hand, and call it the method of double meridian distances.
spec fn doubled_strip(side: Line) -> Int {
  (side.from.east + side.to.east) * (side.to.north - side.from.north)
}

// In square micrometers. It's negative for a ring that goes clockwise.
fn Outline.doubled_area(self, ring: [Line]) -> i128 {
  proved require is_ring(ring)
  claim result == ring.sum(doubled_strip) + @courses.sum(doubled_segment)

  doubled_area_of_chords(ring) + @courses.sum(doubled_segment)
}

fn doubled_segment(course: Course) -> i128 { course.curve?.doubled_segment() else 0 }

// This is the shoelace formula.
fn doubled_area_of_chords(ring: [Line]) -> i128 {
  proved require is_ring(ring)
  claim result == ring.sum(doubled_strip)

  var sum: i128 = 0
  for done, side in ring {
    spec corner = if done == 0 { origin } else { ring[done - 1].to }

    invariant sum + corner.east * corner.north == ring[..done].sum(doubled_strip)

    sum += i128(side.from.east) * side.to.north - i128(side.to.east) * side.from.north
  }

  sum
}

// The rounding is less than one part in a million million.
fn square_meters(doubled_area: F64) -> F64 {
  claim if 1.0 <= doubled_area <= 1e39 {
    (result * 2.0 * 1_000_000.0 * 1_000_000.0 - doubled_area).abs() <= doubled_area * 1e-12
  }

  doubled_area / 2e12
}

pub fn Outline.is_clockwise(self) -> Bool { @doubled_area(@ring()) <= 0 }

// The harm to rule out is an area for a boundary whose straight sides share a point that they
// shouldn't. `share_a_point` knows nothing of how crossings are found. A side may share its end
// with the next, and the last may come to the first anywhere within ten times the tolerance of the
// start.
pub proof fn no_area_for_a_crossing(
  outline: Outline,
  tolerance: Int,
  first: Size,
  second: Size,
  along_first: Int,
  along_second: Int,
  steps: Int,
) {
  require first < second < outline.sides.size
  require outline.courses[first].curve is none, outline.courses[second].curve is none
  require plane.share_a_point(
    outline.sides[first],
    outline.sides[second],
    along_first,
    along_second,
    steps,
  )
  require not (second == first + 1 and along_first == steps and along_second == 0)
  require if first == 0 and second == outline.sides.size - 1 {
    plane.is_beyond(outline.sides[0], 10 * tolerance, along_first, steps)
  }

  claim outline.verdict(tolerance) is not :closed(_)

  (a, b) = (outline.sides[first], outline.sides[second])
  if second == first + 1 {
    plane.no_retracing_is_missed(a, b, along_first, along_second, steps)
  } else if first > 0 or second < outline.sides.size - 1 {
    plane.no_crossing_is_missed(a, b, along_first, along_second, steps)
  } else if outline.closes(tolerance) {
    plane.no_far_crossing_is_missed(a, b, 10 * tolerance, along_first, along_second, steps)
  }

  // So the two clash, unless the outline is open and has no area anyway.
  prove if outline.closes(tolerance) { clash(outline.edges(), first, second, tolerance) }
}

// The ring that an area is measured from has no leeway: its sides only share their corners.
pub proof fn no_area_for_a_crossed_ring(
  outline: Outline,
  tolerance: Int,
  first: Size,
  second: Size,
  along_first: Int,
  along_second: Int,
  steps: Int,
) {
  require first < second < outline.ring().size
  require outline.courses[first].curve is none, outline.courses[second].curve is none
  require plane.share_a_point(
    outline.ring()[first],
    outline.ring()[second],
    along_first,
    along_second,
    steps,
  )
  require not (second == first + 1 and along_first == steps and along_second == 0)
  require not (first == 0
    and second == outline.ring().size - 1
    and along_first == 0
    and along_second == steps)
  claim outline.verdict(tolerance) is not :closed(_)

  (a, b) = (outline.ring()[first], outline.ring()[second])
  if second == first + 1 {
    plane.no_retracing_is_missed(a, b, along_first, along_second, steps)
  } else if first > 0 or second < outline.ring().size - 1 {
    plane.no_crossing_is_missed(a, b, along_first, along_second, steps)
  } else {
    plane.no_retracing_is_missed(b, a, along_second, along_first, steps)
  }

  // So the two clash in the ring, which the verdict looks for.
  prove clash(outline.ring_edges(), first, second, tolerance)
}

// The same goes for any other ring that the courses are laid along, such as the balanced one.
pub proof fn no_area_along_a_crossed_ring(
  outline: Outline,
  ring: [Line],
  first: Size,
  second: Size,
  along_first: Int,
  along_second: Int,
  steps: Int,
) {
  require ring.size == outline.courses.size, is_ring(ring), first < second < ring.size
  require outline.courses[first].curve is none, outline.courses[second].curve is none
  require plane.share_a_point(ring[first], ring[second], along_first, along_second, steps)
  require not (second == first + 1 and along_first == steps and along_second == 0)
  require not (first == 0
    and second == ring.size - 1
    and along_first == 0
    and along_second == steps)
  claim outline.area_along(ring) is none

  (a, b) = (ring[first], ring[second])
  if second == first + 1 {
    plane.no_retracing_is_missed(a, b, along_first, along_second, steps)
  } else if first > 0 or second < ring.size - 1 {
    plane.no_crossing_is_missed(a, b, along_first, along_second, steps)
  } else {
    plane.no_retracing_is_missed(b, a, along_second, along_first, steps)
  }
}
