// The compass rule, which spreads an outline's gap over its courses in proportion to their lengths.
import ./outline { Outline, is_ring }
import ./plane { Line, Point, origin }

// The outline's sides, once each has given up its share of the gap.
pub fn balanced_sides(traced: Outline) -> List<Line> {
  claim result.size == traced.sides.size
  claim is_ring(result)
  claim every i, side in result { is_balanced_corner(traced, i, side.to) }

  // Each corner is moved by the shares of all the courses up to it, so rounding never builds up.
  (gap, whole) = (traced.end(), traced.perimeter())
  var sides = List<Line>(), from = origin, walked = 0
  for i, course in traced.courses {
    invariant walked == length_up_to(traced, i)
    invariant if i == traced.courses.size { from == origin }

    walked += course.distance()
    shift = Point {
      east: share_of(gap.east, walked, whole),
      north: share_of(gap.north, walked, whole),
    }

    to = traced.sides[i].to.minus(shift)
    sides.push(Line { from, to })
    from = to
  }

  sides
}

fn share_of(gap: Int, part: Int, whole: Int) -> Int {
  require whole > 0
  claim is_share(result, gap, part, whole)
  claim if part == whole { result == gap }

  gap.mul_div(part, whole, :half_up) else panic("a share is no more than the gap")
}

// Whether `share` is `gap * part / whole`, to the nearest micrometer.
spec fn is_share(share: Int, gap: Int, part: Int, whole: Int) -> Bool {
  whole > 0 and 2 * (share * whole - gap * part).abs() <= whole
}

spec fn length_up_to(traced: Outline, count: Size) -> Int {
  traced.courses[..count].sum(course => course.distance())
}

spec fn is_balanced_corner(traced: Outline, index: Size, corner: Point) -> Bool {
  (gap, written) = (traced.end(), traced.sides[index].to)
  (part, whole) = (length_up_to(traced, index + 1), traced.courses.sum(course => course.distance()))
  is_share(written.east - corner.east, gap.east, part, whole)
    and is_share(written.north - corner.north, gap.north, part, whole)
}

// Whether `share` is `gap * part / whole`, to within a whole micrometer.
spec fn is_near_share(share: Int, gap: Int, part: Int, whole: Int) -> Bool {
  whole > 0 and (share * whole - gap * part).abs() <= whole
}

// What a course loses, north and east, is the gap times its length over the length of them all, to
// within a micrometer.
pub proof fn a_course_gives_up_its_share(traced: Outline, sides: [Line], index: Size) {
  require sides == balanced_sides(traced), index < sides.size

  spec course = traced.courses[index]
  spec whole = traced.courses.sum(it => it.distance())
  spec lost_east = course.offset().east - (sides[index].to.east - sides[index].from.east)
  spec lost_north = course.offset().north - (sides[index].to.north - sides[index].from.north)
  claim is_near_share(lost_east, traced.end().east, course.distance(), whole)
  claim is_near_share(lost_north, traced.end().north, course.distance(), whole)

  prove is_balanced_corner(traced, index, sides[index].to)
  if index > 0 {
    prove is_balanced_corner(traced, index - 1, sides[index].from)
  }

  (gap, side, written) = (traced.end(), sides[index], traced.sides[index])
  (before, length) = (length_up_to(traced, index), course.distance())
  prove length_up_to(traced, index + 1) == before + length
  shares_subtract(
    written.from.east - side.from.east,
    written.to.east - side.to.east,
    gap.east,
    before,
    length,
    whole,
  )
  shares_subtract(
    written.from.north - side.from.north,
    written.to.north - side.to.north,
    gap.north,
    before,
    length,
    whole,
  )
}

proof fn shares_subtract(first: Int, both: Int, gap: Int, before: Int, length: Int, whole: Int) {
  require is_share(first, gap, before, whole), is_share(both, gap, before + length, whole)
  claim is_near_share(both - first, gap, length, whole)
}
