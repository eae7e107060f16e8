// The compass rule, which spreads an outline's gap over its courses in proportion to their lengths.
import ./outline { Outline }
import ./plane { Line, Point, origin }

// The outline's sides, once each has given up its share of the gap.
pub fn balanced_sides(traced: Outline) -> List<Line> {
  claim result.size == traced.sides.size
  claim every i, side in result {
    side.from == (if i == 0 { origin } else { result[i - 1].to })
  }

  claim if result.last() is some(last) { last.to == origin }
  claim every i, side in result { gives_up_its_share(traced, i, side) }

  // Each corner is moved by the shares of all the courses up to it, so rounding never builds up.
  (gap, whole) = (traced.end(), traced.perimeter())
  var sides = List<Line>(), from = origin, walked = 0
  for i, course in traced.courses {
    walked += course.distance()
    shift = Point {
      east: share_of(gap.east, walked, whole),
      north: share_of(gap.north, walked, whole),
    }

    to = traced.sides[i].to.minus(shift)
    sides.push(Line { from, to })
    from = to
  }

  sides
}

fn share_of(gap: Int, part: Int, whole: Int) -> Int {
  gap.mul_div(part, whole, :half_up) else panic("every course has a length")
}

// What the course has lost, north and east, is the gap times its length over the length of them
// all, to within a micrometer.
spec fn gives_up_its_share(traced: Outline, index: Size, side: Line) -> Bool {
  (course, gap) = (traced.courses[index], traced.end())
  whole = traced.courses.sum(it => it.distance())
  lost_east = course.offset().east - (side.to.east - side.from.east)
  lost_north = course.offset().north - (side.to.north - side.from.north)
  (lost_east * whole - gap.east * course.distance()).abs() <= whole
    and (lost_north * whole - gap.north * course.distance()).abs() <= whole
}
