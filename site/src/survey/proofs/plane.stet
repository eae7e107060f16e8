// The tests in plane.stet miss no point that two lines share.
part of plane

pub proof fn no_crossing_is_missed(a: Line, b: Line, along_a: Int, along_b: Int, steps: Int) {
  require share_a_point(a, b, along_a, along_b, steps)
  claim a.meets(b)

  // The point is in the box around each line, so the boxes overlap.
  mix_lies_between(a.from.east, a.to.east, along_a, steps)
  mix_lies_between(b.from.east, b.to.east, along_b, steps)
  mix_lies_between(a.from.north, a.to.north, along_a, steps)
  mix_lies_between(b.from.north, b.to.north, along_b, steps)

  // Neither line can lie wholly to one side of the other.
  ends_straddle(a, b, along_a, along_b, steps)
  ends_straddle(b, a, along_b, along_a, steps)
}

proof fn mix_lies_between(from: Int, to: Int, along: Int, steps: Int) {
  require 0 <= along <= steps
  claim steps * min(from, to) <= (steps - along) * from + along * to <= steps * max(from, to)
}

// The shared point is in line with `a`, and is a mix of the ends of `b`.
proof fn ends_straddle(a: Line, b: Line, along_a: Int, along_b: Int, steps: Int) {
  require share_a_point(a, b, along_a, along_b, steps)
  claim not a.has_on_one_side(b)

  prove (steps - along_b) * a.turn(b.from) + along_b * a.turn(b.to) == 0
}

// Two lines that are joined end to end share no other point, unless one runs back along the other.
pub proof fn no_retracing_is_missed(a: Line, b: Line, along_a: Int, along_b: Int, steps: Int) {
  require a.to == b.from
  require share_a_point(a, b, along_a, along_b, steps)
  require along_a < steps or along_b > 0
  claim a.is_retraced_by(b)

  // The far end of the shorter one lies on the longer.
  back = steps - along_a
  if back >= along_b {
    touches_its_points(b, a.from, along_b, back)
  } else {
    touches_its_points(a, b.to, along_b - back, along_b)
  }
}

proof fn touches_its_points(line: Line, point: Point, along: Int, steps: Int) {
  require steps > 0, 0 <= along <= steps
  require steps * point.east == (steps - along) * line.from.east + along * line.to.east
  require steps * point.north == (steps - along) * line.from.north + along * line.to.north
  claim line.touches(point)
}

// `first` starts at the origin, and `last` ends near it. Any point that they share is near it too,
// unless they're found to run into each other.
pub proof fn no_far_crossing_is_missed(
  first: Line,
  last: Line,
  radius: i128,
  along_first: Int,
  along_last: Int,
  steps: Int,
) {
  require first.from == origin
  require dot(last.to, last.to) <= radius * radius
  require share_a_point(first, last, along_first, along_last, steps)
  require is_beyond(first, radius, along_first, steps)
  claim last.is_retraced_by(first) or last.crosses_beyond(first, radius)

  ends_straddle(last, first, along_last, along_first, steps)
  (near, far) = (last.turn(first.from), last.turn(first.to))
  if last.from == last.to {
    touches_its_points(first, last.from, along_first, steps)
  } else if near == far {
    overlap_is_retraced(first, last, radius, along_first, along_last, steps)
  } else {
    // They cross at one point, and rounding only moves it farther out.
    (part, whole) = (near.abs(), near.abs() + far.abs())
    (across, up) = (first.to.east.abs(), first.to.north.abs())
    (east, north) = (share_rounded_up(across, part, whole), share_rounded_up(up, part, whole))
    rounding_up_stays_beyond(across, east, part, whole, along_first, steps)
    rounding_up_stays_beyond(up, north, part, whole, along_first, steps)
    prove steps * steps * (east * east + north * north) > steps * steps * radius * radius
    prove east * east + north * north > radius * radius
  }
}

proof fn rounding_up_stays_beyond(
  length: Int,
  share: Int,
  part: Int,
  whole: Int,
  along: Int,
  steps: Int,
) {
  require length >= 0, along >= 0, steps > 0, whole > 0
  require along * whole == steps * part, share * whole >= length * part
  claim steps * steps * share * share >= along * along * length * length
}

spec fn dot(a: Point, b: Point) -> Int { a.east * b.east + a.north * b.north }

// The two are in line with each other, and `last` comes back along `first` toward the origin.
proof fn overlap_is_retraced(
  first: Line,
  last: Line,
  radius: Int,
  along_first: Int,
  along_last: Int,
  steps: Int,
) {
  require first.from == origin, last.from != last.to
  require last.turn(first.from) == 0, last.turn(first.to) == 0
  require dot(last.to, last.to) <= radius * radius
  require share_a_point(first, last, along_first, along_last, steps)
  require is_beyond(first, radius, along_first, steps)
  claim last.is_retraced_by(first)

  // Each end of `last` is a multiple of the end of `first`.
  (whole, start, end) = (dot(first.to, first.to), dot(last.from, first.to), dot(last.to, first.to))
  prove first.turn(last.from) == 0 and first.turn(last.to) == 0
  prove whole * last.from.east == start * first.to.east
  prove whole * last.from.north == start * first.to.north
  prove whole * last.to.east == end * first.to.east
  prove whole * last.to.north == end * first.to.north

  // The shared point is farther out than the end of `last`, so its start is farther still.
  prove along_first * whole == (steps - along_last) * start + along_last * end
  prove end * end == whole * dot(last.to, last.to)
  is_farther(whole, end, radius, along_first, steps)
  prove start > end and start > 0

  // Either `last` starts on `first`, or `first` ends on `last`.
  if start <= whole {
    touches_its_points(first, last.from, start, whole)
  } else {
    prove end < whole
    touches_its_points(last, first.to, start - whole, start - end)
  }
}

proof fn is_farther(whole: Int, end: Int, radius: Int, along: Int, steps: Int) {
  require whole > 0, along >= 0, steps > 0
  require end * end <= whole * radius * radius
  require along * along * whole > steps * steps * radius * radius
  claim along * whole > steps * end

  prove (along * whole) * (along * whole) > (steps * end) * (steps * end)
}
