// Finds the slips whose undoing would close a boundary. The search is free to guess and to cut
// corners, since `confirm` reads the whole reworded text again before anything is offered.
import ./description { Call, Description, courses_of }
import ./slips { Rewording, Slip }
import ./tokens { Span }
import ../survey/course { Course, max_length }
import ../survey/outline { Outline, Verdict }
import ../survey/plane { Point, origin }

pub data Correction {
  key call: Size,
  slip: Slip,
  changed: Span,  // The words that it replaces.
  replacement: Text,
  text: Text,  // The whole description, with that in it.
  outline: Outline,
  verdict: Verdict,
}

// One call reads differently, no other does, and the boundary closes.
spec fn mends(before: Description, after: Description, call: Size, tolerance: Int) -> Bool {
  spec miss = Outline(courses_of(after.calls)).end()
  call < before.calls.size
    and after.calls.size == before.calls.size
    and after.ties.map(it => it.reading) == before.ties.map(it => it.reading)
    and (every i in 0..before.calls.size {
      (after.calls[i].reading != before.calls[i].reading) == (i == call)
    })
    and courses_of(after.calls).size == after.calls.size
    and miss.east * miss.east + miss.north * miss.north <= tolerance * tolerance
}

// The best correction for each call that has one, with the likeliest first.
pub fn find(text: Str, tolerance: Int) -> List<Correction> {
  claim every found in result {
    mends(description.read(text), description.read(found.text), found.call, tolerance)
  }

  before = description.read(text)
  if before.is_readable() and Outline(courses_of(before.calls)).closes(tolerance) { return [] }

  var found = List<Correction>()
  for lead in leads(before.calls, tolerance) {
    for rewording in promising(text, before.calls[lead.call], lead, tolerance) {
      found.push(confirm(text, before, lead.call, rewording, tolerance) else continue)
      break
    }
  }

  found.sort_by(it => (it.rank(), it.outline.end().reach().to_int_clamped()))
  found
}

// Lower is likelier. A correction that leaves the outline crossing itself is the least likely.
pub fn Correction.rank(self) -> (Bool, Int) { (@verdict is :crossed(_), @slip.rarity) }

fn confirm(
  text: Str,
  before: Description,
  call: Size,
  rewording: Rewording,
  tolerance: Int,
) -> Correction? {
  claim if result is some(found) {
    found.call == call and mends(before, description.read(found.text), call, tolerance)
  }

  reworded = rewording.applied_to(text, Span { start: 0, end: text.size })
  after = description.read(reworded)
  if not after.is_readable() or not differ_only_at(before, after, call) { return none }
  traced = Outline(courses_of(after.calls))
  verdict = traced.verdict(tolerance)
  if verdict is :open { return none }
  changed = rewording.span()
  replacement = rewording.applied_to(text, changed)
  Correction {
    call,
    slip: rewording.slip,
    changed,
    replacement,
    text: reworded,
    outline: traced,
    verdict,
  }
}

fn differ_only_at(before: Description, after: Description, call: Size) -> Bool {
  claim if result {
    call < before.calls.size
      and after.calls.size == before.calls.size
      and after.ties.map(it => it.reading) == before.ties.map(it => it.reading)
      and (every i in 0..before.calls.size {
        (after.calls[i].reading != before.calls[i].reading) == (i == call)
      })
  }

  if call >= before.calls.size or after.calls.size != before.calls.size { return false }
  for i in 0..before.calls.size {
    if (after.calls[i].reading == before.calls[i].reading) == (i == call) { return false }
  }

  after.ties.map(it => it.reading) == before.ties.map(it => it.reading)
}

// A call that could be to blame by itself. To close the boundary it would have to go by `needed`.
pub data Lead { call: Size, needed: Point, in_bearing: Bool, in_distance: Bool }

pub fn leads(calls: [Call], tolerance: Int) -> List<Lead> {
  var end = origin
  for call in calls { end = end.plus(call.course()?.offset() else origin) }

  // A call that's refused has to be the one that's changed.
  if calls.find_where(call => call.reading is :refused(_)) is some(call) {
    return [Lead { call, needed: origin.minus(end), in_bearing: true, in_distance: true }]
  }

  var found = List<Lead>()
  for call, course in courses_of(calls) {
    lead = lead_for(call, course, course.offset().minus(end), tolerance)
    if lead.in_bearing or lead.in_distance { found.push(lead) }
  }

  found
}

// A wrong bearing leaves the length right, and a wrong distance leaves the gap along the course.
fn lead_for(call: Size, course: Course, needed: Point, tolerance: Int) -> Lead {
  // The longest course there can be gives this one's direction without much rounding.
  heading = Course { ..course, length: max_length }.offset()
  (east, north) = (F64(heading.east) / F64(max_length), F64(heading.north) / F64(max_length))
  along = east * F64(needed.east) + north * F64(needed.north)
  aside = east * F64(needed.north) - north * F64(needed.east)
  slack = F64(tolerance) + 2.0
  Lead {
    call,
    needed,
    in_bearing: (needed.reach() - F64(course.length)).abs() <= slack,
    in_distance: aside.abs() <= slack and along > -slack,
  }
}

// The rewordings that look right when the course is read by itself, with the likeliest first.
fn promising(text: Str, call: Call, lead: Lead, tolerance: Int) -> List<Rewording> {
  parts = call.parts.filter(part => if part.role is :amount | :unit {
    lead.in_distance
  } else {
    lead.in_bearing
  })

  bare = bare_course(call)
  var found = List<(Rewording, Int)>()
  for rewording in slips.rewordings(text, parts) {
    alone = description.read("thence " + bare.map(it => rewording.applied_to(text, it)).join(", "))
    course = alone.calls.first()?.course() else continue
    miss = course.offset().minus(lead.needed)
    if miss.is_within(tolerance) { found.push((rewording, miss.reach().to_int_clamped())) }
  }

  found.sort_by(((rewording, miss)) => (rewording.slip.rarity, miss))
  found.map(((rewording, _)) => rewording)
}

// A call's direction and its length, without the other distances that may stand between them.
fn bare_course(call: Call) -> List<Span> {
  call.parts
    .chunks_by(part => part.role is :amount | :unit)
    .map(parts => parts[0].span.join(parts[parts.size - 1].span))
}
