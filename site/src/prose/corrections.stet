// Finds the slips whose undoing would close a boundary. The search is free to guess and to cut
// corners, since `confirm` reads the whole reworded text again before anything is offered.
import ./description { Call, Description, courses_of }
import ./slips { Rewording, Slip }
import ./tokens { Span }
import ../survey/course { Course, max_length }
import ../survey/outline { Outline, Verdict }
import ../survey/plane { Point, origin }

pub data Correction {
  key call: Size,
  slip: Slip,
  changed: Span,  // The words that it replaces.
  replacement: Text,
  text: Text,  // The whole description, with that in it.
  outline: Outline,
  verdict: Verdict,
}

// One call reads differently, no other does, and the boundary closes.
spec fn mends(before: Description, after: Description, call: Size, tolerance: Int) -> Bool {
  spec miss = Outline(courses_of(after.calls)).end()
  call < before.calls.size
    and after.calls.size == before.calls.size
    and after.ties.map(it => it.reading) == before.ties.map(it => it.reading)
    and (every i in 0..before.calls.size {
      (after.calls[i].reading != before.calls[i].reading) == (i == call)
    })
    and after.second_parcel is none
    and (every tie in after.ties { tie.reading is :good(_) })
    and courses_of(after.calls).size == after.calls.size
    and after.calls.size >= 3
    and miss.east * miss.east + miss.north * miss.north <= tolerance * tolerance
}

// The words that are struck out lie in the call's own phrase, and putting the new ones in their
// place gives the corrected text.
spec fn Correction.shows_its_words(self, text: Str, before: Description) -> Bool {
  @call < before.calls.size
    and before.calls[@call].phrase.start <= @changed.start
    and @changed.end <= before.calls[@call].phrase.end
    and @changed.end <= text.size
    and @text.bytes
      == text.bytes[..@changed.start] + @replacement.bytes + text.bytes[@changed.end..]
}

// The outline and the verdict are those of the corrected text.
spec fn Correction.shows_its_outcome(self, tolerance: Int) -> Bool {
  @outline == Outline(courses_of(description.read(@text, tolerance).calls))
    and identical(@verdict, @outline.verdict(tolerance))
    and @verdict is not :open
}

// All that someone who's offered this correction for these words can rely on.
pub spec fn Correction.is_sound(self, text: Str, tolerance: Int) -> Bool {
  mends(description.read(text, tolerance), description.read(@text, tolerance), @call, tolerance)
    and @shows_its_words(text, description.read(text, tolerance))
    and @shows_its_outcome(tolerance)
}

// The best correction for each call that has one, with the likeliest first.
pub fn find(text: Str, tolerance: Int) -> List<Correction> {
  claim every found in result { found.is_sound(text, tolerance) }
  claim every i in 1..result.size { result[i - 1].rank() <= result[i].rank() }
  claim every j in 0..result.size {
    every i in 0..j { result[i].call != result[j].call }
  }

  claim if description.read(text, tolerance).second_parcel is not none { result.is_empty() }

  before = description.read(text, tolerance)
  if before.second_parcel is not none { return [] }
  if before.is_readable() and Outline(courses_of(before.calls)).closes(tolerance) { return [] }

  var found = List<Correction>()
  all_leads = leads(before.calls, tolerance)
  for done, lead in all_leads {
    invariant every it in found { done == all_leads.size or it.call < all_leads[done].call }
    invariant every j in 0..found.size {
      every i in 0..j { found[i].call != found[j].call }
    }

    for rewording in promising(text, before.calls[lead.call], lead, tolerance) {
      found.push(confirm(text, before, lead.call, rewording, tolerance) else continue)
      break
    }
  }

  found.sort_by(it => (it.rank(), it.outline.end().reach().to_int_clamped()))
  found
}

// Lower is likelier. A correction that leaves the outline crossing itself is the least likely.
pub fn Correction.rank(self) -> (Bool, Int) { (@verdict is :crossed(_), @slip.rarity) }

fn confirm(
  text: Str,
  before: Description,
  call: Size,
  rewording: Rewording,
  tolerance: Int,
) -> Correction? {
  claim if result is some(found) {
    found.call == call
      and mends(before, description.read(found.text, tolerance), call, tolerance)
      and found.shows_its_words(text, before)
      and found.shows_its_outcome(tolerance)
  }

  changed = rewording.span()
  phrase = before.calls[call].phrase
  if phrase.join(changed) != phrase { return none }
  replacement = rewording.applied_to(text, changed)
  reworded = "{text[..changed.start]}{replacement}{text[changed.end..]}"
  after = description.read(reworded, tolerance)
  if not after.is_readable() or not differ_only_at(before, after, call) { return none }
  traced = Outline(courses_of(after.calls))
  verdict = traced.verdict(tolerance)
  if verdict is :open { return none }
  Correction {
    call,
    slip: rewording.slip,
    changed,
    replacement,
    text: reworded,
    outline: traced,
    verdict,
  }
}

fn differ_only_at(before: Description, after: Description, call: Size) -> Bool {
  claim if result {
    call < before.calls.size
      and after.calls.size == before.calls.size
      and after.ties.map(it => it.reading) == before.ties.map(it => it.reading)
      and (every i in 0..before.calls.size {
        (after.calls[i].reading != before.calls[i].reading) == (i == call)
      })
  }

  if call >= before.calls.size or after.calls.size != before.calls.size { return false }
  for i in 0..before.calls.size {
    if (after.calls[i].reading == before.calls[i].reading) == (i == call) { return false }
  }

  after.ties.map(it => it.reading) == before.ties.map(it => it.reading)
}

// A call that could be to blame by itself. To close the boundary it would have to go by `needed`.
pub data Lead { call: Size, needed: Point, in_bearing: Bool, in_distance: Bool }

pub fn leads(calls: [Call], tolerance: Int) -> List<Lead> {
  claim every j in 0..result.size {
    every i in 0..j { result[i].call < result[j].call }
  }

  var end = origin
  for call in calls { end = end.plus(call.course()?.offset() else origin) }

  // A call that's refused has to be the one that's changed.
  if calls.find_where(call => call.reading is :refused(_)) is some(call) {
    return [Lead { call, needed: origin.minus(end), in_bearing: true, in_distance: true }]
  }

  var found = List<Lead>()
  for call, course in courses_of(calls) {
    lead = lead_for(call, course, course.offset().minus(end), tolerance)
    if lead.in_bearing or lead.in_distance { found.push(lead) }
  }

  found
}

// A wrong bearing leaves the length right, and a wrong distance leaves the gap along the course.
fn lead_for(call: Size, course: Course, needed: Point, tolerance: Int) -> Lead {
  // The longest course there can be gives this one's direction without much rounding.
  heading = Course { ..course, length: max_length }.offset()
  (east, north) = (F64(heading.east) / F64(max_length), F64(heading.north) / F64(max_length))
  along = east * F64(needed.east) + north * F64(needed.north)
  aside = east * F64(needed.north) - north * F64(needed.east)
  slack = F64(tolerance) + 2.0
  Lead {
    call,
    needed,
    in_bearing: (needed.reach() - F64(course.length)).abs() <= slack,
    in_distance: aside.abs() <= slack and along > -slack,
  }
}

// The rewordings that look right when the course is read by itself, with the likeliest first.
fn promising(text: Str, call: Call, lead: Lead, tolerance: Int) -> List<Rewording> {
  parts = call.parts.filter(part => if part.role is :amount | :unit {
    lead.in_distance
  } else {
    lead.in_bearing
  })

  bare = bare_course(call)
  var found = List<(Rewording, Int)>()
  for rewording in slips.rewordings(text, parts) {
    alone = description.read("thence " + bare.map(it => rewording.applied_to(text, it)).join(", "))
    course = alone.calls.first()?.course() else continue
    miss = course.offset().minus(lead.needed)
    if miss.is_within(tolerance) { found.push((rewording, miss.reach().to_int_clamped())) }
  }

  found.sort_by(((rewording, miss)) => (rewording.slip.rarity, miss))
  found.map(((rewording, _)) => rewording)
}

// A call's direction and its length, without the other distances that may stand between them.
fn bare_course(call: Call) -> List<Span> {
  call.parts
    .chunks_by(part => part.role is :amount | :unit)
    .map(parts => parts[0].span.join(parts[parts.size - 1].span))
}
