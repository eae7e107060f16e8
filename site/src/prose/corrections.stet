// Finds the slips whose undoing would close a boundary. The search is free to guess and to cut
// corners, since `confirm` reads the whole reworded text again before anything is offered.
import ./calls { Call }
import ./curves { Given }
import ./description { Description, courses_of }
import ./phrase { Part, Reading }
import ./slips { Rewording, Slip }
import ./tokens { Span }
import ../survey/course { Course, max_length }
import ../survey/curve { Figures }
import ../survey/outline { Outline, Verdict }
import ../survey/plane { Point, origin }

pub data Correction {
  key call: Size,
  slip: Slip,
  changed: Span,  // The words that it replaces.
  replacement: Text,
  text: Text,  // The whole description, with that in it.
  outline: Outline,
  verdict: Verdict,
}

// A curve says its figures, and a straight call its course.
fn says_the_same(a: Call, b: Call) -> Bool {
  a.figures() == b.figures() and (a.curve is not none or a.reading == b.reading)
}

// Only the call that's changed says anything new, and only a tangent curve after it may swing.
fn keeps_to(before: Call, after: Call, index: Size, changed: Size) -> Bool {
  if index == changed { return not says_the_same(before, after) }
  says_the_same(before, after)
    and (after.reading == before.reading
      or (index > changed and after.tangent_figures() is not none))
}

// One call reads differently, no other does, and the boundary closes.
spec fn mends(before: Description, after: Description, call: Size, tolerance: Int) -> Bool {
  spec miss = Outline(courses_of(after.calls)).end()
  call < before.calls.size
    and after.calls.size == before.calls.size
    and after.ties.map(it => it.reading) == before.ties.map(it => it.reading)
    and (every i in 0..before.calls.size { keeps_to(before.calls[i], after.calls[i], i, call) })
    and after.second_parcel is none
    and (every tie in after.ties { tie.reading is :good(_) })
    and courses_of(after.calls).size == after.calls.size
    and (after.calls.size >= 3
      or (after.calls.size == 2 and courses_of(after.calls).any(it => it.curve is not none)))
    and miss.east * miss.east + miss.north * miss.north <= tolerance * tolerance
}

// The words that are struck out lie among the call's own, and putting the new ones in their
// place gives the corrected text.
spec fn Correction.shows_its_words(self, text: Str, before: Description) -> Bool {
  @call < before.calls.size
    and before.calls[@call].extent().start <= @changed.start
    and @changed.end <= before.calls[@call].extent().end
    and @changed.end <= text.size
    and @text.bytes
      == text.bytes[..@changed.start] + @replacement.bytes + text.bytes[@changed.end..]
}

// The outline and the verdict are those of the corrected text.
spec fn Correction.shows_its_outcome(self, tolerance: Int) -> Bool {
  @outline == Outline(courses_of(description.read(@text, tolerance).calls))
    and identical(@verdict, @outline.verdict(tolerance))
    and @verdict is not :open
}

// All that someone who's offered this correction for these words can rely on.
pub spec fn Correction.is_sound(self, text: Str, tolerance: Int) -> Bool {
  mends(description.read(text, tolerance), description.read(@text, tolerance), @call, tolerance)
    and @shows_its_words(text, description.read(text, tolerance))
    and @shows_its_outcome(tolerance)
}

// The best correction for each call that has one, with the likeliest first.
pub fn find(text: Str, tolerance: Int) -> List<Correction> {
  claim every found in result { found.is_sound(text, tolerance) }
  claim every i in 1..result.size { result[i - 1].rank() <= result[i].rank() }
  claim every j in 0..result.size {
    every i in 0..j { result[i].call != result[j].call }
  }

  claim if description.read(text, tolerance).second_parcel is not none { result.is_empty() }

  before = description.read(text, tolerance)
  if before.second_parcel is not none { return [] }
  if before.is_readable() and Outline(courses_of(before.calls)).closes(tolerance) { return [] }

  var found = List<Correction>()
  all_suspects = suspects(before.calls, tolerance)
  for done, suspect in all_suspects {
    invariant every it in found {
      done == all_suspects.size or it.call < all_suspects[done].call
    }

    invariant every j in 0..found.size {
      every i in 0..j { found[i].call != found[j].call }
    }

    for rewording in promising(text, before, suspect, tolerance) {
      found.push(confirm(text, before, suspect.call, rewording, tolerance) else continue)
      break
    }
  }

  found.sort_by(it => (it.rank(), it.outline.end().reach().to_int_clamped()))
  found
}

// Lower is likelier. A correction that leaves the outline crossing itself is the least likely.
pub fn Correction.rank(self) -> (Bool, Int) { (@verdict is :crossed(_), @slip.rarity) }

fn confirm(
  text: Str,
  before: Description,
  call: Size,
  rewording: Rewording,
  tolerance: Int,
) -> Correction? {
  claim if result is some(found) {
    found.call == call
      and mends(before, description.read(found.text, tolerance), call, tolerance)
      and found.shows_its_words(text, before)
      and found.shows_its_outcome(tolerance)
  }

  changed = rewording.span()
  extent = before.calls[call].extent()
  if extent.join(changed) != extent { return none }
  replacement = rewording.applied_to(text, changed)
  reworded = "{text[..changed.start]}{replacement}{text[changed.end..]}"
  after = description.read(reworded, tolerance)
  if not after.is_readable() or not differ_only_at(before, after, call) { return none }
  traced = Outline(courses_of(after.calls))
  verdict = traced.verdict(tolerance)
  if verdict is :open { return none }
  Correction {
    call,
    slip: rewording.slip,
    changed,
    replacement,
    text: reworded,
    outline: traced,
    verdict,
  }
}

fn differ_only_at(before: Description, after: Description, call: Size) -> Bool {
  claim if result {
    call < before.calls.size
      and after.calls.size == before.calls.size
      and after.ties.map(it => it.reading) == before.ties.map(it => it.reading)
      and (every i in 0..before.calls.size { keeps_to(before.calls[i], after.calls[i], i, call) })
  }

  if call >= before.calls.size or after.calls.size != before.calls.size { return false }
  for i in 0..before.calls.size {
    if not keeps_to(before.calls[i], after.calls[i], i, call) { return false }
  }

  after.ties.map(it => it.reading) == before.ties.map(it => it.reading)
}

// A call that could be to blame by itself. To close the boundary it would have to go by `needed`,
// together with the tangent curves after it, of which there are `swinging`.
pub data Suspect { call: Size, swinging: Size, needed: Point, in_bearing: Bool, in_distance: Bool }

pub fn suspects(calls: [Call], tolerance: Int) -> List<Suspect> {
  claim every j in 0..result.size {
    every i in 0..j { result[i].call < result[j].call }
  }

  var end = origin
  for call in calls { end = end.plus(call.course()?.offset() else origin) }
  runs = runs_of(calls)

  // A call that's refused has to be the one that's changed.
  if calls.find_where(call => call.reading is :refused(_)) is some(call) {
    (swinging, run) = runs[call]
    return [Suspect { call, swinging, needed: run.minus(end), in_bearing: true, in_distance: true }]
  }

  var found = List<Suspect>()
  for call, course in courses_of(calls) {
    suspect = suspect_for(call, course, runs[call], end, tolerance)
    if suspect.in_bearing or suspect.in_distance or suspect.bends(calls) { found.push(suspect) }
  }

  found
}

// With a curve, one slip can change both how far the boundary goes and which way.
fn Suspect.bends(self, calls: [Call]) -> Bool { @swinging > 0 or calls[@call].curve is not none }

// For each call, how many tangent curves follow it, and how far it goes together with those.
fn runs_of(calls: [Call]) -> List<(Size, Point)> {
  var runs = calls.map(call => (Size(0), call.course()?.offset() else origin))
  for i in reverse 1..calls.size {
    if calls[i].tangent_figures() is none { continue }
    runs[i - 1] = (runs[i].0 + 1, runs[i - 1].1.plus(runs[i].1))
  }

  runs
}

// A wrong bearing leaves the length right, and a wrong distance leaves the gap along the course.
fn suspect_for(
  call: Size,
  course: Course,
  run: (Size, Point),
  end: Point,
  tolerance: Int,
) -> Suspect {
  // The longest course there can be gives this one's direction without much rounding.
  heading = Course { ..course, length: max_length }.offset()
  (east, north) = (F64(heading.east) / F64(max_length), F64(heading.north) / F64(max_length))
  (alone, needed) = (course.offset().minus(end), run.1.minus(end))
  along = east * F64(alone.east) + north * F64(alone.north)
  aside = east * F64(alone.north) - north * F64(alone.east)
  slack = F64(tolerance) + 2.0
  Suspect {
    call,
    swinging: run.0,
    needed,
    in_bearing: (needed.reach() - run.1.reach()).abs() <= slack
      and course.curve?.is_tangent != true,
    in_distance: aside.abs() <= slack and along > -slack,
  }
}

// The rewordings that look right when the course is read by itself, with the likeliest first.
fn promising(text: Str, before: Description, suspect: Suspect, tolerance: Int) -> List<Rewording> {
  call = before.calls[suspect.call]
  tries = if call.curve is some(given) {
    earlier = before.calls.get(suspect.call - 1)?.reading else before.ties.last()?.reading
    tries_at_curve(text, call.parts, given, earlier, tolerance)
  } else {
    tries_at_line(text, call, suspect)
  }

  swinging =
    before.calls[suspect.call + 1..][..suspect.swinging].filter_map(it => it.tangent_figures())
  var found = List<(Rewording, Int)>()
  for it in take tries {
    miss = (run_of(it.course, swinging, tolerance) else continue).minus(suspect.needed)
    if miss.is_within(tolerance) {
      found.push((it.rewording, miss.reach().to_int_clamped() + it.discrepancy))
    }
  }

  found.sort_by(((rewording, miss)) => (rewording.slip.rarity, miss))
  found.map(((rewording, _)) => rewording)
}

// A rewording that can be read, with how far it leaves a curve's figures from each other.
data Try { rewording: Rewording, course: Course, discrepancy: Int = 0 }

fn tries_at_line(text: Str, call: Call, suspect: Suspect) -> List<Try> {
  // A curve that swings may also change sides, if it's only called concave.
  parts = call.parts.filter(part => if part.role is :amount | :unit {
    suspect.in_distance
  } else {
    suspect.in_bearing or suspect.swinging > 0
  })

  bare = bare_course(call)
  slips.rewordings(text, parts).filter_map(rewording => {
    alone = description.read("thence " + bare.map(it => rewording.applied_to(text, it)).join(", "))
    Try { rewording, course: try alone.calls.first()?.course() }
  })
}

fn tries_at_curve(
  text: Str,
  parts: [Part],
  given: [Given],
  earlier: Reading<Course>?,
  tolerance: Int,
) -> List<Try> {
  // A concavity comes last, since changing one may only leave it fitting both sides.
  var rewordings =
    given.sorted_by(it => it.kind == :concave).flat_map(it => slips.rewordings(text, it.parts))
  if slips.every_side_turned(text, parts) is some(turned) { rewordings.push(turned) }
  rewordings.filter_map(rewording => {
    written = curves.figures_with(given, rewording)
    (:good(figures), :good(course)) =
      (written, curves.course_of(written, earlier, tolerance)) else return none
    Try { rewording, course, discrepancy: figures.discrepancy(course) }
  })
}

// How far a course goes together with the tangent curves after it, if they can all be drawn.
fn run_of(first: Course, swinging: [Figures], tolerance: Int) -> Point? {
  var run = first.offset(), heading = first.last_heading()
  for figures in swinging {
    next = figures.course(heading, tolerance) catch _ { return none }
    (run, heading) = (run.plus(next.offset()), next.last_heading())
  }

  run
}

// A call's direction and its length, without the other distances that may stand between them.
fn bare_course(call: Call) -> List<Span> {
  call.parts
    .chunks_by(part => part.role is :amount | :unit)
    .map(parts => parts[0].span.join(parts[parts.size - 1].span))
}
