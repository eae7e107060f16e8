// All that the page knows about a description, apart from its corrections.
import ./figures { System }
import ./prose/corrections { Correction }
import ./prose/description { Description, courses_of }
import ./prose/distance
import ./survey/compass_rule
import ./survey/edge { Edge }
import ./survey/outline { Crossing, Outline, Verdict }
import ./survey/plane { Line }

// An open boundary is `unfinished` until its words say that it has come back to the beginning.
pub type Status =
  | blank
  | unreadable
  | two_parcels
  | unfinished
  | misses
  | crossed(Crossing)
  | closed(square_meters: F64)

pub data Review { description: Description, outline: Outline, status: Status, system: System }

pub fn Review.new(text: Str, tolerance: Int) -> Review {
  claim result.description == description.read(text, tolerance)
  claim result.outline == Outline(courses_of(result.description.calls))

  // An area is only given for the whole boundary, and not for the part before a refused course.
  claim if result.status is :closed(area) {
    result.outline.courses.size == result.description.calls.size
      and (every tie in result.description.ties { tie.reading is :good(_) })
      and identical(result.outline.verdict(tolerance), Verdict.closed(area))
  }

  // A curve whose figures disagree is never drawn, and its parcel gets no gap or area.
  claim every i, course in result.outline.courses {
    result.description.calls[i].reading == :good(course)
      and result.description.calls[i].is_in_agreement(tolerance)
  }

  claim if result.gap() is not none or result.status is :closed(_) {
    all_agree(result.description, tolerance)
  }

  // Words that go on to a second parcel get no figure for either.
  claim if result.description.second_parcel is not none {
    result.status is :two_parcels and result.gap() is none
  }

  // The verdict is never held back from a boundary that can be read.
  claim if result.description.is_readable() and not result.description.calls.is_empty() {
    agrees_with(result.status, result.outline.verdict(tolerance))
  }

  found = description.read(text, tolerance)
  traced = Outline(courses_of(found.calls))
  Review {
    status: status_of(found, traced, tolerance),
    system: system_of(found),
    description: found,
    outline: traced,
  }
}

spec fn all_agree(found: Description, tolerance: Int) -> Bool {
  (every tie in found.ties { tie.reading is :good(_) and tie.is_in_agreement(tolerance) })
    and (every call in found.calls { call.reading is :good(_) and call.is_in_agreement(tolerance) })
}

fn status_of(found: Description, traced: Outline, tolerance: Int) -> Status {
  if found.second_parcel is not none { return :two_parcels }
  last = found.calls.last() else return :blank
  if not found.is_readable() { return :unreadable }
  match traced.verdict(tolerance) {
    :open => if last.reaches_beginning() { :misses } else { :unfinished }
    :crossed(crossing) => :crossed(crossing)
    :closed(area) => :closed(area)
  }
}

// The page reports in meters if most of the courses are written in them.
fn system_of(found: Description) -> System {
  metric = found.calls.count(
    call => call.parts.any(part => part.role == :unit and distance.unit(part.word) == :meter)
  )
  if metric * 2 > found.calls.size { :meters } else { :feet }
}

// The ties, laid out so that they end at the point of beginning.
pub fn Review.tie_edges(self) -> List<Edge> {
  courses = courses_of(@description.ties)
  if courses.size < @description.ties.size { return [] }
  traced = Outline(courses)
  end = traced.end()
  traced.edges().map(it => Edge {
    ..it,
    chord: Line { from: it.chord.from.minus(end), to: it.chord.to.minus(end) },
  })
}

// In micrometers. It's none while part of the boundary can't be read, since the end isn't known.
pub fn Review.gap(self) -> F64? {
  if @status is :blank | :unreadable | :two_parcels { none } else { @outline.end().reach() }
}

// The courses once the compass rule has spread the gap over them.
pub data Balance { sides: List<Line>, square_meters: F64? }

pub fn Review.balance(self) -> Balance? {
  claim (result is none) == (@gap() is none)
  claim if result is some(it) { it.sides == compass_rule.balanced_sides(@outline) }

  // Balanced courses always close, but that doesn't earn an open or crossed outline an area.
  claim if result is some(it) {
    if @status is :closed(_) {
      identical(it.square_meters, @outline.area_along(it.sides))
    } else {
      it.square_meters is none
    }
  }

  if @gap() is none { return none }
  sides = compass_rule.balanced_sides(@outline)
  square_meters = if @status is :closed(_) { @outline.area_along(sides) } else { none }
  Balance { sides, square_meters }
}

// Whoever applies a correction then sees the outline that was sketched, and the area or the
// crossing that was promised, with every curve's figures in agreement.
pub proof fn a_correction_keeps_its_word(it: Correction, text: Str, tolerance: Int) {
  require it.is_sound(text, tolerance)
  claim if Review(it.text, tolerance) returns applied {
    applied.outline == it.outline
      and agrees_with(applied.status, it.verdict)
      and all_agree(applied.description, tolerance)
  }
}

spec fn agrees_with(status: Status, verdict: Verdict) -> Bool {
  match verdict {
    :open => status is :unfinished | :misses
    :crossed(crossing) => status == :crossed(crossing)
    :closed(area) => identical(status, Status.closed(area))
  }
}
