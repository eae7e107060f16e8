// What the page says about a description that isn't right yet.
import ./figures { System }
import ./prose/corrections
import ./prose/description { Description }
import ./prose/phrase { Problem }
import ./prose/statements { Kind }
import ./prose/tokens { Span }
import ./survey/curve { Flaw }
import ./survey/plane { Point }
import ./tolerance { Tolerance }

pub table explain(problem: Problem) -> Str {
  :impossible(:over_90_degrees) => "A bearing can't be more than 90 degrees."
  :impossible(:over_59_minutes) => "Minutes have to be less than 60."
  :impossible(:over_59_seconds) => "Seconds have to be less than 60."
  :impossible(:negative)        => "A bearing can't be negative."
  :impossible(:mixed_fraction)  => "Only the last part of an angle can have a fraction."
  :wrong_axes                   => "A bearing starts from North or South, and turns toward East or West."
  :unclear_number               => "A number is unclear. Write it like 1,204.5, with at most four decimals, and make any words agree with their figures."
  :out_of_range                 => "A distance has to be between a millimeter and 1,000 kilometers."
  :several_distances            => "It has more than one distance. Those that aren't its length can go in brackets."
  :two_directions               => "It has a direction, and then the bearing of what it ends at. Write its own bearing in full, or put the other in brackets."
  :length_first                 => "In a list, write each bearing before its distance."
  :stray_line                   => "This line has a distance, but no bearing that can be read. Give it one, or put the line in brackets if it isn't a course."
  :curve_without_thence         => "A curve needs a “thence” of its own."
  :flawed(:no_radius)           => "Give the curve a radius, as in “a radius of 25 feet”."
  :flawed(:no_side)             => "Give the curve a side, as in “to the left” or “concave easterly”."
  :flawed(:no_size)             => "Give the curve a central angle, an arc length or a chord length."
  :flawed(:angle_out_of_range)  => "A central angle has to be over 0° and under 360°."
  :flawed(:arc_out_of_range)    => "Its arc would go all the way round a circle of that radius."
  :flawed(:chord_out_of_range)  => "Its chord would be under a millimeter or over 1,000 kilometers."
  :flawed(:chord_over_diameter) => "A chord can't be longer than twice the radius."
  :flawed(:disagrees(_))        => "Its figures disagree."
  :flawed(:non_tangent)         => "A curve that's non-tangent or has a radial bearing needs a chord bearing."
  :flawed(:nothing_before)      => "There's no course before this curve for it to be tangent to, so give it a chord bearing."
  :flawed(:either_side)         => "The way that it's concave fits both sides equally. Say “to the left” or “to the right”."
  :flawed(:against_concavity)   => "Its side and its concavity disagree. Change one of them, or if the “left” or “right” is about something else, put that in brackets."
  :two_values(:side | :concave) => "It has two different sides."
  :two_values(:radius)          => "It has two different radii."
  :two_values(:angle)           => "It has two different central angles."
  :two_values(:arc)             => "It has two different arc lengths. A distance with no label counts as one."
  :two_values(:chord)           => "It has two different chord lengths."
  :two_values(_)                => "It has two different chord bearings."
  :unplaced                     => "It has a bearing, an angle or a distance that can't be placed. Give each of the curve's figures its label and its unit, and put any other in brackets."
  :waiting                      => "It's tangent to a course that's refused."
  :broken_direction             => "Write the whole bearing, as in North 42°15' East."
  :no_direction                 => "Give it a bearing, such as North 42 degrees East."
  :no_distance                  => "Give it a distance with a unit, such as 120 feet."
}

pub data Refusal { key name: Text, problem: Problem, phrase: Span }

pub fn Refusal.reason(self, system: System, tolerance: Tolerance) -> Text {
  :flawed(:disagrees(it)) = @problem else return explain(@problem)
  (stated, computed) = (system.length(F64(it.stated)), system.length(F64(it.computed)))
  miss = system.gap(Point { east: it.stated - it.computed, north: 0 }, tolerance)
  "{explain(@problem)} The {it.measure.name} is given as {stated}, but the other figures make it {computed}, which is {miss} off."
}

// A curve that's only waiting for the course before it has no fault of its own.
pub fn refusals(found: Description) -> List<Refusal> {
  var all = List<Refusal>()
  for (kind, calls) in [("Tie", found.ties), ("Course", found.calls)] {
    for index, call in calls {
      if call.problem() == :waiting { continue }
      all.push(Refusal {
        name: "{kind} {index + 1}",
        problem: call.problem() else continue,
        phrase: call.phrase,
      })
    }
  }

  all
}

pub table about_corrections(count: Size) -> Str {
  1     => "One change would close it. Check it against the field notes."
  2..=5 => "Any one of these would close it. Check them against the field notes."
  else  => "So many changes would close it that the gap says little about which is right."
}

// Where to look when no slip explains a gap. A long list of suspects would be no help.
pub fn where_to_look(found: Description, tolerance: Int) -> Text {
  var places = List<Text>()
  for suspect in corrections.suspects(found.calls, tolerance) {
    measure = if found.calls[suspect.call].curve is none { "distance" } else { "size" }
    if suspect.in_distance { places.push("the {measure} of course {suspect.call + 1}") }
    if suspect.in_bearing { places.push("the bearing of course {suspect.call + 1}") }
  }

  if found.calls.any(call => call.curve is not none) {
    if found.calls.size < 2 { return "It takes at least two courses to enclose a parcel." }
  } else if found.calls.size < 3 {
    return "It takes at least three courses to enclose a parcel."
  }

  if places.is_empty() {
    return "A course may be missing, or more than one thing may be wrong."
  }

  if places.size > 3 {
    return "Many courses could account for it, so check them all against the field notes."
  }

  "The direction of the gap points to {places.join(", or ")}."
}
