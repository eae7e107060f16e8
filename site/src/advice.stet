// What the page says about a description that isn't right yet.
import ./prose/corrections
import ./prose/description { Description }
import ./prose/phrase { Problem }
import ./prose/tokens { Span }

pub table explain(problem: Problem) -> Str {
  :impossible(:over_90_degrees) => "A bearing can't be more than 90 degrees."
  :impossible(:over_59_minutes) => "Minutes have to be less than 60."
  :impossible(:over_59_seconds) => "Seconds have to be less than 60."
  :impossible(:negative)        => "A bearing can't be negative."
  :impossible(:mixed_fraction)  => "Only the last part of an angle can have a fraction."
  :wrong_axes                   => "A bearing starts from North or South, and turns toward East or West."
  :unclear_number               => "A number is unclear. Write it like 1,204.5, with at most four decimals, and make any words agree with their figures."
  :out_of_range                 => "A distance has to be between a millimeter and 1,000 kilometers."
  :several_distances            => "It has more than one distance. Those that aren't its length can go in brackets."
  :two_directions               => "It has a direction, and then the bearing of what it ends at. Write its own bearing in full, or put the other in brackets."
  :length_first                 => "In a list, write each bearing before its distance."
  :stray_line                   => "This line has a distance, but no bearing that can be read. Give it one, or put the line in brackets if it isn't a course."
  :curve                        => "Curves can't be drawn. Write this as one or more straight courses."
  :broken_direction             => "Write the whole bearing, as in North 42°15' East."
  :no_direction                 => "Give it a bearing, such as North 42 degrees East."
  :no_distance                  => "Give it a distance with a unit, such as 120 feet."
}

pub data Refusal { key name: Text, problem: Problem, phrase: Span }

pub fn refusals(found: Description) -> List<Refusal> {
  var all = List<Refusal>()
  for (kind, calls) in [("Tie", found.ties), ("Course", found.calls)] {
    for index, call in calls {
      all.push(Refusal {
        name: "{kind} {index + 1}",
        problem: call.problem() else continue,
        phrase: call.phrase,
      })
    }
  }

  all
}

pub table about_corrections(count: Size) -> Str {
  1     => "One change would close it. Check it against the field notes."
  2..=5 => "Any one of these would close it. Check them against the field notes."
  else  => "So many changes would close it that the gap says little about which is right."
}

// Where to look when no slip explains a gap. A long list of leads would be no help.
pub fn where_to_look(found: Description, tolerance: Int) -> Text {
  var places = List<Text>()
  for lead in corrections.leads(found.calls, tolerance) {
    if lead.in_distance { places.push("the distance of course {lead.call + 1}") }
    if lead.in_bearing { places.push("the bearing of course {lead.call + 1}") }
  }

  if found.calls.size < 3 {
    return "It takes at least three courses to enclose a parcel."
  }

  if places.is_empty() {
    return "A course may be missing, or more than one thing may be wrong."
  }

  if places.size > 3 {
    return "Many courses could account for it, so check them all against the field notes."
  }

  "The direction of the gap points to {places.join(", or ")}."
}
