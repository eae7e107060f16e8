// Reads a whole description into its calls.
import ./boundary
import ./calls { Call }
import ./drafts
import ./passages
import ./rewriting { tokens_of }
import ./tokens { Span, span_of }
import ../survey/course { Course }

// The `ties` lead from a landmark to the point of beginning, and aren't part of the boundary.
// `second_parcel` is the words that open another parcel. Nothing is read from there on.
pub data Description { ties: List<Call>, calls: List<Call>, second_parcel: Span? }

pub fn Description.is_readable(self) -> Bool {
  @second_parcel is none
    and @ties.all(call => call.reading is :good(_))
    and @calls.all(call => call.reading is :good(_))
}

pub fn Description.call_at(self, offset: Int) -> Size? {
  @calls.find_last_where(call => call.clause.start <= offset)
}

// The courses up to the first call that's refused, since nothing after that has a place to start.
pub fn courses_of(calls: [Call]) -> List<Course> {
  claim result.size <= calls.size
  claim every i, course in result { calls[i].reading == :good(course) }
  claim if result.size < calls.size { calls[result.size].reading is :refused(_) }

  var courses = List<Course>()
  for call in calls { courses.push(call.course() else break) }
  courses
}

// The tolerance only matters to curves.
pub fn read(text: Str, tolerance: Int = 0) -> Description {
  claim every tie in result.ties { tie.is_read_from(tokens_of(text)) }
  claim every call in result.calls { call.is_read_from(tokens_of(text)) }
  claim every tie in result.ties { tie.is_in_agreement(tolerance) }
  claim every call in result.calls { call.is_in_agreement(tolerance) }

  tokens = tokens_of(text)
  var found = passages.drafts_before(text, tokens, tokens.size)
  second = boundary.start_of_second_parcel(tokens, found)
  if second is some(at) { found = passages.drafts_before(text, tokens, at) }

  tie_count = boundary.count_ties(tokens, found)
  ties = drafts.finish(tokens, found[..tie_count], none, tolerance)
  found.remove_range(0, tie_count)
  rest = boundary.without_remarks(tokens, found)
  Description {
    calls: drafts.finish(tokens, rest, ties.last(), tolerance),
    ties,
    second_parcel: second.map(at => span_of(tokens[at..at + 2])),
  }
}
