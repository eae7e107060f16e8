// Reads a whole description into its calls.
import ./boundary
import ./calls { Call }
import ./curves
import ./passages
import ./rewriting { tokens_of }
import ./tokens { Span, Token, span_of, words_in }
import ../survey/course { Course }

// The `ties` lead from a landmark to the point of beginning, and aren't part of the boundary.
// `second_parcel` is the words that open another parcel. Nothing is read from there on.
pub data Description { ties: List<Call>, calls: List<Call>, second_parcel: Span? }

pub fn Description.is_readable(self) -> Bool {
  @second_parcel is none
    and @ties.all(call => call.reading is :good(_))
    and @calls.all(call => call.reading is :good(_))
}

pub fn Description.call_at(self, offset: Int) -> Size? {
  @calls.find_last_where(call => call.clause.start <= offset)
}

// The courses up to the first call that's refused, since nothing after that has a place to start.
pub fn courses_of(calls: [Call]) -> List<Course> {
  claim result.size <= calls.size
  claim every i, course in result { calls[i].reading == :good(course) }
  claim if result.size < calls.size { calls[result.size].reading is :refused(_) }

  var courses = List<Course>()
  for call in calls { courses.push(call.course() else break) }
  courses
}

// The tolerance only matters to curves.
pub fn read(text: Str, tolerance: Int = 0) -> Description {
  claim every tie in result.ties { tie.is_read_from(tokens_of(text)) }
  claim every call in result.calls { call.is_read_from(tokens_of(text)) }
  claim every tie in result.ties { tie.is_in_agreement(tolerance) }
  claim every call in result.calls { call.is_in_agreement(tolerance) }

  tokens = tokens_of(text)
  var calls = passages.calls_before(text, tokens, tokens.size)
  second = boundary.start_of_second_parcel(tokens, calls)
  if second is some(at) { calls = passages.calls_before(text, tokens, at) }

  tie_count = boundary.count_ties(tokens, calls)
  rest = boundary.without_remarks(tokens, calls[tie_count..])
  second_parcel = second.map(at => span_of(tokens[at..at + 2]))
  ties = with_curves_laid(tokens, calls[..tie_count], none, tolerance)
  Description { calls: with_curves_laid(tokens, rest, ties.last(), tolerance), ties, second_parcel }
}

// A curve can depend on the call before it, so it's refused until the calls are all in order.
fn with_curves_laid(
  tokens: [Token],
  take calls: List<Call>,
  last_tie: Call?,
  tolerance: Int,
) -> List<Call> {
  proved require every call in calls { call.is_read_from(tokens) }
  claim every call in result {
    call.is_read_from(tokens) and call.is_in_agreement(tolerance)
  }

  var done = List<Call>()
  for call in take calls {
    before: read Call? = if done.is_empty() { last_tie } else { done.last() }
    next = laid(tokens, call, before, tolerance)
    done.push(next)
  }

  done
}

fn laid(tokens: [Token], take call: Call, before: read Call?, tolerance: Int) -> Call {
  proved require call.is_read_from(tokens)
  claim result.is_read_from(tokens) and result.is_in_agreement(tolerance)

  own = call.curve else return call
  earlier = before.map(it => curves.given_ahead(words_in(tokens, it.clause), it.curve is not none))
  given = (earlier else []) + own
  Call {
    ..call,
    parts: given.flat_map(it => it.parts),
    reading: curves.course_of(curves.figures_of(given), before?.reading, tolerance),
    curve: given,
  }
}
