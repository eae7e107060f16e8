// A draft is a call as its own words give it. A curve also depends on the call before it, and which
// that is isn't known until the remarks are left out. So a curve's draft has no course yet.
import ./beginning { Destination }
import ./calls { Call, Source }
import ./curves { Given }
import ./phrase { Part, Reading }
import ./tokens { Span, Token, words_in }
import ../survey/course { Course }

// Those of its fields that a Call has too mean the same there.
pub data Draft {
  clause: Span,
  phrase: Span,
  follows_thence: Bool,
  destination: Destination,
  shape: Shape,
}

pub type Shape = straight(Straight) | curve(List<Given>)

pub data Straight { parts: List<Part>, reading: Reading<Course>, source: ProofOnly<Source?> }

pub fn Draft.reaches_beginning(self) -> Bool { @destination != :elsewhere }

pub fn Draft.is_only_a_bearing(self) -> Bool {
  @shape is :straight(it) and it.reading == :refused(:no_distance)
}

pub spec fn Draft.is_read_from(self, tokens: [Token]) -> Bool {
  if @shape is :straight(it) {
    straight_call(@clause, @phrase, @destination, it).is_read_from(tokens)
  }
}

// `last_tie` is the call before the first of these, if there is one.
pub fn finish(
  tokens: [Token],
  take drafts: List<Draft>,
  last_tie: Call?,
  tolerance: Int,
) -> List<Call> {
  proved require every draft in drafts { draft.is_read_from(tokens) }
  claim every call in result {
    call.is_read_from(tokens) and call.is_in_agreement(tolerance)
  }

  var done = List<Call>()
  for draft in take drafts {
    before: read Call? = if done.is_empty() { last_tie } else { done.last() }
    next = finished(tokens, draft, before, tolerance)
    done.push(next)
  }

  done
}

fn finished(tokens: [Token], take draft: Draft, before: read Call?, tolerance: Int) -> Call {
  proved require draft.is_read_from(tokens)
  claim result.is_read_from(tokens) and result.is_in_agreement(tolerance)

  Draft { clause, phrase, destination, shape, .. } = take draft
  own = match take shape {
    :straight(line) => return straight_call(clause, phrase, destination, line)
    :curve(given) => given
  }

  earlier = before.map(it => curves.given_ahead(words_in(tokens, it.clause), it.curve is not none))
  given = (earlier else []) + own
  Call {
    clause,
    phrase,
    parts: given.flat_map(it => it.parts),
    reading: curves.course_of(curves.figures_of(given), before?.reading, tolerance),
    destination,
    source: proof_only(none),
    curve: given,
  }
}

fn straight_call(
  clause: Span,
  phrase: Span,
  destination: Destination,
  take line: Straight,
) -> Call {
  Straight { parts, reading, source } = take line
  Call { clause, phrase, parts, reading, destination, source }
}
