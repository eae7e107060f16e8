// Reads a whole description into its calls. A call is a course as it's written.
import ./along_curve
import ./beginning { Destination }
import ./curve_words { mentions_curve }
import ./curves { Given }
import ./direction { Direction }
import ./leads
import ./lengths
import ./lists
import ./openings
import ./phrase { Part, Phrase, Problem, Reading }
import ./rewriting { opening_verb, tokens_of }
import ./tokens { Span, Token }
import ../survey/bearing { Bearing }
import ../survey/course { Course, Length }
import ../survey/curve { Figures }

pub data Call {
  clause: Span,       // From its "thence" to the next call.
  phrase: Span,       // From its direction to its distance.
  parts: List<Part>,  // Some of a curve's may be in the clause before.
  reading: Reading<Course>,
  follows_thence: Bool,
  destination: Destination,
  source: ProofOnly<Source?>,  // It's none for a curve, and for a call that has no direction.
  curve: List<Given>? = none,
}

// Where a call was found. Its passage is the description's `tokens[from..to]`, without any
// "thence". Within that, its direction is at `lead`, and its words run from `start` to `end`.
pub spec data Source { from: Int, to: Int, lead: Int, start: Int, end: Int }

pub fn Call.reaches_beginning(self) -> Bool { @destination != :elsewhere }

pub fn Call.course(self) -> Course? {
  if @reading is :good(course) { course } else { none }
}

pub fn Call.problem(self) -> Problem? { @reading.problem() }

// It's none unless the call is a curve.
pub fn Call.figures(self) -> Reading<Figures>? { curves.figures_of(try @curve) }

// Its figures, if it's a curve that takes its direction from the call before it.
pub fn Call.tangent_figures(self) -> Figures? {
  if @figures() is some(:good(it)) and it.chord_bearing is none { it } else { none }
}

// Its phrase, with any of a curve's figures that the call before it gives.
pub fn Call.extent(self) -> Span {
  first = @curve?.first() else return @phrase
  @phrase.join(first.span)
}

// The `ties` lead from a landmark to the point of beginning, and aren't part of the boundary.
// `second_parcel` is the words that open another parcel. Nothing is read from there on.
pub data Description { ties: List<Call>, calls: List<Call>, second_parcel: Span? }

pub fn Description.is_readable(self) -> Bool {
  @second_parcel is none
    and @ties.all(call => call.reading is :good(_))
    and @calls.all(call => call.reading is :good(_))
}

pub fn Description.call_at(self, offset: Int) -> Size? {
  @calls.find_last_where(call => call.clause.start <= offset)
}

// The courses up to the first call that's refused, since nothing after that has a place to start.
pub fn courses_of(calls: [Call]) -> List<Course> {
  claim result.size <= calls.size
  claim every i, course in result { calls[i].reading == :good(course) }
  claim if result.size < calls.size { calls[result.size].reading is :refused(_) }

  var courses = List<Course>()
  for call in calls { courses.push(call.course() else break) }
  courses
}

// A course has the bearing of the direction in its clause, and the length of the one distance there
// that could be its length. With none of those or with several, it's refused.
spec fn Call.follows(self, words: [Token], lead: Direction, start: Size, end: Size) -> Bool {
  given = lengths.distances_around(words, lead, start, end)
  left = lengths.rivals(given)

  // No correction can settle the matter by changing one of several distances.
  if left.size > 1 and @parts != lead.phrase.parts { return false }
  match @reading {
    :good(course) => lead.phrase.reading == :good(course.bearing)
      and course.curve is none
      and not leads.belongs_to_corner(words, start, lead)
      and left.size == 1
      and left[0].phrase.reading == :good(course.length)
      and @parts == lead.phrase.parts + left[0].phrase.parts
    :refused(_) => lead.phrase.reading is :refused(_)
      or left.size != 1
      or left[0].phrase.reading is :refused(_)
      or lengths.promises_total(words[..end], given, start)
      or mentions_curve(words[start..end])
      or along_curve.is_said_before_course(words, start)
      or along_curve.is_bearing_of_chord(words, lead.phrase.first)
      or leads.belongs_to_corner(words, start, lead)
  }
}

// This is about straight calls.
pub spec fn Call.is_read_from(self, tokens: [Token]) -> Bool {
  opaque
  if @curve is not none { return true }
  it = @source else return @reading is :refused(:no_direction | :stray_line | :curve)
  if not (0 <= it.from <= it.to <= tokens.size) { return false }
  words = tokens[it.from..it.to]
  0 <= it.start <= it.lead < it.end <= words.size
    and @clause.join(span_of(words[it.start..it.end])) == @clause
    and direction.read(words, it.lead) is some(lead)
    and @follows(words, lead, it.start, it.end)
}

// A curve is only a course if it has all of its figures, its arc and chord to within the tolerance.
pub spec fn Call.is_in_agreement(self, tolerance: Int) -> Bool {
  opaque
  if @reading is :good(course) {
    match @figures() {
      some(:good(figures)) => figures.agree_with(course, tolerance)
      some(:refused(_)) => false
      none => course.curve is none
    }
  }
}

// The tolerance only matters to curves.
pub fn read(text: Str, tolerance: Int = 0) -> Description {
  claim every tie in result.ties { tie.is_read_from(tokens_of(text)) }
  claim every call in result.calls { call.is_read_from(tokens_of(text)) }
  claim every tie in result.ties { tie.is_in_agreement(tolerance) }
  claim every call in result.calls { call.is_in_agreement(tolerance) }

  tokens = tokens_of(text)
  var calls = calls_before(text, tokens, tokens.size)
  second = start_of_second_parcel(tokens, calls)
  if second is some(at) { calls = calls_before(text, tokens, at) }

  tie_count = count_ties(tokens, calls)
  boundary = without_remarks(tokens, calls[tie_count..])
  second_parcel = second.map(at => span_of(tokens[at..at + 2]))
  ties = with_curves_laid(tokens, calls[..tie_count], none, tolerance)
  Description {
    calls: with_curves_laid(tokens, boundary, ties.last(), tolerance),
    ties,
    second_parcel,
  }
}

fn without_remarks(tokens: [Token], calls: [Call]) -> List<Call> {
  proved require every call in calls { call.is_read_from(tokens) }
  claim every call in result { call.is_read_from(tokens) }

  last = calls.first_where(call => call.reaches_beginning()) else return calls
  remarks = start_of_remarks(tokens, last)
  calls.filter(call => not call.is_remark(remarks))
}

// A curve can depend on the call before it, so it's refused until the calls are all in order.
fn with_curves_laid(
  tokens: [Token],
  take calls: List<Call>,
  last_tie: Call?,
  tolerance: Int,
) -> List<Call> {
  proved require every call in calls { call.is_read_from(tokens) }
  claim every call in result {
    call.is_read_from(tokens) and call.is_in_agreement(tolerance)
  }

  var done = List<Call>()
  for call in take calls {
    before: read Call? = if done.is_empty() { last_tie } else { done.last() }
    next = laid(tokens, call, before, tolerance)
    done.push(next)
  }

  done
}

fn laid(tokens: [Token], take call: Call, before: read Call?, tolerance: Int) -> Call {
  proved require call.is_read_from(tokens)
  claim result.is_read_from(tokens) and result.is_in_agreement(tolerance)

  own = call.curve else return call
  earlier = before.map(it => curves.given_ahead(words_of(tokens, it), it.curve is not none))
  given = (earlier else []) + own
  Call {
    ..call,
    parts: given.flat_map(it => it.parts),
    reading: curves.course_of(curves.figures_of(given), before?.reading, tolerance),
    curve: given,
  }
}

fn words_of(tokens: [Token], call: Call) -> [Token] {
  tokens[position_of(tokens, call.clause.start)..position_of(tokens, call.clause.end)]
}

fn position_of(tokens: [Token], offset: Size) -> Size {
  tokens.partition_point(it => it.span.start < offset)
}

fn calls_before(text: Str, tokens: [Token], limit: Size) -> List<Call> {
  claim every call in result { call.is_read_from(tokens) }

  var calls = List<Call>(), start = 0
  while start < limit {
    end = start + passage_size(tokens[start..limit])
    calls.append(read_passage(text, tokens, start, end))
    start = end
  }

  calls
}

// It takes three courses to make a parcel, or two with a curve. Ties count toward those, since a
// whole parcel can look like ties to the next.
fn start_of_second_parcel(tokens: [Token], calls: [Call]) -> Size? {
  if calls.size < 3 { return none }
  for call in calls[(if calls[..2].any(it => it.curve is not none) { 1 } else { 2 })..] {
    arrival = arrival_of(tokens, call) else continue
    for at in arrival..tokens.size {
      if not openings.opens_parcel(tokens, at) { continue }
      return if has_course_after(tokens, calls, at) { at } else { none }
    }

    break
  }

  none
}

// The position of the word by which a call arrives at the point of beginning.
fn arrival_of(tokens: [Token], call: Call) -> Size? {
  if not call.reaches_beginning() { return none }
  (first, words) = (position_of(tokens, call.clause.start), words_of(tokens, call))
  for at in 0..words.size {
    if not openings.opens_parcel(words, at) and beginning.is_arrival(words, at) {
      return first + at
    }
  }

  none
}

// A bearing with no "thence" and no distance is only a remark.
fn has_course_after(tokens: [Token], calls: [Call], at: Size) -> Bool {
  opening_verb(tokens[at..]) is not none or calls.any(call => {
    call.phrase.start > tokens[at].span.start
      and (call.follows_thence or call.problem() != :no_distance)
  })
}

// A passage runs to the next "thence", or to the end of a sentence in which a call arrives at the
// point of beginning, so that a closing remark is no part of the last course.
fn passage_size(words: [Token]) -> Size {
  var has_arrived = false, searched = 0
  for at in 1..words.size {
    if words[at].word == "thence" or (has_arrived and words[at].starts_sentence) { return at }
    if not has_arrived and beginning.is_arrival(words, at) {
      has_arrived =
        words[0].word == "thence" or not leads.find(words[searched..at], false).is_empty()
      searched = at
    }
  }

  words.size
}

// The offset in the text of the sentence after the last course's. A list has no remarks.
fn start_of_remarks(tokens: [Token], last: Call) -> Size? {
  if not tokens.any(token => token.word == "thence") { return none }
  first = tokens.first_where(token => token.starts_sentence and token.span.start >= last.clause.end)
  first?.span.start
}

fn Call.is_remark(self, remarks: Size?) -> Bool {
  remarks is some(start) and start <= @clause.start and not @follows_thence
}

// The ties end where a call first arrives at the true point of beginning, if more courses follow.
// In a description that commences at a landmark, the word "true" can be left out.
fn count_ties(tokens: [Token], calls: [Call]) -> Size {
  if calls.find_where(call => call.destination == :true_beginning) is some(arrival)
      and is_followed(tokens, calls, arrival) {
    return arrival + 1
  }

  arrival = calls.find_where(call => call.destination is :beginning | :true_beginning) else return 0
  commences =
    tokens.any(token => token.span.start < calls[0].phrase.start and openings.opens_ties(token))
  if commences and is_followed(tokens, calls, arrival) { arrival + 1 } else { 0 }
}

// What comes after an arrival may only be remarks. But a list that's long enough to enclose a
// parcel is the boundary, even if it starts a sentence.
fn is_followed(tokens: [Token], calls: [Call], arrival: Size) -> Bool {
  remarks = start_of_remarks(tokens, calls[arrival])
  rest = calls[arrival + 1..]
  rest.any(call => not call.is_remark(remarks))
    or rest.count(call => call.problem() != :no_distance) >= 3
}

// A passage usually holds one call, but may hold a list. Only one that follows "thence" is a curve.
fn read_passage(text: Str, tokens: [Token], first: Size, to: Size) -> List<Call> {
  claim every call in result { call.is_read_from(tokens) }

  calls = straight_calls(text, tokens, first, to)
  if tokens[first].word != "thence" or calls[0].problem() != :curve { return calls }
  end = first + leads.end_of_curve(tokens[first..to])
  [curve_call(tokens[first..end])]
    + (if end < to { straight_calls(text, tokens, end, to) } else { [] })
}

fn curve_call(passage: [Token]) -> Call {
  claim result.curve is not none

  words = passage[1..]
  given = curves.given_in(words)
  named = words.find_where(it => curve_words.is_mention(it.word)) else 0
  var phrase = span_of(words[..=named])
  for it in given { phrase = phrase.join(it.span) }
  Call {
    clause: span_of(passage),
    phrase,
    parts: [],
    reading: :refused(:curve),
    follows_thence: true,
    destination: beginning.destination(
      words,
      words.partition_point(it => it.span.end <= phrase.end),
    ),
    source: proof_only(none),
    curve: given,
  }
}

fn straight_calls(text: Str, tokens: [Token], first: Size, to: Size) -> List<Call> {
  claim every call in result { call.is_read_from(tokens) }

  passage = tokens[first..to]
  follows_thence = passage[0].word == "thence"
  from = if follows_thence { first + 1 } else { first }
  words = tokens[from..to]
  found = leads.find(words, follows_thence)
  if found.is_empty() and follows_thence { return [call_without_direction(passage, true)] }

  var calls = List<Call>()
  if not follows_thence
      and found.first() is some(lead)
      and lists.stray_line(text, words, lead.phrase.first) is some((start, end)) {
    calls.push(call_without_direction(words[start..end], false))
  }

  for i, lead in found {
    start = if i == 0 and follows_thence { 0 } else { lead.phrase.first }
    end = found.get(i + 1)?.phrase.first else words.size
    var call = read_call(words, lead, start, end)
    call.source = proof_only(some(Source { from, to, lead: lead.phrase.first, start, end }))
    calls.push(call)
  }

  if follows_thence {
    calls[0].clause = calls[0].clause.join(passage[0].span)
    calls[0].follows_thence = true
  }

  calls
}

fn call_without_direction(passage: [Token], follows_thence: Bool) -> Call {
  problem: Problem = if follows_thence { :no_direction } else { :stray_line }
  clause = span_of(passage)
  Call {
    clause,
    phrase: clause,
    parts: [],
    reading: :refused(if along_curve.names_own_curve(passage) { :curve } else { problem }),
    follows_thence,
    destination: beginning.destination(passage, 0),
    source: proof_only(none),
  }
}

fn read_call(words: [Token], lead: Direction, start: Size, end: Size) -> Call {
  claim start < end <= words.size and result.clause == span_of(words[start..end])
  claim result.follows(words, lead, start, end)

  length = lengths.of_course(words, lead, start, end)
  first = min(lead.phrase.first, length?.first else end)
  next = max(lead.phrase.next, length?.next else start)
  Call {
    clause: span_of(words[start..end]),
    phrase: span_of(words[first..next]),
    parts: lead.phrase.parts + (length?.parts else []),
    reading: if along_curve.is_said(words, start, lead.phrase.first, next, end) {
      :refused(:curve)
    } else if leads.belongs_to_corner(words, start, lead) {
      :refused(:two_directions)
    } else {
      course_of(lead.phrase, length)
    },
    follows_thence: false,
    destination: beginning.destination(words[start..end], next - start),
    source: proof_only(none),
  }
}

fn course_of(heading: Phrase<Bearing>, distance: Phrase<Length>?) -> Reading<Course> {
  match (heading.reading, distance?.reading) {
    (:refused(problem), _) | (_, some(:refused(problem))) => :refused(problem)
    (_, none) => :refused(:no_distance)
    (:good(bearing), some(:good(length))) => :good(Course { bearing, length })
  }
}

fn span_of(words: [Token]) -> Span { words[0].span.join(words[words.size - 1].span) }
