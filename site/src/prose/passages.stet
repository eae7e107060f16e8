// Cuts a description into passages, and reads the calls in each.
import ./along_curve
import ./beginning
import ./calls { Call, Source }
import ./curve_words
import ./curves
import ./direction { Direction }
import ./leads
import ./lengths
import ./lists
import ./phrase { Phrase, Problem, Reading }
import ./tokens { Token, span_of }
import ../survey/bearing { Bearing }
import ../survey/course { Course, Length }

pub fn calls_before(text: Str, tokens: [Token], limit: Size) -> List<Call> {
  claim every call in result { call.is_read_from(tokens) }

  var calls = List<Call>(), start = 0
  while start < limit {
    end = start + passage_size(tokens[start..limit])
    calls.append(read_passage(text, tokens, start, end))
    start = end
  }

  calls
}

// A passage runs to the next "thence", or to the end of a sentence in which a call arrives at the
// point of beginning, so that a closing remark is no part of the last course.
fn passage_size(words: [Token]) -> Size {
  var has_arrived = false, searched = 0
  for at in 1..words.size {
    if words[at].word == "thence" or (has_arrived and words[at].starts_sentence) { return at }
    if not has_arrived and beginning.is_arrival(words, at) {
      has_arrived =
        words[0].word == "thence" or not leads.find(words[searched..at], false).is_empty()
      searched = at
    }
  }

  words.size
}

// A passage usually holds one call, but may hold a list. Only one that follows "thence" is a curve.
fn read_passage(text: Str, tokens: [Token], first: Size, to: Size) -> List<Call> {
  claim every call in result { call.is_read_from(tokens) }

  calls = straight_calls(text, tokens, first, to)
  if tokens[first].word != "thence" or calls[0].problem() != :curve { return calls }
  end = first + leads.end_of_curve(tokens[first..to])
  [curve_call(tokens[first..end])]
    + (if end < to { straight_calls(text, tokens, end, to) } else { [] })
}

fn curve_call(passage: [Token]) -> Call {
  claim result.curve is not none

  words = passage[1..]
  given = curves.given_in(words)
  named = words.find_where(it => curve_words.is_mention(it.word)) else 0
  var phrase = span_of(words[..=named])
  for it in given { phrase = phrase.join(it.span) }
  Call {
    clause: span_of(passage),
    phrase,
    parts: [],
    reading: :refused(:curve),
    follows_thence: true,
    destination: beginning.destination(
      words,
      words.partition_point(it => it.span.end <= phrase.end),
    ),
    source: proof_only(none),
    curve: given,
  }
}

fn straight_calls(text: Str, tokens: [Token], first: Size, to: Size) -> List<Call> {
  claim every call in result { call.is_read_from(tokens) }

  passage = tokens[first..to]
  follows_thence = passage[0].word == "thence"
  from = if follows_thence { first + 1 } else { first }
  words = tokens[from..to]
  found = leads.find(words, follows_thence)
  if found.is_empty() and follows_thence { return [call_without_direction(passage, true)] }

  var calls = List<Call>()
  if not follows_thence
      and found.first() is some(lead)
      and lists.stray_line(text, words, lead.phrase.first) is some((start, end)) {
    calls.push(call_without_direction(words[start..end], false))
  }

  for i, lead in found {
    start = if i == 0 and follows_thence { 0 } else { lead.phrase.first }
    end = found.get(i + 1)?.phrase.first else words.size
    var call = read_call(words, lead, start, end)
    call.source = proof_only(some(Source { from, to, lead: lead.phrase.first, start, end }))
    calls.push(call)
  }

  if follows_thence {
    calls[0].clause = calls[0].clause.join(passage[0].span)
    calls[0].follows_thence = true
  }

  calls
}

fn call_without_direction(passage: [Token], follows_thence: Bool) -> Call {
  problem: Problem = if follows_thence { :no_direction } else { :stray_line }
  clause = span_of(passage)
  Call {
    clause,
    phrase: clause,
    parts: [],
    reading: :refused(if along_curve.names_own_curve(passage) { :curve } else { problem }),
    follows_thence,
    destination: beginning.destination(passage, 0),
    source: proof_only(none),
  }
}

fn read_call(words: [Token], lead: Direction, start: Size, end: Size) -> Call {
  claim start < end <= words.size and result.clause == span_of(words[start..end])
  claim result.follows(words, lead, start, end)

  length = lengths.of_course(words, lead, start, end)
  first = min(lead.phrase.first, length?.first else end)
  next = max(lead.phrase.next, length?.next else start)
  Call {
    clause: span_of(words[start..end]),
    phrase: span_of(words[first..next]),
    parts: lead.phrase.parts + (length?.parts else []),
    reading: if along_curve.is_said(words, start, lead.phrase.first, next, end) {
      :refused(:curve)
    } else if leads.belongs_to_corner(words, start, lead) {
      :refused(:two_directions)
    } else {
      course_of(lead.phrase, length)
    },
    follows_thence: false,
    destination: beginning.destination(words[start..end], next - start),
    source: proof_only(none),
  }
}

fn course_of(heading: Phrase<Bearing>, distance: Phrase<Length>?) -> Reading<Course> {
  match (heading.reading, distance?.reading) {
    (:refused(problem), _) | (_, some(:refused(problem))) => :refused(problem)
    (_, none) => :refused(:no_distance)
    (:good(bearing), some(:good(length))) => :good(Course { bearing, length })
  }
}
