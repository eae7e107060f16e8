// A call is a course as it's written. This has what's claimed of how each one is read.
import ./along_curve
import ./beginning { Destination }
import ./curve_words { mentions_curve }
import ./curves { Given }
import ./direction { Direction }
import ./leads
import ./lengths
import ./phrase { Part, Problem, Reading }
import ./tokens { Span, Token, span_of }
import ../survey/course { Course }
import ../survey/curve { Figures }

pub data Call {
  clause: Span,       // From its "thence" to the next call.
  phrase: Span,       // From its direction to its distance.
  parts: List<Part>,  // Some of a curve's may be in the clause before.
  reading: Reading<Course>,
  destination: Destination,
  source: ProofOnly<Source?>,  // It's none for a curve, and for a call that has no direction.
  curve: List<Given>? = none,
}

// Where a call was found. Its passage is the description's `tokens[from..to]`, without any
// "thence". Within that, its direction is at `lead`, and its words run from `start` to `end`.
pub spec data Source { from: Int, to: Int, lead: Int, start: Int, end: Int }

pub fn Call.reaches_beginning(self) -> Bool { @destination != :elsewhere }

pub fn Call.course(self) -> Course? {
  if @reading is :good(course) { course } else { none }
}

pub fn Call.problem(self) -> Problem? { @reading.problem() }

// It's none unless the call is a curve.
pub fn Call.figures(self) -> Reading<Figures>? { curves.figures_of(try @curve) }

// Its figures, if it's a curve that takes its direction from the call before it.
pub fn Call.tangent_figures(self) -> Figures? {
  if @figures() is some(:good(it)) and it.chord_bearing is none { it } else { none }
}

// Its phrase, with any of a curve's figures that the call before it gives.
pub fn Call.extent(self) -> Span {
  first = @curve?.first() else return @phrase
  @phrase.join(first.span)
}

// A course has the bearing of the direction in its clause, and the length of the one distance there
// that could be its length. With none of those or with several, it's refused.
pub spec fn Call.follows(self, words: [Token], lead: Direction, start: Size, end: Size) -> Bool {
  given = lengths.distances_around(words, lead, start, end)
  left = lengths.rivals(given)

  // No correction can settle the matter by changing one of several distances.
  if left.size > 1 and @parts != lead.phrase.parts { return false }
  match @reading {
    :good(course) => lead.phrase.reading == :good(course.bearing)
      and course.curve is none
      and not leads.belongs_to_corner(words, start, lead)
      and left.size == 1
      and left[0].phrase.reading == :good(course.length)
      and @parts == lead.phrase.parts + left[0].phrase.parts
    :refused(_) => lead.phrase.reading is :refused(_)
      or left.size != 1
      or left[0].phrase.reading is :refused(_)
      or lengths.promises_total(words[..end], given, start)
      or mentions_curve(words[start..end])
      or along_curve.is_said_before_course(words, start)
      or along_curve.is_bearing_of_chord(words, lead.phrase.first)
      or leads.belongs_to_corner(words, start, lead)
  }
}

// This is about straight calls.
pub spec fn Call.is_read_from(self, tokens: [Token]) -> Bool {
  opaque
  if @curve is not none { return true }
  it = @source else return @reading is :refused(:no_direction | :stray_line | :curve_without_thence)
  if not (0 <= it.from <= it.to <= tokens.size) { return false }
  words = tokens[it.from..it.to]
  0 <= it.start <= it.lead < it.end <= words.size
    and @clause.join(span_of(words[it.start..it.end])) == @clause
    and direction.read(words, it.lead) is some(lead)
    and @follows(words, lead, it.start, it.end)
}

// A curve is only a course if it has all of its figures, its arc and chord to within the tolerance.
pub spec fn Call.is_in_agreement(self, tolerance: Int) -> Bool {
  opaque
  if @reading is :good(course) {
    match @figures() {
      some(:good(figures)) => figures.agree_with(course, tolerance)
      some(:refused(_)) => false
      none => course.curve is none
    }
  }
}
