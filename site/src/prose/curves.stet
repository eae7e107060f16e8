// Reads a course along a curve: gathers its figures, and makes them a course.
import ./beginning
import ./compass_words
import ./corners
import ./curve_words
import ./direction
import ./distance
import ./drafts { Draft }
import ./labels
import ./phrase { Part, Reading }
import ./slips { Rewording }
import ./statements { Kind, Statement }
import ./tokens { Span, Token, span_of, word_at }
import ../survey/bearing { right_angle }
import ../survey/course { Course }
import ../survey/curve { Figures, Side }

// One of a curve's figures as it's written. Its reading has that figure and no other.
pub data Given { kind: Kind, span: Span, parts: List<Part>, reading: Reading<Figures> }

// The passage is a "thence" and the curve's own words.
pub fn draft(passage: [Token]) -> Draft {
  claim result.shape is :curve(_)

  words = passage[1..]
  given = given_in(words)
  named = words.find_where(it => curve_words.is_mention(it.word)) else 0
  var phrase = span_of(words[..=named])
  for it in given { phrase = phrase.join(it.span) }
  next = words.partition_point(it => it.span.end <= phrase.end)
  Draft {
    clause: span_of(passage),
    phrase,
    follows_thence: true,
    destination: beginning.destination(words, next),
    shape: :curve(given),
  }
}

// What a curve's own words give.
fn given_in(written: [Token]) -> List<Given> {
  words = without_hyphens(written)
  (corner, next_curve) = (corners.start(words), curve_words.start_of_next_curve(words))
  placed(words, statements.find(words).filter(it => not is_ahead(words, it, corner, next_curve)))
}

// What a course's words give for the curve that it ends at.
pub fn given_ahead(written: [Token], is_curve: Bool) -> List<Given> {
  words = without_hyphens(written)
  corner = corners.start(words)
  next_curve = if is_curve {
    curve_words.start_of_next_curve(words)
  } else if words[corner..].any(it => curve_words.shows_curve_ahead(it.word)) {
    corner
  } else {
    words.size
  }

  // A radial bearing at the corner could be either curve's, so it counts for both.
  ahead = statements.find(words).filter(it => {
    is_ahead(words, it, corner, next_curve) or (it.kind == :radial and it.first > corner)
  })

  placed(words, ahead)
}

// A distance with no label is always the course's own.
fn is_ahead(words: [Token], it: Statement, corner: Size, next_curve: Size) -> Bool {
  match it.kind {
    :plain | :total | :unplaced => false
    :non_tangent => it.first > corner and words[it.first - 1].word != "said"
    else => it.first >= next_curve
  }
}

// This makes "a 25-foot radius" read as "a 25 foot radius" does.
fn without_hyphens(words: [Token]) -> List<Token> {
  var kept = List<Token>()
  for at, token in words {
    is_inside = token.word == "-"
      and kept.last() is some(number)
      and number.is_number()
      and distance.unit(word_at(words, at + 1)) is not none
      and labels.after(words, at + 2) is not none
    if not is_inside { kept.push(token) }
  }

  kept
}

// Settles what each distance with no label is, and leaves out what isn't the curve's.
fn placed(words: [Token], found: [Statement]) -> List<Given> {
  chord = found.find_where(it => it.kind == :chord).map(i => distance.total(found[i].parts))
  kinds = found.map(it => match it.kind {
    :after_chord_bearing if chord is none or chord == distance.total(it.parts) => Kind.chord
    :after_chord_bearing => :plain
    else => it.kind
  })

  unlabeled: Kind = if kinds.has(:total) { :total } else { :plain }
  is_single = kinds.count(it => it == unlabeled) == 1
  var all = List<Given>()
  for i, it in found {
    kind: Kind = if kinds[i] != unlabeled { kinds[i] } else if is_single { :arc } else { :unplaced }
    if kind is :plain | :witness | :aside { continue }
    reading: Reading<Figures> = if it.problem is some(problem) and kind != :unplaced {
      :refused(problem)
    } else {
      figure_in(kind, it.parts)
    }

    span = words[it.first].span.join(words[it.next - 1].span)
    all.push(Given { kind, span, parts: it.parts, reading })
  }

  all
}

fn figure_in(kind: Kind, parts: [Part]) -> Reading<Figures> {
  match kind {
    :side => :good(Figures { side: Side.from_name(parts[0].word) })
    :concave =>
      :good(Figures { concave: if azimuth_toward(parts) is some(it) { [it] } else { [] } })
    :radius => distance.total(parts).map(it => Figures { radius: it })
    :arc => distance.total(parts).map(it => Figures { arc: it })
    :chord => distance.total(parts).map(it => Figures { chord: it })
    :angle => direction.sweep_in(parts).map(it => Figures { angle: it })
    :chord_bearing => direction.bearing_in(parts).map(it => Figures { chord_bearing: it })
    :radial | :non_tangent => :good(Figures { is_non_tangent: true })
    else => :refused(:unplaced)
  }
}

const eighths: List<(Int, Int)> = [
  (0, 1), (1, 1), (1, 0), (1, -1), (0, -1), (-1, -1), (-1, 0), (-1, 1),
]

fn azimuth_toward(parts: [Part]) -> Int? {
  steps = parts.filter_map(it => compass_words.concavity(it.word))
  (try eighths.find((steps.sum(it => it.0), steps.sum(it => it.1)))) * right_angle / 2
}

pub fn figures_of(all: [Given]) -> Reading<Figures> { sum_of(all, given => given.reading) }

// The figures together. None is passed over, so one that's given twice has to have one value.
fn sum_of(all: [Given], reading_of: fn(Given) -> Reading<Figures>) -> Reading<Figures> {
  has_side = all.any(it => it.kind == :side)
  var sum = Figures {}, concave = List<Int>()
  for given in all {
    one = match reading_of(given) {
      :good(it) => it
      :refused(problem) => return :refused(problem)
    }

    // With a left or right, each "concave" only has to fit that, so they needn't be the same.
    concave.extend(one.concave.filter(it => not concave.has(it)))
    if concave.size > 1 and not has_side { return :refused(:two_values(:concave)) }
    if sum.filled_from(one) != one.filled_from(sum) { return :refused(:two_values(given.kind)) }
    sum = sum.filled_from(one)
  }

  :good(Figures { ..sum, concave })
}

// The figures that these would give with a slip undone, which is much quicker than reading them.
pub fn figures_with(all: [Given], rewording: Rewording) -> Reading<Figures> {
  sum_of(all, given => {
    if not rewording.edits.any(it => given.span.join(it.span) == given.span) {
      return given.reading
    }

    figure_in(given.kind, given.parts.map(part => {
      change = rewording.edits.first_where(it => it.span == part.span) else return part
      Part { ..part, word: change.words.trim().lower_ascii() }
    }))
  })
}

// `before` is the course or the tie before the curve, if there is one.
pub fn course_of(
  written: Reading<Figures>,
  before: Reading<Course>?,
  tolerance: Int,
) -> Reading<Course> {
  claim if result is :good(course) {
    written is :good(figures) and figures.agree_with(course, tolerance)
  }

  figures = match written {
    :good(it) => it
    :refused(problem) => return :refused(problem)
  }

  heading = if before is some(:good(it)) { some(it.last_heading()) } else { none }
  :good(figures.course(heading, tolerance) catch flaw {
    return :refused(
      if flaw == :nothing_before and before is not none { :waiting } else { :flawed(flaw) }
    )
  })
}
