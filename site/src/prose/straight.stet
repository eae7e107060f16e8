// Drafts a straight call, from its direction and its length.
import ./along_curve
import ./beginning
import ./calls { Source }
import ./direction { Direction }
import ./drafts { Draft, Straight }
import ./leads
import ./lengths
import ./phrase { Phrase, Problem, Reading }
import ./tokens { Token, span_of }
import ../survey/bearing { Bearing }
import ../survey/course { Course, Length }

// The words from `start` to `end` of a call that has a direction, with what it takes to tell
// whether it's straight. Its direction and its length are over at `next`.
pub data Stretch {
  start: Size,
  next: Size,
  end: Size,
  length: Phrase<Length>?,
  is_along_curve: Bool,
}

pub fn stretch_of(words: [Token], lead: Direction, start: Size, end: Size) -> Stretch {
  length = lengths.of_course(words, lead, start, end)
  next = max(lead.phrase.next, length?.next else start)
  is_along_curve = along_curve.is_said(words, start, lead.phrase.first, next, end)
  Stretch { start, next, end, length, is_along_curve }
}

// The stretch is of the passage `tokens[from..to]`. If it's along a curve, it's an item of a list.
pub fn draft(tokens: [Token], from: Size, to: Size, lead: Direction, stretch: Stretch) -> Draft {
  proved require from <= to <= tokens.size
  proved require stretch.start <= lead.phrase.first < stretch.end <= to - from
  proved require direction.read(tokens[from..to], lead.phrase.first) == lead
  proved require stretch_of(tokens[from..to], lead, stretch.start, stretch.end) returns _
  proved require stretch == stretch_of(tokens[from..to], lead, stretch.start, stretch.end)
  claim result.is_read_from(tokens)

  words = tokens[from..to]
  Stretch { start, next, end, length, is_along_curve } = stretch
  first = min(lead.phrase.first, length?.first else end)
  reading: Reading<Course> = if is_along_curve {
    :refused(:curve_without_thence)
  } else if leads.belongs_to_corner(words, start, lead) {
    :refused(:two_directions)
  } else {
    reading_of(lead.phrase, length)
  }

  Draft {
    clause: span_of(words[start..end]),
    phrase: span_of(words[first..next]),
    follows_thence: false,
    destination: beginning.destination(words[start..end], next - start),
    shape: :straight(Straight {
      parts: lead.phrase.parts + (length?.parts else []),
      reading,
      source: proof_only(some(Source { from, to, lead: lead.phrase.first, start, end })),
    }),
  }
}

fn reading_of(heading: Phrase<Bearing>, distance: Phrase<Length>?) -> Reading<Course> {
  match (heading.reading, distance?.reading) {
    (:refused(problem), _) | (_, some(:refused(problem))) => :refused(problem)
    (_, none) => :refused(:no_distance)
    (:good(bearing), some(:good(length))) => :good(Course { bearing, length })
  }
}

pub fn without_direction(words: [Token], problem: Problem) -> Draft {
  clause = span_of(words)
  Draft {
    clause,
    phrase: clause,
    follows_thence: words[0].word == "thence",
    destination: beginning.destination(words, 0),
    shape: :straight(Straight { parts: [], reading: :refused(problem), source: proof_only(none) }),
  }
}
