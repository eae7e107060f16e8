// Whether a course goes along a curve, and so mustn't be drawn straight.
import ./corners
import ./curve_words { is_of_another_curve, is_only_mentioned, mentions_curve }
import ./grammar { before_a_known_name, goes_along, is_parallel, runs_beside }
import ./labels
import ./leads
import ./lists
import ./sides
import ./tokens { Token, skip, skip_back, word_at }

// With no limit on how far to look, the time to read a course would grow as its size squared.
const reach = 50

const about_a_place: List<Str> = ["containing", "located", "lying", "set", "which"]

// A course's words are `words[start..end]`. Its bearing is at `bearing`, and that and its length
// are over at `next`. There are four ways for it to say that it goes along a curve.
pub fn is_said(words: [Token], start: Size, bearing: Size, next: Size, end: Size) -> Bool {
  claim if result {
    mentions_curve(words[start..end])
      or is_said_before_course(words, start)
      or is_bearing_of_chord(words, bearing)
  }

  own = words[start..end]
  (mentions_curve(own) and (is_said_before_corner(own, next - start) or is_said_by_phrase(own)))
    or is_said_before_course(words, start)
    or is_bearing_of_chord(words, bearing)
}

// Up to the corner, it's enough to name a curve, as in "N 45 E 35 feet, a curved line, to a pin".
fn is_said_before_corner(words: [Token], next: Size) -> Bool {
  rest = words[next..]
  corner = next + (rest.find_where(it => corners.begins_after_length(it.word)) else rest.size)
  names_own_curve(words[..corner])
}

// Past a "to", most words are about the corner. So there it takes a phrase that's about the course,
// as in "N 45 E 35 feet to a pin, following a curve".
fn is_said_by_phrase(words: [Token]) -> Bool {
  corner = corners.start(words)
  any at in 0..words.size {
    (if at < corner { starts_phrase(words, at) } else { turns_to_course(words, corner, at) })
      and phrase_names_curve(words, at)
  }
}

// A list's course only starts at its bearing, so such a phrase may stand before `start` in the same
// item, as in "along a curve, N 45 E 35 feet".
pub fn is_said_before_course(words: [Token], start: Size) -> Bool {
  var first = start
  while first > start - reach and not lists.could_start_item(words, first) { first -= 1 }
  item = words[first..start]

  // With another bearing in it, the item is about that course.
  if not mentions_curve(item) or not leads.find(item, false).is_empty() { return false }
  lists.could_start_item(words, first) and any at in 0..item.size {
    (if at == 0 { starts_phrase(item, at) } else { turns_to_course(item, 0, at) })
      and phrase_names_curve(item, at)
  }
}

// As in "a chord of N 45 E", wherever that stands.
pub fn is_bearing_of_chord(words: [Token], bearing: Size) -> Bool {
  word_at(words, skip_back(words, bearing, labels.links) - 1) == "chord"
}

// A curve is the course's own, unless it's worded as one that the course leaves or comes to. For a
// course that has no bearing, this is all that there is to ask.
pub fn names_own_curve(words: [Token]) -> Bool {
  claim if result { mentions_curve(words) }

  any at in 0..words.size {
    curve_words.is_mention(words[at].word) and match words[at].word {
      "curving" | "chord" => true
      "curvature" => not is_only_mentioned(words, at) and not names_a_point(words, at)
      "arc" | "radius" => not is_only_mentioned(words, at) and not is_of_another_curve(words, at)
      else => not is_only_mentioned(words, at)
    }
  }
}

// As in "a point of reverse curvature", whose last word is at `at`.
fn names_a_point(words: [Token], at: Size) -> Bool {
  of = skip_back(words, at, ["compound", "reverse", "reversed"]) - 1
  word_at(words, of) == "of" and word_at(words, of - 1) != "line"
}

fn says_along(word: Str) -> Bool {
  goes_along(word) or is_parallel(word) or word is "follows" | "alongside"
}

// Until a corner is named, these can only be about the course.
fn starts_phrase(words: [Token], at: Size) -> Bool {
  says_along(words[at].word)
    or words[at].word is "on" | "upon"
    or runs_beside(words, at + 1)
    or is_called(words, at)
}

// Whether the phrase that starts at `first` is along a curve. A line beside a chord is straight.
fn phrase_names_curve(words: [Token], first: Size) -> Bool {
  var end = first + 1
  while end < min(words.size, first + reach) and not ends_phrase(words, end) { end += 1 }
  is_beside_chord = is_parallel(words[first].word)
    and word_at(words, skip(words, first + 1, before_a_known_name + ["to", "with"])) == "chord"
  not is_beside_chord and names_own_curve(words[first..end])
}

fn ends_phrase(words: [Token], at: Size) -> Bool {
  match words[at].word {
    "to" => not runs_beside(words, at) and not sides.is_side(words, at + 2)
    "," => word_at(words, at + 1) is "at" | "being" | "said" | "the" | "this" | "which"
      and word_at(words, at - 1) != "from"
    else => words[at].word == ";"
  }
}

// As in "said course being on a curve" and "being the chord of a curve".
fn is_called(words: [Token], at: Size) -> Bool {
  if words[at].word == "course" { return is_subject(words, at) }
  if words[at].word != "chord" { return false }
  before = word_at(words, skip_back(words, at, before_a_known_name + ["long"]) - 1)
  before is "being" | "is" | "as"
    or (before is "," | "" and word_at(words, at + 1) == "of" and word_at(words, at + 2) == "a")
}

// Such as "said course" or "which line", but not in "tangent to this course".
fn is_subject(words: [Token], noun: Size) -> Bool {
  name = skip_back(words, noun, ["described", "last", "said", "the", "this", "which"])
  before = word_at(words, name - 1)
  name < noun and before != "of" and not grammar.tells_the_way(before)
}

// Whether the word at `at` goes back from the corner to the course.
fn turns_to_course(words: [Token], corner: Size, at: Size) -> Bool {
  if is_called(words, at) { return true }
  word = words[at].word
  is_with_curve = word == "with"
    and word_at(words, at - 1) == ","
    and word_at(words, skip(words, at + 1, before_a_known_name)) is "curve" | "curvature"
  if is_with_curve { return true }
  if not says_along(word) or before_a_known_name.has(word_at(words, at - 1)) { return false }

  since = max(corner, at - reach)
  var first = at
  while first > since and not starts_clause(words, first) { first -= 1 }
  if any noun in first..at { is_this_line(words, since, noun) } { return true }

  // In "to a curve, concentric with", it's that curve which is concentric.
  if is_parallel(word) and names_line(words[since..at]) { return false }
  if corners.begins_at(words, first) { return leaves_corner(words, first, at) }

  // After a semicolon or a period, it's a curve of its own that has no "thence".
  word_at(words, first - 1) is "" | "," | "and" | "then" and not has_subject(words[first..at])
}

// In "to the east line, said line following", it's the corner's line and not the course.
fn is_this_line(words: [Token], since: Size, noun: Size) -> Bool {
  words[noun].word is "line" | "boundary" | "same"
    and is_subject(words, noun)
    and not words[since..noun].any(it => it.word.ends_with(words[noun].word))
}

fn names_line(words: [Token]) -> Bool {
  any at in 0..words.size {
    words[at].word is "curve" | "arc"
      or (words[at].word == "line" and word_at(words, at - 1) == "a")
  }
}

fn starts_clause(words: [Token], at: Size) -> Bool {
  corners.begins_at(words, at)
    or words[at].starts_sentence
    or word_at(words, at - 1) is "," | ";" | "and" | "then"
}

// As in "to a pin following", but not "to a wall that follows", with the corner's "to" at `first`.
fn leaves_corner(words: [Token], first: Size, at: Size) -> Bool {
  corner = words[first..at]
  if names_line(corner) or corner.any(it => it.word is "which" | "that" | "where") { return false }
  match words[at].word {
    "curving" => false

    // These may only place the corner, or begin the next line of a list.
    "along" | "around" => gives_figure(words, at) and not words[at].starts_line
    else => true
  }
}

fn gives_figure(words: [Token], first: Size) -> Bool {
  any at in first..min(words.size, first + reach) {
    words[at].word is "radius" | "r" | "concave" or sides.is_side(words, at)
  }
}

// As in "said pin lying" and "which is", but not "by the road" or "in a northerly direction".
fn has_subject(words: [Token]) -> Bool {
  words.any(it => before_a_known_name.has(it.word) or about_a_place.has(it.word))
    and word_at(words, 0) is not "by" | "with"
    and not words.any(it => it.word == "direction")
}
