// The words that tell a course along a curve from one that only mentions a curve.
import ./compass_words { is_compass_word }
import ./grammar { before_a_known_name }
import ./labels
import ./tokens { Token, skip, skip_back, word_at }

// With no limit on how far back to look, the time to read a course would grow as its size squared.
const reach = 200

pub fn mentions_curve(words: [Token]) -> Bool {
  words.any(
    token => token.word is "curve" | "curves" | "curved" | "curving" | "curvature" | "curvatures"
      | "arc" | "chord" | "radius"
  )
}

// A curve is the course's own, unless it's worded as one that the course leaves or comes to.
pub fn runs_along(words: [Token]) -> Bool {
  claim if result { mentions_curve(words) }

  mentions_curve(words) and any at in 0..words.size {
    match words[at].word {
      "curve" | "curves" | "curved" | "curvatures" => not is_only_mentioned(words, at)
      "curvature" => not is_only_mentioned(words, at) and not names_a_point(words, at)
      "arc" | "radius" => not is_only_mentioned(words, at) and not is_of_another_curve(words, at)
      "curving" | "chord" => true
      else => false
    }
  }
}

fn is_curve(word: Str) -> Bool { word is "curve" | "curvature" | "arc" }

// As in "a point of reverse curvature", whose last word is at `at`.
fn names_a_point(words: [Token], at: Size) -> Bool {
  of = skip_back(words, at, ["compound", "reverse", "reversed"]) - 1
  word_at(words, of) == "of" and word_at(words, of - 1) != "line"
}

// As in "tangent to said curve", "along a radial line of said curve" and "to a point on a curve".
fn is_only_mentioned(words: [Token], at: Size) -> Bool {
  before = start_of_name(words, at) - 1
  match word_at(words, before) {
    "to" | "from" if not runs_beside(words, before) => true
    "leaving" | "departing" | "off" | "beyond" => true
    "with" if word_at(words, before - 1) == "tangent" => true
    "of" if is_line(words, before - 1) or word_at(words, before - 1) == "end" => true
    else => follows_corner(words, at, across_commas: false)
  }
}

// Whether the word at `at` is the "to" of "parallel to" or "next to", or the "from" of "concentric
// with and 25 feet from".
pub fn runs_beside(words: [Token], at: Int) -> Bool {
  before = word_at(words, at - 1)
  match word_at(words, at) {
    "to" => is_parallel(before) or before is "adjacent" | "conforming" | "contiguous" | "next"
    "from" => {
      near = words[max(at - 16, 0)..at]
      last = near.find_last_where(it => is_parallel(it.word) or it.word == "from") else return false
      is_parallel(near[last].word)
        and word_at(near, skip(near, last + 1, [",", "to", "with"])) == "and"
    }
    else => false
  }
}

pub fn is_parallel(word: Str) -> Bool {
  word.starts_with("parallel") or word.starts_with("concentric")
}

// Where a name such as "the last described curve" or "said 25 foot radius curve" starts.
fn start_of_name(words: [Token], noun: Size) -> Size {
  for at in reverse max(noun - 7, 0)..noun {
    word = words[at].word
    if before_a_known_name.has(word) { return skip_back(words, at, before_a_known_name) }
    if grammar.tells_the_way(word) or goes_along(word) or word is "," | ";" | "and" | "of" { break }
  }

  noun
}

fn is_line(words: [Token], at: Int) -> Bool {
  word_at(words, if word_at(words, at) == "line" { at - 1 } else { at }) is "tangent" | "radial"
    | "radius"
}

// Whether the words from a "to" up to `at` are all about where the course ends.
fn follows_corner(words: [Token], at: Size, across_commas: Bool) -> Bool {
  for i in reverse max(at - reach, 0)..at {
    if is_corner(words, i) { return true }
    word = words[i].word
    starts_anew = words[i].starts_line or word_at(words, i - 1) is "and" | "then"
    if goes_along(word)
        or word == ";"
        or (word == "," and not across_commas)
        or (word is "on" | "with" | "by" and starts_anew) {
      break
    }
  }

  false
}

pub fn goes_along(word: Str) -> Bool {
  word is "along" | "around" | "follow" | "following" | "curving"
}

// Whether the word at `at` is about a curve that the course only leaves or comes to.
pub fn is_of_another_curve(words: [Token], at: Size) -> Bool {
  // In "a 25 foot radius curve" and "a radius of said curve", the curve comes second.
  ahead = skip(words, at + 1, ["of", "said"])
  last = if word_at(words, ahead) == "curve" { ahead } else { at - 1 }
  for i in reverse max(at - reach, 0)..last + 1 {
    if goes_along(words[i].word) or words[i].word is "on" | ";" { break }
    if is_curve(words[i].word)
        and (is_only_mentioned(words, i) or follows_corner(words, i, across_commas: true)) {
      return true
    }

    if words[i].word == "curve" { break }
  }

  false
}

// Where the words about a course's end begin.
pub fn corner(words: [Token]) -> Size {
  for at in 0..words.size {
    if is_corner(words, at) { return at }
  }

  words.size
}

// Where a curve's words begin to describe another that it ends at, as in "to the beginning of a
// reverse curve having". After a bare "point of reverse curve", they're still about its own.
pub fn start_of_next_curve(words: [Token]) -> Size {
  var article: Size? = none
  for at in corner(words)..words.size {
    word = words[at].word
    if word is "a" | "an" | "another" | "reverse" | "compound" {
      article = at
    } else if word is "," | "said" | "the" | "this" or goes_along(word) {
      article = none
    } else if article is some(start) and word is "curve" | "curvature" and is_described(words, at) {
      if is_of_another_curve(words, at + 1) { return start }
    }
  }

  words.size
}

fn is_described(words: [Token], curve: Size) -> Bool {
  next = skip(words, curve + 1, [",", "being", "curve", "is", "said", "that", "the", "which"])
  word_at(words, next) is "concave" | "has" | "having" | "of" | "radius" | "r" | "whose" | "with"
    or is_side(words, next)
    or is_side(words, next + 2)
    or words[start_of_name(words, curve)..curve].any(it => it.word == "radius")
}

// Whether the word at `at` is the "to" that says where a course ends.
pub fn is_corner(words: [Token], at: Size) -> Bool {
  words[at].word == "to"
    and not is_line(words, at - 1)
    and not runs_beside(words, at)
    and word_at(words, at - 1) is not "angle" | "angles" | "bearing" | "concave" | "equal"
      | "perpendicular"
    and not is_side(words, at + 2)
    and not is_general_direction(words, at + 2)
}

// As in "to the northeast on a curve", but not "to the north line".
fn is_general_direction(words: [Token], at: Size) -> Bool {
  is_compass_word(word_at(words, at))
    and words[at - 1].word == "the"
    and not grammar.could_be_noun(words, at + 1)
}

// As in "to the left" and "curving right", but not "to the right of way" or "to the left bank".
pub fn is_side(words: [Token], at: Size) -> Bool {
  if word_at(words, at) is not "left" | "right" { return false }
  after = skip(words, at + 1, ["-", "hand"])
  if is_curve(word_at(words, after)) { return true }

  before = word_at(words, at - 1)
  is_turn = is_curve(before)
    or before is "curves" | "curving"
    or (before == "the" and word_at(words, at - 2) == "to" and word_at(words, at - 3) != "convex")
  is_turn and not names_place(words, after)
}

// Whether the words from `first` finish a name, as in "left margin" or "left descending bank", and
// don't go on with the curve, as in "left containing a central angle".
fn names_place(words: [Token], first: Size) -> Bool {
  var at = first
  while at < words.size and could_qualify(words, at) { at += 1 }
  word = word_at(words, at)
  if word == "of" { return not leads_to_radius(words, at) }
  if word is "" | "," | ";" or words[at].starts_sentence {
    return at > first and words[at - 1].word.ends_with("ing")
  }

  grammar.is_noun_like(word) and not labels.goes_on(words, at)
}

fn could_qualify(words: [Token], at: Size) -> Bool {
  word = words[at].word
  has_ending = word.size > 5 and ["ing", "ed", "ly"].any(it => word.ends_with(it))
  is_compass_word(word)
    or (has_ending and grammar.is_noun_like(word) and not labels.goes_on(words, at))
}

// As in "of radius 25 feet" and "of 25 foot radius", but not "of the gate, radius 25 feet".
fn leads_to_radius(words: [Token], of: Size) -> Bool {
  at = skip(words, of + 1, ["a", "the", "which"])
  words.get(at) is some(next)
    and (next.is_number() or next.word == "radius")
    and words[at..min(of + 6, words.size)].any(it => it.word == "radius")
}

// A side is a curve's unless it's among the words that name a corner, with no curve before it
// there, as in "to a gate on the lane to the left".
pub fn gives_side(words: [Token], at: Size) -> Bool {
  if not is_side(words, at) { return false }
  if word_at(words, at - 2) != "to"
      or is_curve(word_at(words, skip(words, at + 1, ["-", "hand"]))) {
    return true
  }

  for i in reverse max(at - reach, 0)..at {
    if is_corner(words, i) { return false }
    is_curve_named = mentions_curve(words[i..=i]) or words[i].word is "p.c" | "pc"
    if is_curve_named or words[i].word is "," | ";" | "and" or words[i].starts_sentence { break }
  }

  true
}
