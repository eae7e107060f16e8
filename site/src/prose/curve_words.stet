// The words for a curve, and which curve one of them is about: the course's own, or another that it
// only leaves or comes to.
import ./corners
import ./grammar { before_a_known_name, goes_along, runs_beside }
import ./sides
import ./tokens { Token, skip, skip_back, word_at }

// With no limit on how far back to look, the time to read a course would grow as its size squared.
pub const reach = 200

// What a curve itself is called.
pub fn is_name(word: Str) -> Bool { word is "curve" | "curvature" | "arc" }

// At a corner, a radius shows that there's a curve ahead too, as in "to a pin, radius 25 feet".
pub fn shows_curve_ahead(word: Str) -> Bool { is_name(word) or word == "radius" }

// The rest of these show none, as in "to a curving wall", but a course may go along them.
pub fn is_mention(word: Str) -> Bool {
  shows_curve_ahead(word) or word is "curves" | "curved" | "curving" | "curvatures" | "chord"
}

pub fn mentions_curve(words: [Token]) -> Bool { words.any(token => is_mention(token.word)) }

// As in "tangent to said curve", "along a radial line of said curve" and "to a point on a curve".
pub fn is_only_mentioned(words: [Token], at: Size) -> Bool {
  before = start_of_curve_name(words, at) - 1
  match word_at(words, before) {
    "to" | "from" if not runs_beside(words, before) => true
    "leaving" | "departing" | "off" | "beyond" => true
    "with" if word_at(words, before - 1) == "tangent" => true
    "of" if is_straight_line(words, before - 1) or word_at(words, before - 1) == "end" => true
    else => corners.is_about_corner(words, at, across_commas: false)
  }
}

// Where a name such as "the last described curve" or "said 25 foot radius curve" starts.
fn start_of_curve_name(words: [Token], noun: Size) -> Size {
  for at in reverse max(noun - 7, 0)..noun {
    word = words[at].word
    if before_a_known_name.has(word) { return skip_back(words, at, before_a_known_name) }
    if grammar.tells_the_way(word) or goes_along(word) or word is "," | ";" | "and" | "of" { break }
  }

  noun
}

// Whether the word at `at` ends a name such as "tangent" or "radial line", which is straight.
pub fn is_straight_line(words: [Token], at: Int) -> Bool {
  word_at(words, if word_at(words, at) == "line" { at - 1 } else { at }) is "tangent" | "radial"
    | "radius"
}

// Whether the word at `at` is about a curve that the course only leaves or comes to.
pub fn is_of_another_curve(words: [Token], at: Size) -> Bool {
  // In "a 25 foot radius curve" and "a radius of said curve", the curve comes second.
  ahead = skip(words, at + 1, ["of", "said"])
  last = if word_at(words, ahead) == "curve" { ahead } else { at - 1 }
  for i in reverse max(at - reach, 0)..last + 1 {
    if goes_along(words[i].word) or words[i].word is "on" | ";" { break }
    if is_name(words[i].word)
        and (is_only_mentioned(words, i)
          or corners.is_about_corner(words, i, across_commas: true)) {
      return true
    }

    if words[i].word == "curve" { break }
  }

  false
}

// Where a curve's words begin to describe another that it ends at, as in "to the beginning of a
// reverse curve having". After a bare "point of reverse curve", they're still about its own.
pub fn start_of_next_curve(words: [Token]) -> Size {
  var article: Size? = none
  for at in corners.start(words)..words.size {
    word = words[at].word
    if word is "a" | "an" | "another" | "reverse" | "compound" {
      article = at
    } else if word is "," | "said" | "the" | "this" or goes_along(word) {
      article = none
    } else if article is some(start) and word is "curve" | "curvature" and is_described(words, at) {
      if is_of_another_curve(words, at + 1) { return start }
    }
  }

  words.size
}

fn is_described(words: [Token], curve: Size) -> Bool {
  next = skip(words, curve + 1, [",", "being", "curve", "is", "said", "that", "the", "which"])
  word_at(words, next) is "concave" | "has" | "having" | "of" | "radius" | "r" | "whose" | "with"
    or sides.is_side(words, next)
    or sides.is_side(words, next + 2)
    or words[start_of_curve_name(words, curve)..curve].any(it => it.word == "radius")
}
