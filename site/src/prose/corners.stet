// Which "to" begins the words about the corner that a course ends at. Four rules ask. Each answer
// here rules out all that the one above it does, and more.
import ./compass_words { is_compass_word }
import ./curve_words
import ./grammar { goes_along, runs_beside }
import ./sides
import ./tokens { Token, word_at }

// Once a course has given its direction and its length, any "to" will do. So "N 42 E 120 feet
// parallel to the chord" is straight, though it's taken for a curve if the chord comes first.
pub fn begins_after_length(word: Str) -> Bool { word == "to" }

// Before a "which bears", only "parallel to" says that the course has that bearing too. So "North
// adjacent to a wall which bears N 10 E" has two directions.
pub fn begins_before_which_bears(words: [Token], at: Size) -> Bool {
  begins_after_length(words[at].word) and word_at(words, at - 1) != "parallel"
}

// In "to a pin N 10 E 12 feet from an oak" the bearing places the corner. After "adjacent to the
// road" it's the course's own, though not after "next to the road".
pub fn begins_before_offset(words: [Token], at: Size) -> Bool {
  begins_before_which_bears(words, at)
    and word_at(words, at - 1) is not "perpendicular" | "adjacent" | "angle" | "angles"
}

// A curve's words have many another "to", as in "tangent to", "next to" and "to the left". This is
// the answer for all that's said of curves, and for the offset that places the first corner.
pub fn begins_at(words: [Token], at: Size) -> Bool {
  begins_before_offset(words, at)
    and not curve_words.is_straight_line(words, at - 1)
    and not runs_beside(words, at)
    and word_at(words, at - 1) is not "bearing" | "concave" | "equal"
    and not sides.is_side(words, at + 2)
    and not is_general_direction(words, at + 2)
}

// As in "to the northeast on a curve", but not "to the north line".
fn is_general_direction(words: [Token], at: Size) -> Bool {
  is_compass_word(word_at(words, at))
    and words[at - 1].word == "the"
    and not grammar.could_be_noun(words, at + 1)
}

// Whether the words from a "to" up to `at` are all about where the course ends.
pub fn is_about_corner(words: [Token], at: Size, across_commas: Bool) -> Bool {
  for i in reverse max(at - curve_words.reach, 0)..at {
    if begins_at(words, i) { return true }
    word = words[i].word
    starts_anew = words[i].starts_line or word_at(words, i - 1) is "and" | "then"
    if goes_along(word)
        or word == ";"
        or (word == "," and not across_commas)
        or (word is "on" | "with" | "by" and starts_anew) {
      break
    }
  }

  false
}

// Where the words about a course's corner begin, or else where its words end.
pub fn start(words: [Token]) -> Size {
  for at in 0..words.size {
    if begins_at(words, at) { return at }
  }

  words.size
}
