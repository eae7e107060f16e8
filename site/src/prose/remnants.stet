// Finds what's left over beside a distance when only a part of it could be read, as in "1 mile 200
// feet" or "120 feet 6 in."
import ./direction
import ./distance
import ./garbled
import ./grammar
import ./lengths { before_a_distance }
import ./tokens { Token, skip, skip_back, word_at }

const other_units: List<Str> = [
  "mile", "miles", "mi", "furlong", "furlongs", "vara", "varas", "rds", "l", "li", "lnks", "in",
  "ins", "km", "cm", "mm", "kilometers", "centimeters",
]

// The shorter units are too like other words to guess at their misspellings.
fn is_like_unit(word: Str) -> Bool {
  other_units.has(word)
    or ["chains", "inches", "meters", "metres"].any(unit => garbled.is_nearly(word, unit))
}

// Whether a piece of the distance at `at` comes before it. The course's direction ends at `start`,
// and nothing has been read from `since` on.
pub fn come_before(words: [Token], start: Size, since: Size, at: Size) -> Bool {
  any piece in since..at {
    (words[piece].is_number() and is_joined(words[piece..=at]))
      or (could_be_amount(words[piece]) and is_where_length_goes(words, start, piece))
  }
}

// Whether two numbers go together, as in "1 mile, 200", "120 or 130" and "12+50".
fn is_joined(words: [Token]) -> Bool {
  [first, joiner, ..] = words else return false
  if is_like_unit(joiner.word) { return skip(words, 2, [",", "and"]) == words.size - 1 }
  words.size == 3
    and (joiner.word is "or" | "±"
      or (joiner.word is "+" | "-" | ":" and first.touches(joiner) and joiner.touches(words[2])))
}

fn could_be_amount(token: Token) -> Bool {
  token.is_number() or token.word is "l" | "i" | "half" | "½" | "¼" | "¾"
}

// Elsewhere a number may belong to a name, as in "along Lot 5, 200 feet".
fn is_where_length_goes(words: [Token], start: Size, at: Size) -> Bool {
  first = skip_back(words, at, before_a_distance)
  first <= start or words[first..at].any(it => it.word == "distance")
}

// Whether a piece of the distance that ends at `next` comes after it.
pub fn come_after(words: [Token], next: Size) -> Bool {
  at = skip(words, next, [",", "-", "and"])
  piece = words.get(at) else return false
  unit = skip(words, at + 1, ["-"])
  after = word_at(words, unit)
  if words[at - 1].word == "and" and after is "half" | "quarter" | "quarters" { return true }
  if not piece.is_number() or piece.starts_sentence { return false }

  // One that can be read is a distance of its own, but inches alone would be passed over.
  other = distance.read(words, at)
  if other is some(it) and (distance.unit(after) != :inch or lengths.is_offset(words, it)) {
    return false
  }

  // A "2 in. pipe" is no part of the length.
  if is_like_unit(after) or distance.unit(after) is not none {
    return not grammar.could_be_noun(words, unit + 1)
  }

  // Nor is the number of the next item in a list.
  begins_item = piece.starts_line
    or after == ")"
    or (direction.compass(after) is not none and not words[unit].starts_line)
  at == next and not begins_item
}
