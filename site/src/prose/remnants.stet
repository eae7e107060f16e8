// Finds what's left over beside a distance when only a part of it could be read, as in "1 mile 200
// feet" or "120 feet 6 in."
import ./compass_words { cardinal }
import ./direction
import ./distance
import ./garbled
import ./grammar
import ./labels
import ./lengths { before_a_distance }
import ./numerals
import ./tokens { Token, skip, skip_back, word_at }

const other_units: List<Str> = [
  "mile", "miles", "mi", "furlong", "furlongs", "vara", "varas", "rds", "l", "li", "lnks", "in",
  "ins", "km", "cm", "mm", "kilometers", "centimeters",
]

const fraction_names: List<Str> = [
  "half", "halve", "third", "quarter", "fourth", "fifth", "sixth", "seventh", "eighth", "ninth",
  "tenth", "eleventh", "twelfth", "sixteenth", "twentieth", "hundredth", "hundreth", "thousandth",
]

// The shorter units are too like other words to guess at their misspellings.
fn is_like_unit(word: Str) -> Bool {
  other_units.has(word)
    or ["chains", "inches", "meters", "metres"].any(unit => garbled.is_nearly(word, unit))
}

// Whether a piece of the distance at `at` comes before it. The course's direction ends at `start`,
// and nothing has been read from `since` on.
pub fn come_before(words: [Token], start: Size, since: Size, at: Size) -> Bool {
  any piece in since..at {
    (words[piece].is_number() and is_joined(words[piece..=at]))
      or (could_be_amount(words[piece]) and is_where_length_goes(words, start, piece))
  }
}

// Whether two numbers go together, as in "1 mile, 200", "120 or 130" and "12+50".
fn is_joined(words: [Token]) -> Bool {
  [first, joiner, ..] = words else return false
  if is_like_unit(joiner.word) { return skip(words, 2, distance.joiners) == words.size - 1 }
  words.size == 3
    and (joiner.word is "or" | "±"
      or (joiner.word is "+" | "-" | ":" and first.touches(joiner) and joiner.touches(words[2])))
}

fn could_be_amount(token: Token) -> Bool {
  token.is_number() or token.word is "l" | "i" | "half" or numerals.is_readable_sign(token.word)
}

// Elsewhere a number may belong to a name, as in "along Lot 5, 200 feet".
fn is_where_length_goes(words: [Token], start: Size, at: Size) -> Bool {
  first = skip_back(words, at, before_a_distance)
  first <= start or words[first..at].any(it => it.word == "distance")
}

// Whether a piece of the distance that ends at `next` comes after it.
pub fn come_after(words: [Token], next: Size) -> Bool {
  joined = skip(words, next, distance.joiners)
  at = skip(words, joined, ["about", "less", "minus"])
  piece = words.get(at) else return false
  is_added = words[next..joined].any(it => it.word is not "," | "-")
  if words[joined].starts_sentence and not is_added { return false }
  if is_fraction_of_length(words, at, is_added) { return true }

  unit = skip(words, at + 1, ["-"])
  after = word_at(words, unit)
  if not piece.is_number() and (piece.word, after) != ("an", "inch") { return false }

  // One that can be read is a distance of its own, but inches alone would be passed over.
  other = distance.read(words, at)
  if other is some(it) and (distance.unit(after) != :inch or lengths.is_offset(words, it)) {
    return false
  }

  // A "2 in. pipe" is no part of the length.
  if is_like_unit(after) or distance.unit(after) is not none {
    return not could_be_thing(words, unit + 1)
  }

  // Nor is the number of the next item in a list.
  begins_item = piece.starts_line
    or after == ")"
    or (cardinal(after) is not none and not words[unit].starts_line)
  at == next and not begins_item
}

// `is_added` says that more than a comma joins it to the length, as in "7 rods and two thirds".
fn is_fraction_of_length(words: [Token], at: Size, is_added: Bool) -> Bool {
  end = end_of_fraction(words, at) else return false
  unit = skip(words, end, ["-"])
  after = word_at(words, unit)
  if direction.marked_place(after, 0) == 0 { return false }
  if after is "inch" | "in" | "\"" { return not could_be_thing(words, unit + 1) }

  // In "a radius of 1 chain, 0.59 chains", the second is a distance of its own.
  if distance.read(words, at) is some(other) {
    is_aside = lengths.is_offset(words, other) or lengths.is_width(words, other)
    return not is_aside and (is_added or words[at].word.has('/'))
  }

  is_added
    or word_at(words, end - 1).ends_with("s")
    or distance.unit(after) is not none
    or not could_be_thing(words, unit)
}

// The end of a fraction such as "½", "50/100ths", ".5", "a half" or "five one-hundredths".
fn end_of_fraction(words: [Token], at: Size) -> Size? {
  first = words[at]
  is_in_figures = first.is_number() and match first.word.cut('/') {
    (above, some(_)) => above.to_int() is not none
    (whole, none) => whole.trim_prefix("0").starts_with(".")
  }

  if is_in_figures or first.word == "half" or numerals.is_fraction_sign(first.word) {
    return skip(words, at + 1, ["th", "ths"])
  }

  var last = skip(words, at + 1, ["-"])
  if words.get(last) is some(it) and it.is_number() { last = skip(words, last + 1, ["-"]) }
  name = (try words.get(last)).word
  if first.is_number() and name is "/" | "\u{2044}" { return last + 2 }

  // The count may be misspelled, as in "threee quarters" or "and oen half".
  could_be_count = not grammar.tells_the_way(first.word)
    and (name.ends_with("s") or (word_at(words, at - 1) == "and" and name is "half" | "quarter"))
  is_counted = first.is_number() or first.word is "a" | "an" or could_be_count
  is_named =
    name == "ths" or fraction_names.has(name.trim_suffix("s")) or numerals.is_fraction_sign(name)
  if is_counted and is_named { last + 1 } else { none }
}

// Such as the last word of "2 in. pipe" or "a quarter corner".
fn could_be_thing(words: [Token], at: Size) -> Bool {
  grammar.could_be_noun(words, at) and not labels.continues_course(words, at)
}
