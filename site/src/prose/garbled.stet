// Finds a number that a scanner or a typist has broken into pieces, as in "1O5 feet" or "one
// hundred twnety five feet". Its last piece would otherwise be read as the whole.
import ./compass_words { cardinal }
import ./direction
import ./distance
import ./number_words
import ./numerals
import ./tokens { Token, skip_back }

const like_digits = ascii_set("oilbzg|")

// Besides compass words, units and the marks of an angle, these can come just before a number.
const before_a_number: List<Str> = [
  ",", ";", ":", "-", "(", ")", "[", "]", "=", "~", "+", "±", "≈", "@", "about", "all", "and", "at",
  "for", "of", "thence",
]

// Makes each such number before a unit one token, which has no figure.
pub fn joined(text: Str, take tokens: List<Token>) -> List<Token> {
  var kept = List<Token>()
  for token in take tokens {
    if distance.unit(token.word) is not none and not kept.is_empty() {
      first = min(start_of_figures(kept), start_of_words(text, kept))
      if first + 1 < kept.size and kept[first..].any(piece => piece.is_number()) {
        kept[first].span = kept[first].span.join(kept[kept.size - 1].span)
        kept[first].word = numerals.unclear()
        kept.truncate(first + 1)
      }
    }

    kept.push(token)
  }

  kept
}

// Whether a word that isn't read as a number may have been meant as one.
pub fn is_spoiled_number(word: Str) -> Bool {
  word == "half"
    or numerals.is_readable_sign(word)
    or word.bytes.all(byte => like_digits.has(byte))
    or is_like_number_word(word)
}

fn is_expected(word: Str) -> Bool {
  before_a_number.has(word)
    or cardinal(word) is not none
    or direction.marked_place(word, 0) is not none
    or distance.unit(word) is not none
}

// Where the last token's number starts, if other things are run together with its figures.
fn start_of_figures(tokens: [Token]) -> Size {
  var first = tokens.size - 1
  if not could_be_figures(tokens[first]) { return first }
  while first > 0 and runs_on(tokens, first - 1) { first -= 1 }
  first
}

// Whether a token is run together with the next. A comma or a period only joins what could be
// figures, unlike those in "wall,120" and "Rd.120".
fn runs_on(tokens: [Token], at: Size) -> Bool {
  (token, next) = (tokens[at], tokens[at + 1])
  follows_figures = at > 0 and tokens[at - 1].touches(token) and could_be_figures(tokens[at - 1])
  if token.word == "," { return follows_figures and token.touches(next) }
  if is_expected(token.word) { return false }
  token.touches(next)
    or (token.has_point_before(next) and (could_be_figures(token) or follows_figures))
}

fn could_be_figures(token: Token) -> Bool {
  token.is_number() or token.word.bytes.all(byte => like_digits.has(byte))
}

// Where the last token's number starts, if words before it were meant as a part of it.
fn start_of_words(text: Str, tokens: [Token]) -> Size {
  var first = tokens.size - 1
  if not tokens[first].is_number() and not is_like_number_word(tokens[first].word) { return first }
  while piece_before(text, tokens, first) is some(earlier) { first = earlier }
  first
}

fn piece_before(text: Str, tokens: [Token], at: Size) -> Size? {
  last = skip_back(tokens, at, ["and", "-"]) - 1
  piece = try tokens.get(last)
  if is_round(text, piece) { return last }

  // Anything may follow hundreds or thousands, as in "one hundred, twenty".
  head = skip_back(tokens, last, ["and", "-"]) - 1
  if tokens.get(head) is some(earlier) {
    if piece.word == "point" and earlier.is_number() { return head }
    is_stray = piece.word == "," or not (piece.is_number() or is_expected(piece.word))
    if is_stray and is_round(text, earlier) and is_in_words(text, tokens[at]) { return head }
  }

  is_number_word =
    (piece.is_number() and is_in_words(text, piece)) or is_like_number_word(piece.word)
  if is_number_word and is_in_words(text, tokens[at]) { last } else { none }
}

pub fn is_in_words(text: Str, token: Token) -> Bool {
  not numerals.starts_at(token.span.of(text), 0)
}

fn is_round(text: Str, token: Token) -> Bool {
  if token.is_number() {
    return token.word.ends_with("00") and is_in_words(text, token)
  }

  is_nearly(token.word, "hundred") or is_nearly(token.word, "thousand")
}

// Only the words that can have more after them count. The short ones are too like "for" and "line".
fn is_like_number_word(word: Str) -> Bool {
  number_words.tens.any(right => is_nearly(word, right))
    or is_nearly(word, "hundred")
    or is_nearly(word, "thousand")
}

// Whether at most one letter is missing, added or wrong, or two have traded places.
pub fn is_nearly(word: [u8], right: [u8]) -> Bool {
  same = word.common_prefix(right).size
  ending = word[same..].common_suffix(right[same..]).size
  (written, meant) = (word[same..word.size - ending], right[same..right.size - ending])
  (written.size <= 1 and meant.size <= 1) or (written.size == 2 and written == meant.reversed())
}
