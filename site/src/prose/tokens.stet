// Cuts a description into words, numbers and marks, each of which knows where it was written.
import ./numerals

// A part of a text, in bytes.
pub data Span { start: Size, end: Size } where start <= end

pub fn Span.of(self, text: Str) -> Str { text[@start..@end] }

pub fn Span.join(self, other: Span) -> Span {
  Span { start: min(@start, other.start), end: max(@end, other.end) }
}

// `word` is in lower case, and look-alike marks are given one spelling.
pub data Token {
  span: Span,
  word: Text,
  starts_line: Bool,
  starts_sentence: Bool,
  follows_period: Bool,
}

pub fn Token.is_number(self) -> Bool { numerals.starts_at(@word, 0) }

pub fn Token.touches(self, next: Token) -> Bool { @span.end == next.span.start }

// Whether a period is all that parts them.
pub fn Token.has_point_before(self, next: Token) -> Bool {
  next.follows_period and @span.end + 1 == next.span.start
}

// From the first of these words to the last.
pub fn span_of(words: [Token]) -> Span { words[0].span.join(words[words.size - 1].span) }

// The words that start within a part of the text.
pub fn words_in(tokens: [Token], span: Span) -> [Token] {
  tokens[position_of(tokens, span.start)..position_of(tokens, span.end)]
}

// The position of the first word that starts at this offset in the text, or after it.
pub fn position_of(tokens: [Token], offset: Size) -> Size {
  tokens.partition_point(it => it.span.start < offset)
}

// The word at a position, or "" past either end.
pub fn word_at(tokens: [Token], at: Int) -> Str {
  token = tokens.get(at) else return ""
  token.word
}

// The first position from `at` on that has none of these words.
pub fn skip(tokens: [Token], at: Size, words: [Str]) -> Size {
  claim at <= result and every i in at..result { words.has(word_at(tokens, i)) }

  var next = at
  while words.has(word_at(tokens, next)) { next += 1 }
  next
}

// The position from which every word up to `at` is one of these.
pub fn skip_back(tokens: [Token], at: Size, words: [Str]) -> Size {
  var first = at
  while words.has(word_at(tokens, first - 1)) { first -= 1 }
  first
}

// Periods are dropped, so that "N. 42 deg. E." reads as "N 42 deg E" does.
pub fn tokenize(text: Str) -> List<Token> {
  var tokens = List<Token>(), start = 0, line_breaks = 1, follows_period = false
  while start < text.size {
    span = Span { start, end: token_end(text, start) }
    written = span.of(text)
    if written == "\n" {
      line_breaks += 1
    } else if written == "." {
      follows_period = true
    } else if not written.is_blank() and written != "\u{a0}" {
      starts_sentence = line_breaks > 1
        or (follows_period and is_full_stop(word_at(tokens, tokens.size - 1), written))
      starts_line = line_breaks > 0
      tokens.push(Token {
        span,
        word: plain_spelling(written),
        starts_line,
        starts_sentence,
        follows_period,
      })

      (line_breaks, follows_period) = (0, false)
    }

    start = span.end
  }

  tokens
}

// Whether the period between two words ends a sentence. One inside a bearing never does.
fn is_full_stop(word: Str, next: Str) -> Bool {
  if word is "n" | "s" | "deg" | "degs" | "min" | "mins" | "sec" | "secs" { return false }
  if could_be_abbreviation(word) { next[0] is 'A'..='Z' | '(' | '[' } else { next is not "," | ";" }
}

pub fn could_be_abbreviation(word: Str) -> Bool { word.size <= 3 or word.has('.') }

fn token_end(text: Str, start: Size) -> Size {
  if numerals.starts_at(text, start) { return numerals.end(text, start) }
  if is_letter(text, start) { return word_end(text, start) }
  if text[start..].starts_with("''") { return start + 2 }
  start + text[start..].first_chars(1).size
}

// The bytes from 0xC3 to 0xC9 begin the accented Latin letters.
fn is_letter(text: Str, at: Int) -> Bool {
  text.get(at) is some('a'..='z' | 'A'..='Z' | 0xC3..=0xC9)
}

// "Smith's" and "U.S." are each one word, so that their last letter isn't taken for South.
fn word_end(text: Str, start: Size) -> Size {
  var end = start
  loop {
    next = text[end..].first_chars(1)
    after = end + next.size
    is_apostrophe = next is "'" | "\u{2019}" and text.get(after) == 's'
    is_between_initials = next == "."
      and is_letter(text, after)
      and not is_letter(text, after + 1)
      and not is_letter(text, end - 2)
    if not (is_letter(text, end) or is_apostrophe or is_between_initials) { return end }
    end = after
  }
}

// Word processors and scanners turn the marks for degrees, minutes and seconds into these others.
fn plain_spelling(written: Str) -> Text {
  match written {
    "\u{ba}" | "\u{2da}" | "^" | "*" => "°"
    "\u{2018}" | "\u{2019}" | "\u{2032}" => "'"
    "\u{201c}" | "\u{201d}" | "\u{2033}" | "''" => "\""
    "\u{2010}" | "\u{2013}" | "\u{2014}" => "-"
    else => written.lower_ascii()
  }
}

// Leaves out whatever is in brackets. One that's never closed hides nothing, since its writer is
// probably still typing.
pub fn without_asides(tokens: [Token]) -> List<Token> {
  var kept = List<Token>(), openings = List<Size>(), hid_a_stop = false
  for token in tokens {
    if token.word is ")" | "]" and openings.pop() is some(opening) {
      hid_a_stop = kept[opening].starts_sentence
      kept.truncate(opening)
    } else {
      if token.word is "(" | "[" { openings.push(kept.size) }
      kept.push(Token { ..token, starts_sentence: token.starts_sentence or hid_a_stop })
      hid_a_stop = false
    }
  }

  kept
}
