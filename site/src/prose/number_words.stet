// Numbers in words, as in "one hundred twenty (120) feet" or "forty-two and one half degrees".
import ./restated
import ./tokens { Token, skip, word_at }

const small: List<Str> = [
  "zero", "one", "two", "three", "four", "five", "six", "seven", "eight", "nine", "ten", "eleven",
  "twelve", "thirteen", "fourteen", "fifteen", "sixteen", "seventeen", "eighteen", "nineteen",
]

pub const tens: List<Str> = [
  "twenty", "thirty", "forty", "fifty", "sixty", "seventy", "eighty", "ninety",
]

// Makes each such number one token, whose word is in figures.
pub fn in_figures(tokens: [Token]) -> List<Token> {
  var joined = List<Token>(), at = 0
  while at < tokens.size {
    (word, next) = number_at(tokens, at) else (tokens[at].word, at + 1)
    joined.push(Token { ..tokens[at], word, span: tokens[at].span.join(tokens[next - 1].span) })
    at = next
  }

  joined
}

// Like the functions below, this also gives the position of the token after the number.
fn number_at(tokens: [Token], at: Size) -> (Text, Size)? {
  if tokens[at].is_number() { return with_fraction(tokens, tokens[at].word, at + 1) }
  (whole, after_whole) = try thousands(tokens, at)
  (word, next) = with_fraction(tokens, "{whole}", after_whole)

  // In "a hundred foot lane" the "a" belongs to the lane, and "half a hundred" isn't 100.
  if tokens[at].word == "a"
      and (word_at(tokens, next) == "foot" or word_at(tokens, at - 1) == "half") {
    return none
  }

  restated.check_before_unit(tokens, word, next)
}

fn with_fraction(tokens: [Token], whole: Str, at: Size) -> (Text, Size) {
  if word_at(tokens, at) != "and" { return (whole, at) }
  after_and = word_at(tokens, at + 1)
  if after_and.has('/') and tokens[at + 1].is_number() { return ("{whole} {after_and}", at + 2) }
  last = skip(tokens, at + 2, ["-"])
  if after_and is "a" | "one" and word_at(tokens, last) == "half" {
    return ("{whole} 1/2", last + 1)
  }

  (whole, at)
}

fn thousands(tokens: [Token], at: Size) -> (Int, Size)? {
  (count, next) = try hundreds(tokens, at)
  if word_at(tokens, next) != "thousand" { return (count, next) }
  (rest, end) = hundreds(tokens, skip(tokens, next + 1, [",", "and"])) else (0, next + 1)
  (count * 1000 + rest, end)
}

fn hundreds(tokens: [Token], at: Size) -> (Int, Size)? {
  (count, next) = try below_a_hundred(tokens, at)
  if word_at(tokens, next) != "hundred" { return (count, next) }
  (rest, end) = below_a_hundred(tokens, skip(tokens, next + 1, ["and"])) else (0, next + 1)
  (count * 100 + rest, end)
}

fn below_a_hundred(tokens: [Token], at: Size) -> (Int, Size)? {
  if word_at(tokens, at) == "a" and word_at(tokens, at + 1) is "hundred" | "thousand" {
    return (1, at + 1)
  }

  if small.find(word_at(tokens, at)) is some(value) { return (value, at + 1) }
  round = 20 + 10 * (try tens.find(word_at(tokens, at)))
  last = skip(tokens, at + 1, ["-"])
  if small.find(word_at(tokens, last)) is some(ones) and 1 <= ones <= 9 {
    return (round + ones, last + 1)
  }

  (round, at + 1)
}
