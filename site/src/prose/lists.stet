// What goes by the items and the lines of a list, and not by its words.
import ./compass_words { cardinal }
import ./direction
import ./distance
import ./lengths
import ./openings
import ./tokens { Span, Token, skip, word_at }

// An item starts a line, or follows a semicolon. Only then is a direction sure to be the next
// course's, since the one in "North along the wall: N 2 E 120 feet" is the same course's.
pub fn starts_item(words: [Token], at: Size) -> Bool {
  words[at].starts_line or word_at(words, at - 1) == ";"
}

// A list's first item may also open the words or follow a colon, as in "as follows: along a curve".
pub fn could_start_item(words: [Token], at: Size) -> Bool {
  words[at].starts_line or word_at(words, at - 1) is "" | ";" | ":"
}

// Where the item that has the word at `at` starts. This takes in its semicolon, so even the "feet"
// of "30; feet North" has a word before it there.
pub fn start_of_item(words: [Token], at: Size) -> Size {
  words[..=at].find_last_where(it => it.starts_line or it.word == ";") else 0
}

// Keeps the period of a line's number, as a bracket, so that "1." reads as "1)" does.
pub fn with_numbers_closed(text: Str, take tokens: List<Token>) -> List<Token> {
  if not (any at in 1..tokens.size { follows_line_number(text, tokens[..at], tokens[at]) }) {
    return tokens
  }

  var kept = List<Token>(), is_numbered = false
  for token in take tokens {
    if follows_line_number(text, kept, token) and (is_numbered or opens_list(kept, token)) {
      end = kept[kept.size - 1].span.end
      first = Token { ..token, starts_sentence: false, follows_period: false }
      kept.extend([Token { ..first, span: Span { start: end, end: end + 1 }, word: ")" }, first])
      is_numbered = true
    } else {
      kept.push(token)
    }
  }

  kept
}

// A line that starts "120. 50 feet" or "120. feet" has a length, and no number of its own.
fn follows_line_number(text: Str, earlier: [Token], token: Token) -> Bool {
  number = earlier.last() else return false
  number.starts_line
    and text.get(number.span.end) == '.'
    and number.word.bytes.all(byte => byte.is_digit())
    and not (token.starts_line or token.is_number() or distance.unit(token.word) is not none)
}

// Until there's a list, a line such as "42. E. 120 feet" may only be a bearing that has wrapped.
fn opens_list(earlier: [Token], token: Token) -> Bool {
  before = word_at(earlier, earlier.size - 2)
  could_wrap = cardinal(before) is some(:north | :south) or direction.marked_place(before, 0) == 0
  (cardinal(token.word) is not none or token.word == "due")
    and (earlier[earlier.size - 1].word == "1" or not could_wrap)
}

// The line directly above a list's first course, whose direction is at `course`, if it looks like a
// course that can't be read. This gives the positions of its first word and of the one after its
// last.
pub fn stray_line(text: Str, words: [Token], course: Size) -> (Size, Size)? {
  end = start_of_line(text, words, course)
  if end == 0 or breaks_before(text, words, end) > 1 { return none }
  first = start_of_line(text, words, end - 1)
  if not ends_in_distance(words[first..end]) { return none }

  // A line that's numbered doesn't go on with the sentence above it.
  var sentence = words[..end].find_last_where(it => it.starts_sentence) else 0
  is_numbered = words[first].is_number() and (text.get(words[first].span.end) is some('.' | ')'))
  if is_numbered { sentence = max(sentence, first) }
  if any at in sentence..course { openings.opens_sentence(words, at) } {
    none
  } else {
    (first, end)
  }
}

// This goes by the text, since a line that begins with a bracket has no token that starts it.
fn start_of_line(text: Str, words: [Token], at: Size) -> Size {
  var first = at
  while first > 0 and breaks_before(text, words, first) == 0 { first -= 1 }
  first
}

fn breaks_before(text: Str, words: [Token], at: Size) -> Size {
  text[words[at - 1].span.end..words[at].span.start].count("\n")
}

// The minutes of an angle aren't feet, and a witness tree doesn't make its line a course.
fn ends_in_distance(line: [Token]) -> Bool {
  all = lengths.distances(line, 0, line.size)
  last = all.last() else return false
  is_of_something_else = direction.marked_place(word_at(line, last.phrase.first - 1), 0) == 0
    or line.any(it => it.word is "bears" | "lies")
  skip(line, last.phrase.next, [",", ";", ":"]) == line.size
    and (all.any(it => it.could_be_length()) or not is_of_something_else)
}
