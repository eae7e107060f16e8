// What goes by the lines of a list, and not by its words.
import ./direction
import ./distance
import ./tokens { Span, Token, word_at }

// Keeps the period of a line's number, as a bracket, so that "1." reads as "1)" does.
pub fn with_numbers_closed(text: Str, take tokens: List<Token>) -> List<Token> {
  var kept = List<Token>(), is_numbered = false
  for token in take tokens {
    if follows_line_number(text, kept, token) and (is_numbered or opens_list(kept, token)) {
      end = kept[kept.size - 1].span.end
      first = Token { ..token, starts_sentence: false, follows_period: false }
      kept.extend([Token { ..first, span: Span { start: end, end: end + 1 }, word: ")" }, first])
      is_numbered = true
    } else {
      kept.push(token)
    }
  }

  kept
}

// A line that starts "120. 50 feet" or "120. feet" has a length, and no number of its own.
fn follows_line_number(text: Str, earlier: [Token], token: Token) -> Bool {
  number = earlier.last() else return false
  number.starts_line
    and text.get(number.span.end) == '.'
    and number.word.bytes.all(byte => byte.is_digit())
    and not (token.starts_line or token.is_number() or distance.unit(token.word) is not none)
}

// Until there's a list, a line such as "42. E. 120 feet" may only be a bearing that has wrapped.
fn opens_list(earlier: [Token], token: Token) -> Bool {
  before = word_at(earlier, earlier.size - 2)
  could_wrap =
    direction.compass(before) is some(:north | :south) or direction.marked_place(before, 0) == 0
  (direction.compass(token.word) is not none or token.word == "due")
    and (earlier[earlier.size - 1].word == "1" or not could_wrap)
}
