// Turns a description into the tokens that its calls are read from. Words are joined, added and
// dropped here, so that the readers have fewer wordings to know.
import ./first_corner
import ./garbled
import ./leads
import ./lengths
import ./lists
import ./number_words
import ./restated
import ./tokens { Token, tokenize, without_asides }
import ./witnesses

pub fn tokens_of(text: Str) -> List<Token> {
  // These check the figures that repeat some words, so they come before brackets are dropped.
  var tokens = number_words.in_figures(tokenize(text))
  restated.check_after_units(text, edit tokens)
  tokens = without_asides(tokens)

  // This adds a ")" to each line's number, which mustn't close an aside.
  tokens = lists.with_numbers_closed(text, tokens)

  // With the asides gone, a number's pieces are side by side. The steps below need it whole, to
  // find the distance that goes with a bearing.
  tokens = garbled.joined(text, tokens)

  // A witness tree gets its "bears" first, since bearings that lead up to a sighting are no offset.
  tokens = witnesses.with_verbs(tokens)
  tokens = first_corner.without_offset(tokens)

  // This is last, since an offset that was still there would be taken for an earlier course.
  if opening_verb(tokens) is some(at) { tokens[at].word = "thence" }
  tokens
}

// In "Beginning at a pin and running northerly 30 feet", the "running" does the work of a "thence".
pub fn opening_verb(tokens: [Token]) -> Size? {
  opening = tokens[..(tokens.find_where(it => it.word == "thence") else tokens.size)]
  for at in 1..opening.size {
    if opening[at].word is not "running" | "run" or opening[at - 1].word is not "and" | ";" {
      continue
    }

    // What comes before a colon is about a whole list, and not its first course.
    is_first_course = leads.find(opening[..at], false).is_empty()
      and not opening[at..].any(it => it.word == ":")
      and lengths.distances(opening, at, opening.size).any(it => it.could_be_length())
    return if is_first_course { at } else { none }
  }

  none
}
