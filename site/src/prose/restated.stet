// Checks a distance in words against the figure after its unit, as in "one hundred twenty feet
// (120')".
import ./compass_words { cardinal }
import ./distance
import ./garbled { is_in_words }
import ./numerals
import ./phrase { Phrase }
import ./tokens { Token, could_be_abbreviation, word_at }
import ../survey/bearing { Figure }
import ../survey/course { Length, Unit }

// A distance that disagrees with its figure is left with a number that can't be made out.
pub fn check(text: Str, edit tokens: List<Token>) {
  if not text.has('(') and not text.has('[') { return }
  var next = 0
  for at in 0..tokens.size {
    if at < next or not tokens[at].is_number() or not is_in_words(text, tokens[at]) { continue }
    written = distance.read(tokens, at) else continue
    next = written.next
    if disagrees(text, tokens, written) { tokens[next - 2].word = numerals.unclear }
  }
}

fn disagrees(text: Str, tokens: [Token], written: Phrase<Length>) -> Bool {
  bracket = written.next
  number = tokens.get(bracket + 1) else return false
  given_unit = distance.unit(word_at(tokens, bracket + 2))
  holds_only_figure = tokens[bracket].word is "(" | "["
    and number.is_number()
    and not is_in_words(text, number)
    and word_at(tokens, bracket + (if given_unit is none { 2 } else { 3 })) is ")" | "]"
  if not holds_only_figure or numbers_an_item(tokens, bracket) { return false }

  units = written.parts
    .filter_map(part => distance.unit(part.word))
    .filter(unit => given_unit is none or given_unit == unit)
  figure = numerals.read(number.word)
  not units.is_empty() and not units.any(unit => figure is some(it) and agrees(written, it, unit))
}

// After "ten feet four inches", the figure may be the 4 inches, or the whole to a hundredth.
fn agrees(written: Phrase<Length>, figure: Figure, unit: Unit) -> Bool {
  [.., amount, last_unit] = written.parts else panic("a distance has an amount and a unit")
  if amount.figure() == figure and distance.unit(last_unit.word) == unit { return true }
  written.parts.size > 2
    and written.reading is :good(length)
    and (unit.times(figure) - length).abs() * 200 <= unit.micrometers
}

// Such as the "(2)" of a list's next line, "(2) East forty feet".
fn numbers_an_item(tokens: [Token], bracket: Size) -> Bool {
  is_after_stop =
    tokens[bracket].starts_sentence and not could_be_abbreviation(tokens[bracket - 1].word)
  (tokens[bracket].starts_line or is_after_stop)
    and tokens.get(bracket + 3) is some(first)
    and not first.starts_line
    and (cardinal(first.word) is not none or first.word is "due" | "thence")
}
