// Checks a number in words against a figure in brackets that repeats it, as in "forty-two (42)" and
// "one hundred twenty feet (120')". One that disagrees is left as a number that can't be made out.
import ./compass_words { cardinal }
import ./distance
import ./garbled { is_in_words }
import ./numerals
import ./phrase { Phrase }
import ./tokens { Token, could_be_abbreviation, skip, word_at }
import ../survey/bearing { Figure }
import ../survey/course { Length, Unit }

// Brackets that hold only a figure, and perhaps a unit.
data Restatement { figure: read Token, unit: Unit? }

fn restatement_at(tokens: [Token], bracket: Size) -> Restatement? {
  if word_at(tokens, bracket) is not "(" | "[" { return none }
  figure = try tokens.get(bracket + 1)
  unit = distance.unit(word_at(tokens, bracket + 2))
  is_closed = word_at(tokens, bracket + (if unit is none { 2 } else { 3 })) is ")" | "]"
  if figure.is_number() and is_closed { Restatement { figure, unit } } else { none }
}

// The words of `number` end at `first`. This gives what's left of it once it's checked, and the
// position after its last figure, so that a correction replaces the figures too.
pub fn check_before_unit(tokens: [Token], take number: Text, first: Size) -> (Text, Size) {
  var after = first
  while end_of_aside(tokens, after) is some(end) { after = end }
  unit = distance.unit(word_at(tokens, skip(tokens, after, ["-"])))

  var other: Text? = none, at = first, next = first
  while end_of_aside(tokens, at) is some(end) {
    // A length's figure is bare or in its own unit. An angle's is only as in "(42)".
    could_be_bare = unit is not none or (at == first and tokens[at].word == "(")
    if restatement_at(tokens, at) is some(it)
        and (if it.unit is none { could_be_bare } else { it.unit == unit }) {
      if other is none and numerals.read(it.figure.word) != numerals.read(number) {
        other = it.figure.word
      }

      next = end
    }

    at = end
  }

  (if other is some(figure) { numerals.unclear(number, figure) } else { number }, next)
}

// If brackets with no others inside them open at `at`, this is the position after them.
fn end_of_aside(tokens: [Token], at: Size) -> Size? {
  if word_at(tokens, at) is not "(" | "[" { return none }
  last = at + 1 + (try tokens[at + 1..].find_where(it => it.word is "(" | "[" | ")" | "]"))
  if tokens[last].word is ")" | "]" { last + 1 } else { none }
}

// A distance may have several units, so this waits until all of its numbers are in figures.
pub fn check_after_units(text: Str, edit tokens: List<Token>) {
  if not text.has('(') and not text.has('[') { return }
  var next = 0
  for at in 0..tokens.size {
    if at < next or not tokens[at].is_number() or not is_in_words(text, tokens[at]) { continue }
    written = distance.read(tokens, at) else continue
    next = written.next
    if disagrees(text, tokens, written) { tokens[next - 2].word = numerals.unclear() }
  }
}

fn disagrees(text: Str, tokens: [Token], written: Phrase<Length>) -> Bool {
  given = restatement_at(tokens, written.next) else return false
  if is_in_words(text, given.figure) or numbers_an_item(tokens, written.next) { return false }

  units = written.parts
    .filter_map(part => distance.unit(part.word))
    .filter(unit => given.unit is none or given.unit == unit)
  figure = numerals.read(given.figure.word)
  not units.is_empty() and not units.any(unit => figure is some(it) and agrees(written, it, unit))
}

// After "ten feet four inches", the figure may be the 4 inches, or the whole to a hundredth.
fn agrees(written: Phrase<Length>, figure: Figure, unit: Unit) -> Bool {
  [.., amount, last_unit] = written.parts else panic("a distance has an amount and a unit")
  if amount.figure() == figure and distance.unit(last_unit.word) == unit { return true }
  written.parts.size > 2
    and written.reading is :good(length)
    and (unit.times(figure) - length).abs() * 200 <= unit.micrometers
}

// Such as the "(2)" of a list's next line, "(2) East forty feet".
fn numbers_an_item(tokens: [Token], bracket: Size) -> Bool {
  is_after_stop =
    tokens[bracket].starts_sentence and not could_be_abbreviation(tokens[bracket - 1].word)
  (tokens[bracket].starts_line or is_after_stop)
    and tokens.get(bracket + 3) is some(first)
    and not first.starts_line
    and (cardinal(first.word) is not none or first.word is "due" | "thence")
}
