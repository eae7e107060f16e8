// The slips that people make in copying a course, each as the rewording that would undo it. These
// are only guesses, and corrections.stet decides which to offer.
import ./compass_words { cardinal }
import ./distance
import ./numerals
import ./phrase { Part }
import ./tokens { Span }
import ../survey/bearing { Compass, shortest }
import ../survey/course { Unit }

// A slip with a lower `rarity` is the likelier one. Those that could explain many different gaps
// by chance come last.
pub table Slip    | rarity: Int | title: Str {
  east_for_west   | 0           | "East and west mixed up"
  north_for_south | 0           | "North and south mixed up"
  left_for_right  | 0           | "Left and right mixed up"
  swapped_digits  | 0           | "Two digits swapped"
  backward        | 1           | "Written backward"
  moved_point     | 1           | "Decimal point misplaced"
  wrong_unit      | 1           | "Wrong unit"
  swapped_parts   | 2           | "Parts of the angle swapped"
  extra_digit     | 2           | "An extra digit"
  wrong_digit     | 3           | "One digit wrong"
  missing_digit   | 4           | "A digit left out"
}

pub data Edit { span: Span, words: Text }

// Its edits are in the order of the text, and don't overlap.
pub data Rewording { slip: Slip, edits: List<Edit> }

// From the first word that it changes to the last.
pub fn Rewording.span(self) -> Span { @edits[0].span.join(@edits[@edits.size - 1].span) }

// The part of the text that's `within`, once it has been reworded.
pub fn Rewording.applied_to(self, text: Str, within: Span) -> Text {
  var reworded = "", at = within.start
  for change in @edits {
    if within.join(change.span) != within { continue }
    reworded.add(text[at..change.span.start])
    reworded.add(change.words)
    at = change.span.end
  }

  reworded + text[at..within.end]
}

pub fn rewordings(text: Str, parts: [Part]) -> List<Rewording> {
  var found = turnings(text, parts) + swapped_parts(parts)
  for part in parts {
    others = match part.role {
      :pole | :east_or_west => []
      :turn => [(Slip.left_for_right, other_side(text, part))]
      :concave => other_concavities(part.span.of(text))
      :unit => other_units(part.word)
      :degrees | :minutes | :seconds | :amount => other_numbers(part.word)
    }

    for (slip, words) in others {
      if has_stray_zero(words, part) { continue }
      found.push(Rewording { slip, edits: [Edit { span: part.span, words }] })
    }
  }

  found
}

// Nobody who meant 12 feet wrote "012" first. But a part of an angle often has two digits, as in
// 05'.
fn has_stray_zero(number: Str, written: Part) -> Bool {
  is_usual = written.role != :amount and number.get(2) is not some('0'..='9')
  is_padded(number) and not is_padded(written.word) and not is_usual
}

fn is_padded(number: Str) -> Bool { number.bytes is ['0', '0'..='9' | ',', ..] }

fn turnings(text: Str, parts: [Part]) -> List<Rewording> {
  var found = List<Rewording>(), flips = List<Edit>()
  for part in parts {
    if part.role is not :pole | :east_or_west { continue }
    point = cardinal(part.word) else continue
    flip = Edit { span: part.span, words: spelled_like(part.span.of(text), point.opposite()) }
    found.push(Rewording {
      slip: if point.is_pole() { :north_for_south } else { :east_for_west },
      edits: [flip],
    })

    flips.push(flip)
  }

  if flips.size == 2 { found.push(Rewording { slip: :backward, edits: flips }) }
  found
}

fn spelled_like(model: Str, point: Compass) -> Text {
  in_case_of(model, if model.size == 1 { point.letter } else { point.word })
}

fn in_case_of(model: Str, word: Str) -> Text {
  if model == model.lower_ascii() { return word.lower_ascii() }
  if model == model.upper_ascii() { word.upper_ascii() } else { word }
}

fn other_side(text: Str, part: Part) -> Text {
  in_case_of(part.span.of(text), if part.word == "left" { "Right" } else { "Left" })
}

// A curve whose side is given more than once only turns the other way if they all change.
pub fn every_side_turned(text: Str, parts: [Part]) -> Rewording? {
  edits = parts
    .filter(part => part.role == :turn)
    .map(part => Edit { span: part.span, words: other_side(text, part) })
  if edits.size > 1 { Rewording { slip: :left_for_right, edits } } else { none }
}

// Such as "southwesterly" and "northeasterly" for "southeasterly", or "SW" and "NE" for "SE".
fn other_concavities(written: Str) -> List<(Slip, Text)> {
  var found = List<(Slip, Text)>()
  for point in Compass.all {
    name = if written.size <= 2 { point.letter } else { point.word }
    at = written.lower_ascii().find_bytes(name.lower_ascii()) else continue
    (start, rest) = (written[..at], written[at + name.size..])
    turned = "{start}{spelled_like(written[at..at + name.size], point.opposite())}{rest}"
    found.push((if point.is_pole() { :north_for_south } else { :east_for_west }, turned))
  }

  found
}

fn swapped_parts(parts: [Part]) -> List<Rewording> {
  angle = parts.filter(part => part.role is :degrees | :minutes | :seconds)
  var found = List<Rewording>()
  for i in 1..angle.size {
    (left, right) = (angle[i - 1], angle[i])
    edits = [
      Edit { span: left.span, words: right.word },
      Edit { span: right.span, words: left.word },
    ]
    found.push(Rewording { slip: :swapped_parts, edits })
  }

  found
}

fn other_units(word: Str) -> List<(Slip, Text)> {
  // A mark such as ' has no space before it, and a word needs one.
  space = if word is "'" | "\"" { " " } else { "" }
  Unit.all
    .filter(unit => distance.unit(word) != unit)
    .map(unit => (Slip.wrong_unit, space + unit.plural))
}

fn other_numbers(word: Str) -> List<(Slip, Text)> {
  number = word.replace(",", "")
  if not number.bytes.all(byte => byte.is_digit() or byte == '.') { return other_wholes(word) }

  var found = List<(Slip, Text)>()
  for other in swapped_digits(number) { found.push((:swapped_digits, other)) }
  for other in moved_points(number) { found.push((:moved_point, other)) }
  for at in 0..=number.size {
    (before, rest) = (number[..at], number[at..])
    for digit in 0..=9 { found.push((:missing_digit, "{before}{digit}{rest}")) }
    if rest.is_empty() or rest[0] == '.' { continue }
    found.push((:extra_digit, before + rest[1..]))
    for digit in 0..=9 { found.push((:wrong_digit, "{before}{digit}{rest[1..]}")) }
  }

  found.retain(((_, other)) => other != number and other.bytes.last() is some('0'..='9'))
  if word.has(',') { found.map(((slip, other)) => (slip, other.with_commas())) } else { found }
}

// The slips in the whole part of a number such as 21½ or 21 1/2.
fn other_wholes(word: Str) -> List<(Slip, Text)> {
  end = word.bytes.skip(0, ascii_set("0123456789,"))
  (whole, fraction) = (word[..end], word[end..])
  if whole.is_empty() or fraction.starts_with("/") or numerals.read(word) is none { return [] }
  other_numbers(whole)
    .filter(((slip, _)) => slip != :moved_point)
    .map(((slip, other)) => (slip, other + fraction))
}

// Digits on either side of a decimal point count as neighbors.
fn swapped_digits(number: Str) -> List<Text> {
  var found = List<Text>()
  for left in 0..number.size {
    right = left + (if number.get(left + 1) == '.' { 2 } else { 1 })
    if number[left] == '.' or right >= number.size { continue }
    var bytes = concat([number])
    bytes.swap(left, right)
    found.push(bytes.utf8_lossy())
  }

  found
}

fn moved_points(number: Str) -> List<Text> {
  figure = bearing.Figure.read(number) else return []
  var found = List<Text>()
  for factor in [10, 100] {
    if figure.units.checked_mul(factor) is some(larger) {
      found.push(shortest(bearing.Figure.units(larger)))
    }

    if figure.units % factor == 0 {
      found.push(shortest(bearing.Figure.units(figure.units / factor)))
    }
  }

  found
}
