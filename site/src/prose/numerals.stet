// Numbers in figures, such as 120, 1,204.55, .5, 42½ and 42 1/2.
import ../survey/bearing { Figure }

const digits = ascii_set("0123456789")

// Only these signs for fractions can be read. The others still show that a number has a fraction.
const fractions: List<(Text, Text)> = [("½", "1/2"), ("¼", "1/4"), ("¾", "3/4")]
const other_fractions = "⅓⅔⅕⅖⅗⅘⅙⅚⅛⅜⅝⅞⅒"

// This stands for a number that can't be made out. It starts as one does, but has no figure. If
// another number could come next, give it its own first and last digits, since those tell whether
// the two are pieces of one.
pub fn unclear(first: Str = "0", last: Str = "") -> Text { "{first} ? {last}" }

pub fn is_readable_sign(word: Str) -> Bool { fractions.any(it => it.0 == word) }

pub fn is_fraction_sign(word: Str) -> Bool {
  is_readable_sign(word) or other_fractions.contains(word)
}

fn is_digit(text: Str, at: Int) -> Bool { text.get(at) is some('0'..='9') }

// A minus sign only begins a number after a space, and a point after a space or punctuation. So
// neither does in "N.42-15 E".
pub fn starts_at(text: Str, at: Size) -> Bool {
  if is_digit(text, at) { return true }
  if text.get(at) is not some('.' | '-') or not is_digit(text, at + 1) { return false }
  var before = text[..at]
  follows_space = "{before.next_back() else ' '}".is_blank()
  follows_space or (text[at] == '.' and text[at - 1] is ',' | ':' | '=' | '~' | '-')
}

// Any punctuation between digits is taken in, so that "120,5" is refused and not read as 5.
pub fn end(text: Str, start: Size) -> Size {
  var at = text.bytes.skip(start + 1, digits)
  while text.get(at) is some('.' | ',' | '/') and is_digit(text, at + 1) {
    at = text.bytes.skip(at + 1, digits)
  }

  fraction_end(text, if text.get(at) is some(' ' | '-') { at + 1 } else { at }) else at
}

fn fraction_end(text: Str, start: Size) -> Size? {
  for (sign, _) in fractions {
    if text[start..].starts_with(sign) { return start + sign.size }
  }

  slash = text.bytes.skip(start, digits)
  if slash == start or text.get(slash) != '/' or not is_digit(text, slash + 1) { return none }
  text.bytes.skip(slash + 1, digits)
}

// Such as 42, 05 or 30.25, with up to nine digits before the point and four after it.
spec fn is_plain(written: [u8]) -> Bool {
  (whole, fraction) = written.cut('.')
  1 <= whole.size <= 9
    and (every byte in whole { '0' <= byte <= '9' })
    and (fraction else []).size <= 4
    and (every byte in (fraction else []) { '0' <= byte <= '9' })
}

spec fn plain_units(written: [u8]) -> Int {
  (whole, fraction) = written.cut('.')
  places = fraction else []
  value_of_digits(whole, 10) * 10_000
    + value_of_digits(places, 10) * 10.power(max(4 - places.size, 0))
}

// This is none unless the number can be kept exactly.
pub fn read(written: Str) -> Figure? {
  claim if is_plain(written) {
    result is some(figure) and figure.units == plain_units(written)
  }

  if written.strip_prefix("-") is some(rest) { return -(try read_unsigned(rest)) }
  read_unsigned(written)
}

fn read_unsigned(written: Str) -> Figure? {
  claim if is_plain(written) {
    result is some(figure) and figure.units == plain_units(written)
  }

  prove if is_plain(written) {
    every byte in written.bytes { byte == '.' or '0' <= byte <= '9' }
  }

  var spaced = written.replace("-", " ")
  for (sign, plain) in fractions {
    invariant if is_plain(written) { spaced == written }

    spaced = spaced.replace(sign, " {plain}")
  }

  prove if is_plain(written) { spaced.word_list() == [written.bytes] }
  match spaced.words().list() {
    [only] => if only.has('/') { read_fraction(only) } else { read_decimal(only) }
    [whole, fraction] if not whole.has('.') => Figure.units(
      try (try read_decimal(whole)).units.checked_add((try read_fraction(fraction)).units)
    )
    else => none
  }
}

fn read_decimal(written: Str) -> Figure? {
  claim if is_plain(written) {
    result is some(figure) and figure.units == plain_units(written)
  }

  (whole, fraction) = written.cut('.')
  groups = whole.split(',').list()
  if groups.size > 1 and (groups[0].size > 3 or groups[1..].any(group => group.size != 3)) {
    return none
  }

  prove if is_plain(written) { groups.size == 1 and groups[0] == whole }
  prove if is_plain(written) { groups.join("") == whole }
  units = try (try read_digits(groups.join(""))).checked_mul(10_000)
  Figure.units(try units.checked_add(try ten_thousandths(fraction else "")))
}

fn read_digits(written: Str) -> Int? {
  claim if written.size <= 9 and (every byte in written.bytes { '0' <= byte <= '9' }) {
    result is some(number)
      and number == value_of_digits(written, 10)
      and 0 <= number < 1_000_000_000
  }

  if written.is_empty() { 0 } else { written.parse_digits(10) }
}

// Any digit after the fourth has to be zero.
fn ten_thousandths(places: Str) -> Int? {
  claim if places.size <= 4 and (every byte in places.bytes { '0' <= byte <= '9' }) {
    result is some(number) and number == value_of_digits(places, 10) * 10.power(4 - places.size)
  }

  kept = places.first_bytes(4)
  if not places.bytes[kept.size..].all(byte => byte == '0') { return none }
  (try read_digits(kept)) * [10_000, 1000, 100, 10, 1][kept.size]
}

fn read_fraction(written: Str) -> Figure? {
  (above, some(below)) = written.cut('/') else return none
  (part, parts) = (try above.to_int(), try below.to_int())
  if not (0 < part < parts) or 10_000 % parts != 0 { return none }
  Figure.units(10_000 / parts * part)
}
