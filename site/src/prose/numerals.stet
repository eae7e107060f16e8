// Numbers in figures, such as 120, 1,204.55, .5, 42½ and 42 1/2.
import ../survey/bearing { Figure }

const digits = ascii_set("0123456789")
const fractions: List<(Text, Text)> = [("½", "1/2"), ("¼", "1/4"), ("¾", "3/4")]

// This stands for a number that can't be made out. It starts as one does, but has no figure.
pub const unclear = "0?"

fn is_digit(text: Str, at: Int) -> Bool { text.get(at) is some('0'..='9') }

// A point or a minus sign only begins a number after a space. Elsewhere it's punctuation, as in
// "N.42-15 E".
pub fn starts_at(text: Str, at: Size) -> Bool {
  follows_space = text.get(at - 1) is none | some(' ' | '\n' | '\t')
  is_digit(text, at)
    or (follows_space and text.get(at) is some('.' | '-') and is_digit(text, at + 1))
}

// Any punctuation between digits is taken in, so that "120,5" is refused and not read as 5.
pub fn end(text: Str, start: Size) -> Size {
  var at = text.bytes.skip(start + 1, digits)
  while text.get(at) is some('.' | ',' | '/') and is_digit(text, at + 1) {
    at = text.bytes.skip(at + 1, digits)
  }

  fraction_end(text, if text.get(at) is some(' ' | '-') { at + 1 } else { at }) else at
}

fn fraction_end(text: Str, start: Size) -> Size? {
  for (sign, _) in fractions {
    if text[start..].starts_with(sign) { return start + sign.size }
  }

  slash = text.bytes.skip(start, digits)
  if slash == start or text.get(slash) != '/' or not is_digit(text, slash + 1) { return none }
  text.bytes.skip(slash + 1, digits)
}

// This is none unless the number can be kept exactly.
pub fn read(written: Str) -> Figure? {
  if written.strip_prefix("-") is some(rest) { return -(try read_unsigned(rest)) }
  read_unsigned(written)
}

fn read_unsigned(written: Str) -> Figure? {
  var spaced = written.replace("-", " ")
  for (sign, plain) in fractions { spaced = spaced.replace(sign, " {plain}") }
  match spaced.words().list() {
    [only] => if only.has('/') { read_fraction(only) } else { read_decimal(only) }
    [whole, fraction] if not whole.has('.') => Figure.units(
      try (try read_decimal(whole)).units.checked_add((try read_fraction(fraction)).units)
    )
    else => none
  }
}

fn read_decimal(written: Str) -> Figure? {
  (whole, fraction) = written.cut('.')
  groups = whole.split(',').list()
  if groups.size > 1 and (groups[0].size > 3 or groups[1..].any(group => group.size != 3)) {
    return none
  }

  Figure.read("0{groups.join("")}.{fraction else "0"}")
}

fn read_fraction(written: Str) -> Figure? {
  (above, some(below)) = written.cut('/') else return none
  (part, parts) = (try above.to_int(), try below.to_int())
  if not (0 < part < parts) or 10_000 % parts != 0 { return none }
  Figure.units(10_000 / parts * part)
}
