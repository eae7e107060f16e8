// Reads a distance, such as "120 feet", "36.5 m" or "3 chains and 25 links".
import ./phrase { Part, Phrase, Reading, part }
import ./tokens { Token, skip, word_at }
import ../survey/course { Length, Unit }

pub table unit(word: Str) -> Unit? {
  "feet" or "foot" or "ft" or "'"      => :foot
  "inches" or "inch" or "\""           => :inch
  "yards" or "yard" or "yds" or "yd"   => :yard
  "rods" or "rod" or "poles" or "pole" or "perches" or "perch" => :rod
  "chains" or "chain" or "chs" or "ch" => :chain
  "links" or "link" or "lks" or "lk"   => :link
  "meters" or "meter" or "metres" or "metre" or "m" => :meter
  else                                 => none
}

// These are the smaller units that can finish a distance, as in "120 feet 6 inches".
table can_follow(larger: Unit, smaller: Unit) -> Bool {
  :foot          | :inch => true
  :yard or :rod  | :foot => true
  :chain or :rod | :link => true
  :chain         | :rod  => true
  _              | _     => false
}

// These may stand between the parts of a distance.
pub const joiners: List<Str> = [",", "-", "and", "&", "plus", "+"]

pub fn read(tokens: [Token], first: Size) -> Phrase<Length>? {
  var last_unit = try unit_after_number(tokens, first)
  var parts = List<Part>(), at = first
  loop {
    parts.extend([part(tokens[at], :amount), part(tokens[at + 1], :unit)])
    more = skip(tokens, at + 2, joiners)
    smaller = unit_after_number(tokens, more) else break
    if not can_follow(last_unit, smaller) { break }
    (last_unit, at) = (smaller, more)
  }

  Phrase { first, next: at + 2, reading: total(parts), parts }
}

fn unit_after_number(tokens: [Token], at: Size) -> Unit? {
  if (try tokens.get(at)).is_number() { unit(word_at(tokens, at + 1)) } else { none }
}

// The parts are amounts and units in turn.
pub fn total(parts: [Part]) -> Reading<Length> {
  var micrometers: i128 = 0
  for pair in parts.chunks(2) {
    amount = pair[0].figure() else return :refused(:unclear_number)
    if amount < 0 { return :refused(:out_of_range) }
    micrometers += (unit(pair[1].word) else panic("it was read as a unit")).times(amount)
  }

  if Int.of(micrometers) is some(sum) and Length.of(sum) is some(length) { return :good(length) }
  :refused(:out_of_range)
}
