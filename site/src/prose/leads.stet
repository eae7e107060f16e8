// Tells the directions and distances that make up courses from those that are only mentioned, as in
// "along the north line" or "from which an oak bears N 10 E, 12 feet".
import ./direction { Direction }
import ./distance
import ./numerals
import ./phrase { Phrase }
import ./tokens { Token, skip, word_at }
import ../survey/course { Length }

const before_a_distance: List<Str> = [",", "-", ":", "for", "a", "distance", "of", "about"]

// The directions that begin courses. If the passage comes after a "thence", its first direction
// gets the benefit of the doubt.
pub fn find(passage: [Token], follows_thence: Bool) -> List<Direction> {
  var leads = List<Direction>(), at = 0
  while at < passage.size {
    found = direction.read(passage, at) else {
      at += 1
      continue
    }

    at = found.phrase.next
    if word_before(passage, found.phrase) == "the" { continue }
    if leads.last() is some(earlier) and is_same_course(passage, earlier, found) {
      // In "thence North along the wall, N 2 E 120 feet", the bearing takes the place of "North".
      if earlier.form == :lone and found.form != :lone {
        leads[leads.size - 1] = found
        continue
      }

      if found.form != :angled { continue }
    }

    is_first = follows_thence and leads.is_empty()
    if (is_first and opens_course(passage, found)) or stands_alone(passage, found) {
      leads.push(found)
    }
  }

  leads
}

// A course goes on until it has its distance, or until the next item of a list.
fn is_same_course(passage: [Token], earlier: Direction, later: Direction) -> Bool {
  not starts_item(passage, later)
    and distances(passage, earlier.phrase.next, later.phrase.first).is_empty()
}

fn starts_item(passage: [Token], found: Direction) -> Bool {
  word_before(passage, found.phrase) == ";" or passage[found.phrase.first].starts_line
}

fn opens_course(passage: [Token], found: Direction) -> Bool {
  if found.form == :angled { return true }
  if word_at(passage, found.phrase.next) == "of" { return false }
  before = word_before(passage, found.phrase)
  before is "" | "," | "due" | "running"
    or distance.unit(before) is not none
    or distance_after(passage, found) is not none
}

// Whether a direction begins a course even though no "thence" announces it.
fn stands_alone(passage: [Token], found: Direction) -> Bool {
  before = word_before(passage, found.phrase)
  if before is "bears" | "bearing" | "lies" | "lying" | "is" | "being" | "of" | "as" {
    return false
  }

  if distance_after(passage, found) is some(length) {
    if word_at(passage, skip(passage, length.next, [","])) is "from" | "of" { return false }
    return true
  }

  is_half_typed =
    found.form == :broken and numerals.starts_at(word_at(passage, found.phrase.first + 1), 0)
  found.form == :angled or (is_half_typed and starts_item(passage, found))
}

fn distance_after(passage: [Token], found: Direction) -> Phrase<Length>? {
  distance.read(passage, skip(passage, found.phrase.next, before_a_distance))
}

fn word_before<T>(passage: [Token], phrase: Phrase<T>) -> Str { word_at(passage, phrase.first - 1) }

// The distance of a course whose words are `passage[start..end]`. It usually comes after the
// direction, but one that comes after "to" as well is more likely about the corner.
pub fn distance_for(passage: [Token], lead: Direction, start: Size, end: Size) -> Phrase<Length>? {
  var before = distances(passage, start, lead.phrase.first)
  earlier = before.pop()
  later = distances(passage, lead.phrase.next, end).first() else return earlier
  is_about_corner = passage[lead.phrase.next..later.first].any(token => token.word == "to")
  if is_about_corner and earlier is not none { earlier } else { later }
}

// This leaves out "passing a pin at 50 feet", "along a 20 foot lane" and "an old 5/8 inch pin".
fn distances(passage: [Token], start: Size, end: Size) -> List<Phrase<Length>> {
  var found = List<Phrase<Length>>(), at = start
  while at < end {
    length = distance.read(passage[..end], at) else {
      at += 1
      continue
    }

    at = length.next
    if word_before(passage, length) is "at" | "a" | "an" | "the" { continue }
    if distance.unit(length.parts[1].word) == :inch { continue }

    // A stray space, as in "1 200 feet", mustn't leave just the last digits.
    is_split = length.first > start and passage[length.first - 1].is_number()
    found.push(
      if is_split { Phrase { ..length, reading: :refused(:unclear_number) } } else { length }
    )
  }

  found
}
