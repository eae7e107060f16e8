// Finds the offset that places the first corner, as in "Beginning at a point North 100 feet and
// East 50 feet from the SW corner". Its bearings would otherwise be taken for courses.
import ./compass_words { is_compass_word }
import ./corners
import ./direction { Direction }
import ./distance
import ./grammar { before_a_known_name }
import ./leads
import ./lengths { before_a_distance }
import ./openings
import ./tokens { Token, could_be_abbreviation, skip, skip_back, word_at }
import ./witnesses

const joiners: List<Str> = [",", "and", "&"]
const after_a_distance: List<Str> = [",", "distant", "less", "more", "or", "±"]

pub fn without_offset(take tokens: List<Token>) -> List<Token> {
  words = tokens[..(tokens.find_where(it => it.word == "thence") else tokens.size)]
  opening = words.find_where(openings.opens_offset) else return tokens
  if not (any at in opening..words.size { ends_offset(words, at) }) { return tokens }
  has_thence = words.size < tokens.size

  var start: Size? = none, end = opening
  for lead in leads.find(words, false) {
    first = lead.phrase.first
    if start is not none and first < end { continue }
    if first < opening or moves_on(words[end..first]) { break }
    way = way_from(words, lead) else break
    if has_length_after(words, way) { break }
    place = place_after(words, way.from)
    is_course = is_own_end(place, words[opening..first])
      or could_start_course(words, first, place, has_thence)
    if is_course and not way.is_direct { break }
    (start, end) = (start else first, way.from)
  }

  if start is some(first) { tokens.remove_range(first, end) }
  tokens
}

// As in "and running", but not "on a wall running east".
fn moves_on(words: [Token]) -> Bool {
  any at in 1..words.size {
    words[at - 1].word is "and" | "," | ";" and is_verb(words[at].word)
  }
}

fn is_verb(word: Str) -> Bool {
  witnesses.says_to_move_on(word) or word is "going" | "proceeding"
}

// Some bearings that lead up to a "from", the last of which ends at `bearing`. It's direct if that
// comes to the "from" by way of its distance alone, and goes along nothing.
data Way { bearing: Size, from: Size, is_direct: Bool }

fn way_from(words: [Token], lead: Direction) -> Way? {
  var at = lead.phrase.next, is_direct = true, bearing = at
  var measured: Size? = none  // Where the last bearing's distance ends, once it has one.
  while at < words.size {
    if ends_offset(words, at) {
      if words[at - 1].word == "leading" or word_at(words, at + 1) is "which" | "whence" { break }
      follows_distance = measured is some(end) and skip(words, end, after_a_distance) >= at
      return Way { bearing, from: at, is_direct: is_direct and follows_distance }
    }

    if rules_out_offset(words, at) { break }
    if end_of_next_bearing(words, at, measured) is some(next) {
      if words[at].starts_line and not joiners.has(words[at - 1].word) { break }
      (at, bearing, measured) = (next, next, none)
    } else if lengths.distance_at(words, at) is some(found) {
      at = found.next
      if lengths.is_width(words, found) or words[found.first - 1].word is "a" | "an" { continue }

      // A second distance is about something else, unless it's as in "and 50 feet east".
      is_leg = word_at(words, found.first - 1) == "and" and is_compass_word(word_at(words, at))
      if measured is some(end) and not (is_leg and found.first == end + 1) { break }
      (measured, is_direct) = (at, skip(words, bearing, before_a_distance) == found.first)
    } else {
      at += 1
    }
  }

  none
}

// As in "50 feet from the corner" and "50 feet of the corner".
fn ends_offset(words: [Token], at: Size) -> Bool {
  words[at].word == "from" or (words[at].word == "of" and follows_unit(words, at))
}

fn follows_unit(words: [Token], at: Size) -> Bool {
  distance.unit(word_at(words, skip_back(words, at, joiners + after_a_distance) - 1)) is not none
}

// An offset goes to no corner of its own, and sights nothing.
fn rules_out_offset(words: [Token], at: Size) -> Bool {
  words[at].word is ";" | ":" | "bears" | "lies"
    or corners.begins_at(words, at)
    or (words[at].starts_sentence and not could_be_abbreviation(words[at - 1].word))
}

// Such as "N 10 E", or the last word of "and due East" or "and easterly".
fn end_of_next_bearing(words: [Token], at: Size, measured: Size?) -> Size? {
  if direction.read(words, at) is some(it) {
    has_distance = leads.distance_after(words, it) is some(own) and not lengths.is_width(words, own)
    if it.form == :angled or has_distance or words[at].starts_line { return it.phrase.next }
  }

  before = skip_back(words, at, ["due", "then"]) - 1
  is_joined = measured is not none and joiners.has(word_at(words, before))
  if is_joined and is_compass_word(words[at].word) { at + 1 } else { none }
}

// As in "N 10 E along a line 25 feet from the wall, 120 feet".
fn has_length_after(words: [Token], way: Way) -> Bool {
  var end = way.from
  while end < words.size
      and words[end].word is not ";" | "run" | "running"
      and end_of_next_bearing(words, end, none) is none {
    end += 1
  }

  own = lengths.distances(words, way.bearing, end).filter(it => it.could_be_length())
  not own.is_empty() and own[0].phrase.first > way.from
}

// The words that say what the way is from.
fn place_after(words: [Token], from: Size) -> [Token] {
  var end = from + 1
  while end < words.size and words[end].word is not "," | ";" | "and" { end += 1 }
  words[from + 1..end]
}

// As in "from said pin" after "Beginning at a pin", and "from the gate to a post".
fn is_own_end(place: [Token], opening: [Token]) -> Bool {
  name = word_at(place, skip(place, 0, before_a_known_name))
  is_named = word_at(place, 0) is "said" | "that" | "this"
    and opening[..min(opening.size, 6)].any(it => it.word == name)
  is_named or any at in 0..min(place.size, 6) {
    next = word_at(place, at + 1)
    (place[at].word == "beginning" and next is not "of" | "corner")
      or (place[at].word == "to" and next is "a" | "an")
  }
}

// Whether the bearing at `first` is set off from the opening words, as a first course would be.
fn could_start_course(words: [Token], first: Size, place: [Token], has_thence: Bool) -> Bool {
  at = skip_back(words, first, ["due"])
  before = word_at(words, at - 1)

  // The offset has already begun in "which is North 100 feet, East".
  if joiners.has(before) and follows_unit(words, at) { return false }
  if before is ";" | ":" | ")" or (words[at].starts_line and not has_thence) { return true }
  (before == "," or is_verb(before)) and not place.any(it => it.word is "corner" | "intersection")
}
