// A lead is the direction that begins a course. This tells those from the ones that are only
// mentioned, as in "along the north line" or "from which an oak bears N 10 E, 12 feet".
import ./compass_words { cardinal, is_compass_word }
import ./corners
import ./curve_words
import ./direction { Direction }
import ./distance
import ./grammar
import ./labels
import ./lengths { Distance, before_a_distance }
import ./lists
import ./numerals
import ./phrase { Phrase }
import ./tokens { Token, skip, word_at }
import ../survey/course { Length }

// A course's length is looked for within this many words of its direction. With no such limit, the
// time to read a passage would grow as the square of its size.
const reach = 200

// The directions that begin courses. If the passage comes after a "thence", its first direction
// gets the benefit of the doubt.
pub fn find(passage: [Token], follows_thence: Bool) -> List<Direction> {
  claim every lead in result {
    lead.phrase.first < passage.size and direction.read(passage, lead.phrase.first) == lead
  }

  claim every i in 1..result.size { result[i - 1].phrase.first < result[i].phrase.first }

  var leads = List<Direction>(), at = 0
  while at < passage.size {
    invariant every lead in leads { lead.phrase.first < at }

    found = direction.read(passage, at) else {
      at += 1
      continue
    }

    at = found.phrase.next
    if word_before(passage, found.phrase) == "the" or direction.is_sighted(passage, found) {
      continue
    }

    if places_something(passage, found) and found.form == :lone { continue }
    has_course = follows_thence and not leads.is_empty()
    if has_course and labels.names_another_curve(passage, found.phrase.first, at) { continue }
    if leads.last() is some(earlier) and is_repeated(passage, earlier, found) { continue }
    if leads.last() is some(earlier) and is_same_course(passage, earlier, found) {
      // In "thence North along the wall, N 2 E 120 feet", the bearing takes the place of "North".
      if earlier.form == :lone and found.form != :lone {
        if not places_corner(passage, earlier.phrase.next, found) { leads[leads.size - 1] = found }
        continue
      }

      if found.form != :angled { continue }
    }

    is_first = follows_thence and leads.is_empty()
    if is_first and (places_corner(passage, 0, found) or ends_name(passage, found)) { continue }
    if (is_first and opens_course(passage, found))
        or stands_alone(passage, found)
        or (not follows_thence and is_item_with_way(passage, found, leads.is_empty())) {
      leads.push(found)
    }
  }

  leads
}

// A curve has bearings and distances of its own, so a list only goes on from it after a semicolon.
pub fn end_of_curve(passage: [Token]) -> Size {
  claim result <= passage.size

  named = passage.find_where(it => curve_words.is_mention(it.word)) else passage.size
  for at in named + 1..passage.size {
    if passage[at - 1].word == ";"
        and direction.read(passage, at) is some(found)
        and begins_course(passage, found) {
      return at
    }
  }

  passage.size
}

// A course goes on until it has its distance, or until the next item of a list.
fn is_same_course(passage: [Token], earlier: Direction, later: Direction) -> Bool {
  not lists.starts_item(passage, later.phrase.first)
    and later.phrase.first - earlier.phrase.next <= reach
    and not lengths.distances(passage, earlier.phrase.next, later.phrase.first)
      .any(it => it.could_be_length())
}

// As in "N 42 E, 50 feet to a pin, and continuing N 42 E for a total distance of 120 feet".
fn is_repeated(passage: [Token], earlier: Direction, later: Direction) -> Bool {
  later.phrase.reading == earlier.phrase.reading
    and not lists.starts_item(passage, later.phrase.first)
    and (is_same_course(passage, earlier, later)
      or own_distances(passage, later).any(it => it.sense == :total))
}

// As in "to a pin N 10 E, 12 feet from an oak", where the course's words begin at `start`.
fn places_corner(passage: [Token], start: Size, found: Direction) -> Bool {
  words = passage[start..found.phrase.first]
  to = words.find_last_where(it => it.word is "to" | "along" | ";" | ":") else return false
  corners.begins_before_offset(words, to)
    and distance_after(passage, found) is some(length)
    and lengths.is_offset(passage, length)
}

// As in "North to a wall which bears N 80 E", where the course's words begin at `start`.
pub fn belongs_to_corner(passage: [Token], start: Size, lead: Direction) -> Bool {
  if not direction.follows_which_bears(passage, lead) { return false }
  var at = start, has_direction = false
  while at < lead.phrase.first {
    if direction.read(passage, at) is some(other) and direction.is_sighted(passage, other) {
      at = other.phrase.next
      continue
    }

    if has_direction and corners.begins_before_which_bears(passage, at) { return true }
    has_direction = has_direction or names_direction(passage, at)
    at += 1
  }

  false
}

// Such as "North" or "northerly", but not in "the north line" or "west of the wall".
fn names_direction(passage: [Token], at: Size) -> Bool {
  next = word_at(passage, at + 1)
  is_name = grammar.comes_before_a_name(word_at(passage, at - 1))
    and grammar.could_be_noun(passage, at + 1)
    and next != "direction"
  is_compass_word(passage[at].word) and next != "of" and not is_name
}

// A course that goes "northerly along Main Street East" doesn't go east.
fn ends_name(passage: [Token], found: Direction) -> Bool {
  heading = word_at(passage, skip(passage, 0, [",", "running", "in", "a", "an"]))
  found.form == :lone
    and is_compass_word(heading)
    and word_before(passage, found.phrase) is not "," | ";" | ":" | "due"
    and not passage[found.phrase.first].starts_line
    and cardinal(heading.trim_suffix("erly")) != cardinal(passage[found.phrase.first].word)
}

fn opens_course(passage: [Token], found: Direction) -> Bool {
  if found.form == :angled { return true }
  if places_something(passage, found) { return false }
  before = word_before(passage, found.phrase)
  is_name = found.form == :lone and grammar.could_be_noun(passage, found.phrase.next)
  before is "" | "due" | "running"
    or (before == "," and not is_name)
    or distance.unit(before) is not none
    or (distance_after(passage, found) is not none
      and own_distances(passage, found).any(it => it.could_be_length()))
}

// Whether a direction would begin the next course of a list.
pub fn begins_course(passage: [Token], found: Direction) -> Bool {
  stands_alone(passage, found) or is_item_with_way(passage, found, false)
}

// Whether a direction begins a course even though no "thence" announces it.
fn stands_alone(passage: [Token], found: Direction) -> Bool {
  if direction.is_only_mentioned(passage, found) or places_something(passage, found) {
    return false
  }

  // "S 10 W, 50 feet from the church" only says where something is.
  var is_location = false
  if distance_after(passage, found) is some(length) and not lengths.is_width(passage, length) {
    is_location = lengths.is_offset(passage, length)
      or word_at(passage, skip(passage, length.next, [","])) is "from" | "of"
    if not is_location { return true }
  }

  if is_item_with_asides(passage, found) { return true }
  if is_location { return false }
  is_half_typed =
    found.form == :broken and numerals.starts_at(word_at(passage, found.phrase.first + 1), 0)
  found.form == :angled or (is_half_typed and lists.starts_item(passage, found.phrase.first))
}

// Such as a line that reads "North along the wall, 30 feet".
fn is_item_with_way(passage: [Token], found: Direction, opens_list: Bool) -> Bool {
  // Until there's a list, a new line may only be the opening sentence wrapping.
  could_wrap = opens_list
    and word_before(passage, found.phrase) is not "" | ";" | ":"
    and not passage[found.phrase.first].starts_sentence
  lists.starts_item(passage, found.phrase.first)
    and not could_wrap
    and not direction.is_only_mentioned(passage, found)
    and grammar.tells_the_way(word_at(passage, skip(passage, found.phrase.next, [","])))
    and own_distances(passage, found).any(it => it.could_be_length())
}

// An item of a list can come to its length by way of a width, an offset or a point passed.
fn is_item_with_asides(passage: [Token], found: Direction) -> Bool {
  if not lists.starts_item(passage, found.phrase.first)
      and word_before(passage, found.phrase) is not ":" | "running" {
    return false
  }

  own = own_distances(passage, found)
  length = own.first_where(it => it.could_be_length()) else return false
  if own[0].sense != :offset { return own[0].sense is :width | :passed | :total }

  // "North 9 feet from a pin and 5 feet up the bank" may only have wrapped onto a new line.
  own.any(it => it.sense == :total) or before_a_distance.has(word_before(passage, length.phrase))
}

// As in "west of the wall".
fn places_something(passage: [Token], found: Direction) -> Bool {
  found.form != :angled and word_at(passage, found.phrase.next) == "of"
}

// The distances after a direction, as far as a semicolon or whatever could be the next course.
fn own_distances(passage: [Token], found: Direction) -> List<Distance> {
  var end = found.phrase.next
  while end < min(passage.size, found.phrase.next + reach) and passage[end].word != ";" {
    other = direction.read(passage, end) else {
      end += 1
      continue
    }

    has_own =
      distance_after(passage, other) is some(length) and not lengths.is_width(passage, length)
    could_lead = other.form == :angled or passage[end].starts_line or has_own
    if could_lead
        and not places_something(passage, other)
        and not direction.is_sighted(passage, other) {
      break
    }

    end = other.phrase.next
  }

  lengths.distances(passage, found.phrase.next, end)
}

pub fn distance_after(passage: [Token], found: Direction) -> Phrase<Length>? {
  lengths.distance_at(passage, skip(passage, found.phrase.next, before_a_distance))
}

fn word_before<T>(passage: [Token], phrase: Phrase<T>) -> Str { word_at(passage, phrase.first - 1) }
