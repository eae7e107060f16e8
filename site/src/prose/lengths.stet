// Tells a course's length from the other distances that its words give, as in "along Shore Road, 50
// feet wide, 120 feet to a point 25 feet south of a pin".
import ./compass_words { cardinal, is_compass_word }
import ./direction { Direction }
import ./distance
import ./grammar
import ./labels
import ./lists
import ./phrase { Phrase, Reading }
import ./remnants
import ./tokens { Token, could_be_abbreviation, skip, skip_back, word_at }
import ../survey/course { Length }

// What a distance measures. Nothing is said of a `plain` one, so it could be the length.
pub type Sense = total | plain | width | offset | passed | mention

pub data Distance { sense: Sense, phrase: Phrase<Length> }

pub fn Distance.could_be_length(self) -> Bool { @sense is :total | :plain }

pub const before_a_distance: List<Str> = [",", "-", ":", "for", "a", "distance", "of", "about"]
const before_a_total = before_a_distance + ["length", "being", "is", "approximately"]

// The distances that could be the length: those that are called the total, or else the plain ones.
pub spec fn rivals(all: [Distance]) -> List<Distance> {
  if all.any(it => it.sense == :total) {
    all.filter(it => it.sense == :total)
  } else {
    all.filter(it => it.sense == :plain)
  }
}

// The length of a course whose words are `passage[start..end]`.
pub fn of_course(passage: [Token], lead: Direction, start: Size, end: Size) -> Phrase<Length>? {
  spec given = distances_around(passage, lead, start, end)
  spec left = rivals(given)
  claim (result is none) == (left.is_empty() or promises_total(passage[..end], given, start))
  claim if result is some(length) {
    if left.size == 1 {
      length == left[0].phrase
    } else {
      length.reading == :refused(:several_distances) and length.parts.is_empty()
    }
  }

  all = distances_around(passage, lead, start, end)
  if promises_total(passage[..end], all, start) { none } else { choose(all) }
}

// Those that come before a course's direction, and then those after it.
pub fn distances_around(
  passage: [Token],
  lead: Direction,
  start: Size,
  end: Size,
) -> List<Distance> {
  var all = List<Distance>()
  gather(edit all, passage[..lead.phrase.first], start)
  gather(edit all, passage[..end], lead.phrase.next)
  for edit it in all {
    if remnants.come_after(passage, it.phrase.next) {
      it.phrase.reading = :refused(:unclear_number)
    } else if follows_its_length(passage, lead)
        and lists.start_of_item(passage, it.phrase.first) > lead.phrase.first {
      it.phrase.reading = :refused(:length_first)
    }
  }

  all
}

// In a list whose items read "30 feet N 10 E", the distance after a direction is the next item's.
fn follows_its_length(passage: [Token], lead: Direction) -> Bool {
  first = lead.phrase.first
  unit = skip_back(passage, first, [",", "due"]) - 1
  if distance.unit(word_at(passage, unit)) is none { return false }
  item = lists.start_of_item(passage, first)
  item < unit and not passage[item..first].any(it => cardinal(it.word) is not none)
}

// A part of the way mustn't stand in for a total that comes after it, and can't be read.
pub fn promises_total(words: [Token], all: [Distance], start: Size) -> Bool {
  rest = words[(all.last()?.phrase.next else start)..]
  any at in 0..rest.size {
    rest[at].word == "total"
      and word_at(rest, at + 1) == "distance"
      and word_at(rest, at + 2) == "of"
  }
}

pub fn distances(passage: [Token], start: Size, end: Size) -> List<Distance> {
  var all = List<Distance>()
  gather(edit all, passage[..end], start)
  all
}

// A refusal has no parts, so that no correction can settle the matter by changing one of them.
fn choose(all: [Distance]) -> Phrase<Length>? {
  spec totals = all.count(it => it.sense == :total)
  spec count = if totals > 0 { totals } else { all.count(it => it.sense == :plain) }
  claim (result is none) == (count == 0)
  claim if count > 1 { result?.reading == :refused(:several_distances) }
  claim if count == 1 {
    any it in all {
      result == it.phrase and it.sense == (if totals > 0 { :total } else { :plain })
    }
  }

  var left = all.filter(it => it.sense == :total)
  if left.is_empty() { left = all.filter(it => it.sense == :plain) }
  first = (try left.first()).phrase
  if left.size == 1 { return first }
  next = left[left.size - 1].phrase.next
  Phrase { first: first.first, next, parts: [], reading: :refused(:several_distances) }
}

// Adds the distances from `start` on.
fn gather(edit all: List<Distance>, words: [Token], start: Size) {
  var at = start, since = start, after_bearing = start, sighted: Size? = none
  while at < words.size {
    // This steps over a bearing, whose minutes could be taken for feet.
    if direction.read(words, at) is some(other) {
      at = other.phrase.next
      if other.form == :angled { after_bearing = at }
      is_sighted = is_sighting(words, other, since, all.any(it => it.could_be_length()))
      sighted = if is_sighted { skip(words, at, before_a_distance) } else { none }
      continue
    }

    found = distance_at(words, at) else {
      at += 1
      continue
    }

    is_split = (at > after_bearing and is_tail(words[at - 1], words[at]))
      or remnants.come_before(words, start, max(since, after_bearing), at)
    reading: Reading<Length> = if is_split {
      :refused(:unclear_number)
    } else if could_end_in_size(words, found) {
      :refused(:several_distances)
    } else {
      found.reading
    }

    all.push(Distance {
      sense: if sighted == at { :mention } else { sense_of(words, found, start) },
      phrase: Phrase { ..found, reading },
    })

    (at, since) = (found.next, found.next)
  }

  for marker in start..words.size {
    for index in called_total(words, marker, all) { all[index].sense = :total }
  }
}

// "10 rods, 5 feet" is one distance. But 25 feet is more than a rod, so "10 rods, 25 feet from the
// wall" is a distance and then an offset.
pub fn distance_at(words: [Token], first: Size) -> Phrase<Length>? {
  whole = try distance.read(words, first)
  last = whole.next - 2
  if last == first or words[last - 1].word != "," { return whole }
  if not (is_width(words, whole) or is_offset(words, whole) or introduction(words, whole) == "at") {
    return whole
  }

  larger = distance.unit(words[last - 2].word) else return whole
  is_too_long =
    distance.read(words, last)?.reading is some(:good(rest)) and rest >= larger.micrometers
  if is_too_long { distance.read(words[..last], first) } else { whole }
}

// In "120 feet, 18 inch oak" the inches may be the oak's.
fn could_end_in_size(words: [Token], found: Phrase<Length>) -> Bool {
  next = words.get(found.next) else return false
  found.parts.size > 2
    and words[found.next - 1].word is "inch" | "\"" | "foot" | "ft" | "'"
    and grammar.could_be_noun(words, found.next)
    and not (next.starts_sentence or next.word == "due" or is_compass_word(next.word))
}

// "1 200 feet" and "S20 feet" mustn't leave just the last digits. A letter such as that S may be a
// direction or a mark, so garbled.stet leaves it until the course's own direction is known.
fn is_tail(earlier: Token, number: Token) -> Bool {
  is_letter = earlier.word is "n" | "s" | "e" | "w" | "d" | "m"
  earlier.is_number()
    or (is_letter and (earlier.touches(number) or earlier.has_point_before(number)))
}

// Whether the distance after a direction belongs to that, as in "an oak bears N 10 E, 12 feet". One
// such as "a fence which bears N 10 E, 12 feet" may be the course's own, unless it already has one.
fn is_sighting(words: [Token], other: Direction, since: Size, has_length: Bool) -> Bool {
  first = other.phrase.first
  if labels.names_another_curve(words, first, other.phrase.next) { return true }
  if not direction.is_only_mentioned(words, other) { return false }

  // In "continuing to a pin from which an oak bears N 10 E", it's only the oak that has the
  // bearing.
  is_sighted = direction.is_sighted(words, other)
  for _, token in reverse words[since..first] {
    if is_sighted and token.word is "which" | "whence" | "witnessed" { break }
    if token.word == "then" or token.word.starts_with("continu") { return false }
  }

  is_sighted or (has_length and not begins_leg(words, first))
}

// As in "and on a bearing of S 10 E", where the direction is at `first`.
fn begins_leg(words: [Token], first: Size) -> Bool {
  on = skip_back(words, first, ["a", "line", "course", "bearing", "of"]) - 1
  word_at(words, on) is "on" | "along"
    and (words[on].starts_line or word_at(words, on - 1) is "and" | ";" | "running")
}

// Totals are found afterward, since "in all" can stand between two distances.
fn sense_of(words: [Token], found: Phrase<Length>, start: Size) -> Sense {
  if is_width(words, found) { return :width }
  if is_offset(words, found) { return :offset }
  if introduction(words, found) == "at" and is_passing(words[start..found.first]) { return :passed }

  // These are "along a 20 foot lane", "an old 5/8 inch pin", "a radius of 50 feet" and "90°15'".
  before = word_at(words, found.first - 1)
  unit = found.parts[1].word
  is_mention = before is "at" | "a" | "an" | "the"
    or distance.unit(unit) == :inch
    or introduction(words, found) == "radius"
    or labels.names_another_curve(words, found.first, found.next)
    or (unit == "'" and direction.marked_place(before, 0) == 0)
  if is_mention { :mention } else { :plain }
}

// The word that leads up to a distance, which is "at" in "at a distance of 50 feet".
fn introduction(words: [Token], found: Phrase<Length>) -> Str {
  word_at(words, skip_back(words, found.first, ["a", "distance", "of", "about"]) - 1)
}

pub fn is_width(words: [Token], found: Phrase<Length>) -> Bool {
  if introduction(words, found) == "width" and word_at(words, found.first - 1) == "of" {
    return true
  }

  at = skip(words, found.next, ["-"])
  word = word_at(words, at)
  word == "wide"
    or (word == "in" and word_at(words, at + 1) == "width")
    or (word == "right" and word_at(words, skip(words, at + 1, ["-", "of"])) == "way")
}

pub fn is_offset(words: [Token], found: Phrase<Length>) -> Bool {
  var at = found.next, has_direction = false

  // "120 feet. West of here is a well" has no offset, but "25 FT. WEST OF THE WALL" has.
  is_over = words.get(at)?.starts_sentence else true
  if is_over and not could_be_abbreviation(words[at - 1].word) { return false }
  loop {
    word = word_at(words, at)

    // "From which" and "from thence" speak of the corner that has been reached.
    if word == "from" {
      return word_at(words, at + 1) is not "which" | "whence" | "there" | ""
    }

    if word == "of" { return has_direction }
    if is_compass_word(word) {
      has_direction = true
    } else if word is not "distant" | "due" | "-" {
      return false
    }

    at += 1
  }
}

// Whether what comes after these words is passed on the way. After a "to" it's where the course
// ends.
pub fn is_passing(words: [Token]) -> Bool {
  verb =
    words.last_where(it => it.word is "passing" | "passes" | "pass" | "past" | "crossing" | "to")
  verb is some(token) and token.word != "to"
}

// The positions in `all` of the distances that the word at `marker` calls the total.
fn called_total(words: [Token], marker: Size, all: [Distance]) -> List<Size> {
  word = words[marker].word
  is_in_all = word is "all" | "total" and word_at(words, marker - 1) == "in"
  if not is_in_all and word is not "total" | "totaling" | "totalling" { return [] }

  start = skip(words, marker + 1, before_a_total)
  next = all.partition_point(it => it.phrase.first < marker)
  has_earlier = is_in_all
    and all.get(next - 1) is some(it)
    and it.phrase.next == skip_back(words, marker - 1, [",", "more", "or", "less"])
    and it.sense != :width
  has_later = all.get(next) is some(it) and it.phrase.first == start and it.sense != :width
  if not has_earlier {
    return if has_later { [next] } else { [] }
  }

  if not has_later { return [next - 1] }
  (left, right) = (next - 1, next)

  // Between two distances it goes with the one that no comma parts it from. Failing that, the later
  // is the total if it's the longer, and otherwise there's no telling.
  (parts_left, parts_right) = (word_at(words, marker - 2) == ",", words[marker + 1].word == ",")
  if parts_left != parts_right {
    return [if parts_left { right } else { left }]
  }

  if not all[right].could_be_length() { return [left] }
  (:good(part), :good(whole)) =
    (all[left].phrase.reading, all[right].phrase.reading) else return [left, right]
  if whole > part { [right] } else { [left, right] }
}
