// Finds each thing that some words say about a curve.
import ./compass_words
import ./direction { Direction }
import ./garbled
import ./labels
import ./leads
import ./lengths { before_a_distance }
import ./phrase { Part, Problem, part }
import ./remnants
import ./sides
import ./tokens { Token, skip, skip_back, word_at }

// A distance with no label is `plain` or a `total`, or comes `after_chord_bearing`. An `aside` is a
// tangent's length, a width or the like.
pub type Kind =
  | side
  | concave
  | radius
  | angle
  | arc
  | chord
  | chord_bearing
  | radial
  | non_tangent
  | plain
  | total
  | after_chord_bearing
  | witness
  | aside
  | unplaced

// Its words are from `first` to `next`. `problem` is one that its parts alone don't show.
pub data Statement {
  kind: Kind,
  first: Size,
  next: Size,
  parts: List<Part> = [],
  problem: Problem? = none,
}

// A distance's sense shows within this many words after it.
const reach = 12

pub fn find(words: [Token]) -> List<Statement> {
  var all = List<Statement>(), at = 0
  while at < words.size {
    last = all.last() else Statement { kind: :aside, first: 0, next: 0 }
    found = statement_at(words, at, last) else {
      at += 1
      continue
    }

    at = found.next
    all.push(found)
  }

  all
}

fn statement_at(words: [Token], first: Size, last: Statement) -> Statement? {
  if words[first].is_number() {
    return angle_at(words, first) else distance_at(words, first, last)
  }

  if sides.gives_side(words, first) {
    return Statement { kind: :side, first, next: first + 1, parts: [part(words[first], :turn)] }
  }

  word = words[first].word
  if has_lost_its_number(words, first) {
    return Statement { kind: :unplaced, first, next: first + 1 }
  }

  if word == "concave" { return concave_at(words, first) }
  if word.starts_with("nontangen") {
    return Statement { kind: :non_tangent, first, next: first + 1 }
  }

  if word is "non" | "not" {
    next = skip(words, first + 1, ["-", "being"]) + 1
    if word_at(words, next - 1).starts_with("tangen") {
      return Statement { kind: :non_tangent, first, next }
    }
  }

  bearing(words, try direction.read(words, first), last)
}

// Such as the last word of "ninty degrees" or "an arc of fourty feet".
fn has_lost_its_number(words: [Token], at: Size) -> Bool {
  word = words[at].word
  is_unit = word is "feet" | "ft" | "meters" | "metres" | "yards" | "rods" | "chains" | "links"
  word is "°" | "degrees" or (is_unit and at > 0 and labels.before(words, at - 1) is not none)
}

// As in "concave easterly" and "concave to the south-east".
fn concave_at(words: [Token], first: Size) -> Statement? {
  at = skip(words, first + 1, [",", "the", "to", "toward", "towards"])
  (east, _) = try compass_words.concavity(word_at(words, at))
  second = skip(words, at + 1, ["-", "and"])
  is_half = east == 0 and compass_words.concavity(word_at(words, second)) is some((_, 0))
  places: List<Size> = if is_half { [at, second] } else { [at] }
  next = places[places.size - 1] + 1
  Statement { kind: :concave, first, next, parts: places.map(i => part(words[i], :concave)) }
}

fn angle_at(words: [Token], first: Size) -> Statement? {
  is_marked = direction.marked_place(word_at(words, first + 1), 0) == 0
  if not is_marked and labels.before(words, first) != :angle { return none }
  var (parts, next, is_clear) = direction.read_angle(words, first)
  if parts.is_empty() { return none }
  if parts.size > 1 and is_next_figure(words, next) {
    (parts, next, is_clear) = direction.read_angle(words[..start_of_last(words, next)], first)
  }

  // These are what's left of "l5°", "9O°" or "1.57 radians".
  is_tail =
    words.get(first - 1) is some(it) and it.touches(words[first]) and it.word[0] is 'a'..='z'
  is_cut_short = words[next - 1].is_number()
    and words.get(next) is some(it)
    and (it.word is "radian" | "radians"
      or (words[next - 1].touches(it) and it.word is not "," | ";"))
  Statement {
    kind: if labels.of_figure(words, first, next) is some(:angle | :arc) {
      :angle
    } else {
      :unplaced
    },
    first,
    next,
    parts,
    problem: if is_clear and not is_tail and not is_cut_short { none } else { :unclear_number },
  }
}

fn start_of_last(words: [Token], next: Size) -> Size {
  if words[next - 1].is_number() { next - 1 } else { next - 2 }
}

// No compass word closes a central angle, so its last number may really be what comes next, as in
// "90°, 39.27'" or on a new line that's numbered.
fn is_next_figure(words: [Token], next: Size) -> Bool {
  at = start_of_last(words, next)
  is_parted = words[at - 1].word is "," | "and"
  if at < next - 1 { return is_parted and words[next - 1].word is "'" | "m" }
  is_parted or words[at].starts_line or words[at].starts_sentence
}

fn distance_at(words: [Token], first: Size, last: Statement) -> Statement? {
  whole = lengths.distance_at(words, first) else return unitless(words, first, last)
  label = labels.of_figure(words, first, whole.next)
  start = if label is none { last.next } else { first }
  near = lengths.distances(words, start, min(whole.next + reach, words.size))
  (sense, phrase) = if near.first() is some(it) and it.phrase.first == first {
    (it.sense, it.phrase)
  } else {
    (lengths.Sense.plain, whole)
  }

  follows_last = skip(words, last.next, labels.links) >= first
  kind: Kind = match label {
    some(:radius) => :radius
    some(:arc) => if awaits_chord(words, first, last.next) { :unplaced } else { :arc }
    some(:chord) => :chord
    some(:tangent) => :aside
    some(:angle | :radial) => :unplaced
    none if follows_last and last.kind == :chord_bearing => :after_chord_bearing
    none if follows_last and last.kind == :radial => :radius
    none if follows_last and last.kind == :witness => :aside
    none if sense is not :plain | :total => :aside
    none if has_unknown_label(words, first, last.next) or labels.comes_between(words, whole.next) =>
      :unplaced
    none => if sense == :total { :total } else { :plain }
  }

  problem: Problem? = if remnants.come_after(words, phrase.next) {
    :unclear_number
  } else {
    phrase.reading.problem()
  }

  Statement { kind, first, next: phrase.next, parts: phrase.parts, problem }
}

// As in "E=10.36'", "a middle ordinate of 7.32 feet" and "a chord that spans 35.36 feet".
fn has_unknown_label(words: [Token], first: Size, since: Size) -> Bool {
  before = word_at(words, skip_back(words, first, [":", "of", "distance", "length"]) - 1)
  word_at(words, first - 1) == "="
    or before == "external"
    or awaits_chord(words, first, since)
    or (word_at(words, first - 1) == "of"
      and word_at(words, first - 2) is not "distance" | "length" | "total")
}

// The word at `since` may be the label of the figure before it.
fn awaits_chord(words: [Token], first: Size, since: Size) -> Bool {
  words[min(since + 1, first)..first].any(it => it.word == "chord")
}

// A number where a figure goes mustn't be passed over for want of its unit.
fn unitless(words: [Token], first: Size, last: Statement) -> Statement? {
  numbers_a_line = words[first].starts_line or words[first].starts_sentence
  label = labels.before(words, first)
  is_figure = label is not none
    or word_at(words, skip_back(words, first, ["of"]) - 1) is "=" | "distance" | "length"
    or (skip(words, last.next, before_a_distance) == first and not numbers_a_line)
  kind: Kind = if label == :radius { :radius } else { :unplaced }
  if is_figure {
    Statement { kind, first, next: first + 1, problem: :unplaced }
  } else {
    none
  }
}

fn bearing(words: [Token], found: Direction, last: Statement) -> Statement? {
  (first, next) = (found.phrase.first, found.phrase.next)
  before = word_at(words, first - 1)
  if found.form != :angled and (before == "the" or word_at(words, next) == "of") { return none }
  label = labels.before(words, first)
  is_meant = is_meant_as_bearing(words, found)
  follows_chord = last.kind == :chord
    and skip(words, last.next, labels.links) >= first
    and (is_meant or (last.next == first and word_at(words, next) != "along"))
  since = words[last.next..first]
  kind: Kind = if label == :chord or (label is none and follows_chord) {
    :chord_bearing
  } else if label is some(:radial | :radius) or (is_meant and names_center(since)) {
    :radial
  } else if not is_meant {
    return none
  } else if direction.is_sighted(words, found) and not names_curve_itself(since) {
    :witness
  } else {
    :unplaced
  }

  Statement {
    kind,
    first,
    next,
    parts: found.phrase.parts,
    problem: found.phrase.reading.problem(),
  }
}

// Otherwise it's a name or a general direction, as in "West Street" and "east along a curve".
fn is_meant_as_bearing(words: [Token], found: Direction) -> Bool {
  first = found.phrase.first
  match found.form {
    :angled => true
    :lone => word_at(words, first - 1) is "due" | "bears" | "bearing"
      or (leads.distance_after(words, found) is some(it) and not lengths.is_width(words, it))
      or (word_at(words, first - 1) == "of" and word_at(words, first - 2) == "bearing")
    :broken => words[max(first - 1, 0)..min(first + 2, words.size)].any(
      it => it.is_number() or garbled.is_spoiled_number(it.word)
    )
  }
}

// As in "a radial line to said point" and "whose center", but not "the center of a well".
fn names_center(words: [Token]) -> Bool {
  any at in 0..words.size {
    words[at].word is "radial" | "radially"
      or (words[at].word == "radius" and word_at(words, at + 1) == "point")
      or (words[at].word is "center" | "centre"
        and (word_at(words, at + 1) != "of"
          or words[at..min(at + 4, words.size)].any(it => it.word is "which" | "curve" | "circle")))
  }
}

// "Whose tangent bears N 10 E" is no witness tree.
fn names_curve_itself(words: [Token]) -> Bool {
  word_at(words, words.size - 2) is "curve" | "arc" | "line" or any at in 0..words.size {
    words[at].word == "chord" or (words[at].word == "tangent" and word_at(words, at - 1) != "of")
  }
}
