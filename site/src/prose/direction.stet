// Reads a direction, such as "North 42 degrees East", "N42°15'30"E" or "West".
part proofs/direction

import ./compass_words { cardinal, is_compass_word }
import ./distance
import ./garbled
import ./grammar
import ./phrase { Part, Phrase, Reading, Role, part }
import ./tokens { Token, skip, skip_back, word_at }
import ../survey/bearing { Angle, Bearing, Compass, Figure, Sweep }

// A `lone` compass word is often just prose, and a `broken` direction may be half typed.
pub type Form = angled | lone | broken

pub data Direction { form: Form, phrase: Phrase<Bearing> }

const separators: List<Str> = [",", "-", ":", "and"]
const angle_roles = [Role.degrees, Role.minutes, Role.seconds]

// Every number from `start` to `end`, with the role that the mark after it gives. One with no mark
// takes the role after the last number's.
spec fn numbers_between(tokens: [Token], start: Int, end: Int) -> List<Part> {
  if not (0 <= start < end <= tokens.size) { return [] }
  earlier = numbers_between(tokens, start, end - 1)
  token = tokens[end - 1]
  if not token.is_number() { return earlier }
  place = marked_place(word_at(tokens, end), place_after(earlier)) else place_after(earlier)
  earlier + [Part { role: angle_roles[place.clamp(0, 2)], span: token.span, word: token.word }]
}

spec fn place_after(numbers: [Part]) -> Int {
  claim 0 <= result <= 3

  match numbers.last()?.role {
    none => 0
    some(:degrees) => 1
    some(:minutes) => 2
    else => 3
  }
}

// Degrees come before minutes and minutes before seconds, and none comes twice.
spec fn are_in_order(numbers: [Part]) -> Bool {
  match numbers.map(it => it.role) {
    [] | [:degrees | :minutes | :seconds] => true
    [:degrees, :minutes | :seconds] | [:minutes, :seconds] | [:degrees, :minutes, :seconds] => true
    else => false
  }
}

spec fn ticks_in(number: Part) -> Int {
  seconds_in_one = match number.role {
    :degrees => 3600
    :minutes => 60
    else => 1
  }

  (number.figure() else 0).units * seconds_in_one
}

// Each number is exact and possible, and the angle is their sum.
spec fn add_up_to(numbers: [Part], angle: Angle) -> Bool {
  angle.ticks == numbers.sum(ticks_in) and every it in numbers {
    it.figure() is some(figure) and figure >= 0 and (it.role == :degrees or figure < 60)
  }
}

pub fn read(tokens: [Token], first: Size) -> Direction? {
  claim if result is some(found) { found.phrase.first == first and first < found.phrase.next }

  // A bearing is just what its words say, with no number between its compass words left out.
  claim if result is some(found) and found.phrase.reading is :good(it) {
    last = found.phrase.next - 1
    if last == first {
      cardinal(tokens[first].word) is some(point) and it == Bearing.due(point)
    } else {
      cardinal(tokens[first].word) == it.from
        and cardinal(word_at(tokens, last)) == it.toward
        and add_up_to(numbers_between(tokens, first + 1, last), it.angle)
    }
  }

  from = try cardinal(tokens[first].word)
  (numbers, after_angle, is_clear) = read_angle(tokens, first + 1)
  last = skip(tokens, after_angle, separators)
  proof if last < tokens.size {
    separators_are_not_numbers(tokens, first + 1, after_angle, last)
  }

  opening = part(tokens[first], if from.is_pole() { :pole } else { :east_or_west })

  if cardinal(word_at(tokens, last)) is some(toward) and not numbers.is_empty() {
    // A bearing may wrap, but in a list the next line is a course of its own, as in "East 50'".
    could_wrap = numbers[0].role == :degrees and not toward.is_pole()

    // "North, 25' west of the wall" has an offset in feet, and no minutes.
    is_offset = numbers[0].role != :degrees and word_at(tokens, last + 1) == "of"

    // "North 30', East 40'" is two courses.
    is_list = numbers[0].role != :degrees
      and word_at(tokens, last - 1) == ","
      and distance.unit(word_at(tokens, last - 2)) is not none
    if (could_wrap or not tokens[last].starts_line) and not is_offset and not is_list {
      parts = [opening] + numbers + [part(tokens[last], :east_or_west)]
      reading: Reading<Bearing> = if is_clear {
        bearing_of(from, numbers, toward)
      } else {
        :refused(:unclear_number)
      }

      form: Form = if from.is_pole() == toward.is_pole() { :broken } else { :angled }
      return Direction { form, phrase: Phrase { first, next: last + 1, parts, reading } }
    }
  }

  if broken_end(tokens, first, after_angle) is some(next) {
    reading: Reading<Bearing> = :refused(:broken_direction)
    return Direction { form: :broken, phrase: Phrase { first, next, parts: [], reading } }
  }

  reading: Reading<Bearing> = :good(Bearing.due(from))
  Direction { form: :lone, phrase: Phrase { first, next: first + 1, parts: [opening], reading } }
}

// Such as the one in "an oak bears N 10 E" or "recorded as N 41 E".
pub fn is_only_mentioned(tokens: [Token], found: Direction) -> Bool {
  word_at(tokens, verb_before(tokens, found)) is "bears" | "bearing" | "lies" | "lying" | "is"
    | "being" | "of" | "as"
}

// As in "an oak bears N 10 E". The words "a fence which bears N 10 E" may be about the course
// itself.
pub fn is_sighted(tokens: [Token], found: Direction) -> Bool {
  verb = verb_before(tokens, found)
  word_at(tokens, verb) is "bears" | "lies" and word_at(tokens, verb - 1) is not "which" | "that"
}

pub fn follows_which_bears(tokens: [Token], found: Direction) -> Bool {
  word_at(tokens, verb_before(tokens, found)) == "bears" and not is_sighted(tokens, found)
}

fn verb_before(tokens: [Token], found: Direction) -> Int {
  at = skip_back(tokens, found.phrase.first, [",", "due", "about", "approximately"]) - 1
  if word_at(tokens, at) is "bears" | "lies" { at } else { found.phrase.first - 1 }
}

// A compass word mustn't be taken for due north when it begins something else, such as "North 42
// degrees" or "North by East", or ends it, as in "Nroth 42 degrees East". This gives the end of
// such a phrase.
fn broken_end(tokens: [Token], first: Size, after_angle: Size) -> Size? {
  second = skip(tokens, first + 1, ["-", "by"])
  word = word_at(tokens, second)
  if cardinal(word) is some(point) and not (point.is_pole() and tokens[second].starts_line) {
    return second + 1
  }

  if cardinal(word) is none and is_compass_word(word) { return second + 1 }
  if follows_angle(tokens, first) or is_turned_from(tokens, first) { return first + 1 }

  // Such as "North fourty East" or "N ½ E".
  if cardinal(word_at(tokens, second + 1)) is some(:east | :west)
      and garbled.is_spoiled_number(word) {
    return second + 2
  }

  if after_angle == first + 1 { return end_of_turn(tokens, first) }
  if distance.read(tokens, skip(tokens, first + 1, separators)) is none {
    after_angle
  } else {
    none
  }
}

// As in "10 degrees east of north", but not "west of North Street".
fn is_turned_from(tokens: [Token], at: Size) -> Bool {
  before = skip_back(tokens, at, ["due", "true", "magnetic"]) - 1
  word_at(tokens, before) == "of"
    and is_compass_word(word_at(tokens, before - 1))
    and not grammar.could_be_noun(tokens, at + 1)
}

// The end of a phrase such as "North a little East" or "North about 42 degrees", which comes to
// another compass word or an angle before it comes to anything else.
fn end_of_turn(tokens: [Token], first: Size) -> Size? {
  if grammar.comes_before_a_name(word_at(tokens, first - 1)) { return none }
  for at in skip(tokens, first + 1, [","])..tokens.size {
    word = tokens[at].word
    if word is "," | ";" or tokens[at].starts_sentence or grammar.comes_before_a_name(word) {
      break
    }

    if distance.read(tokens, at) is not none { break }
    if marked_place(word, 0) == 0 { return at + 1 }
    if is_compass_word(word) {
      // A pole may begin the bearing itself, as in "North, N 2 E", and a new line the next course.
      is_separate = cardinal(word) is some(point) and (point.is_pole() or tokens[at].starts_line)
      return if is_separate or grammar.could_be_noun(tokens, at + 1) { none } else { at + 1 }
    }
  }

  none
}

fn follows_angle(tokens: [Token], at: Size) -> Bool {
  if at > 0 and tokens[at - 1].is_number() and not tokens[at].starts_line { return true }
  for _, token in reverse tokens[..at] {
    place = marked_place(token.word, 0)
    if place == 0 { return true }
    if place is none and not token.is_number() and not separators.has(token.word) { break }
  }

  false
}

// A number with no mark takes the next role, as in "N 42-15-30 E". This also gives the position
// after the angle, and whether each such number is clearly a part of its own.
pub fn read_angle(tokens: [Token], start: Size) -> (List<Part>, Size, Bool) {
  require start <= tokens.size
  claim start <= result.1 <= tokens.size
  claim result.0 == numbers_between(tokens, start, result.1) and are_in_order(result.0)

  var numbers = List<Part>(), next = start, place = 0, is_clear = true
  while place < angle_roles.size {
    invariant start <= next <= tokens.size and place == place_after(numbers)
    invariant numbers == numbers_between(tokens, start, next) and are_in_order(numbers)

    at = skip(tokens, next, separators)
    number = tokens.get(at) else break
    if not number.is_number() { break }
    proof separators_are_not_numbers(tokens, start, next, at)
    marked = marked_place(word_at(tokens, at + 1), place)
    if marked is some(earlier) and earlier < place { break }
    if marked is none and distance.read(tokens, at) is not none { break }

    if marked is none and place > 0 and could_finish_number(tokens, at) { is_clear = false }
    place = marked else place
    numbers.push(part(number, angle_roles[place]))
    next = at + (if marked is none { 1 } else { 2 })
    place += 1
  }

  (numbers, next, is_clear)
}

// Such as the last number of "42° 1/2", "42°.5" or "five and twenty".
fn could_finish_number(tokens: [Token], at: Size) -> Bool {
  (before, number) = (tokens[at - 1], tokens[at])
  number.word.starts_with(".")
    or (number.word.has('/') and not number.word.has(' ') and not number.word.has('-'))
    or (before.word is "°" | "'" and before.has_point_before(number))
    or (before.word == "and" and tokens[at - 2].is_number())
    or could_be_last_digit(tokens, at)
}

// Such as the 2 of "N 4 2 E" or the 5 of "N 42. 5 E".
fn could_be_last_digit(tokens: [Token], at: Size) -> Bool {
  (before, number) = (tokens[at - 1], tokens[at])
  if not before.is_number() or number.word.get(1) is some('0'..='9') { return false }
  if tokens.get(at + 1) is some(next) and next.is_number() { return false }

  // Two zeros come to the same either way.
  (before.word.size == 1 or number.follows_period) and (before.word != "0" or number.word != "0")
}

// A bare "m" or "s" is only a mark in its own place, since it could be meters or south.
pub table marked_place(word: Str, expected: Int) -> Int? {
  "°" or "degrees" or "degree" or "degs" or "deg" or "d" | _ => 0
  "'" or "minutes" or "minute" or "mins" or "min" | _ => 1
  "m" | 1 => 1
  "\"" or "seconds" or "second" or "secs" or "sec" | _ => 2
  "s" | 2 => 2
  _   | _ => none
}

fn bearing_of(from: Compass, numbers: [Part], toward: Compass) -> Reading<Bearing> {
  proved require are_in_order(numbers)
  claim if result is :good(it) {
    it.from == from and it.toward == toward and add_up_to(numbers, it.angle)
  }

  if not from.is_pole() or toward.is_pole() { return :refused(:wrong_axes) }
  [degrees, minutes, seconds] =
    angle_roles.filter_map(role => figure_for(numbers, role)) else return :refused(:unclear_number)

  // The figure of "-0" has lost its sign.
  if numbers.any(it => it.word.starts_with("-")) { return :refused(:impossible(:negative)) }
  angle = Angle.of(degrees, minutes, seconds) catch reason { return :refused(:impossible(reason)) }
  proof each_counts_once(numbers, degrees, minutes, seconds)
  :good(Bearing { from, angle, toward })
}

// The bearing that a direction's parts give, once some of them have been reworded.
pub fn bearing_in(parts: [Part]) -> Reading<Bearing> {
  from = cardinal(parts.first()?.word else "") else return :refused(:broken_direction)
  if parts.size == 1 { return :good(Bearing.due(from)) }
  toward = cardinal(parts[parts.size - 1].word) else return :refused(:broken_direction)
  var numbers = List<Part>()
  if parts.first_where(it => it.role == :degrees) is some(number) { numbers.push(number) }
  if parts.first_where(it => it.role == :minutes) is some(number) { numbers.push(number) }
  if parts.first_where(it => it.role == :seconds) is some(number) { numbers.push(number) }
  bearing_of(from, numbers, toward)
}

pub fn sweep_in(numbers: [Part]) -> Reading<Sweep> {
  [degrees, minutes, seconds] =
    angle_roles.filter_map(role => figure_for(numbers, role)) else return :refused(:unclear_number)
  if numbers.any(it => it.word.starts_with("-")) { return :refused(:flawed(:angle_out_of_range)) }
  sweep = Sweep.of(degrees, minutes, seconds) catch reason { return :refused(:impossible(reason)) }
  :good(sweep else return :refused(:flawed(:angle_out_of_range)))
}

// A part that's left out is zero.
fn figure_for(numbers: [Part], role: Role) -> Figure? {
  number = numbers.first_where(it => it.role == role) else return 0
  number.figure()
}
