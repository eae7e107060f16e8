// Finds a curve that a course is said to go along away from its bearing and its length, where most
// words are about a corner, as in "N 45 E 35 feet to a pin, following a curve".
import ./corners
import ./curve_words { mentions_curve }
import ./grammar { before_a_known_name, goes_along, is_parallel, runs_beside }
import ./leads
import ./lists
import ./sides
import ./tokens { Token, skip, skip_back, word_at }

// With no limit on how far to look, the time to read a course would grow as its size squared.
const reach = 50

const about_a_place: List<Str> = ["containing", "located", "lying", "set", "which"]

// The words are a course's, from its start to its end.
pub fn goes_on_to_curve(words: [Token]) -> Bool {
  claim if result { mentions_curve(words) }

  if not mentions_curve(words) { return false }
  corner = corners.start(words)
  any at in 0..words.size {
    (if at < corner { starts_way(words, at) } else { turns_to_course(words, corner, at) })
      and names_curve(words, at)
  }
}

// As in a list's "along a curve, N 45 E 35 feet", whose bearing is at `lead`.
pub fn leads_along_curve(words: [Token], lead: Size) -> Bool {
  var first = lead
  while first > lead - reach and not lists.could_start_item(words, first) { first -= 1 }
  item = words[first..lead]

  // With another bearing in it, the item is about that course.
  if not mentions_curve(item) or not leads.find(item, false).is_empty() { return false }
  lists.could_start_item(words, first) and any at in 0..item.size {
    (if at == 0 { starts_way(item, at) } else { turns_to_course(item, 0, at) })
      and names_curve(item, at)
  }
}

fn follows(word: Str) -> Bool {
  goes_along(word) or is_parallel(word) or word is "follows" | "alongside"
}

// Until a corner is named, these can only be about the course.
fn starts_way(words: [Token], at: Size) -> Bool {
  follows(words[at].word)
    or words[at].word is "on" | "upon"
    or runs_beside(words, at + 1)
    or is_called(words, at)
}

// Whether the way that starts at `first` is along a curve. A line beside a chord is straight.
fn names_curve(words: [Token], first: Size) -> Bool {
  var end = first + 1
  while end < min(words.size, first + reach) and not ends_way(words, end) { end += 1 }
  is_beside_chord = is_parallel(words[first].word)
    and word_at(words, skip(words, first + 1, before_a_known_name + ["to", "with"])) == "chord"
  not is_beside_chord and curve_words.runs_along(words[first..end])
}

fn ends_way(words: [Token], at: Size) -> Bool {
  match words[at].word {
    "to" => not runs_beside(words, at) and not sides.is_side(words, at + 2)
    "," => word_at(words, at + 1) is "at" | "being" | "said" | "the" | "this" | "which"
      and word_at(words, at - 1) != "from"
    else => words[at].word == ";"
  }
}

// As in "said course being on a curve" and "being the chord of a curve".
fn is_called(words: [Token], at: Size) -> Bool {
  if words[at].word == "course" { return is_subject(words, at) }
  if words[at].word != "chord" { return false }
  before = word_at(words, skip_back(words, at, before_a_known_name + ["long"]) - 1)
  before is "being" | "is" | "as"
    or (before is "," | "" and word_at(words, at + 1) == "of" and word_at(words, at + 2) == "a")
}

// Such as "said course" or "which line", but not in "tangent to this course".
fn is_subject(words: [Token], noun: Size) -> Bool {
  name = skip_back(words, noun, ["described", "last", "said", "the", "this", "which"])
  before = word_at(words, name - 1)
  name < noun and before != "of" and not grammar.tells_the_way(before)
}

// Whether the word at `at` goes back from the corner to the course.
fn turns_to_course(words: [Token], corner: Size, at: Size) -> Bool {
  if is_called(words, at) { return true }
  word = words[at].word
  is_with_curve = word == "with"
    and word_at(words, at - 1) == ","
    and word_at(words, skip(words, at + 1, before_a_known_name)) is "curve" | "curvature"
  if is_with_curve { return true }
  if not follows(word) or before_a_known_name.has(word_at(words, at - 1)) { return false }

  since = max(corner, at - reach)
  var first = at
  while first > since and not starts_clause(words, first) { first -= 1 }
  if any noun in first..at { is_this_line(words, since, noun) } { return true }

  // In "to a curve, concentric with", it's that curve which is concentric.
  if is_parallel(word) and names_line(words[since..at]) { return false }
  if corners.begins_at(words, first) { return leaves_corner(words, first, at) }

  // After a semicolon or a period, it's a curve of its own that has no "thence".
  word_at(words, first - 1) is "" | "," | "and" | "then" and not has_subject(words[first..at])
}

// In "to the east line, said line following", it's the corner's line and not the course.
fn is_this_line(words: [Token], since: Size, noun: Size) -> Bool {
  words[noun].word is "line" | "boundary" | "same"
    and is_subject(words, noun)
    and not words[since..noun].any(it => it.word.ends_with(words[noun].word))
}

fn names_line(words: [Token]) -> Bool {
  any at in 0..words.size {
    words[at].word is "curve" | "arc"
      or (words[at].word == "line" and word_at(words, at - 1) == "a")
  }
}

fn starts_clause(words: [Token], at: Size) -> Bool {
  corners.begins_at(words, at)
    or words[at].starts_sentence
    or word_at(words, at - 1) is "," | ";" | "and" | "then"
}

// As in "to a pin following", but not "to a wall that follows", with the corner's "to" at `first`.
fn leaves_corner(words: [Token], first: Size, at: Size) -> Bool {
  corner = words[first..at]
  if names_line(corner) or corner.any(it => it.word is "which" | "that" | "where") { return false }
  match words[at].word {
    "curving" => false

    // These may only place the corner, or begin the next line of a list.
    "along" | "around" => gives_figure(words, at) and not words[at].starts_line
    else => true
  }
}

fn gives_figure(words: [Token], first: Size) -> Bool {
  any at in first..min(words.size, first + reach) {
    words[at].word is "radius" | "r" | "concave" or sides.is_side(words, at)
  }
}

// As in "said pin lying" and "which is", but not "by the road" or "in a northerly direction".
fn has_subject(words: [Token]) -> Bool {
  words.any(it => before_a_known_name.has(it.word) or about_a_place.has(it.word))
    and word_at(words, 0) is not "by" | "with"
    and not words.any(it => it.word == "direction")
}
