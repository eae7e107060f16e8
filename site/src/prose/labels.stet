// The labels of a curve's figures, as in "a radius of 25 feet", "R=25'" and "a 25 foot radius".
import ./compass_words { cardinal, is_compass_word }
import ./curve_words
import ./direction
import ./distance
import ./tokens { Token, skip, skip_back, word_at }

pub type Label = radius | angle | arc | chord | tangent | radial

// These may stand between a label and its figure.
const close_links: List<Str> = [
  "=", ":", "-", "about", "approximately", "bearing", "bears", "being", "brg", "direction", "dist",
  "distance", "due", "is", "length", "measures", "measuring", "of", "runs", "that", "thereof",
  "which",
]

// So may these, except after "arc" and "tangent", which are often no label at all.
pub const links: List<Str> =
  close_links + [",", "a", "an", "and", "course", "for", "has", "having", "line", "whose", "with"]

table abbreviated(word: Str) -> Label? {
  "r" or "rad"       => :radius
  "d"                => :angle
  "a" or "al" or "l" => :arc
  "c" or "cb" or "c.b" or "ch" or "chd" or "lc" or "l.c" => :chord
  "t" or "tan"       => :tangent
  else               => none
}

fn spelled_at(words: [Token], at: Int) -> Label? {
  before = word_at(words, at - 1)
  match word_at(words, at) {
    "radius" if word_at(words, at + 1) != "point" => :radius
    "delta" | "Δ" | "δ" | "∆" => :angle
    "angle" if before is "central" | "delta" | "included" => :angle
    "angle" if before == "an" and word_at(words, at - 2) == "through" => :angle
    "arc" => :arc
    "chord" | "cord" => :chord
    "tangent" | "semitangent" if before != "of" or word_at(words, at - 2) != "point" => :tangent
    "radial" => :radial
    else => none
  }
}

// A letter may also be a name, as in "Lot C", a "CB" a concrete bound, and "4 ch" is in chains.
pub fn label_at(words: [Token], at: Int) -> Label? {
  word = word_at(words, at)
  short = abbreviated(word) else return spelled_at(words, at)
  is_name = word is "a" | "d"
    or (words.get(at - 1)?.is_number() else false)
    or word_at(words, at - 1) is "a" | "an" | "the" | "lot" | "parcel" | "tract"
  if word_at(words, at + 1) == "=" or not is_name { short } else { none }
}

// The label of the number and its unit, or the angle, whose words are from `first` to `next`.
pub fn of_figure(words: [Token], first: Size, next: Size) -> Label? {
  after(words, next) else before(words, first)
}

// The label that leads up to the figure or the bearing at `first`.
pub fn before(words: [Token], first: Size) -> Label? {
  var at = first - 1, is_close = true
  loop {
    word = word_at(words, at)

    // These pass over "of said curve", and the last word of "a chord bearing northeasterly".
    if word is "curve" | "arc"
        and word_at(words, at - 1) is "said" | "the" | "this" | "which"
        and word_at(words, at - 2) == "of" {
      // "Along a radius of said curve, 120 feet" gives no radius.
      has_verb = words[at + 1].word is "is" | "being" | "measures" | "measuring" | "=" | ":"
      if words[first].is_number() and not has_verb { return none }
      at -= 2
    } else if label_at(words, at) is not none {
      break
    } else if links.has(word) or (is_compass_word(word) and cardinal(word) is none) {
      (at, is_close) = (at - 1, is_close and close_links.has(word))
    } else {
      break
    }
  }

  label = try label_at(words, at)
  is_loose = not is_close and (label is :arc | :tangent or abbreviated(words[at].word) is not none)

  // The chord of "a 35 foot chord bearing N 45 E" has a length before it and a bearing after it.
  is_taken = (words[first].is_number() or label != :chord)
    and after(words, skip_back(words, at, fillers)) is not none
  if is_loose or is_taken { none } else { label }
}

const fillers: List<Str> = ["-", "central", "in"]

// The label that follows a figure, which ends at `next`, and doesn't lead up to the next one.
pub fn after(words: [Token], next: Size) -> Label? {
  unit = word_at(words, next - 1)
  if distance.unit(unit) is none and direction.marked_place(unit, 0) is none { return none }
  at = skip(words, next, fillers)
  label = try spelled_at(words, at)
  describes_it = unit == "foot" or word_at(words, next - 3) is "a" | "an"
  if label == :tangent {
    is_length = describes_it and word_at(words, at + 1) is not "to" | "curve" | "arc"
    return if is_length { label } else { none }
  }

  value = skip(words, at + 1, close_links + ["angle"])
  has_own = words.get(value) is some(it) and (it.is_number() or is_compass_word(it.word))
  if describes_it or not has_own { label } else { none }
}

// Besides labels and directions, these go on with what's said of a course.
const continuations: List<Str> = [
  "adjacent", "also", "an", "around", "as", "bearing", "bears", "being", "central", "clockwise",
  "concave", "concentric", "continuing", "convex", "counterclockwise", "distance", "due", "has",
  "having", "included", "is", "its", "length", "long", "lying", "measuring", "next", "non",
  "nontangent", "not", "of", "onto", "running", "said", "so", "some", "straight", "that", "the",
  "then", "thereof", "this", "thru", "until", "using", "where", "which", "whose", "within",
]

// Whether the word at `at` goes on with a course, as in "having a radius", and so names no thing.
pub fn continues_course(words: [Token], at: Size) -> Bool {
  word = word_at(words, at)
  continuations.has(word)
    or is_compass_word(word)
    or (label_at(words, at) is not none and word_at(words, at + 1) != "/")  // "R/W" is no radius.
}

// In "25' radius 39.27'" there's no telling which of the two is the radius.
pub fn comes_between(words: [Token], next: Size) -> Bool {
  spelled_at(words, next) is not none and words.get(next + 1) is some(it) and it.is_number()
}

// Whether a figure or a bearing is labeled as one of a curve that the course leaves or comes to.
pub fn names_another_curve(words: [Token], first: Size, next: Size) -> Bool {
  if not words[first].is_number() {
    return before(words, first) is some(:chord | :radial | :radius)
      and curve_words.is_of_another_curve(words, first)
  }

  of_figure(words, first, next) is some(:radius | :arc | :chord | :tangent)
    and curve_words.is_of_another_curve(
      words,
      if after(words, next) is none { first } else { next },
    )
}
