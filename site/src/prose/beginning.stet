// Finds where the words come to the point of beginning.
import ./lengths
import ./tokens { Token, skip_back, word_at }

pub type Destination = elsewhere | beginning | true_beginning

const before_its_name: List<Str> = [
  "the", "said", "aforesaid", "true", "point", "and", "place", "of",
]

// Where a course ends, if its direction and its length are over at `next`. Until then only a "to"
// says that it arrives, unlike "beginning at the wall, North 30 feet".
pub fn destination(words: [Token], next: Size) -> Destination {
  var found = Destination.elsewhere
  for at in 0..words.size {
    if not is_arrival(words, at) { continue }
    if at < next and not words[..at].any(it => it.word == "to") { continue }
    name = words[skip_back(words, at, before_its_name)..=at]
    if name.any(it => it.word is "true" | "tpob" | "t.p.o.b") { return :true_beginning }
    found = :beginning
  }

  found
}

// Whether the word at `at` names the point of beginning, and not to measure from it or to pass it.
pub fn is_arrival(words: [Token], at: Size) -> Bool {
  word = words[at].word
  if word is not "beginning" | "pob" | "p.o.b" | "tpob" | "t.p.o.b" { return false }

  // "The beginning of a curve" is some other place.
  if word == "beginning" and word_at(words, at - 1) == "the" and word_at(words, at + 1) == "of" {
    return false
  }

  first = skip_back(words, at, before_its_name)
  before = word_at(words, first - 1)
  is_offset = before == "from" or (lengths.names_a_side(before) and words[first].word == "of")
  comma = words[..at].find_last_where(it => it.word == ",") else 0
  not is_offset and not lengths.is_passing(words[comma..at])
}

// Whether "Beginning at" or "Commencing at" stands at `at`, and isn't the end of a name such as
// "the point of beginning at a pin".
pub fn is_opening(words: [Token], at: Size) -> Bool {
  words[at].word is "beginning" | "commencing"
    and word_at(words, at + 1) == "at"
    and (words[at].starts_sentence
      or word_at(words, at - 1) is not "of" | "the" | "said" | "true" | "to")
}
