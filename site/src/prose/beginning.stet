// Finds where the words come to the point of beginning.
import ./compass_words { is_compass_word }
import ./lengths
import ./tokens { Token, skip_back, word_at }

// The point of `commencement` finishes a boundary, but is where ties start, and so never ends them.
pub type Destination = elsewhere | commencement | beginning | true_beginning

const before_its_name: List<Str> = [
  "the", "said", "aforesaid", "true", "point", "and", "place", "of",
]

// Where a course ends, if its direction and its length are over at `next`. Until then only a "to"
// says that it arrives, unlike "beginning at the wall, North 30 feet".
pub fn destination(words: [Token], next: Size) -> Destination {
  var found = Destination.elsewhere
  for at in 0..words.size {
    if not is_arrival(words, at) { continue }
    if at < next and not words[..at].any(it => it.word == "to") { continue }
    if words[at].word == "commencement" {
      if found == :elsewhere { found = :commencement }
      continue
    }

    // This stops at a "starting", so "the true starting point" is plain.
    name = words[skip_back(words, at, before_its_name)..=at]
    if name.any(it => it.word is "true" | "tpob" | "t.p.o.b") { return :true_beginning }
    found = :beginning
  }

  found
}

// Whether the word at `at` names the point of beginning, and not to measure from it or to pass it.
pub fn is_arrival(words: [Token], at: Size) -> Bool {
  first = skip_back(words, start_of_point_name(words, at) else return false, before_its_name)
  before = word_at(words, first - 1)
  is_offset = before == "from" or (is_compass_word(before) and words[first].word == "of")
  comma = words[..at].find_last_where(it => it.word == ",") else 0
  not is_offset and not lengths.is_passing(words[comma..at])
}

// If the word at `at` ends a name for the point of beginning, this is where its own words start.
// "The beginning of a curve" and "the starting point of a wall" are other places.
fn start_of_point_name(words: [Token], at: Size) -> Size? {
  match words[at].word {
    "pob" | "p.o.b" | "tpob" | "t.p.o.b" => at
    "beginning" if word_at(words, at - 1) != "the" or word_at(words, at + 1) != "of" => at
    "commencement" if not is_of_another_place(words, at) => {
      if word_at(words, at - 2) == "point" and word_at(words, at - 1) == "of" {
        at - 2
      } else {
        none
      }
    }
    "point" if not is_of_another_place(words, at) => {
      first = skip_back(words, at, ["-"]) - 1
      if word_at(words, first) == "starting" { first } else { none }
    }
    else => none
  }
}

fn is_of_another_place(words: [Token], at: Size) -> Bool {
  word_at(words, at + 1) == "of" and word_at(words, at + 2) is "a" | "an"
}
