// What opens a description. Four rules ask, and each knows its own words.
import ./tokens { Token, word_at }

type Wording = formal | informal | imperative

table wording(word: Str) -> Wording? {
  "beginning" or "commencing"      => :formal
  "starting"                       => :informal
  "begin" or "commence" or "start" => :imperative
  else                             => none
}

// Whether the offset that places the first corner may follow. Any wording will do, anywhere, and so
// will a line's opening "From".
pub fn opens_offset(token: Token) -> Bool {
  wording(token.word) is not none or (token.word == "from" and token.starts_line)
}

// Whether the line above a list is about the first corner, and so is no misspelled course. "Begin"
// doesn't show that. The word has to come first, or after a title, as in "Parcel 1: Beginning at".
pub fn opens_sentence(words: [Token], at: Size) -> Bool {
  wording(words[at].word) is some(:formal | :informal)
    and (words[at].starts_sentence
      or words[at].starts_line
      or word_at(words, at - 1) is "" | ":" | ")" | "-")
}

// Whether a second parcel could start here. That takes "Beginning at" or "Commencing at", and not
// the end of a name such as "the point of beginning at a pin".
pub fn opens_parcel(words: [Token], at: Size) -> Bool {
  wording(words[at].word) == :formal
    and word_at(words, at + 1) == "at"
    and (words[at].starts_sentence
      or word_at(words, at - 1) is not "of" | "the" | "said" | "true" | "to")
}

// Whether the courses start from a landmark, so that a plain "point of beginning" ends their ties.
// Only "commence" says so, but in any form, as in "From a point of commencement".
pub fn opens_ties(token: Token) -> Bool { token.word.starts_with("commenc") }
