// Finds a curve's side, which is its left or right, and tells that from a place's.
import ./compass_words { is_compass_word }
import ./corners
import ./curve_words
import ./grammar
import ./labels
import ./tokens { Token, skip, word_at }

// As in "to the left" and "curving right", but not "to the right of way" or "to the left bank".
pub fn is_side(words: [Token], at: Size) -> Bool {
  if word_at(words, at) is not "left" | "right" { return false }
  after = skip(words, at + 1, ["-", "hand"])
  if curve_words.is_name(word_at(words, after)) { return true }

  before = word_at(words, at - 1)
  is_turn = curve_words.is_name(before)
    or before is "curves" | "curving"
    or (before == "the" and word_at(words, at - 2) == "to" and word_at(words, at - 3) != "convex")
  is_turn and not names_place(words, after)
}

// Whether the words from `first` finish a name, as in "left margin" or "left descending bank", and
// don't go on with the curve, as in "left containing a central angle".
fn names_place(words: [Token], first: Size) -> Bool {
  var at = first
  while at < words.size and could_qualify(words, at) { at += 1 }
  word = word_at(words, at)
  if word == "of" { return not leads_to_radius(words, at) }
  if word is "" | "," | ";" or words[at].starts_sentence {
    return at > first and words[at - 1].word.ends_with("ing")
  }

  grammar.is_noun_like(word) and not labels.continues_course(words, at)
}

fn could_qualify(words: [Token], at: Size) -> Bool {
  word = words[at].word
  has_ending = word.size > 5 and ["ing", "ed", "ly"].any(it => word.ends_with(it))
  is_compass_word(word)
    or (has_ending and grammar.is_noun_like(word) and not labels.continues_course(words, at))
}

// As in "of radius 25 feet" and "of 25 foot radius", but not "of the gate, radius 25 feet".
fn leads_to_radius(words: [Token], of: Size) -> Bool {
  at = skip(words, of + 1, ["a", "the", "which"])
  words.get(at) is some(next)
    and (next.is_number() or next.word == "radius")
    and words[at..min(of + 6, words.size)].any(it => it.word == "radius")
}

// A side is a curve's unless it's among the words that name a corner, with no curve before it
// there, as in "to a gate on the lane to the left".
pub fn gives_side(words: [Token], at: Size) -> Bool {
  if not is_side(words, at) { return false }
  if word_at(words, at - 2) != "to"
      or curve_words.is_name(word_at(words, skip(words, at + 1, ["-", "hand"]))) {
    return true
  }

  for i in reverse max(at - curve_words.reach, 0)..at {
    if corners.begins_at(words, i) { return false }
    is_curve_named = curve_words.is_mention(words[i].word) or words[i].word is "p.c" | "pc"
    if is_curve_named or words[i].word is "," | ";" | "and" or words[i].starts_sentence { break }
  }

  true
}
