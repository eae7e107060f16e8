// The little that the readers know about how English phrases begin and end.
import ./tokens { Token, skip, word_at }

const ways: List<Str> = [
  "across", "adjoining", "along", "at", "beside", "between", "bounded", "by", "crossing", "down",
  "following", "from", "in", "into", "leaving", "near", "on", "over", "parallel", "passing", "past",
  "through", "to", "toward", "towards", "up", "upon", "with",
]

// Whether a word begins to say which way a course goes, as in "along the wall" or "to a pin".
pub fn tells_the_way(word: Str) -> Bool { ways.has(word) }

pub fn goes_along(word: Str) -> Bool {
  word is "along" | "around" | "follow" | "following" | "curving"
}

pub fn is_parallel(word: Str) -> Bool {
  word.starts_with("parallel") or word.starts_with("concentric")
}

// Whether the word at `at` is the "to" of "parallel to" or "next to", or the "from" of "concentric
// with and 25 feet from".
pub fn runs_beside(words: [Token], at: Int) -> Bool {
  before = word_at(words, at - 1)
  match word_at(words, at) {
    "to" => is_parallel(before) or before is "adjacent" | "conforming" | "contiguous" | "next"
    "from" => {
      near = words[max(at - 16, 0)..at]
      last = near.find_last_where(it => is_parallel(it.word) or it.word == "from") else return false
      is_parallel(near[last].word)
        and word_at(near, skip(near, last + 1, [",", "to", "with"])) == "and"
    }
    else => false
  }
}

pub fn comes_before_a_name(word: Str) -> Bool {
  tells_the_way(word) or word is "the" | "of" | "said" or is_possessive(word)
}

// Any name may begin with one of these. Which other words count depends on what it names.
const articles: List<Str> = ["a", "an", "said", "the"]

// A curve or a place may have been named before, as in "the last described curve" and "that pin".
pub const before_a_known_name: List<Str> = articles + ["aforesaid", "last", "that", "this"]

// A witness tree is new, as in "another oak" and "Smith's well". So in "and this wall East 70 feet"
// the boundary goes on.
pub fn begins_new_name(word: Str) -> Bool {
  articles.has(word) or word == "another" or is_possessive(word)
}

fn is_possessive(word: Str) -> Bool { word.ends_with("'s") or word.ends_with("\u{2019}s") }

// Whether the word at `at` could be what the one before it describes, as in "West Bay".
pub fn could_be_noun(tokens: [Token], at: Size) -> Bool {
  token = tokens.get(at) else return false
  not token.starts_line and is_noun_like(token.word)
}

pub fn is_noun_like(word: Str) -> Bool {
  word.get(0) is some('a'..='z')
    and not tells_the_way(word)
    and word is not "a" | "about" | "and" | "approximately" | "distant" | "for" | "more"
}
