// Finds the sightings that have no verb, as in "witnessed by an oak S 10 W 5 feet, and a pine N 5 W
// 20 feet".
import ./beginning
import ./curve_words
import ./direction
import ./distance
import ./garbled
import ./grammar { begins_new_name }
import ./labels
import ./leads
import ./openings
import ./tokens { Span, Token, skip_back, word_at }

// These are known for things even with no "a" or "the" before them.
const markers: List<Str> = [
  "ash", "beech", "birch", "cap", "cedar", "elm", "fir", "hemlock", "hickory", "maple", "monument",
  "nail", "oak", "pin", "pine", "pipe", "post", "rod", "spike", "spruce", "stake", "stone", "stump",
  "tree", "washer",
]

const before_a_bearing: List<Str> = [
  ",", "about", "approximately", "at", "bearing", "bears", "due", "lies", "that", "which",
]

// A thing's words are `tokens[start..end]`, and the sighting before it was over at `since`.
data Thing { since: Size, start: Size, end: Size }

// Puts the word "bears" in the place of each such thing. It's then read as any other sighting is,
// and its size can't be taken for a length.
pub fn with_verbs(take tokens: List<Token>) -> List<Token> {
  if not tokens.any(it => it.word is "witnessed" | "bears" | "lies") { return tokens }
  has_curve = curve_words.mentions_curve(tokens)
  var kept = List<Token>(), copied = 0
  for thing in things(tokens) {
    kept.extend(tokens[copied..thing.since])

    // The semicolon of "; and a pine" doesn't end an item of a list.
    for token in tokens[thing.since..thing.start] {
      kept.push(if token.word == ";" { Token { ..token, word: "," } } else { token })
    }

    // A curve's "and a chord N 45 E" keeps its words, and the verb comes after them.
    (first, end) = (tokens[thing.start], tokens[thing.end - 1].span.end)
    if has_curve and any at in thing.start..thing.end { labels.label_at(tokens, at) is not none } {
      kept.extend(tokens[thing.start..thing.end])
      kept.push(Token {
        span: Span { start: end, end },
        word: "bears",
        starts_line: false,
        starts_sentence: false,
        follows_period: false,
      })
    } else {
      kept.push(Token { ..first, word: "bears", span: Span { start: first.span.start, end } })
    }

    copied = thing.end
  }

  kept + tokens[copied..]
}

fn things(tokens: [Token]) -> List<Thing> {
  var all = List<Thing>(), next = 0
  var since: Size? = none  // Where the next thing may start, once the course has had a sighting.
  var is_list = not tokens.any(it => it.word == "thence"), awaits_direction = false
  for at, token in tokens {
    if at < next { continue }
    if token.word == "thence" { (is_list, awaits_direction) = (false, true) }
    if token.word == "witnessed" { since = at }
    if since is not none and (says_to_move_on(token.word) or openings.opens_parcel(tokens, at)) {
      since = none
    }

    found = direction.read(tokens, at) else continue
    next = found.phrase.next
    length = leads.distance_after(tokens, found)

    // In "a pine on the north bank", the bearing is still to come.
    is_bearing = found.form != :lone or length is not none
    var is_sighting = direction.is_sighted(tokens, found)
    if is_bearing
        and since is some(first)
        and thing_before(tokens, first, at, is_list) is some(start) {
      all.push(Thing { since: first, start, end: at })
      is_sighting = true
    }

    if is_sighting or (is_bearing and since is not none) { since = length?.next else next }
    if is_sighting { continue }

    is_item = token.starts_line and word_at(tokens, at - 1) != "thence"
    if (is_item or since is not none) and leads.begins_course(tokens, found) {
      is_list = is_list or is_item
      if not awaits_direction { since = none }
    }

    awaits_direction = false
  }

  all
}

// Whether a word says that the boundary moves on from the corner.
pub fn says_to_move_on(word: Str) -> Bool {
  word is "then" | "run" | "runs" | "running" | "turns" | "turning"
    or (word != "whence" and garbled.is_nearly(word, "thence"))
    or word.starts_with("continu")
}

// Where the thing starts whose bearing is at `bearing`, if it follows "by", "and" or a comma.
fn thing_before(tokens: [Token], since: Size, bearing: Size, is_list: Bool) -> Size? {
  end = max(since, skip_back(tokens, bearing, before_a_bearing))
  joiner = since + (try last_joiner(tokens[since..end]))
  start = joiner + 1

  // The next item of a list may begin "by the wall".
  begins_item = word_at(tokens, joiner - 1) == ";" or (is_list and tokens[joiner].starts_line)
  if tokens[joiner].word == "by" and begins_item { return none }

  for at in start..=bearing {
    // The period of "18 in. Oak" ends nothing.
    is_size = at < bearing and tokens.get(at - 2) is some(number) and number.is_number()
    if tokens[at].starts_sentence and not is_size { return none }
    is_wrapped = at == start and tokens[joiner].word != ","
    if is_list and tokens[at].starts_line and not is_wrapped { return none }
  }

  if is_thing(tokens[start..end], word_at(tokens, joiner - 1) == "witnessed") {
    start
  } else {
    none
  }
}

// Words that say how the boundary goes, such as "along the wall" or "a line", aren't a thing.
fn is_thing(words: [Token], is_witness: Bool) -> Bool {
  (some(first), some(last)) = (words.first(), words.last()) else return false
  is_about_boundary = last.word is "a" | "an" | "line" | "course" | "direction"
    or grammar.comes_before_a_name(last.word)
    or any at in 0..words.size {
      words[at].word is ";" | ":" | ")" | "to" | "along" | "distance" | "total"
        or beginning.is_arrival(words, at)
    }

  if is_about_boundary { return false }

  is_count_or_size =
    first.is_number() and words.size > 1 and distance.unit(words[1].word) is none | some(:inch)
  is_witness
    or is_count_or_size
    or begins_new_name(first.word)
    or (markers.has(last.word) and not says_how(first.word))
}

// A comma inside a thing, as in "a pine, blazed", joins nothing.
fn last_joiner(words: [Token]) -> Size? {
  var last: Size? = none
  for at, token in words {
    next = word_at(words, at + 1)
    is_inside = last is some(joiner)
      and begins_new_name(word_at(words, joiner + 1))
      and not (begins_new_name(next) or says_how(next))
    if token.word is "by" | "and" or (token.word == "," and not is_inside) { last = at }
  }

  last
}

fn says_how(word: Str) -> Bool { grammar.tells_the_way(word) or word.ends_with("ing") }
