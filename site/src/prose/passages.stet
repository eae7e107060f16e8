// Cuts a description into passages, and drafts the calls in each.
import ./along_curve
import ./beginning
import ./curves
import ./direction { Direction }
import ./drafts { Draft }
import ./leads
import ./lists
import ./straight
import ./tokens { Token }

pub fn drafts_before(text: Str, tokens: [Token], limit: Size) -> List<Draft> {
  claim every draft in result { draft.is_read_from(tokens) }

  var all = List<Draft>(), start = 0
  while start < limit {
    end = start + passage_size(tokens[start..limit])
    all.append(
      if tokens[start].word == "thence" {
        after_thence(text, tokens, start, end)
      } else {
        without_thence(text, tokens, start, end)
      }
    )

    start = end
  }

  all
}

// A passage runs to the next "thence", or to the end of a sentence in which a call arrives at the
// point of beginning, so that a closing remark is no part of the last course.
fn passage_size(words: [Token]) -> Size {
  var has_arrived = false, searched = 0
  for at in 1..words.size {
    if words[at].word == "thence" or (has_arrived and words[at].starts_sentence) { return at }
    if not has_arrived and beginning.is_arrival(words, at) {
      has_arrived =
        words[0].word == "thence" or not leads.find(words[searched..at], false).is_empty()
      searched = at
    }
  }

  words.size
}

// The passage `tokens[thence..to]` usually holds one call, but a list may go on from that. Only the
// first can be a curve.
fn after_thence(text: Str, tokens: [Token], thence: Size, to: Size) -> List<Draft> {
  claim every draft in result { draft.is_read_from(tokens) }

  (passage, from) = (tokens[thence..to], thence + 1)
  words = tokens[from..to]
  found = leads.find(words, true)
  if found.is_empty() {
    if along_curve.names_own_curve(passage) { return from_curve(text, tokens, thence, to) }
    return [straight.without_direction(passage, :no_direction)]
  }

  stretch = straight.stretch_of(words, found[0], 0, found.get(1)?.phrase.first else words.size)
  if stretch.is_along_curve { return from_curve(text, tokens, thence, to) }
  var first = straight.draft(tokens, from, to, found[0], stretch)
  first.clause = first.clause.join(passage[0].span)
  first.follows_thence = true
  if found.size == 1 { [first] } else { [first] + items(tokens, from, to, found[1..]) }
}

// A passage that starts with a curve, and any list that goes on from it.
fn from_curve(text: Str, tokens: [Token], thence: Size, to: Size) -> List<Draft> {
  claim every draft in result { draft.is_read_from(tokens) }

  end = thence + leads.end_of_curve(tokens[thence..to])
  [curves.draft(tokens[thence..end])] + without_thence(text, tokens, end, to)
}

fn without_thence(text: Str, tokens: [Token], from: Size, to: Size) -> List<Draft> {
  claim every draft in result { draft.is_read_from(tokens) }

  words = tokens[from..to]
  found = leads.find(words, false)
  list = items(tokens, from, to, found)
  lead = found.first() else return list
  (start, end) = lists.stray_line(text, words, lead.phrase.first) else return list
  line = words[start..end]
  is_curve = along_curve.names_own_curve(line)
  [straight.without_direction(line, if is_curve { :curve_without_thence } else { :stray_line })]
    + list
}

// Each item of a list runs from its direction to the next one's.
fn items(tokens: [Token], from: Size, to: Size, found: [Direction]) -> List<Draft> {
  proved require from <= to <= tokens.size
  proved require every lead in found { direction.read(tokens[from..to], lead.phrase.first) == lead }
  proved require every i in 1..found.size { found[i - 1].phrase.first < found[i].phrase.first }
  claim every draft in result { draft.is_read_from(tokens) }

  words = tokens[from..to]
  var all = List<Draft>()
  for i, lead in found {
    end = found.get(i + 1)?.phrase.first else words.size
    stretch = straight.stretch_of(words, lead, lead.phrase.first, end)
    all.push(straight.draft(tokens, from, to, lead, stretch))
  }

  all
}
