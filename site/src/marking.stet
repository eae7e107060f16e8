// Cuts a description into the pieces that the editor tints and underlines.
import ./prose/calls { Call }
import ./prose/corrections { Correction }
import ./prose/tokens { Span }
import ./review { Review }

pub type Tone = tie | sound | suspect | likeliest | incomplete | refused | crossing

// A call's phrase, cut around the words that a correction would change. `call` is none for a tie,
// for the words that open a second parcel, and for a curve's slip that's outside its phrase.
pub data Mark { call: Size?, label: Text, tone: Tone, before: Text, doubted: Text, after: Text }

pub type Piece = prose(Text) | marked(Mark)

pub fn pieces(text: Str, reviewed: Review, found: [Correction]) -> List<Piece> {
  var marks = List<(Span, Mark)>()
  for tie in reviewed.description.ties {
    marks.push((tie.phrase, mark(text, tie.phrase, none, "tie", fault_in(tie) else :tie, none)))
  }

  for index, call in reviewed.description.calls {
    var doubted = found.first_where(it => it.call == index)?.changed
    tone = tone_of(index, reviewed, found)

    // A curve's slip may be in the clause before it, and is marked there if no other mark is.
    if doubted is some(words) and words.start < call.phrase.start {
      early = Span { start: words.start, end: min(words.end, call.phrase.start) }
      is_clear = (marks.last()?.0.end else 0) <= early.start
      if is_clear {
        marks.push((early, mark(text, early, none, "", tone, early)))
      }

      doubted = Span { start: call.phrase.start, end: max(words.end, call.phrase.start) }
    }

    marks.push((call.phrase, mark(text, call.phrase, index, "{index + 1}", tone, doubted)))
  }

  if reviewed.description.second_parcel is some(opening) {
    marks.push((opening, mark(text, opening, none, "second parcel", :refused, none)))
  }

  var all = List<Piece>(), at = 0
  for (span, marked) in marks {
    all.extend([Piece.prose(text[at..span.start]), Piece.marked(marked)])
    at = span.end
  }

  all + [Piece.prose(text[at..])]
}

fn mark(text: Str, phrase: Span, call: Size?, label: Str, tone: Tone, doubted: Span?) -> Mark {
  inner = doubted else Span { start: phrase.end, end: phrase.end }
  Mark {
    call,
    label,
    tone,
    before: text[phrase.start..inner.start],
    doubted: inner.of(text),
    after: text[inner.end..phrase.end],
  }
}

pub fn tone_of(index: Size, reviewed: Review, found: [Correction]) -> Tone {
  if fault_in(reviewed.description.calls[index]) is some(tone) { return tone }
  if reviewed.status is :crossed(crossing) and crossing.involves(index) { return :crossing }
  correction = found.first_where(it => it.call == index) else return :sound
  if correction.rank() == found[0].rank() { :likeliest } else { :suspect }
}

fn fault_in(call: Call) -> Tone? {
  if call.problem() == :waiting { return none }
  if (try call.problem()).is_incomplete() { :incomplete } else { :refused }
}
