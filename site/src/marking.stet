// Cuts a description into the pieces that the editor tints and underlines.
import ./prose/corrections { Correction }
import ./prose/description { Call }
import ./prose/tokens { Span }
import ./review { Review }

pub type Tone = tie | sound | suspect | likeliest | incomplete | refused | crossing

// A call's phrase, cut around the words that a correction would change. `call` is none for a tie.
pub data Mark { call: Size?, tone: Tone, before: Text, doubted: Text, after: Text }

pub type Piece = prose(Text) | marked(Mark)

pub fn pieces(text: Str, reviewed: Review, found: [Correction]) -> List<Piece> {
  var marks = List<(Span, Mark)>()
  for tie in reviewed.description.ties {
    marks.push((tie.phrase, mark(text, tie, none, fault_in(tie) else :tie, none)))
  }

  for index, call in reviewed.description.calls {
    doubted = found.first_where(it => it.call == index)?.changed
    marks.push((call.phrase, mark(text, call, index, tone_of(index, reviewed, found), doubted)))
  }

  var all = List<Piece>(), at = 0
  for (span, marked) in marks {
    all.extend([Piece.prose(text[at..span.start]), Piece.marked(marked)])
    at = span.end
  }

  all + [Piece.prose(text[at..])]
}

fn mark(text: Str, written: Call, call: Size?, tone: Tone, doubted: Span?) -> Mark {
  phrase = written.phrase
  inner = doubted else Span { start: phrase.end, end: phrase.end }
  Mark {
    call,
    tone,
    before: text[phrase.start..inner.start],
    doubted: inner.of(text),
    after: text[inner.end..phrase.end],
  }
}

pub fn tone_of(index: Size, reviewed: Review, found: [Correction]) -> Tone {
  if fault_in(reviewed.description.calls[index]) is some(tone) { return tone }
  if reviewed.status is :crossed(crossing) and crossing.involves(index) { return :crossing }
  correction = found.first_where(it => it.call == index) else return :sound
  if correction.rank() == found[0].rank() { :likeliest } else { :suspect }
}

fn fault_in(call: Call) -> Tone? {
  if (try call.problem()).is_incomplete() { :incomplete } else { :refused }
}
