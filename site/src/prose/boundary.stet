// Tells the boundary from the ties before it, and from any remarks or second parcel after it.
import ./beginning
import ./drafts { Draft }
import ./openings
import ./rewriting { opening_verb }
import ./tokens { Token, position_of, words_in }

// The ties end where a call first arrives at the true point of beginning, if more courses follow.
// In a description that commences at a landmark, the word "true" can be left out.
pub fn count_ties(tokens: [Token], calls: [Draft]) -> Size {
  if calls.find_where(call => call.destination == :true_beginning) is some(arrival)
      and is_followed(tokens, calls, arrival) {
    return arrival + 1
  }

  arrival = calls.find_where(call => call.destination is :beginning | :true_beginning) else return 0
  commences =
    tokens.any(token => token.span.start < calls[0].phrase.start and openings.opens_ties(token))
  if commences and is_followed(tokens, calls, arrival) { arrival + 1 } else { 0 }
}

// What comes after an arrival may only be remarks. But a list that's long enough to enclose a
// parcel is the boundary, even if it starts a sentence.
fn is_followed(tokens: [Token], calls: [Draft], arrival: Size) -> Bool {
  remarks = start_of_remarks(tokens, calls[arrival])
  rest = calls[arrival + 1..]
  rest.any(call => not is_remark(call, remarks))
    or rest.count(call => not call.is_only_a_bearing()) >= 3
}

pub fn without_remarks(tokens: [Token], take calls: List<Draft>) -> List<Draft> {
  proved require every call in calls { call.is_read_from(tokens) }
  claim every call in result { call.is_read_from(tokens) }

  last = calls.first_where(call => call.reaches_beginning()) else return calls
  remarks = start_of_remarks(tokens, last)
  calls.retain(call => not is_remark(call, remarks))
  calls
}

// The offset in the text of the sentence after the last course's. A list has no remarks.
fn start_of_remarks(tokens: [Token], last: Draft) -> Size? {
  if not tokens.any(token => token.word == "thence") { return none }
  first = tokens.first_where(token => token.starts_sentence and token.span.start >= last.clause.end)
  first?.span.start
}

fn is_remark(call: Draft, remarks: Size?) -> Bool {
  remarks is some(start) and start <= call.clause.start and not call.follows_thence
}

// It takes three courses to make a parcel, or two with a curve. Ties count toward those, since a
// whole parcel can look like ties to the next.
pub fn start_of_second_parcel(tokens: [Token], calls: [Draft]) -> Size? {
  if calls.size < 3 { return none }
  for call in calls[(if calls[..2].any(it => it.shape is :curve(_)) { 1 } else { 2 })..] {
    arrival = arrival_of(tokens, call) else continue
    for at in arrival..tokens.size {
      if not openings.opens_parcel(tokens, at) { continue }
      return if has_course_after(tokens, calls, at) { at } else { none }
    }

    break
  }

  none
}

// The position of the word by which a call arrives at the point of beginning.
fn arrival_of(tokens: [Token], call: Draft) -> Size? {
  if not call.reaches_beginning() { return none }
  (first, words) = (position_of(tokens, call.clause.start), words_in(tokens, call.clause))
  for at in 0..words.size {
    if not openings.opens_parcel(words, at) and beginning.is_arrival(words, at) {
      return first + at
    }
  }

  none
}

// A bearing with no "thence" and no distance is only a remark.
fn has_course_after(tokens: [Token], calls: [Draft], at: Size) -> Bool {
  opening_verb(tokens[at..]) is not none or calls.any(call => {
    call.phrase.start > tokens[at].span.start
      and (call.follows_thence or not call.is_only_a_bearing())
  })
}
