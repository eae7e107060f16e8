// The corrections for the open parcel. A short description is searched at every key. A long one
// could take a second, so it's searched in a worker once the typing pauses.
import worker
import ./answer { Answer, Question }
import ./desk
import ./prose/corrections { Correction }

const most_courses_at_once = 24

var slow_answer: Answer? = none

live question = Question { text: desk.text, tolerance: desk.tolerance.micrometers }
live is_long = desk.review.description.calls.size > most_courses_at_once
live latest: Answer? = if @is_long { @slow_answer } else { Answer(@question) }

pub live is_busy = not (@latest?.is_for(@question) else false)
pub live found: List<Correction> = @latest?.corrections_for(@question) else []

// A proof can't follow live values, so this checks that the question is the open parcel's.
tested claim every it in @found {
  it.text == "{desk.text[..it.changed.start]}{it.replacement}{desk.text[it.changed.end..]}"
    and it.outline.closes(desk.tolerance.micrometers)
}

task search_long_description {
  run while @is_long
  restart on @question

  asked = copy @question
  await sleep(200ms)

  // A browser that can't start a worker does the search here.
  from_worker = await worker.run(() => Answer(asked))
  @slow_answer = from_worker else Answer(asked)
}
