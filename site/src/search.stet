// The corrections for the open parcel. A short description is searched at every key. A long one
// could take a second, so it's searched in a worker once the typing pauses.
import worker
import ./desk
import ./prose/corrections { Correction }

const most_courses_at_once = 24

data Question { text: Text, tolerance: Int }

var answered: Question? = none
var answer: List<Correction> = []

live question = Question { text: desk.text, tolerance: desk.tolerance.micrometers }
live is_long = desk.review.description.calls.size > most_courses_at_once

pub live is_busy = @is_long and @answered != @question

// An answer is never shown for any words but its own.
pub live found: List<Correction> = if not @is_long {
  corrections.find(@question.text, @question.tolerance)
} else if @is_busy {
  []
} else {
  @answer
}

task search_long_description {
  run while @is_long
  restart on @question

  asked = copy @question
  await sleep(200ms)

  // A browser that can't start a worker does the search here.
  from_worker = await worker.run(() => corrections.find(asked.text, asked.tolerance))
  @answer = from_worker else corrections.find(asked.text, asked.tolerance)
  @answered = asked
}
