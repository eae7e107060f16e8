// Corrections, kept with the words and the tolerance that they're for. A search can end after
// either has changed, and applying what it found would then undo the typing.
import ./prose/corrections { Correction }

pub data Question { text: Text, tolerance: Int }

// Its fields are private, so the only way to the corrections is to say what's being asked now.
pub type Answer { question: Question, found: List<Correction> }
  claim identical(@found, corrections.find(@question.text, @question.tolerance))

pub fn Answer.new(question: Question) -> Answer {
  claim result.is_for(question)

  Answer { question, found: corrections.find(question.text, question.tolerance) }
}

pub fn Answer.is_for(self, asked: Question) -> Bool {
  claim result == (@question.text == asked.text and @question.tolerance == asked.tolerance)

  @question == asked
}

pub fn Answer.corrections_for(self, asked: Question) -> List<Correction> {
  claim every it in result { it.is_sound(asked.text, asked.tolerance) }
  claim if @is_for(asked) {
    identical(result, corrections.find(asked.text, asked.tolerance))
  }

  if @is_for(asked) { @found } else { [] }
}
