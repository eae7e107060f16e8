// Which course the person is looking at, so that the words, the plat and the table can all show it.
import ./desk
import ./search

var caret: Int? = none
var pointed: Size? = none

// The course under the pointer, or else the one that's being typed in.
pub live course = @pointed else desk.review.description.call_at(@caret else -1)

// The correction to preview is the one under the pointer, or else the likeliest.
pub live preview = search.found.first_where(it => it.call == @pointed) else search.found.first()

pub fn point_at(call: Size?) { @pointed = call }

pub fn follow_caret(selection: (Int, Int)?) {
  @caret = selection?.0
  @pointed = none
}

pub fn place_caret(offset: Size) {
  Window.focus("description")
  Window.place_caret("description", desk.text[..offset])
  @caret = offset
}

pub fn go_to_course(call: Size) {
  place_caret((desk.review.description.calls.get(call) else return).phrase.end)
}
