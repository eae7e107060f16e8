// A plain textarea, laid over a copy of its text that carries the tints and underlines.
import ../attention
import ../desk
import ../marking { Mark }
import ../search

const hint = "Beginning at an iron pin; thence North 42 degrees East, 120 feet; thence…"

live pieces = marking.pieces(desk.text, desk.review, search.found)

pub view Editor() {
  var has_focus = false

  <div class="editor">
    <div class="leaf">
      <div class="underlay" aria-hidden="true">
        for index, piece in @pieces key index {
          match piece {
            :prose(words) => "{words}"
            :marked(mark) => <Marked mark={mark}/>
          }
        }

        // Without this, a last line that's empty would take no room.
        " "
      </div>
      <textarea
        id="description"
        aria-label="Description"
        placeholder={hint}
        spellcheck="false"
        autocapitalize="off"
        value={desk.text}
        on.input={
          desk.type_text(value)
          attention.follow_caret(event.selection)
        }
        on.selectionchange={if @has_focus { attention.follow_caret(event.selection) }}
        on.focus={@has_focus = true}
        on.blur={
          @has_focus = false
          attention.follow_caret(none)
        }
      ></textarea>
    </div>
  </div>
}

view Marked(mark: Mark) {
  <mark
    class.current={mark.call is not none and mark.call == attention.course}
    data-tone={mark.tone}
    data-course={mark.call.map(call => call + 1)}
    data-label={mark.label}
  >
    {mark.before}
    if not mark.doubted.is_empty() { <span class="doubted">{mark.doubted}</span> }
    {mark.after}
  </mark>
}
