// The side of the bench that has the parcel's name, its description and the findings.
import icons { Icon }
import ./editor { Editor }
import ./findings { Findings }
import ../attention
import ../desk

pub view Words() {
  <section class="words">
    <header>
      <input
        aria-label="Parcel name"
        placeholder="Untitled parcel"
        value={desk.parcel.name}
        on.input={desk.type_name(value)}
      />
      <button
        class="ghost icon"
        aria-label="Undo"
        title="Undo"
        disabled={not desk.history.can_undo()}
        on.click={desk.undo()}
      >
        <Icon name={icons.undo_2}/>
      </button>
      <button
        class="ghost icon"
        aria-label="Redo"
        title="Redo"
        disabled={not desk.history.can_redo()}
        on.click={desk.redo()}
      >
        <Icon name={icons.redo_2}/>
      </button>
    </header>
    <Editor key={desk.open_id}/>
    <Findings/>
  </section>
}

// The browser's Edit menu asks in this way.
pub fn hear_undo_menu(event: TextEvent) {
  match event.input_type {
    "historyUndo" => desk.undo()
    "historyRedo" => desk.redo()
    else => return
  }

  event.prevent_default()
}

pub fn hear_undo_keys(event: KeyEvent) {
  if not (event.ctrl or event.meta) or event.alt { return }
  before = copy desk.text
  match event.key.lower_ascii() {
    "z" => if event.shift { desk.redo() } else { desk.undo() }
    "y" if event.ctrl => desk.redo()
    else => return
  }

  event.prevent_default()

  // New text would send the caret to the end, so it's put just after what changed.
  if event.in_text_field and desk.text != before {
    same = desk.text.common_prefix(before).size
    unchanged = desk.text[same..].common_suffix(before[same..]).size
    attention.place_caret(desk.text.size - unchanged)
  }
}
