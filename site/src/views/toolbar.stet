// The buttons that choose, add and remove parcels.
import icons { Icon }
import widgets/dialog
import widgets/menus { Menu, MenuItem, RadioItem }
import ../desk
import ../examples
import ../shelf { Parcel }

pub view Toolbar() {
  <div class="toolbar">
    <Menu class="ghost">
      view label() { <Icon name={icons.book_open}/>"Examples" }
      for example in examples.all {
        <MenuItem on.click={desk.add(example.parcel)}>{example.lesson}</MenuItem>
      }
    </Menu>
    <Menu class="ghost">
      view label() { <Icon name={icons.folder_open}/>"Parcels" }
      for id in desk.shelf.ids() {
        parcel = desk.shelf.parcels.get(id) else continue
        <RadioItem checked={id == desk.open_id} on.click={desk.open(id)}>
          {parcel.title()}
        </RadioItem>
      }
      <hr/>
      <MenuItem on.click={delete_parcel()}>
        <Icon name={icons.trash}/>"Delete this parcel…"
      </MenuItem>
    </Menu>
    <button class="ghost wide-only" on.click={Window.print()}>
      <Icon name={icons.printer}/>"Print"
    </button>
    <button on.click={start_parcel()}><Icon name={icons.plus}/>"New"</button>
  </div>
}

fn start_parcel() {
  desk.add(Parcel {})
  Window.focus("description")
}

action delete_parcel() {
  skip if running

  id = desk.open_id
  question = "Delete “{desk.parcel.title()}”?"
  if await dialog.confirm(
    question,
    detail: "This can't be undone.",
    accept: "Delete",
    is_destructive: true,
  ) {
    desk.remove(id)
  }
}
