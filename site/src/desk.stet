// The parcel that's being worked on, and what follows from it. Every change is saved at once.
import storage
import ./examples
import ./history { History }
import ./review { Review }
import ./shelf { Parcel, Shelf }
import ./tolerance { Tolerance }

// This is only ever about the open parcel, and is dropped if another tab saves anything.
pub var history = History()

live saved =
  storage.slot("shelf", Shelf(examples.gull_point), on.outside_change: @history = History())

// Each saved text that couldn't be read.
pub var unread = List<Text>()

// The slot leaves such a text where it is until the next save, and then copies it to
// "shelf.unread", or to "shelf.unread.2" and so on.
task find_unread {
  restart on @saved.is_unreadable

  copies = Storage.keys(:local).filter(key => key.starts_with("shelf.unread"))
  for key in (if @saved.is_unreadable { copies + ["shelf"] } else { copies }) {
    words = Storage.get(:local, key) else continue
    if not @unread.has(words) { @unread.push(words) }
  }
}

// Each tab has its own parcel open.
var chosen_id = @saved.value.last_opened

pub live shelf = @saved.value
pub live open_id = @shelf.existing(@chosen_id)
pub live parcel = @shelf.parcels.get(@open_id) else panic("an existing id has a parcel")
pub live text = @parcel.text
pub live tolerance = @parcel.tolerance

pub live review = Review(@text, @tolerance.micrometers)

pub fn type_text(words: Str) { save_key(Parcel { ..@parcel, text: words }) }
pub fn type_name(name: Str) { save_key(Parcel { ..@parcel, name }) }
pub fn rewrite(words: Str) { save_step(Parcel { ..@parcel, text: words }) }
pub fn set_tolerance(choice: Tolerance) { save_step(Parcel { ..@parcel, tolerance: choice }) }

pub fn undo() { save(@history.undo(@parcel)) }
pub fn redo() { save(@history.redo(@parcel)) }

fn save_key(changed: Parcel) {
  @history.record_key(@parcel, Clock.now())
  save(changed)
}

fn save_step(changed: Parcel) {
  @history.record_step(@parcel)
  save(changed)
}

fn save(take changed: Parcel) {
  id = @open_id
  @saved.change(it => it.update(id, changed))
}

pub fn open(id: Int) {
  if id != @open_id { @history = History() }
  @chosen_id = id
  @saved.change(it => it.last_opened = id)
}

pub fn add(new_parcel: Parcel) { open(@saved.change(it => it.add(new_parcel))) }

pub fn remove(id: Int) {
  @history = History()
  @saved.change(it => it.remove(id))
}
