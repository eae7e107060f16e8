// The parcel that's being worked on, and what follows from it. Every change is saved at once.
import storage
import ./examples
import ./prose/corrections
import ./review { Review }
import ./shelf { Change, Parcel, Shelf }
import ./tolerance { Tolerance }

live saved = storage.slot("shelf", Shelf(examples.gull_point))

// Each tab has its own parcel open.
var chosen_id = @saved.value.last_opened

pub live shelf = @saved.value
pub live open_id = @shelf.existing(@chosen_id)
pub live parcel = @shelf.parcels.get(@open_id) else panic("an existing id has a parcel")
pub live text = @parcel.text
pub live tolerance = @parcel.tolerance

pub live review = Review(@text, @tolerance.micrometers)
pub live corrections = corrections.find(@text, @tolerance.micrometers)

pub fn write(words: Str) { save(:text(words)) }

pub fn rename(name: Str) { save(:name(name)) }

pub fn set_tolerance(choice: Tolerance) { save(:tolerance(choice)) }

fn save(change: Change) {
  id = @open_id
  @saved.change(it => it.apply(id, change))
}

pub fn open(id: Int) {
  @chosen_id = id
  @saved.change(it => it.last_opened = id)
}

pub fn add(new_parcel: Parcel) { open(@saved.change(it => it.add(new_parcel))) }

pub fn remove(id: Int) { @saved.change(it => it.remove(id)) }
