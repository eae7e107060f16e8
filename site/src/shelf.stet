// The descriptions that are kept in this browser.
import json { Json }
import ./tolerance { Tolerance }

pub data Parcel { name: Text = "", text: Text = "", tolerance: Tolerance = :tenth_foot }

pub fn Parcel.title(self) -> Str {
  if @name.is_blank() { "Untitled parcel" } else { @name }
}

// An id is never used twice, so a tab that's behind can't mistake one parcel for another.
pub type Shelf { pub readonly parcels: Map<Int, Parcel>, next_id: Int, pub last_opened: Int }
  claim @parcels.size > 0
  claim every id, _ in @parcels { id < @next_id }

pub Shelf is Json

pub fn Shelf.new(first: Parcel) -> Shelf {
  var parcels = Map<Int, Parcel>()
  parcels[0] = first
  Shelf { parcels, next_id: 1, last_opened: 0 }
}

// Returns the parcel's id. One that's on the shelf already, and unchanged, isn't added again.
pub fn Shelf.add(edit self, parcel: Parcel) -> Int {
  claim @parcels.get(result) == parcel
  claim every id, other in old @parcels { @parcels.get(id) == other }

  for id, other in @parcels {
    if other == parcel { return id }
  }

  @parcels[@next_id] = parcel
  @next_id += 1
  @next_id - 1
}

pub fn Shelf.update(edit self, id: Int, parcel: Parcel) {
  claim if old @parcels.has(id) { @parcels.get(id) == parcel }
  claim every other_id, other in old @parcels { other_id == id or @parcels.get(other_id) == other }

  if @parcels.has(id) { @parcels[id] = parcel }
}

// A blank parcel takes the place of the last one.
pub fn Shelf.remove(edit self, id: Int) {
  claim every other_id, other in old @parcels { other_id == id or @parcels.get(other_id) == other }
  claim if old @parcels.has(id) { not @parcels.has(id) }

  _ = @parcels.swap_remove(id)
  if @parcels.is_empty() {
    @parcels[@next_id] = Parcel {}
    @next_id += 1
  }
}

// The ids, oldest first.
pub fn Shelf.ids(self) -> List<Int> { @parcels.keys().sorted() }

// This id if its parcel is still here, or else the oldest one's.
pub fn Shelf.existing(self, id: Int) -> Int {
  claim @parcels.has(result) and (result == id or not @parcels.has(id))

  if @parcels.has(id) { id } else { @ids()[0] }
}
