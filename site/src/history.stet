// Undo and redo for a parcel. The browser's own would forget everything at each correction.
import extra/undo
import ./shelf { Parcel }

// Keys that come closer together than this are undone as one step.
const pause = 1s

pub type History {
  steps: undo.History<Parcel> = undo.History<Parcel>.new(),
  last_key: Moment? = none,
}

pub fn History.new() -> History { History {} }

pub fn History.can_undo(self) -> Bool { @steps.can_undo() }
pub fn History.can_redo(self) -> Bool { @steps.can_redo() }

pub fn History.record_key(edit self, before: Parcel, now: Moment) {
  if @last_key is not some(last) or now - last >= pause { @steps.record(before) }
  @last_key = now
}

pub fn History.record_step(edit self, before: Parcel) {
  @steps.record(before)
  @last_key = none
}

pub fn History.undo(edit self, take parcel: Parcel) -> Parcel {
  @steps.undo(edit parcel)
  @last_key = none
  parcel
}

pub fn History.redo(edit self, take parcel: Parcel) -> Parcel {
  @steps.redo(edit parcel)
  @last_key = none
  parcel
}
