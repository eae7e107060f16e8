import test_tabs { css, open_tab, wait }
import ../helpers { area, lot, open_with, write }

with test_tabs

test "a correction is one step to undo, and can be redone" {
  slipped = lot.replace("West 40", "West 140")
  tab = open_with(slipped)
  tab.click("Apply to course 4")
  tab.click("Undo")
  expect tab.value("Description") == slipped and area(tab)[0] == "Not given"
  tab.click("Redo")
  expect tab.value("Description") == lot and tab.is_disabled("Redo")
}

test "typing is undone a burst at a time, with the caret left where the change was" {
  tab = open_with(lot)
  wait(1s)
  write(tab, lot.replace("East 40", "East 4"))
  write(tab, lot.replace("East 40", "East 45"))
  tab.press("ctrl+z")
  expect tab.value("Description") == lot
  wait(100ms)
  expect tab.texts(css("mark.current")) == ["East 40 feet"]
  tab.press("ctrl+shift+z")
  expect tab.value("Description") == lot.replace("East 40", "East 45")
}

test "undoing a new name leaves the description alone" {
  tab = open_with(lot)
  wait(1s)
  tab.type("Parcel name", "Lot 9")
  tab.press("ctrl+z")
  expect (tab.value("Parcel name"), tab.value("Description")) == ("Gull Point lot", lot)
}

test "undo never carries one parcel's words into another" {
  tab = open_with(lot)
  expect not tab.is_disabled("Undo")
  tab.click("New")
  expect tab.is_disabled("Undo")
  tab.type("Description", "North 5 feet")
  tab.click("Parcels")
  tab.click("Delete this parcel…")
  tab.click("Delete")
  tab.press("ctrl+z")
  expect tab.value("Description") == lot
}

test "undo never erases what another tab wrote" {
  first = open_with(lot)
  second = open_with("North 5 feet")
  expect first.value("Description") == "North 5 feet" and first.is_disabled("Undo")
  expect not second.is_disabled("Undo")
}
