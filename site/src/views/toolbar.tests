import test_tabs { BrowserTab, css, open_tab }
import ../helpers { area, lot, open_with, write }

with test_tabs

fn pick(tab: BrowserTab, menu: Str, item: Str) {
  tab.click(menu)
  tab.click(item)
}

fn delete(tab: BrowserTab, answer: Str) {
  pick(tab, "Parcels", "Delete this parcel…")
  tab.click(answer)
}

test "a parcel's name, words and tolerance outlast a reload" {
  tab = open_tab("/")
  tab.click("New")
  tab.type("Parcel name", "Lot 9")
  write(tab, lot)
  tab.type("Tolerance", "1 ft")
  tab.reload()
  expect (tab.value("Parcel name"), tab.value("Description"), tab.value("Tolerance"))
    == ("Lot 9", lot, "one_foot")
}

test "opening an example leaves the work that was open on the shelf" {
  tab = open_with(lot)
  pick(tab, "Examples", "Crosses itself")
  expect area(tab)[1] == "The outline crosses itself"
  pick(tab, "Parcels", "Gull Point lot")
  expect tab.value("Description") == lot
}

test "the other examples show what their names say" {
  tab = open_tab("/")
  pick(tab, "Examples", "East for west, in chains")
  expect tab.texts(css(".corrections h3"))[0].starts_with("Course 5: East and west mixed up")
  tab.click("Apply to course 5")
  expect area(tab)[1] == "7.060 acres"
  pick(tab, "Examples", "Metric, from a landmark")
  expect area(tab) == ["1,857.8 sq m", "0.186 hectares"]
  pick(tab, "Examples", "Curves along a road")
  expect area(tab)[0] == "54,500 sq ft"
}

test "pressing New twice makes one blank parcel" {
  tab = open_tab("/")
  tab.click("New")
  tab.click("New")
  tab.click("Parcels")
  expect tab.texts(css("[role=menuitemradio]")) == ["Gull Point lot", "Untitled parcel"]
}

test "deleting asks first, and the last parcel leaves a blank one" {
  tab = open_with(lot)
  delete(tab, "Cancel")
  expect tab.value("Description") == lot
  delete(tab, "Delete")
  expect (tab.value("Parcel name"), tab.value("Description")) == ("", "")
}

test "two tabs can work on different parcels at once" {
  (first, second) = (open_tab("/"), open_tab("/"))
  second.click("New")
  write(first, lot)
  second.type("Description", "North 5 feet")
  expect first.value("Description") == lot
  pick(first, "Parcels", "Untitled parcel")
  expect first.value("Description") == "North 5 feet"
  delete(second, "Delete")
  expect first.value("Description") == lot
}

test "the editor goes on working when nothing can be saved" {
  tab = open_tab("/")
  tab.set_storage_full(true)
  write(tab, lot)
  expect tab.value("Description") == lot and area(tab)[0] == "1,200 sq ft"
}

test "saved text that's damaged gives way to the example" {
  tab = open_tab("/")
  tab.store(:local, "shelf", `{"parcels":[],"next_id":0,"last_opened":0}`)
  tab.reload()
  expect tab.value("Parcel name") == "Gull Point lot"
}

const notice = "Your saved parcels couldn't be read."

fn rescued(tab: BrowserTab) -> Text {
  tab.click("Download the copy")
  (tab.downloads().last() else panic("there should be a download")).text()
}

fn saved_text(tab: BrowserTab) -> Text { tab.stored(:local, "shelf") else panic("it's been saved") }

test "saved parcels that can't be read are reported, and their words can be downloaded" {
  tab = open_with(lot)
  tab.store(:local, "shelf", saved_text(tab).cut_text(lot).0 + lot)
  tab.reload()
  expect tab.is_visible(notice) and rescued(tab).contains(lot)
  write(tab, "North 5 feet")
  expect rescued(tab).contains(lot)
  tab.reload()
  expect tab.value("Description") == "North 5 feet" and rescued(tab).contains(lot)
}

test "however the saved data is damaged, and whatever happens next, all of it can be downloaded" {
  set_time_limit(120s)
  tab = open_with(lot)
  sound = saved_text(tab)
  var lost = List<Text>()
  for damaged in [
    sound[..sound.size - 1],
    sound.replace("tenth_foot", "one_league"),
    sound.replace(`"next_id":1`, `"next_id":0`),
  ] {
    // The first of these comes from another tab while the page is open.
    tab.store(:local, "shelf", damaged)
    if not lost.is_empty() { tab.reload() }
    lost.push(damaged)
    expect tab.is_visible(notice) and rescued(tab) == lost.join("\n\n")
    write(tab, "North 5 feet")
    expect tab.is_visible(notice) and rescued(tab) == lost.join("\n\n")
  }
}

test "damaged data can still be downloaded when there's no room to copy it" {
  tab = open_tab("/")
  tab.store(:local, "shelf", lot)
  tab.reload()
  tab.set_storage_full(true)
  write(tab, "North 5 feet")
  expect rescued(tab) == lot
}

test "nothing is said of saved data that's sound, or that isn't there" {
  tab = open_tab("/")
  expect not tab.is_visible(notice)
  write(tab, lot)
  tab.reload()
  expect not tab.is_visible(notice)
}

test "hiding the notice keeps the copy, and lasts until the next visit" {
  tab = open_tab("/")
  tab.store(:local, "shelf", lot)
  write(tab, "North 5 feet")
  tab.click("Hide for now")
  expect not tab.is_visible(notice)
  tab.reload()
  expect rescued(tab) == lot
}
