import csv
import test_tabs { BrowserTab, css, open_tab }
import ../helpers { area, corner_lot, full_curve, gap, lot, open_with, reverse_curves, write }

with test_tabs

// The sine of 30 degrees is a half, and its cosine is 0.866025.
const two_courses = "N 30 E 1,000 feet; thence S 60°00'00.25\" W 2 chains"

test "the table works out each course" {
  tab = open_with(two_courses)
  expect tab.texts(css("tbody td")).chunks(7).map(row => row.join(" | ")) == [
    `1 | N 30°00'00" E | 1000.00 | 866.03 | 500.00 | 866.03 | 500.00`,
    `2 | S 60°00'00.25" W | 132.00 | -66.00 | -114.32 | 800.03 | 385.68`,
  ]
}

test "the table is downloaded with its units" {
  tab = open_with(two_courses)
  tab.click("Download CSV")
  [file] = tab.downloads() else panic("there should be one download")
  text = file.text()
  cells = csv.rows(text.strip_prefix("\u{feff}") else panic("Excel needs the mark"), ',')
  expect cells.map(row => row.join(",")) == [
    "Course,Bearing,Distance (ft),Latitude (ft),Departure (ft),Northing (ft),Easting (ft)",
    `1,N 30°00'00" E,1000.00,866.03,500.00,866.03,500.00`,
    `2,S 60°00'00.25" W,132.00,-66.00,-114.32,800.03,385.68`,
  ]
}

test "a table that stops at a refused course says so, and can't be downloaded" {
  tab = open_with(lot.replace("South 30", "South 99 West 30"))
  expect tab.texts(css(".courses strong")) == ["The table stops at course 3, which can't be read."]
  expect tab.is_disabled("Download CSV")
}

test "a course's number goes to its words" {
  tab = open_with(lot)
  tab.click("Go to course 3")
  expect tab.texts(css("mark.current")) == ["South 30 feet"]
}

fn curve_rows(tab: BrowserTab) -> List<Text> {
  tab.texts(css("tbody td")).chunks(11).map(row => row.join("|"))
}

test "a curve's row has its chord, and four more columns while there's a curve" {
  tab = open_with(corner_lot(full_curve))
  expect tab.texts(css("th"))[7..] == ["Side", "Radius", "Arc", "Central angle"]
  expect curve_rows(tab)[..2] == [
    "1|due North|100.00|100.00|0.00|100.00|0.00||||",
    `2|N 45°00'00" E|35.36|25.00|25.00|125.00|25.00|right|25.00|39.27|90°00'00"`,
  ]
  tab.click("Download CSV")
  cells = csv.rows(tab.downloads()[0].text().trim_prefix("\u{feff}"), ',')
  expect cells[0][7..] == ["Side", "Radius (ft)", "Arc (ft)", "Central angle"]
  expect cells[1..].map(row => row.join("|")) == curve_rows(tab)
  write(tab, lot)
  expect tab.count(css("th")) == 7
}

test "a curve's angles are exact if they're written, and to the second if they're worked out" {
  (size, bearing, angle) = each(
    ("39.27 feet", `N 45°00'00" E`, `90°00'01"`),
    (`delta 90°00'01"`, `N 45°00'00.5" E`, `90°00'01"`),
    (`delta 90°00'00.25", chord N 45°00'00.25" E`, `N 45°00'00.25" E`, `90°00'00.25"`),
  )
  cells = open_with(corner_lot("along a curve to the right, radius 25 feet, {size}"))
    .texts(css("tbody td"))
  expect cells[12] == bearing and cells[21] == angle
}

test "a phone shows the whole of the course, bearing and distance columns" {
  tab = open_tab("/")
  if each(false, true) { write(tab, reverse_curves) }
  tab.resize(each(375, 390), 800)
  distance = tab.bounding_box(css("th:nth-child(3)"))
  heading = tab.bounding_box(css(".courses header"))
  expect distance.x + distance.width <= heading.x + heading.width
  for column in 1..=3 {
    expect not tab.overflows_horizontally(css("th:nth-child({column})"))
    for row in 1..=6 {
      expect not tab.overflows_horizontally(
        css("tbody tr:nth-of-type({row}) td:nth-child({column})")
      )
    }
  }
}

const box = "Balance by the compass rule"
const old_lot = "Beginning at a pin; thence North 302 feet; thence East 200 feet; thence South 298 feet; thence West 200 feet to the point of beginning."

const balanced_old_lot: List<Text> = [
  "1|due North|302.00|300.79|0.00|300.79|0.00",
  "2|due East|200.00|-0.80|200.00|299.99|200.00",
  "3|due South|298.00|-299.19|0.00|0.80|200.00",
  "4|due West|200.00|-0.80|-200.00|0.00|0.00",
]

const plain_headings =
  "Course|Bearing|Distance (ft)|Latitude (ft)|Departure (ft)|Northing (ft)|Easting (ft)"

const is_balanced =
  "Latitudes, departures, northings and eastings are balanced by the compass rule."

const is_not_balanced = "Nothing is balanced, because the gap is unknown."

fn open_balanced(text: Str, tolerance: Str) -> BrowserTab {
  tab = open_with(text)
  tab.type("Tolerance", tolerance)
  tab.click(box)
  tab
}

fn shown_rows(tab: BrowserTab) -> List<Text> {
  tab.texts(css("tbody td")).chunks(tab.count(css("th"))).map(row => row.join("|"))
}

fn shown_column(tab: BrowserTab, heading: Str) -> List<Text> {
  position = tab.texts(css("th")).find(heading) else panic("there's no such column")
  tab.texts(css("tbody td:nth-child({position + 1})"))
}

fn downloaded_rows(tab: BrowserTab) -> List<Text> {
  tab.click("Download CSV")
  text = tab.downloads().last()?.text() else panic("there should be a download")
  csv.rows(text.trim_prefix("\u{feff}"), ',').map(row => row.join("|"))
}

fn notes(tab: BrowserTab) -> List<Text> { tab.texts(css(".courses > p strong")) }

test "the table and its download are balanced while the box is on" {
  tab = open_with(old_lot)
  tab.type("Tolerance", "5 ft")
  (rows_before, download_before) = (shown_rows(tab), downloaded_rows(tab))
  expect not tab.is_checked(box) and notes(tab).is_empty()
  expect shown_column(tab, "Northing") == ["302.00", "302.00", "4.00", "4.00"]

  tab.click(box)
  expect shown_rows(tab) == balanced_old_lot
  expect notes(tab) == [is_balanced, "Balanced area: 59,998 sq ft."]
  expect (gap(tab)[0], area(tab)[0]) == ("4.00 ft", "60,000 sq ft")
  download = downloaded_rows(tab)
  expect download[0]
    == "Course|Bearing|Distance (ft)|Balanced latitude (ft)|Balanced departure (ft)|Balanced northing (ft)|Balanced easting (ft)"
  expect download[1..] == balanced_old_lot

  tab.click(box)
  expect (shown_rows(tab), downloaded_rows(tab)) == (rows_before, download_before)
  expect notes(tab).is_empty()
}

test "ties take no share of the gap" {
  tie = "Commencing at a bound; thence East 500 feet to the point of beginning;"
  tab = open_balanced(old_lot.replace("Beginning at a pin;", tie), "5 ft")
  expect shown_rows(tab) == balanced_old_lot and notes(tab)[1] == "Balanced area: 59,998 sq ft."
}

test "the balanced area doesn't depend on the corner that the deed starts from" {
  (courses, total) = each(
    (
      "East 200 feet; thence South 298 feet; thence West 200 feet; thence North 302",
      "59,600 sq ft",
    ),
    (
      "West 200 feet; thence North 302 feet; thence East 200 feet; thence South 298",
      "60,400 sq ft",
    ),
  )
  tab = open_balanced(
    "Beginning at a pin; thence {courses} feet to the point of beginning.",
    "5 ft",
  )
  expect (notes(tab)[1], area(tab)[0]) == ("Balanced area: 59,998 sq ft.", total)
}

test "an open outline is balanced, but gets no area" {
  tab = open_balanced(each(old_lot, old_lot.replace(" to the point of beginning.", "")), "1 ft")
  expect shown_rows(tab) == balanced_old_lot
  expect notes(tab) == [is_balanced, "No area is given, because the outline as written is open."]
}

// The notch comes to within half a foot of the first course, and balancing moves it by about two.
test "there's no balanced area if the outline crosses itself, before balancing or after" {
  (depth, last, which) =
    each(("99.5", "96", "the balanced outline"), ("100.5", "104", "the outline as written"))
  tab = open_balanced(
    "North 100 ft\nEast 100 ft\nSouth 40 ft\nWest {depth} ft\nSouth 20 ft\nEast {depth} ft\nSouth 40 ft\nWest {last} ft",
    "5 ft",
  )
  expect notes(tab) == [is_balanced, "No area is given, because {which} crosses itself."]
}

test "slanted courses are balanced north and east, and end at zero with no minus sign" {
  tab = open_balanced(
    "Beginning at a pin; thence N 12°30' E 150.00 feet; thence S 77°30' E 200.00 feet; thence S 12°30' W 150.30 feet; thence N 77°35' W 200.10 feet to the point of beginning.",
    "1 ft",
  )
  expect shown_column(tab, "Latitude") == ["146.56", "-43.13", "-146.62", "43.18"]
  expect shown_column(tab, "Departure") == ["32.51", "195.32", "-32.48", "-195.36"]
  expect (shown_column(tab, "Northing")[3], shown_column(tab, "Easting")[3]) == ("0.00", "0.00")
  expect (notes(tab)[1], area(tab)[0]) == ("Balanced area: 30,037 sq ft.", "30,030 sq ft")
}

test "a curve's share goes by its arc, and it keeps its own figures" {
  quarter = "along a curve to the right with a radius of 25 feet and a central angle of 90°"
  tab = open_balanced(corner_lot(quarter).replace("South 125", "South 121"), "5 ft")
  expect shown_column(tab, "Latitude") == ["98.99", "24.60", "-0.56", "-122.22", "-0.81"]
  expect shown_rows(tab)[1]
    == `2|N 45°00'00" E|35.36|24.60|25.00|123.59|25.00|right|25.00|39.27|90°00'00"`
  expect (notes(tab)[1], area(tab)[0]) == ("Balanced area: 9,710 sq ft.", "9,706 sq ft")
  download = downloaded_rows(tab)
  expect download[0].ends_with("|Balanced easting (ft)|Side|Radius (ft)|Arc (ft)|Central angle")
  expect download[1..] == shown_rows(tab)
}

test "a description in meters is balanced in meters" {
  tab = open_balanced(
    "Beginning at a pin; thence North 60.4 m; thence East 40 m; thence South 59.6 m; thence West 40 m to the point of beginning.",
    "1 m",
  )
  expect shown_column(tab, "Latitude") == ["60.158", "-0.160", "-59.838", "-0.160"]
  expect notes(tab)[1] == "Balanced area: 2,399.9 sq m."
  expect downloaded_rows(tab)[0].contains("|Balanced latitude (m)|")
}

test "nothing is balanced while a course is refused, and a reload turns the box off" {
  tab = open_balanced(old_lot, "5 ft")
  write(tab, old_lot.replace("East", "N 95 E"))
  expect shown_column(tab, "Latitude") == ["302.00"]
  expect notes(tab) == ["The table stops at course 2, which can't be read.", is_not_balanced]
  write(tab, old_lot)
  expect shown_rows(tab) == balanced_old_lot and notes(tab)[1] == "Balanced area: 59,998 sq ft."
  tab.reload()
  expect not tab.is_checked(box) and notes(tab).is_empty()
  expect shown_column(tab, "Latitude") == ["302.00", "0.00", "-298.00", "0.00"]
}

test "a refused tie leaves the gap unknown, so the download isn't called balanced" {
  tie = "Commencing at a bound; thence N 95 E 500 feet to the point of beginning;"
  tab = open_balanced(old_lot.replace("Beginning at a pin;", tie), "5 ft")
  expect notes(tab) == [is_not_balanced]
  expect shown_column(tab, "Northing") == ["302.00", "302.00", "4.00", "4.00"]
  expect downloaded_rows(tab) == [plain_headings] + shown_rows(tab)
}

test "nothing is balanced with a second parcel, or with no courses" {
  tab = open_balanced("{old_lot} Parcel 2: {old_lot}", "5 ft")
  expect notes(tab) == ["The table stops at the second parcel.", is_not_balanced]
  expect shown_column(tab, "Northing") == ["302.00", "302.00", "4.00", "4.00"]
  write(tab, "")
  expect notes(tab) == [is_not_balanced]
}

test "the box stays on through a change of parcel or of layout" {
  tab = open_balanced(old_lot, "5 ft")
  tab.click("Examples")
  tab.click("Crosses itself")
  expect tab.is_checked(box) and notes(tab)[0] == is_balanced
  tab.click("Parcels")
  tab.click("Gull Point lot")
  tab.resize(360, 740)
  expect tab.is_checked(box) and shown_rows(tab) == balanced_old_lot
  expect not tab.overflows_horizontally(css("html"))
}

fn all_but_the_table(tab: BrowserTab) -> List<Text> {
  saved = tab.stored_keys(:local).map(key => "{key}={tab.stored(:local, key) else ""}")
  drawn = tab.attribute(css(".land"), "points") else panic("the lot should be drawn")
  [tab.value("Description"), drawn] + tab.texts(css(".bench")) + saved
}

test "balancing changes nothing above the table, and nothing that's saved" {
  tab = open_with(old_lot)
  tab.type("Tolerance", "5 ft")
  before = all_but_the_table(tab)
  tab.click(box)
  expect all_but_the_table(tab) == before
}

test "the note is printed, and the box isn't" {
  tab = open_balanced(old_lot, "5 ft")
  expect tab.is_visible(box)
  tab.set_printing(true)
  expect tab.is_visible(is_balanced) and tab.is_visible("Balanced area: 59,998 sq ft.")
  expect not tab.is_visible(box)
}
