import csv
import test_tabs { BrowserTab, css, open_tab }
import ../helpers { corner_lot, full_curve, lot, open_with, reverse_curves, write }

with test_tabs

// The sine of 30 degrees is a half, and its cosine is 0.866025.
const two_courses = "N 30 E 1,000 feet; thence S 60°00'00.25\" W 2 chains"

test "the table works out each course" {
  tab = open_with(two_courses)
  expect tab.texts(css("tbody td")).chunks(7).map(row => row.join(" | ")) == [
    `1 | N 30°00'00" E | 1000.00 | 866.03 | 500.00 | 866.03 | 500.00`,
    `2 | S 60°00'00.25" W | 132.00 | -66.00 | -114.32 | 800.03 | 385.68`,
  ]
}

test "the table is downloaded with its units" {
  tab = open_with(two_courses)
  tab.click("Download CSV")
  [file] = tab.downloads() else panic("there should be one download")
  text = file.text()
  cells = csv.rows(text.strip_prefix("\u{feff}") else panic("Excel needs the mark"), ',')
  expect cells.map(row => row.join(",")) == [
    "Course,Bearing,Distance (ft),Latitude (ft),Departure (ft),Northing (ft),Easting (ft)",
    `1,N 30°00'00" E,1000.00,866.03,500.00,866.03,500.00`,
    `2,S 60°00'00.25" W,132.00,-66.00,-114.32,800.03,385.68`,
  ]
}

test "a table that stops at a refused course says so, and can't be downloaded" {
  tab = open_with(lot.replace("South 30", "South 99 West 30"))
  expect tab.texts(css(".courses strong")) == ["The table stops at course 3, which can't be read."]
  expect tab.is_disabled("Download CSV")
}

test "a course's number goes to its words" {
  tab = open_with(lot)
  tab.click("Go to course 3")
  expect tab.texts(css("mark.current")) == ["South 30 feet"]
}

fn curve_rows(tab: BrowserTab) -> List<Text> {
  tab.texts(css("tbody td")).chunks(11).map(row => row.join("|"))
}

test "a curve's row has its chord, and four more columns while there's a curve" {
  tab = open_with(corner_lot(full_curve))
  expect tab.texts(css("th"))[7..] == ["Side", "Radius", "Arc", "Central angle"]
  expect curve_rows(tab)[..2] == [
    "1|due North|100.00|100.00|0.00|100.00|0.00||||",
    `2|N 45°00'00" E|35.36|25.00|25.00|125.00|25.00|right|25.00|39.27|90°00'00"`,
  ]
  tab.click("Download CSV")
  cells = csv.rows(tab.downloads()[0].text().trim_prefix("\u{feff}"), ',')
  expect cells[0][7..] == ["Side", "Radius (ft)", "Arc (ft)", "Central angle"]
  expect cells[1..].map(row => row.join("|")) == curve_rows(tab)
  write(tab, lot)
  expect tab.count(css("th")) == 7
}

test "a curve's angles are exact if they're written, and to the second if they're worked out" {
  (size, bearing, angle) = each(
    ("39.27 feet", `N 45°00'00" E`, `90°00'01"`),
    (`delta 90°00'01"`, `N 45°00'00.5" E`, `90°00'01"`),
    (`delta 90°00'00.25", chord N 45°00'00.25" E`, `N 45°00'00.25" E`, `90°00'00.25"`),
  )
  cells = open_with(corner_lot("along a curve to the right, radius 25 feet, {size}"))
    .texts(css("tbody td"))
  expect cells[12] == bearing and cells[21] == angle
}

test "a phone shows the whole of the course, bearing and distance columns" {
  tab = open_tab("/")
  if each(false, true) { write(tab, reverse_curves) }
  tab.resize(each(375, 390), 800)
  distance = tab.bounding_box(css("th:nth-child(3)"))
  heading = tab.bounding_box(css(".courses header"))
  expect distance.x + distance.width <= heading.x + heading.width
  for column in 1..=3 {
    expect not tab.overflows_horizontally(css("th:nth-child({column})"))
    for row in 1..=6 {
      expect not tab.overflows_horizontally(
        css("tbody tr:nth-of-type({row}) td:nth-child({column})")
      )
    }
  }
}
